import ../rules/chip { Chip }
import ../rules/layouts { Layout }

test "courses join up, so a drop doesn't jump as it goes from one to the next" {
  var plan = each(Layout.all).plan()
  plan.trace(0, 6, `/<<<-\>`)
  channels = Chip(plan).channels
  found = courses(channels)
  for i, first in channels {
    for j, second in channels {
      if first.to != second.from { continue }
      (leaving, entering) = (found[i].spot(1), found[j].spot(0))
      expect (leaving.at - entering.at).length() < 0.001
      expect (leaving.radius - entering.radius).abs() < 0.001
    }
  }
}

test "a course faces the way that its oil runs, and is as wide as its channel" {
  var plan = Layout.loop.plan()
  plan.trace(0, 6, `-<<`)
  channels = Chip(plan).channels
  for i, course in courses(channels) {
    downstream = place_of(channels[i].to) - place_of(channels[i].from)
    expect [0.1, 0.5, 0.9].all(along => course.spot(F32(along)).heading.dot(downstream) > 0.8)
  }

  stem = channels.find_where(channel => channel.from == lattice.inlet) else panic("it was drawn")
  expect (courses(channels)[stem].spot(0.5).radius - 0.112).abs() < 0.001
}
