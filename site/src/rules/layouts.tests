import ./chip { Chip, Feed }
import ./lattice
import ./rhythm { Rhythm }

fn rhythm_of(layout: Layout, spacing: Spacing) -> Rhythm {
  var chip = Chip(layout.plan())
  for _ in 0..260 * spacing { chip.tick(Feed { spacing, glazes: 3 }) }
  rhythm.find(chip.tile, 0)
}

test "every layout carries oil, and has no loose ends" {
  chip = Chip(each(Layout.all).plan())
  expect chip.is_flowing()
  for peg in 0..lattice.peg_count {
    arms = chip.channels.count(channel => channel.from == peg or channel.to == peg)
    expect arms != 1 or peg == lattice.inlet or lattice.outlet_at(peg) is not none
  }
}

test "the layouts show a steady rhythm, a long repeat and disorder" {
  set_time_limit(2m)
  expect rhythm_of(:line, 30) == :repeats(1)
  expect rhythm_of(:ladder, 34) == :repeats(5)
  expect rhythm_of(:ring, 26) == :repeats(19)
  expect rhythm_of(:honeycomb, 26) == :disorder
}
