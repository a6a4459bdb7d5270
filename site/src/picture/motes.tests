import ../rules/chip { Chip }
import ../rules/sketches { traced }

// The upper branch has a pinch that leaves it about a third of the oil.
fn uneven_fork() -> List<Channel> {
  Chip(traced([(0, 6, `---------////-<<<<-`), (18, 6, `\\\\-->`)])).channels
}

test "motes go downstream, even in a channel that runs from its second peg to its first" {
  channels = uneven_fork()
  courses = course.courses(channels)
  var motes = Motes()
  motes.drift(channels, 0)
  before = motes.streaks(channels, courses)
  motes.drift(channels, 0.001)
  for i, streak in motes.streaks(channels, courses) {
    expect streak.head.x >= before[i].head.x and streak.tail.x < streak.head.x
  }
}

test "motes divide at a fork as the oil does" {
  branches = uneven_fork().filter(channel => channel.from == 90)
  var rng = random.new(7), upward = 0
  for _ in 0..1000 {
    if weighted_choice(branches, edit rng)?.to == 77 { upward += 1 }
  }

  expect 300 < upward < 400
}

test "motes stay in the channels that are left" {
  var motes = Motes()
  for _ in 0..50 { motes.drift(uneven_fork(), 3) }
  expect motes.all.size == 21 * motes_per_link and motes.all.all(mote => 0 <= mote.along <= 1)

  motes.drift([], 1)
  expect motes.all.is_empty()
}
