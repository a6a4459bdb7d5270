import ./chip { Chip }

test "an invented chip has a fork, no loose ends, and a way to an outlet" (seed: u32) {
  chip = Chip(plan(seed))
  expect chip.is_flowing()

  arms = List.filled_by(
    lattice.peg_count,
    peg => chip.channels.count(channel => channel.from == peg or channel.to == peg),
  )
  expect arms.any(count => count >= 3)
  for peg, count in arms {
    expect count != 1 or peg == lattice.inlet or lattice.outlet_at(peg) is not none
  }
}

expect plan(1) == plan(1) and plan(1) != plan(2)
