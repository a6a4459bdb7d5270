import ../rules/chip { Chip, Feed }
import ../rules/layouts { Layout }

test "a loop has one needle, which swings to the long way once the short way is crowded" {
  var chip = Chip(Layout.ring.plan())
  expect needles(chip.channels).map(needle => needle.heading.y > 0) == [true]

  // The short way is two links shorter, so it takes two drops to block it.
  for _ in 0..110 { chip.tick(Feed { spacing: 30, glazes: 3 }) }
  expect needles(chip.channels).map(needle => needle.heading.y > 0) == [false]
}
