import ../rules/chip { Chip }
import ../rules/layouts { Layout }
import ../rules/sketches { chip_after }

test "a loop has one needle, which swings to the long way once the short way is crowded" {
  chip = Chip(Layout.loop.plan())
  expect needles(chip.channels).map(needle => needle.heading.y > 0) == [true]

  // The short way is two links shorter, so it takes two drops to block it.
  crowded = chip_after(Layout.loop.plan(), 110)
  expect needles(crowded.channels).map(needle => needle.heading.y > 0) == [false]
}
