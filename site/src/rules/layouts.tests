import ./chip { Chip }
import ./lattice
import ./rhythm { Rhythm }
import ./sketches { chip_after }

test "every layout carries oil, and has no loose ends" {
  chip = Chip(each(Layout.all).plan())
  expect chip.is_flowing()
  for peg in 0..lattice.peg_count {
    arms = chip.channels.count(channel => channel.from == peg or channel.to == peg)
    expect arms != 1 or peg == lattice.inlet or lattice.outlet_at(peg) is not none
  }
}

test "the layouts show a steady rhythm, a long repeat and disorder" {
  set_time_limit(2m)
  (layout, spacing, expected) = each(
    (Layout.line, 30, Rhythm.repeats(1)),
    (Layout.ladder, 34, Rhythm.repeats(5)),
    (Layout.loop, 26, Rhythm.repeats(19)),
    (Layout.honeycomb, 26, Rhythm.disorder),
  )
  chip = chip_after(layout.plan(), 260 * spacing, spacing: spacing)
  expect rhythm.find(chip.tile, 0) == expected
}
