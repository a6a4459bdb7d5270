import ../rules/channel { Drop }
import ../rules/layouts { Layout }
import ../rules/plan { Plan }
import ../rules/sketches { chip_after }

// This leaves 7 units inside the border, so a beat is a third of a unit in a row of 20.
const slab = Rect { top_left: Vec2.zero(), size: vec2(8.2, 12) }

fn Sheet.place_at_beat(self, beats: Int) -> Vec2 {
  mark = Mark { drop: Drop { number: 0, glaze: :jade }, outlet: :middle, time: beats * beat }
  @place_of(mark) else panic("the middle outlet has no band")
}

fn is_near(a: Vec2, b: Vec2) -> Bool { (a - b).length() < 0.001 }

test "time runs along a row, and the latest row is at the foot of its band" {
  sheet = Sheet(slab, chip_after(Layout.loop.plan(), 50 * 30), 20, 0)
  foot = sheet.bands[0].area.bottom_right().y - row_height / 2
  expect is_near(sheet.place_at_beat(40), vec2(0.6 + 0.5 / 3, foot))
  expect is_near(sheet.place_at_beat(49), vec2(0.6 + 9.5 / 3, foot))
  expect is_near(sheet.place_at_beat(29), vec2(0.6 + 9.5 / 3, foot - row_height))
}

test "an outlet has a band while oil reaches it or its marks are showing" {
  var chip = chip_after(Layout.ladder.plan(), 40 * 30)
  expect Sheet(slab, chip, 20, 0).bands.map(band => band.outlet) == [:upper, :lower]

  chip.follow(Layout.loop.plan())
  expect Sheet(slab, chip, 20, 0).bands.map(band => band.outlet) == [:upper, :middle, :lower]
  expect Sheet(slab, Chip(Plan {}), 20, 0).bands.size == 1
}

test "scrolling back shows the first marks again" {
  chip = chip_after(Layout.delta.plan(), 200 * 30)
  first = chip.tile.marks[0]
  expect not Sheet(slab, chip, 12, 0).visible(chip.tile.marks).has(first)
  expect Sheet(slab, chip, 12, 10).visible(chip.tile.marks).has(first)
}

test "every repeat has a row that holds whole turns of it" {
  period = each(1..=rhythm.longest_repeat)
  expect fitting(:repeats(period)) is some(beats) and beats % period == 0
}

expect [1, 7, 13, 19].map(period => fitting(:repeats(period))) == [24, 21, 26, 19]
expect fitting(:disorder) is none
