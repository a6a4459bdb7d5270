import random
import ./chip { Chip }
import ./plan { Plan }
import ./sketches { random_link, traced }
import ./surprise

const good = `{"widths":[[{"first":81,"second":82},"narrow"],[{"first":68,"second":81},"plain"]],"feed":{"spacing":36,"glazes":5},"wanders":false}`

test "a save is written and read in this form" {
  plan = traced([(0, 6, `-<`), (0, 6, `/`)])
  drawing = Drawing { widths: plan.widths, feed: Feed { spacing: 36, glazes: 5 }, wanders: false }
  expect drawing.text() == good and read(good) == drawing
}

test "a drawing reads back with its links in order" (seed: u32, feed: Feed, wanders: Bool) {
  for plan in [surprise.plan(seed), Plan {}] {
    drawing = Drawing { widths: plan.widths, feed, wanders }
    expect read(drawing.text()) == drawing
    expect read(drawing.text())?.widths.keys() == plan.widths.keys()
  }
}

test "a save that's cut short anywhere can't be read" {
  expect read(good.first_bytes(each(0..good.size))) is none
}

test "one impossible or missing part spoils the whole save" {
  (part, damage) = each(
    (`"spacing":36`, `"spacing":73`),
    (`"spacing":36`, `"spacing":11`),
    (`"spacing":36`, `"spacing":36.5`),
    (`"spacing":36,`, ""),
    (`"glazes":5`, `"glazes":0`),
    (`"glazes":5`, `"glazes":6`),
    (`false`, `null`),
    (`,"wanders":false`, ""),
    (`"widths"`, `"other"`),
    (`"widths"`, `"widths":null,"other"`),
    (`"narrow"`, `"vast"`),
    (`"second":82`, `"second":83`),
    (`"second":82`, `"second":81`),
    (`"first":81,"second":82`, `"first":82,"second":81`),
    (`"first":81,"second":82`, `"first":80,"second":81`),
    (`"first":81,"second":82`, `"first":175,"second":176`),
    (`"first":81,"second":82`, `"first":-1,"second":0`),
    (`"first":81,"second":82`, `"first":68,"second":81`),
  )
  expect good.contains(part) and read(good.replace(part, damage)) is none
}

test "nonsense can't be read, however deep it goes" {
  expect read(each("nonsense", "null", "\{}", "[]", "0")) is none
  expect read(`{"other":` + "[".repeat(1_000_000)) is none
}

// Unlike the tangles in chip.tests, these may be sealed, or have no link at the inlet.
test "a chip runs on any drawing that can be read" (seed: u32, feed: Feed) {
  set_time_limit(2m)
  var rng = random.new(seed), plan = Plan {}
  for _ in 0..rng.below(1200) {
    link = random_link(edit rng)
    plan.widths[link] = Width.all[rng.below(Width.all.size)]
  }

  drawing = read(Drawing { widths: plan.widths, feed, wanders: true }.text())
    else panic("it could be drawn")
  chip = Chip(Plan { widths: drawing.widths }).after(400, drawing.feed)
  expect chip.released == chip.drops_afloat() + chip.tile.marks.size
  expect (chip.released > 0) == chip.is_flowing()
}
