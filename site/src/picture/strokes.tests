import ../rules/chip { Feed }
import ../rules/layouts { Layout }
import ../rules/plan { Plan }
import ../rules/sketches { chip_after }
import ../rules/surprise
import ../rules/tile { RowBeats }

const slab = Rect { top_left: Vec2.zero(), size: vec2(8.2, 12) }

test "a bead's tail reaches the next bead, and wraps at the end of a row" {
  chip = chip_after(Layout.line.plan(), 900)
  strokes = printed(Sheet(slab, chip, 20, 0), chip)
  expect (strokes[0].head.x + strokes[0].tail - strokes[1].head.x).abs() < 0.001

  // The eleventh drop arrives in the first row's last beat.
  expect strokes[11].color == strokes[10].color
  expect strokes[11].head.x < 0.7 and strokes[11].head.y > strokes[10].head.y
}

test "the drops from an erased channel are blots on the bottom border" {
  var chip = chip_after(Layout.line.plan(), 900)
  afloat = chip.drops_afloat()
  chip.follow(Plan {})
  blots = printed(Sheet(slab, chip, 20, 0), chip).filter(stroke => stroke.head.y > 11.5)
  expect blots.size == afloat > 0
}

test "blots show even if the pump is stopped just as a row begins" {
  var chip = chip_after(Layout.line.plan(), 900)
  afloat = chip.drops_afloat()
  chip.follow(Plan {})
  blots = printed(Sheet(slab, chip, 30, 0), chip).filter(stroke => stroke.head.y > 11.5)
  expect chip.now == 30 * beat and blots.size == afloat
}

test "beads that arrive while the pump is held up don't cover each other" {
  chip = chip_after(surprise.plan(10), 4000, spacing: 12)
  heads = printed(Sheet(slab, chip, 24, 0), chip).map(stroke => stroke.head)
  expect heads.count(head => heads.count(other => other == head) > 1) == 0
}

// How many beads are wholly in their band, with a part that no later bead covers. A tail that has
// wrapped has its head before the start of the row, and isn't one.
fn beads_in_sight(sheet: Sheet, strokes: [Stroke]) -> Int {
  var count = 0
  for band in sheet.bands {
    heads = strokes
      .filter(stroke => stroke.clip == band.area)
      .map(stroke => stroke.head - band.area.top_left)
      .filter(head => head.x > sheet.beat_width() * 0.499 and head.y < band.area.size.y - 0.15)
    for i, head in heads {
      if heads[i + 1..].all(later => (later - head).length() > sheet.beat_width() / 6) {
        count += 1
      }
    }
  }

  count
}

// Seven rows fit in any band, so nothing has scrolled away.
test "whenever a chip is wiped out, all its drops can be seen on the tile" (
  seed: u32,
  row_beats: RowBeats,
  into_row: u8,
) {
  set_time_limit(2m)
  feed = Feed { spacing: 12 + seed % 20, glazes: 3 }
  var chip = Chip(surprise.plan(seed))
  while chip.now < 7 * row_beats * beat + into_row { chip.tick(feed) }
  chip.follow(Plan {})
  chip = chip.after(60, feed)

  sheet = Sheet(slab, chip, row_beats, 0)
  strokes = printed(sheet, chip)
  blots = strokes.count(stroke => stroke.clip == slab)
  expect beads_in_sight(sheet, strokes) + blots == chip.released
}
