import ../rules/chip { Feed }
import ../rules/plan { Plan }
import ../rules/surprise

const slab = Rect { top_left: Vec2.zero(), size: vec2(8.2, 12) }

fn straight_run() -> Chip {
  var plan = Plan {}
  plan.trace(0, 6, `-------------`)
  var chip = Chip(plan)
  for _ in 0..900 { chip.tick(Feed { spacing: 30, glazes: 3 }) }
  chip
}

test "a bead's tail reaches the next bead, and wraps at the end of a row" {
  chip = straight_run()
  strokes = printed(Sheet(slab, chip, 20, 0), chip)
  expect (strokes[0].head.x + strokes[0].tail - strokes[1].head.x).abs() < 0.001

  // The eleventh drop arrives in the first row's last beat.
  expect strokes[11].color == strokes[10].color
  expect strokes[11].head.x < 0.7 and strokes[11].head.y > strokes[10].head.y
}

test "the drops from an erased channel are blots on the bottom border" {
  var chip = straight_run()
  afloat = chip.drops_afloat()
  chip.follow(Plan {})
  blots = printed(Sheet(slab, chip, 20, 0), chip).filter(stroke => stroke.head.y > 11.5)
  expect blots.size == afloat > 0
}

test "blots show even if the pump is stopped just as a row begins" {
  var chip = straight_run()
  afloat = chip.drops_afloat()
  chip.follow(Plan {})
  blots = printed(Sheet(slab, chip, 30, 0), chip).filter(stroke => stroke.head.y > 11.5)
  expect chip.now == 30 * beat and blots.size == afloat
}

test "beads that arrive while the pump is held up don't cover each other" {
  var chip = Chip(surprise.plan(10))
  for _ in 0..4000 { chip.tick(Feed { spacing: 12, glazes: 3 }) }
  heads = printed(Sheet(slab, chip, 24, 0), chip).map(stroke => stroke.head)
  expect heads.count(head => heads.count(other => other == head) > 1) == 0
}
