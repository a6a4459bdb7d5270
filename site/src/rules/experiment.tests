import ./lattice { Link }
import ./layouts { Layout }

const stem = Link { first: 81, second: 82 }

fn steady_ladder() -> Experiment {
  var experiment = Experiment(Layout.ladder.plan(), Feed { spacing: 34, glazes: 3 })
  experiment.run(34 * 200)
  experiment
}

fn Experiment.stem_width(self) -> Text {
  @chip.channels.first_where(channel => channel.link() == stem)?.width.name else "gone"
}

fn Experiment.pinch_stem(edit self) {
  var plan = @plan
  plan.resize(stem, -1)
  @redraw(plan)
}

test "a whole stroke is one step to undo and redo, and the chip follows" {
  var experiment = Experiment(Layout.ring.plan(), Feed { spacing: 30, glazes: 3 })
  before = copy experiment.plan
  experiment.finish_stroke(before)
  expect not experiment.can_undo()

  experiment.pinch_stem()
  experiment.pinch_stem()
  experiment.finish_stroke(before)
  expect experiment.stem_width() == "pinched"

  experiment.undo()
  expect experiment.stem_width() == "plain" and not experiment.can_undo()

  experiment.redo()
  expect experiment.stem_width() == "pinched" and not experiment.can_redo()
}

test "Undo and Redo keep the tile and the drops" {
  var experiment = steady_ladder()
  (before, chip) = (copy experiment.plan, copy experiment.chip)
  experiment.pinch_stem()
  experiment.finish_stroke(before)

  experiment.undo()
  expect experiment.chip == chip

  experiment.redo()
  expect experiment.chip.tile == chip.tile and experiment.chip.released == chip.released
  expect experiment.chip.drops_afloat() == chip.drops_afloat() > 0
}

test "a new spacing or a pinch has the rhythm read afresh, but new glazes don't" {
  var recolored = steady_ladder()
  var respaced = copy recolored, pinched = copy recolored
  recolored.set_glazes(5)
  recolored.set_spacing(34)
  respaced.set_spacing(35)
  pinched.pinch_stem()
  expect recolored.rhythm() == :repeats(5)
  expect respaced.rhythm() == :too_soon and pinched.rhythm() == :too_soon
}

test "starting over cleans the tile, and Undo brings back the old channels" {
  var experiment = steady_ladder()
  experiment.start_over(Layout.ring.plan(), 40, 5)
  expect experiment.chip.released == 5 and experiment.chip.tile.marks.is_empty()
  expect experiment.feed == Feed { spacing: 40, glazes: 3 }

  experiment.undo()
  expect experiment.plan == Layout.ladder.plan()
}

test "a nudge always moves the spacing a little, and never further out" (spacing: Spacing) {
  var experiment = Experiment(Plan {}, Feed { spacing, glazes: 3 })
  experiment.nudge_spacing(each(0..6))
  expect 2 <= (experiment.feed.spacing - spacing).abs() <= 6
  expect min(spacing, 22) <= experiment.feed.spacing <= max(spacing, 53)
}
