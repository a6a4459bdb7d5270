import ./lattice { Link }
import ./layouts { Layout }

const stem = Link { first: 81, second: 82 }

// This is a dead end at the inlet, whatever the layout.
const spur = Link { first: 68, second: 81 }
const usual = Showing { row_beats: 24, wander_from: 0 }

// It has no head start.
fn Experiment.new(plan: Plan, feed: Feed) -> Experiment {
  Experiment { plan, chip: Chip(plan), feed, survey: Survey(plan) }
}

fn steady_ladder() -> Experiment {
  var experiment = Experiment(Layout.ladder.plan(), Feed { spacing: 34, glazes: 3 })
  experiment.run(34 * 200)
  experiment
}

fn Experiment.stem_width(self) -> Text {
  @chip.channels.first_where(channel => channel.link() == stem)?.width.name else "gone"
}

fn Experiment.pinch_stem(edit self) {
  var plan = @plan
  plan.resize(stem, -1)
  @redraw(plan)
}

test "a whole stroke is one step to undo and redo, and the chip follows" {
  var experiment = Experiment(Layout.loop.plan(), Feed { spacing: 30, glazes: 3 })
  before = copy experiment.plan
  experiment.finish_stroke(before)
  expect not experiment.can_undo()

  experiment.pinch_stem()
  experiment.pinch_stem()
  experiment.finish_stroke(before)
  expect experiment.stem_width() == "pinched"

  expect experiment.undo(usual) is none
  expect experiment.stem_width() == "plain" and not experiment.can_undo()

  expect experiment.redo(usual) is none
  expect experiment.stem_width() == "pinched" and not experiment.can_redo()
}

test "Undo and Redo keep the tile and the drops" {
  var experiment = steady_ladder()
  (before, chip) = (copy experiment.plan, copy experiment.chip)
  experiment.pinch_stem()
  experiment.finish_stroke(before)

  expect experiment.undo(usual) is none
  expect experiment.chip == chip

  expect experiment.redo(usual) is none
  expect experiment.chip.tile == chip.tile and experiment.chip.released == chip.released
  expect experiment.chip.drops_afloat() == chip.drops_afloat() > 0
}

test "a new spacing or a pinch has the rhythm read afresh, but new glazes don't" {
  var recolored = steady_ladder()
  var respaced = copy recolored, pinched = copy recolored
  recolored.set_glazes(5)
  recolored.set_spacing(34)
  respaced.set_spacing(35)
  pinched.pinch_stem()
  expect recolored.rhythm() == :repeats(5)
  expect respaced.rhythm() == :too_soon and pinched.rhythm() == :too_soon
}

test "starting over cleans the tile, and Undo brings back the old chip" {
  var experiment = steady_ladder()
  experiment.start_over(Layout.loop.plan(), 40, usual, beats: 5)
  expect experiment.chip.released == 5 and experiment.chip.tile.marks.is_empty()
  expect experiment.feed == Feed { spacing: 40, glazes: 3 }

  expect experiment.undo(usual) == usual
  expect experiment.plan == Layout.ladder.plan()
  expect experiment.chip == steady_ladder().chip and experiment.rhythm() == :repeats(5)
  expect experiment.feed == Feed { spacing: 34, glazes: 3 }
}

test "Undo reaches the latest 200 steps, whether they're strokes or chips" {
  var experiment = Experiment(Plan {}, Feed { spacing: 30, glazes: 3 })
  for beats in 1..=101 {
    experiment.start_over(Layout.line.plan(), 12, usual, beats: beats)
    before = copy experiment.plan
    experiment.pinch_stem()
    experiment.finish_stroke(before)
  }

  for _ in 0..199 { _ = experiment.undo(usual) }
  expect experiment.chip.released == 2 and experiment.stem_width() == "plain"
  expect experiment.undo(usual) == usual and not experiment.can_undo()
  expect experiment.chip.released == 1 and experiment.stem_width() == "narrow"

  for _ in 0..200 { _ = experiment.redo(usual) }
  expect experiment.chip.released == 101 and experiment.stem_width() == "narrow"
  expect not experiment.can_redo()
}

test "a chosen trial is what it promised, in today's glazes, each time that it's chosen" {
  set_time_limit(2m)
  var experiment = Experiment(Layout.loop.plan(), Feed { spacing: 26, glazes: 3 })
  experiment.run(500)
  var model = Experiment(experiment.plan, Feed { spacing: 12, glazes: 5 })
  model.run(700 * 12)

  experiment.add_trial(Trial.run(experiment.plan, 12))
  experiment.set_glazes(5)
  for _ in 0..2 {
    experiment.choose_entry(12, usual)
    expect experiment.chip == model.chip and experiment.feed == model.feed
    expect experiment.rhythm() == :repeats(55) and experiment.chip.is_held_up()
    experiment.run(100)
  }
}

test "a chosen trial has the idle links that are drawn now, and not those that it was run with" {
  set_time_limit(2m)
  var earlier = Layout.loop.plan(), later = Layout.loop.plan()
  earlier.trace(4, 6, `---`)
  later.trace(4, 6, `-<`)
  later.trace(0, 0, `-->`)

  var experiment = Experiment(earlier, Feed { spacing: 26, glazes: 3 })
  experiment.add_trial(Trial.run(earlier, 12))
  experiment.redraw(later)
  experiment.choose_entry(12, usual)
  expect experiment.rhythm() == :repeats(55) and experiment.chip.is_held_up()

  var model = Experiment(later, Feed { spacing: 12, glazes: 3 })
  model.run(700 * 12)
  expect experiment.chip == model.chip and experiment.plan == later
}

// Only two spacings are surveyed, so that a move often chooses one that's finished.
type Short = Int where 12 <= it <= 13

type Move =
  | run
  | toggle_stem
  | toggle_spur
  | start_over(Layout)
  | undo
  | redo
  | space(Spacing)
  | color(GlazeCount)
  | survey(Short)
  | choose_entry(Short)

// The model never puts a chip away. It has a plate for each, which it only ever runs, edits and
// dials. Each point in its history says which plate is in view, and what's drawn on it. Of
// the survey it keeps only which spacings are finished, and it runs a chosen one afresh.
data Plate { chip: Chip, spacing: Spacing, changed_at: Int = 0 }
data Point { plate: Int, plan: Plan }

data Model {
  plates: List<Plate>,
  points: List<Point>,
  at: Int = 0,
  glazes: GlazeCount = 3,
  surveyed: Set<Int> = Set(),
}

fn Model.plate(self) -> edit Plate { @plates[@points[@at].plate] }

fn Model.run(edit self, ticks: Int) {
  feed = Feed { spacing: @plate().spacing, glazes: @glazes }
  for _ in 0..ticks { @plate().chip.tick(feed) }
}

// The spur is always idle, and so is every other link while the stem is gone.
fn working_in(plan: Plan) -> Plan {
  Plan { widths: plan.widths.filter((link, _) => link != spur and plan.widths.has(stem)) }
}

fn Model.go_to(edit self, point: Int) {
  if not 0 <= point < @points.size { return }
  is_stroke = @points[point].plate == @points[@at].plate
  if working_in(@points[point].plan) != working_in(@points[@at].plan) { @surveyed = Set() }
  @at = point
  if is_stroke {
    plan = copy @points[point].plan
    @plate().chip.follow(plan)
    @plate().changed_at = @plate().chip.released
  }
}

fn Model.add(edit self, point: Point) {
  @points = @points[..@at + 1] + [point]
  @go_to(@at + 1)
}

test "however steps are mixed, each chip is just what it would be on its own" (moves: List<Move>) {
  set_time_limit(10m)
  line = Layout.line.plan()
  var experiment = Experiment(line, Feed { spacing: 30, glazes: 3 })
  var model = Model {
    plates: [Plate { chip: Chip(line), spacing: 30 }],
    points: [Point { plate: 0, plan: line }],
  }

  for move in moves {
    match move {
      :run => {
        experiment.run(150)
        model.run(150)
      }
      :toggle_stem | :toggle_spur => {
        link = if move == :toggle_stem { stem } else { spur }
        before = copy experiment.plan
        var plan = copy before
        if plan.widths.has(link) { plan.erase(link) } else { plan.draw(link) }
        experiment.redraw(plan)
        experiment.finish_stroke(before)
        model.add(Point { plate: model.points[model.at].plate, plan })
      }
      :start_over(layout) => {
        experiment.start_over(layout.plan(), layout.spacing, usual, beats: 8)
        model.plates.push(Plate { chip: Chip(layout.plan()), spacing: layout.spacing })
        model.add(Point { plate: model.plates.size - 1, plan: layout.plan() })
        model.run(8 * layout.spacing)
      }
      :undo => {
        _ = experiment.undo(usual)
        model.go_to(model.at - 1)
      }
      :redo => {
        _ = experiment.redo(usual)
        model.go_to(model.at + 1)
      }
      :space(spacing) => {
        experiment.set_spacing(spacing)
        edit plate = model.plate()
        if spacing != plate.spacing { plate.changed_at = plate.chip.released }
        plate.spacing = spacing
      }
      :color(glazes) => {
        experiment.set_glazes(glazes)
        model.glazes = glazes
      }
      :survey(spacing) => {
        experiment.add_trial(Trial.run(experiment.plan, spacing))
        model.surveyed.add(spacing)
      }
      :choose_entry(spacing) => if model.surveyed.has(spacing) {
        experiment.choose_entry(spacing, usual)
        plan = copy model.points[model.at].plan
        model.plates.push(Plate { chip: Chip(plan), spacing })
        model.add(Point { plate: model.plates.size - 1, plan })
        model.run(700 * spacing)
      }
    }

    expect experiment.chip == model.plate().chip and experiment.plan == model.points[model.at].plan
    expect experiment.feed == Feed { spacing: model.plate().spacing, glazes: model.glazes }
    expect experiment.undisturbed_since == model.plate().changed_at
    expect survey.spacings.all(
      spacing => experiment.survey.trials.has(spacing) == model.surveyed.has(spacing)
    )
    expect experiment.can_undo() == (model.at > 0)
    expect experiment.can_redo() == (model.at + 1 < model.points.size)
  }
}

test "a nudge always moves the spacing a little, and never further out" (spacing: Spacing) {
  var experiment = Experiment(Plan {}, Feed { spacing, glazes: 3 })
  experiment.nudge_spacing(each(0..6))
  expect 2 <= (experiment.feed.spacing - spacing).abs() <= 6
  expect min(spacing, 22) <= experiment.feed.spacing <= max(spacing, 53)
}
