// The page's state: the experiment, how fast it runs, and how its tile is shown.
import ./chimes
import ./picture/sheet
import ./rules/chip { Chip, Feed, GlazeCount, Spacing, ticks_per_second }
import ./rules/drawing { Drawing }
import ./rules/experiment { Experiment, Showing }
import ./rules/layouts { Layout }
import ./rules/plan { Plan }
import ./rules/rhythm { Rhythm }
import ./rules/surprise
import ./rules/survey { Trial }
import ./rules/tile { RowBeats, beat }
import ./saving

// While the spacing wanders, each rhythm is left on show for this many drops.
const drops_on_show = 80

pub table Speed | times: Int {
  normal        | 1
  fast          | 4
  rush          | 20
}

const usual_drawing = Drawing {
  widths: Layout.delta.plan().widths,
  feed: Feed { spacing: Layout.delta.spacing, glazes: 3 },
  wanders: true,
}

// The drawing as the page opened on it, or as a person last changed it here.
var kept: Drawing = saving.load() else usual_drawing

pub var experiment = opening(drawn: @kept)
pub var rhythm: Rhythm = @experiment.rhythm()
pub var speed = Speed.normal
pub var is_paused = Window.matches_media("(prefers-reduced-motion: reduce)")

// While `fits_rows` is on, the rows follow the length of the repeat.
pub var row_beats: RowBeats = sheet.fitting(@rhythm) else sheet.usual_row
pub var fits_rows = true

// While `wanders` is on, the spacing is nudged now and then, so that there's something new to see.
// `wander_from` is the number of the drop that its count starts at.
pub var wanders: Bool = @kept.wanders
var wander_from: Int = @experiment.chip.released

// How far the tile has been scrolled into the past.
pub var rows_back = 0.0

// The part of a tick that's left over from the last frame. It starts between two whole ticks, so
// that jitter in the frames' times doesn't make them run none and two by turns.
var unspent = 0.5

pub fn opening(drawn: Drawing = usual_drawing) -> Experiment {
  Experiment.open(Plan { widths: drawn.widths }, drawn.feed)
}

// Returns how many ticks were run.
pub fn advance(seconds: F64) -> Int {
  // However long the page is left to run, it keeps its chip and its tile.
  claim Chip.new never called

  // Wander's nudges save nothing, so a tab that's left running can't overwrite another's work.
  claim never uses Storage

  if @is_paused { return 0 }

  @unspent += seconds * F64(ticks_per_second * @speed.times)
  ticks = @unspent.to_int_clamped()
  @unspent -= F64(ticks)

  printed = @experiment.chip.tile.marks.size
  @experiment.run(ticks)
  arrivals = @experiment.chip.tile.marks[printed..]
  if @speed != :rush {
    for mark in arrivals { chimes.ring(mark) }
  }

  if not arrivals.is_empty() { read_rhythm() }
  wander()
  ticks
}

fn read_rhythm() {
  @rhythm = @experiment.rhythm()
  if @fits_rows and sheet.fitting(@rhythm) is some(beats) { @row_beats = beats }
}

fn wander() {
  released = @experiment.chip.released
  if not @wanders or @rhythm == :too_soon { @wander_from = released }
  if released - @wander_from < drops_on_show { return }

  @experiment.nudge_spacing(Random.below(6))
  read_rhythm()
}

// This leaves out any stroke that's still under way.
fn save_dials() {
  (@kept.feed, @kept.wanders) = (@experiment.feed, @wanders)
  saving.save(@kept)
}

fn save_step() {
  @kept.widths = @experiment.plan.widths
  save_dials()
}

pub fn start_over(plan: Plan, spacing: Spacing) {
  @experiment.start_over(plan, spacing, showing())
  show_new_chip()
  save_step()
}

pub fn choose_entry(spacing: Spacing) {
  @experiment.choose_entry(spacing, showing())
  @wanders = false
  show_new_chip()
  save_dials()
}

fn show_new_chip() {
  show_chip(Showing { row_beats: sheet.usual_row, wander_from: @experiment.chip.released })
  read_rhythm()
}

fn showing() -> Showing { Showing { row_beats: @row_beats, wander_from: @wander_from } }

fn show_chip(shown: Showing) {
  (@rows_back, @wander_from) = (0.0, shown.wander_from)
  if @fits_rows { @row_beats = shown.row_beats }
}

pub fn invent() {
  start_over(surprise.plan(Random.below(1_000_000_000)), 30 + Random.below(16))
}

pub fn add_trial(take trial: Trial) { @experiment.add_trial(trial) }

pub fn redraw(plan: Plan) {
  @experiment.redraw(plan)
  read_rhythm()
}

pub fn finish_stroke(before: Plan) {
  @experiment.finish_stroke(before)
  if before != @experiment.plan { save_step() }
}

pub fn undo() {
  if not @experiment.can_undo() { return }
  if @experiment.undo(showing()) is some(shown) { show_chip(shown) }
  read_rhythm()
  save_step()
}

pub fn redo() {
  if not @experiment.can_redo() { return }
  if @experiment.redo(showing()) is some(shown) { show_chip(shown) }
  read_rhythm()
  save_step()
}

pub fn toggle_pause() { @is_paused = not @is_paused }
pub fn set_speed(chosen: Speed) { (@speed, @is_paused) = (chosen, false) }

pub fn set_spacing(spacing: Spacing) {
  @experiment.set_spacing(spacing)
  @wanders = false
  read_rhythm()
  save_dials()
}

pub fn toggle_wander() {
  @wanders = not @wanders
  save_dials()
}

pub fn set_glazes(glazes: GlazeCount) {
  @experiment.set_glazes(glazes)
  save_dials()
}

pub fn set_row_beats(beats: RowBeats) { (@row_beats, @fits_rows) = (beats, false) }

pub fn scroll_back(rows: F64) {
  rows_printed = @experiment.chip.now / (@row_beats * beat)
  @rows_back = (@rows_back + rows).clamp(0.0, F64(rows_printed))
}

pub fn show_latest() { @rows_back = 0.0 }

pub fn toggle_fit() {
  @fits_rows = not @fits_rows
  read_rhythm()
}
