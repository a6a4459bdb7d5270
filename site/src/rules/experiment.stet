// A chip as a person works on it: the plan that it follows, its feed, and the edits to undo.
import extra/undo
import ./chip { Chip, Feed, GlazeCount, Spacing }
import ./plan { Plan }
import ./rhythm { Rhythm }

// `undisturbed_since` is the number of the first drop that was released after the latest change.
pub type Experiment {
  pub readonly plan: Plan,
  pub readonly chip: Chip,
  pub readonly feed: Feed,
  history: undo.History<Plan>,
  undisturbed_since: Size = 0,
}
  // Only starting over loses a drop or a mark.
  claim every method except [start_over] { @chip.carries_on_from(old @chip) }

pub fn Experiment.new(plan: Plan, feed: Feed) -> Experiment {
  Experiment { plan, chip: Chip(plan), feed, history: undo.History<Plan>.new(max_steps: 200) }
}

pub fn Experiment.run(edit self, ticks: Int) {
  for _ in 0..ticks { @chip.tick(@feed) }
}

pub fn Experiment.rhythm(self) -> Rhythm { rhythm.find(@chip.tile, @undisturbed_since) }

pub fn Experiment.set_spacing(edit self, spacing: Spacing) {
  if spacing != @feed.spacing { @undisturbed_since = @chip.released }
  @feed.spacing = spacing
}

// Moves the spacing by a few notches, as a `roll` of a die from 0 to 5 says. It heads back toward
// the middle from either end, where chips tend to jam or to run empty.
pub fn Experiment.nudge_spacing(edit self, roll: Int) {
  require 0 <= roll < 6

  goes_up = @feed.spacing < 28 or (@feed.spacing < 48 and roll % 2 == 0)
  notches = 2 + roll / 2 * 2
  @set_spacing(if goes_up { @feed.spacing + notches } else { @feed.spacing - notches })
}

// The glazes all flow alike, so this doesn't disturb the rhythm.
pub fn Experiment.set_glazes(edit self, glazes: GlazeCount) { @feed.glazes = glazes }

// Changes the channels at once. A stroke makes many such changes, and then calls `finish_stroke`.
pub fn Experiment.redraw(edit self, take plan: Plan) {
  if plan == @plan { return }
  @plan = plan
  @follow_plan()
}

// Makes all that has changed since the plan was `before` into one step for Undo.
pub fn Experiment.finish_stroke(edit self, take before: Plan) {
  if before != @plan { @history.record(before) }
}

pub fn Experiment.can_undo(self) -> Bool { @history.can_undo() }
pub fn Experiment.can_redo(self) -> Bool { @history.can_redo() }

// These bring back the channels, and not the drops that were in them.
pub fn Experiment.undo(edit self) {
  if @history.undo(edit @plan) { @follow_plan() }
}

pub fn Experiment.redo(edit self) {
  if @history.redo(edit @plan) { @follow_plan() }
}

fn Experiment.follow_plan(edit self) {
  @chip.follow(@plan)
  @undisturbed_since = @chip.released
}

// Begins again with a clean tile, and runs for some beats so that there's a pattern to see. Undo
// brings back the old channels.
pub fn Experiment.start_over(edit self, take plan: Plan, spacing: Spacing, beats: Int) {
  before = replace(edit @plan, plan)
  @finish_stroke(before)
  (@chip, @undisturbed_since) = (Chip(@plan), 0)
  @feed.spacing = spacing
  @run(beats * spacing)
}
