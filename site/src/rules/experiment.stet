// A chip as a person works on it: the plan that it follows, its feed, and the edits to undo.
import extra/undo
import ./chip { Chip, Feed, GlazeCount, Spacing }
import ./plan { Plan }
import ./rhythm { Rhythm }

// `undisturbed_since` is the number of the first drop that was released after the latest change.
pub type Experiment {
  pub readonly plan: Plan,
  pub readonly chip: Chip,
  pub readonly feed: Feed,
  history: undo.History<Plan>,
  undisturbed_since: Size = 0,
}
  // The chip has the channels that were drawn, and only drawing changes them.
  claim @chip.matches(@plan)
  claim every pub method except [redraw, undo, redo, start_over] { identical(@plan, old @plan) }

  // Only starting over loses a drop or a mark.
  claim every method except [start_over] { @chip.carries_on_from(old @chip) }

  // Only running moves a drop. Anything else blots just those in the channels that it erases.
  claim every method except [run, start_over] { @chip.is_edit_of(old @chip, @plan) }

pub fn Experiment.new(plan: Plan, feed: Feed) -> Experiment {
  Experiment { plan, chip: Chip(plan), feed, history: undo.History<Plan>.new(max_steps: 200) }
}

pub fn Experiment.run(edit self, ticks: Int) {
  claim never uses Chip.follow

  for _ in 0..ticks { @chip.tick(@feed) }
}

pub fn Experiment.rhythm(self) -> Rhythm { rhythm.find(@chip.tile, @undisturbed_since) }

pub fn Experiment.set_spacing(edit self, spacing: Spacing) {
  if spacing != @feed.spacing { @undisturbed_since = @chip.released }
  @feed.spacing = spacing
}

// Moves the spacing by a few notches, as a `roll` of a die from 0 to 5 says. It heads back toward
// the middle from either end, where chips tend to jam or to run empty.
pub fn Experiment.nudge_spacing(edit self, roll: Int) {
  require 0 <= roll < 6

  goes_up = @feed.spacing < 28 or (@feed.spacing < 48 and roll % 2 == 0)
  notches = 2 + roll / 2 * 2
  @set_spacing(if goes_up { @feed.spacing + notches } else { @feed.spacing - notches })
}

// The glazes all flow alike, so this doesn't disturb the rhythm.
pub fn Experiment.set_glazes(edit self, glazes: GlazeCount) { @feed.glazes = glazes }

// Changes the channels at once. A stroke makes many such changes, and then calls `finish_stroke`.
pub fn Experiment.redraw(edit self, take plan: Plan) {
  claim @plan == plan

  if plan != @plan { @follow(plan) }
}

// Makes all that has changed since the plan was `before` into one step for Undo.
pub fn Experiment.finish_stroke(edit self, take before: Plan) {
  if before != @plan { @history.record(before) }
}

pub fn Experiment.can_undo(self) -> Bool { @history.can_undo() }
pub fn Experiment.can_redo(self) -> Bool { @history.can_redo() }

// These bring back the channels, and not the drops that were in them.
pub fn Experiment.undo(edit self) {
  var plan = @plan
  if @history.undo(edit plan) { @follow(plan) }
}

pub fn Experiment.redo(edit self) {
  var plan = @plan
  if @history.redo(edit plan) { @follow(plan) }
}

fn Experiment.follow(edit self, take plan: Plan) {
  @chip.follow(plan)
  @plan = plan
  @undisturbed_since = @chip.released
}

// Begins again with a clean tile, and runs for some beats so that there's a pattern to see. Undo
// brings back the old channels.
pub fn Experiment.start_over(edit self, take plan: Plan, spacing: Spacing, beats: Int) {
  before = replace(edit @plan, plan)
  (@chip, @undisturbed_since) = (Chip(@plan), 0)
  @finish_stroke(before)
  @feed.spacing = spacing
  @run(beats * spacing)
}
