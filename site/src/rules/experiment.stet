// A chip as a person works on it: its plan, its feed, the plan's survey, and the steps to undo.
import ./chip { Chip, Feed, GlazeCount, Spacing }
import ./idle
import ./lattice { Link, Outlet }
import ./plan { Plan }
import ./rhythm { Rhythm }
import ./survey { Survey, Trial }
import ./tile { RowBeats }

const max_steps = 200

// How the page was showing a chip: the length of its rows, and the drop that Wander counts from.
pub data Showing { row_beats: RowBeats, since: Int }

// A chip that's been put away, with all that it needs to go on. The glazes aren't its own.
type Shelved { plan: Plan, chip: Chip, spacing: Spacing, undisturbed_since: Size }
  claim @chip.matches(@plan)

// A step holds whichever side of its change isn't on the plate.
type Step = stroke(Plan) | new_chip(Shelved, Showing)

// Undo has the first `done` steps, and Redo has the rest. `undisturbed_since` is the number of the
// first drop that was released after the latest change.
pub type Experiment {
  pub readonly plan: Plan,
  pub readonly chip: Chip,
  pub readonly feed: Feed,
  pub readonly survey: Survey,
  steps: List<Step> = [],
  done: Size = 0,
  undisturbed_since: Size = 0,
}
  claim @done <= @steps.size <= max_steps

  // The chip has the channels that were drawn, and only drawing changes them.
  claim @chip.matches(@plan)
  claim every pub method except [redraw, undo, redo, start_over] { identical(@plan, old @plan) }

  // Every entry is about the plate's working links. A change to those empties the survey, and
  // nothing else touches a finished trial, not even running the chip that was chosen from it.
  claim identical(@survey.working, idle.working_part(@plan))
  claim idle.is_part_of(@survey.working, @plan)
  claim every pub method except [add_trial] {
    if idle.working_part(@plan) == idle.working_part(old @plan) {
      identical(@survey.trials, old @survey.trials)
    } else {
      @survey.trials.is_empty()
    }
  }

  // The chip on the plate loses no drop or mark, unless it's exchanged for another.
  claim every method except [start_over, choose, undo, redo, cross, exchange] {
    @chip.carries_on_from(old @chip)
  }

  // Only running moves a drop. Anything else blots just those in the channels that it erases.
  claim every method except [run, start_over, choose, undo, redo, cross, exchange] {
    @chip.is_edit_of(old @chip, @plan)
  }

  // Nothing happens to a chip while it's put away, and the glazes stay as they're set.
  claim every pub method except [finish_stroke, undo, redo, start_over, choose] {
    identical(@steps, old @steps) and @done == old @done
  }
  claim every method except [set_glazes] { @feed.glazes == old @feed.glazes }

  // Only a new step can lose a chip, or any of its drops and marks.
  claim every pub method except [finish_stroke, start_over, choose] {
    @still_has(old @chip) and every step in old @steps {
      if step is :new_chip(other, _) { @still_has(other.chip) }
    }
  }

pub proof fn trials_have_the_working_links(experiment: Experiment, spacing: Spacing) {
  claim if experiment.survey.trials.get(spacing) is some(trial) {
    trial.chip.matches(idle.working_part(experiment.plan))
      and every channel in trial.chip.channels {
        experiment.plan.widths.get(channel.link()) == channel.width
      }
  }

  if experiment.survey.trials.get(spacing) is some(trial) {
    equal_plans_match(trial.chip, trial.working, experiment.survey.working)
  }
}

proof fn equal_plans_match(chip: Chip, one: Plan, other: Plan) {
  require one == other, chip.matches(one)
  claim chip.matches(other)
}

spec fn Experiment.still_has(self, earlier: Chip) -> Bool {
  @chip.carries_on_from(earlier) or any step in @steps {
    step is :new_chip(other, _) and other.chip.carries_on_from(earlier)
  }
}

spec fn Experiment.has_on_plate(self, other: Shelved) -> Bool {
  identical(@plan, other.plan)
    and identical(@chip, other.chip)
    and (@feed.spacing, @undisturbed_since) == (other.spacing, other.undisturbed_since)
}

// Whether there's one new step since `was`. It follows the latest 199 of those that Undo had, and
// Redo has none.
spec fn Experiment.has_one_more_step(self, was: Experiment) -> Bool {
  @done == @steps.size == min(was.done + 1, 200)
    and every i in 0..@done - 1 { identical(@steps[i], was.steps[i + was.done + 1 - @done]) }
}

// Whether the plate and one step have changed sides since `was`, and no other step has changed.
spec fn Experiment.has_crossed(self, was: Experiment, index: Int) -> Bool {
  @steps.size == was.steps.size
    and (every i, step in @steps { i == index or identical(step, was.steps[i]) })
    and match (was.steps.get(index), @steps.get(index)) {
      (some(:stroke(wanted)), some(:stroke(left))) => identical(@plan, wanted)
        and identical(left, was.plan)
        and @feed == was.feed
        and @chip.carries_on_from(was.chip)
        and @chip.is_edit_of(was.chip, @plan)
      (some(:new_chip(wanted, _)), some(:new_chip(left, _))) =>
        @has_on_plate(wanted) and was.has_on_plate(left)
      else => false
    }
}

// A chip has already run for this many beats when it appears, which is enough to fill most of the
// tile. The fewer outlets share the tile, the more rows each has to fill.
pub fn head_start(plan: Plan) -> Int {
  working = idle.working_part(plan)
  outlets = Outlet.all.count(
    outlet => working.widths.any((link, _) => link.first == outlet.peg or link.second == outlet.peg)
  )
  100 + 600 / max(outlets, 1)
}

// What the page opens on. As in a trial, the idle links are left out of the run, since even a dead
// end could change how a flow is rounded.
pub fn Experiment.open(plan: Plan, feed: Feed) -> Experiment {
  claim identical(result.plan, plan) and result.feed == feed
  claim if under_way(plan, feed) returns bare {
    result.chip.is_extension_of(bare) and result.chip.is_held_up() == bare.is_held_up()
  }

  Experiment { plan, chip: under_way(plan, feed).extended(plan), feed, survey: Survey(plan) }
}

fn under_way(plan: Plan, feed: Feed) -> Chip {
  Chip(idle.working_part(plan)).after(head_start(plan), feed)
}

// Drawings with the same working links, in any order, open on the same drops, tile, pump and
// rhythm.
pub proof fn opens_alike(one: Plan, other: Plan, feed: Feed) {
  require idle.working_part(one) == idle.working_part(other)

  claim if Experiment.open(one, feed) returns ours {
    if Experiment.open(other, feed) returns theirs {
      ours.chip.differs_only_in_empty_channels(theirs.chip)
        and ours.rhythm() == theirs.rhythm()
        and ours.chip.is_held_up() == theirs.chip.is_held_up()
    }
  }

  chip.new_ignores_order(idle.working_part(one), idle.working_part(other))
  prove head_start(one) == head_start(other)
  prove if under_way(one, feed) returns ours {
    if under_way(other, feed) returns theirs { identical(ours, theirs) }
  }
}

pub fn Experiment.run(edit self, ticks: Int) {
  claim never uses Chip.follow

  for _ in 0..ticks { @chip.tick(@feed) }
}

pub fn Experiment.rhythm(self) -> Rhythm { rhythm.find(@chip.tile, @undisturbed_since) }

pub fn Experiment.set_spacing(edit self, spacing: Spacing) {
  if spacing != @feed.spacing { @undisturbed_since = @chip.released }
  @feed.spacing = spacing
}

// Moves the spacing by a few notches, as a `roll` of a die from 0 to 5 says. It heads back toward
// the middle from either end, where chips tend to jam or to run empty.
pub fn Experiment.nudge_spacing(edit self, roll: Int) {
  require 0 <= roll < 6

  goes_up = @feed.spacing < 28 or (@feed.spacing < 48 and roll % 2 == 0)
  notches = 2 + roll / 2 * 2
  @set_spacing(if goes_up { @feed.spacing + notches } else { @feed.spacing - notches })
}

// The glazes all flow alike, so this doesn't disturb the rhythm.
pub fn Experiment.set_glazes(edit self, glazes: GlazeCount) { @feed.glazes = glazes }

// Changes the channels at once. A stroke makes many such changes, and then calls `finish_stroke`.
pub fn Experiment.redraw(edit self, take plan: Plan) {
  claim @plan == plan

  if plan != @plan { @follow(plan) }
}

// Makes all that has changed since the plan was `before` into one step for Undo.
pub fn Experiment.finish_stroke(edit self, take before: Plan) {
  claim if before == @plan {
    identical(self, old self)
  } else {
    @has_one_more_step(old self) and @steps.last() == :stroke(before)
  }

  if before != @plan { @record(:stroke(before)) }
}

fn Experiment.record(edit self, take step: Step) {
  @steps.truncate(@done)
  @steps.push(step)
  if @steps.size > max_steps { _ = @steps.remove(0) }
  @done = @steps.size
}

pub fn Experiment.can_undo(self) -> Bool { @done > 0 }
pub fn Experiment.can_redo(self) -> Bool { @done < @steps.size }

// If these bring back another chip, they keep `showing` with this one, and return the other's.
pub fn Experiment.undo(edit self, showing: Showing) -> Showing? {
  claim if old @done == 0 {
    identical(self, old self)
  } else {
    @done == old @done - 1 and @has_crossed(old self, @done)
  }

  if not @can_undo() { return none }
  @done -= 1
  @cross(@done, showing)
}

pub fn Experiment.redo(edit self, showing: Showing) -> Showing? {
  claim if old @done == old @steps.size {
    identical(self, old self)
  } else {
    @done == old @done + 1 and @has_crossed(old self, old @done)
  }

  if not @can_redo() { return none }
  @done += 1
  @cross(@done - 1, showing)
}

// Goes to the other side of a step. A stroke brings back the channels, and not the drops that were
// in them.
fn Experiment.cross(edit self, index: Size, showing: Showing) -> Showing? {
  match take replace(edit @steps[index], :stroke(@plan)) {
    :stroke(plan) => {
      @follow(plan)
      none
    }
    :new_chip(other, shown) => {
      @steps[index] = :new_chip(@exchange(other), showing)
      shown
    }
  }
}

fn Experiment.follow(edit self, take plan: Plan) {
  @chip.follow(plan)
  @survey.follow(plan)
  @plan = plan
  @undisturbed_since = @chip.released
}

// Puts another chip on the plate, and returns the one that was there.
fn Experiment.exchange(edit self, take other: Shelved) -> Shelved {
  Shelved { plan, chip, spacing, undisturbed_since } = take other
  @survey.follow(plan)
  Shelved {
    plan: replace(edit @plan, plan),
    chip: replace(edit @chip, chip),
    spacing: replace(edit @feed.spacing, spacing),
    undisturbed_since: replace(edit @undisturbed_since, undisturbed_since),
  }
}

// Puts the chip away for Undo, and begins another with a clean tile. That runs for some beats, so
// that there's a pattern to see.
pub fn Experiment.start_over(
  edit self,
  plan: Plan,
  spacing: Spacing,
  beats: Int,
  showing: Showing,
) {
  claim identical(@plan, plan) and @feed.spacing == spacing
  claim @has_one_more_step(old self)
  claim @steps.last() is some(:new_chip(left, _)) and (old self).has_on_plate(left)

  earlier = @exchange(Shelved { plan, chip: Chip(plan), spacing, undisturbed_since: 0 })
  @record(:new_chip(earlier, showing))
  @run(beats * spacing)
}

pub fn Experiment.add_trial(edit self, take trial: Trial) {
  claim identical(self, Experiment { ..old self, survey: @survey })
  claim if trial.working == @survey.working { @survey.entry(trial.spacing) == trial.entry }
  claim every spacing, _ in old @survey.trials { @survey.trials.has(spacing) }

  @survey.add(trial)
}

// Puts the chip away for Undo, and a finished trial's on the plate, with the idle links that are
// drawn now. The survey keeps its own.
pub fn Experiment.choose(edit self, spacing: Spacing, showing: Showing) {
  require @survey.trials.has(spacing)
  spec trial = (old @survey).trials[spacing]
  claim @chip.is_extension_of(trial.chip.reglazed(@feed)) and @feed.spacing == spacing
  claim @has_one_more_step(old self)
  claim @steps.last() is some(:new_chip(left, _)) and (old self).has_on_plate(left)

  // The page then says just what the entry promised.
  claim @rhythm() == trial.entry.rhythm and @chip.is_held_up() == trial.entry.is_held_up

  prove trial.chip.matches(trial.working) and trial.working == @survey.working

  // allow(slow-guard): it runs once for each choice. As a `proved require`, it would make all of
  // Chip's proofs assume that `rhythm.find` returns.
  chip = @survey.trials[spacing].chip.reglazed(@feed).extended(@plan)
  proof rhythm.ignores_glazes(chip.tile, trial.chip.tile)
  earlier = @exchange(Shelved { plan: @plan, chip, spacing, undisturbed_since: 0 })
  @record(:new_chip(earlier, showing))
}
