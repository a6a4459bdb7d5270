// A chip as a person works on it: its plan, its feed, the plan's survey, and the steps to undo.
// Undo's steps have a part in experiment/.
import ./chip { Chip, Feed, GlazeCount, Spacing }
import ./fresh
import ./idle
import ./plan { Plan }
import ./rhythm { Rhythm }
import ./survey { Survey, Trial }
import ./tile { RowBeats }

part experiment/undo
part proofs/experiment

// Undo has the first `done` steps, and Redo has the rest. `undisturbed_since` is the number of the
// first drop that was released after the latest change.
pub type Experiment {
  pub readonly plan: Plan,
  pub readonly chip: Chip,
  pub readonly feed: Feed,
  pub readonly survey: Survey,
  steps: List<Step> = [],
  done: Size = 0,
  undisturbed_since: Size = 0,
}
  claim @done <= @steps.size <= max_steps

  // The chip has the channels that were drawn, and only drawing changes them.
  claim @chip.matches(@plan)
  claim every pub method except [redraw, undo, redo, start_over] { identical(@plan, old @plan) }

  // Every entry is about the plate's working links. A change to those empties the survey, and
  // nothing else touches a finished trial, not even running the chip that was chosen from it.
  claim identical(@survey.working, idle.working_part(@plan))
  claim idle.is_part_of(@survey.working, @plan)
  claim every pub method except [add_trial] {
    if idle.working_part(@plan) == idle.working_part(old @plan) {
      identical(@survey.trials, old @survey.trials)
    } else {
      @survey.trials.is_empty()
    }
  }

  // The chip on the plate loses no drop or mark, unless it's exchanged for another.
  claim every method except [start_over, choose_entry, undo, redo, cross, exchange] {
    @chip.carries_on_from(old @chip)
  }

  // Only running moves a drop. Anything else blots just those in the channels that it erases.
  claim every method except [run, start_over, choose_entry, undo, redo, cross, exchange] {
    @chip.is_edit_of(old @chip, @plan)
  }

  // Nothing happens to a chip while it's put away, and the glazes stay as they're set.
  claim every pub method except [finish_stroke, undo, redo, start_over, choose_entry] {
    identical(@steps, old @steps) and @done == old @done
  }
  claim every method except [set_glazes] { @feed.glazes == old @feed.glazes }

  // Only a new step can lose a chip, or any of its drops and marks.
  claim every pub method except [finish_stroke, start_over, choose_entry] {
    @still_has(old @chip) and every step in old @steps {
      if step is :new_chip(other, _) { @still_has(other.chip) }
    }
  }

// What the page opens on.
pub fn Experiment.open(plan: Plan, feed: Feed) -> Experiment {
  claim identical(result.plan, plan) and result.feed == feed
  claim if fresh.bare_chip(plan, feed) returns bare {
    result.chip.is_extension_of(bare) and result.chip.is_held_up() == bare.is_held_up()
  }

  Experiment { plan, chip: fresh.chip_for_plate(plan, feed), feed, survey: Survey(plan) }
}

pub fn Experiment.run(edit self, ticks: Int) {
  claim never uses Chip.follow

  for _ in 0..ticks { @chip.tick(@feed) }
}

pub fn Experiment.rhythm(self) -> Rhythm { rhythm.find(@chip.tile, @undisturbed_since) }

pub fn Experiment.set_spacing(edit self, spacing: Spacing) {
  if spacing != @feed.spacing { @undisturbed_since = @chip.released }
  @feed.spacing = spacing
}

// Moves the spacing by a few notches, as a `roll` of a die from 0 to 5 says. It heads back toward
// the middle from either end, where chips tend to jam or to run empty.
pub fn Experiment.nudge_spacing(edit self, roll: Int) {
  require 0 <= roll < 6

  goes_up = @feed.spacing < 28 or (@feed.spacing < 48 and roll % 2 == 0)
  notches = 2 + roll / 2 * 2
  @set_spacing(if goes_up { @feed.spacing + notches } else { @feed.spacing - notches })
}

// The glazes all flow alike, so this doesn't disturb the rhythm.
pub fn Experiment.set_glazes(edit self, glazes: GlazeCount) { @feed.glazes = glazes }

// Changes the channels at once. A stroke makes many such changes, and then calls `finish_stroke`.
pub fn Experiment.redraw(edit self, take plan: Plan) {
  claim @plan == plan

  if plan != @plan { @follow(plan) }
}

fn Experiment.follow(edit self, take plan: Plan) {
  @chip.follow(plan)
  @survey.follow(plan)
  @plan = plan
  @undisturbed_since = @chip.released
}

// Puts the chip away for Undo, and a fresh one on the plate, as for a layout or Surprise. `beats`
// is for tests, which can cut the head start short.
pub fn Experiment.start_over(
  edit self,
  plan: Plan,
  spacing: Spacing,
  showing: Showing,
  beats: Int? = none,
) {
  claim identical(@plan, plan) and @feed.spacing == spacing
  claim @has_one_more_step(old self)
  claim @steps.last() is some(:new_chip(left, _)) and (old self).has_on_plate(left)

  chip = fresh.chip_for_plate(plan, Feed { ..@feed, spacing }, beats: beats)
  earlier = @exchange(Shelved { plan, chip, spacing, undisturbed_since: 0 })
  @record(:new_chip(earlier, showing))
}

pub fn Experiment.add_trial(edit self, take trial: Trial) {
  claim identical(self, Experiment { ..old self, survey: @survey })
  claim if trial.working == @survey.working { @survey.entry(trial.spacing) == trial.entry }
  claim every spacing, _ in old @survey.trials { @survey.trials.has(spacing) }

  @survey.add(trial)
}

// Puts the chip away for Undo, and a finished trial's on the plate, with the idle links that are
// drawn now. The survey keeps its own.
pub fn Experiment.choose_entry(edit self, spacing: Spacing, showing: Showing) {
  require @survey.trials.has(spacing)
  spec trial = (old @survey).trials[spacing]
  claim @chip.is_extension_of(trial.chip.reglazed(@feed)) and @feed.spacing == spacing
  claim @has_one_more_step(old self)
  claim @steps.last() is some(:new_chip(left, _)) and (old self).has_on_plate(left)

  // The page then says just what the entry promised.
  claim @rhythm() == trial.entry.rhythm and @chip.is_held_up() == trial.entry.is_held_up

  prove trial.chip.matches(trial.working) and trial.working == @survey.working

  // allow(slow-guard): it runs once for each choice. As a `proved require`, it would make all of
  // Chip's proofs assume that `rhythm.find` returns.
  chip = @survey.trials[spacing].chip.reglazed(@feed).extended(@plan)
  proof rhythm.ignores_glazes(chip.tile, trial.chip.tile)
  earlier = @exchange(Shelved { plan: @plan, chip, spacing, undisturbed_since: 0 })
  @record(:new_chip(earlier, showing))
}
