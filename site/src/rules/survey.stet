// A drawing's rhythms at every spacing. Each comes from a trial, whose chip is kept as it ended.
import ./chip { Chip, Feed, Spacing }
import ./fresh
import ./idle
import ./plan { Plan }
import ./rhythm { Rhythm }

// Each notch of the dial, in order.
pub const spacings: List<Spacing> = List.filled_by(61, notch => 12 + notch)

const trial_beats = 700

// What the page would say of a chip.
pub data Entry { rhythm: Rhythm, is_held_up: Bool }

// A trial leaves out the idle links, so it holds good whatever becomes of them.
pub type Trial {
  pub readonly working: Plan,
  pub readonly spacing: Spacing,
  pub readonly chip: Chip,
  pub readonly entry: Entry,
}
  claim @chip.matches(@working)
  claim @entry.rhythm == rhythm.find(@chip.tile, 0) and @entry.is_held_up == @chip.is_held_up()

// This can take many seconds. It has one glaze, since a chip is reglazed when it's chosen.
pub fn Trial.run(plan: Plan, spacing: Spacing) -> Trial {
  claim identical(result.working, idle.working_part(plan)) and result.spacing == spacing

  chip = fresh.bare_chip(plan, Feed { spacing, glazes: 1 }, beats: trial_beats)
  entry = Entry { rhythm: rhythm.find(chip.tile, 0), is_held_up: chip.is_held_up() }
  Trial { working: idle.working_part(plan), spacing, chip, entry }
}

// Neither idle links nor the order of drawing make any difference to a trial.
pub proof fn trials_agree(one: Plan, other: Plan, spacing: Spacing) {
  require idle.working_part(one) == idle.working_part(other)

  claim if Trial.run(one, spacing) returns ours {
    if Trial.run(other, spacing) returns theirs {
      identical(ours.chip, theirs.chip) and ours.entry == theirs.entry
    }
  }

  chip.new_ignores_order(idle.working_part(one), idle.working_part(other))
}

// `trials` has those that are finished.
pub type Survey { pub readonly working: Plan, pub readonly trials: Map<Spacing, Trial> = Map() }
  claim every spacing, trial in @trials { trial.spacing == spacing and trial.working == @working }

pub fn Survey.new(plan: Plan) -> Survey { Survey { working: idle.working_part(plan) } }

// Empties the survey, unless the plan has the working links and widths that it's about already.
pub fn Survey.follow(edit self, plan: Plan) {
  claim identical(@working, idle.working_part(plan))
  claim if @working == old @working { identical(@trials, old @trials) } else { @trials.is_empty() }

  working = idle.working_part(plan)
  if working != @working { @trials.clear() }
  @working = working
}

// A trial is dropped if the working links were changed while it ran.
pub fn Survey.add(edit self, take trial: Trial) {
  claim identical(@working, old @working)
  claim if trial.working == @working {
    @entry(trial.spacing) == trial.entry
  } else {
    identical(self, old self)
  }

  claim every spacing: Spacing {
    spacing == trial.spacing or identical(@trials.get(spacing), (old @trials).get(spacing))
  }

  if trial.working == @working { @trials[trial.spacing] = trial }
}

pub fn Survey.entry(self, spacing: Spacing) -> Entry? { @trials.get(spacing)?.entry }

// The spacing to try next, which is the unfinished one nearest the dial's, or the shorter of two.
pub fn Survey.next(self, dial: Spacing) -> Spacing? {
  claim if result is some(chosen) { not @trials.has(chosen) }
  claim every other: Spacing {
    @trials.has(other)
      or (result is some(chosen)
        and ((chosen - dial).abs(), chosen) <= ((other - dial).abs(), other))
  }

  for distance in 0..spacings.size {
    if Spacing.of(dial - distance) is some(shorter) and not @trials.has(shorter) { return shorter }
    if Spacing.of(dial + distance) is some(longer) and not @trials.has(longer) { return longer }
  }

  none
}

// How many entries repeat, which a steady beat does too.
pub fn Survey.repeats(self) -> Int {
  @trials.count((_, trial) => trial.entry.rhythm is :repeats(_))
}
