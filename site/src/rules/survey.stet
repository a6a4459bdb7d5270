// A drawing's rhythms at every spacing. Each comes from a trial, whose chip is kept as it ended.
import ./chip { Chip, Feed, Spacing }
import ./plan { Plan }
import ./rhythm { Rhythm }

// Each notch of the dial, in order.
pub const spacings: List<Spacing> = List.filled_by(61, notch => 12 + notch)

const trial_beats = 700

// What the page would say of a chip.
pub data Entry { rhythm: Rhythm, is_held_up: Bool }

pub type Trial {
  pub readonly plan: Plan,
  pub readonly spacing: Spacing,
  pub readonly chip: Chip,
  pub readonly entry: Entry,
}
  claim @chip.matches(@plan)
  claim @entry.rhythm == rhythm.find(@chip.tile, 0) and @entry.is_held_up == @chip.is_held_up()

// This can take many seconds. It has one glaze, since a chip is reglazed when it's chosen.
pub fn Trial.run(plan: Plan, spacing: Spacing) -> Trial {
  claim identical(result.plan, plan) and result.spacing == spacing

  var chip = Chip(plan)
  for _ in 0..trial_beats * spacing { chip.tick(Feed { spacing, glazes: 1 }) }

  entry = Entry { rhythm: rhythm.find(chip.tile, 0), is_held_up: chip.is_held_up() }
  Trial { plan, spacing, chip, entry }
}

// `trials` has those that are finished.
pub type Survey { pub readonly plan: Plan, pub readonly trials: Map<Spacing, Trial> = Map() }
  claim every spacing, trial in @trials { trial.spacing == spacing and trial.plan == @plan }

pub fn Survey.new(plan: Plan) -> Survey { Survey { plan } }

// Empties the survey, unless these are the channels and widths that it's about already.
pub fn Survey.follow(edit self, plan: Plan) {
  claim identical(@plan, plan)
  claim if plan == old @plan { identical(@trials, old @trials) } else { @trials.is_empty() }

  if plan != @plan { @trials.clear() }
  @plan = plan
}

// A trial is dropped if the channels were changed while it ran.
pub fn Survey.add(edit self, take trial: Trial) {
  claim identical(@plan, old @plan)
  claim if trial.plan == @plan {
    @entry(trial.spacing) == trial.entry
  } else {
    identical(self, old self)
  }

  claim every spacing: Spacing {
    spacing == trial.spacing or identical(@trials.get(spacing), (old @trials).get(spacing))
  }

  if trial.plan == @plan { @trials[trial.spacing] = trial }
}

pub fn Survey.entry(self, spacing: Spacing) -> Entry? { @trials.get(spacing)?.entry }

// The spacing to try next, which is the unfinished one nearest the dial's, or the shorter of two.
pub fn Survey.next(self, dial: Spacing) -> Spacing? {
  claim if result is some(chosen) { not @trials.has(chosen) }
  claim every other: Spacing {
    @trials.has(other)
      or (result is some(chosen)
        and ((chosen - dial).abs(), chosen) <= ((other - dial).abs(), other))
  }

  for distance in 0..spacings.size {
    if Spacing.of(dial - distance) is some(shorter) and not @trials.has(shorter) { return shorter }
    if Spacing.of(dial + distance) is some(longer) and not @trials.has(longer) { return longer }
  }

  none
}

// How many entries repeat, which a steady beat does too.
pub fn Survey.repeats(self) -> Int {
  @trials.count((_, trial) => trial.entry.rhythm is :repeats(_))
}
