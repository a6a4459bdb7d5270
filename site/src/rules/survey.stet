// A drawing's rhythms at every spacing. Each comes from a trial, whose chip is kept as it ended.
import ./chip { Chip, Feed, Spacing }
import ./plan { Plan }
import ./rhythm { Rhythm }

// Each notch of the dial, in order.
pub const spacings: List<Spacing> = List.filled_by(61, notch => 12 + notch)

const trial_beats = 700

// What the page would say of a chip.
pub data Entry { rhythm: Rhythm, is_held_up: Bool }

pub type Trial {
  pub readonly plan: Plan,
  pub readonly spacing: Spacing,
  pub readonly chip: Chip,
  pub readonly entry: Entry,
}
  claim @chip.matches(@plan)

// This can take many seconds. It has one glaze, since a chip is reglazed when it's chosen.
pub fn Trial.run(plan: Plan, spacing: Spacing) -> Trial {
  var chip = Chip(plan)
  for _ in 0..trial_beats * spacing { chip.tick(Feed { spacing, glazes: 1 }) }

  entry = Entry { rhythm: rhythm.find(chip.tile, 0), is_held_up: chip.is_held_up() }
  Trial { plan, spacing, chip, entry }
}

// `trials` has those that are finished.
pub type Survey { pub readonly plan: Plan, pub readonly trials: Map<Spacing, Trial> = Map() }
  claim every spacing, trial in @trials { trial.spacing == spacing and trial.plan == @plan }

pub fn Survey.new(plan: Plan) -> Survey { Survey { plan } }

// Empties the survey, unless these are the channels and widths that it's about already.
pub fn Survey.follow(edit self, plan: Plan) {
  if plan != @plan { self = Survey(plan) }
}

// A trial is dropped if the channels were changed while it ran.
pub fn Survey.add(edit self, take trial: Trial) {
  if trial.plan == @plan { @trials[trial.spacing] = trial }
}

pub fn Survey.entry(self, spacing: Spacing) -> Entry? { @trials.get(spacing)?.entry }

// The spacing to try next, which is the unfinished one nearest the dial's, or the shorter of two.
pub fn Survey.next(self, dial: Spacing) -> Spacing? {
  spacings.filter(spacing => not @trials.has(spacing)).min_by(spacing => (spacing - dial).abs())
}

// How many entries repeat, which a steady beat does too.
pub fn Survey.repeats(self) -> Int {
  @trials.count((_, trial) => trial.entry.rhythm is :repeats(_))
}
