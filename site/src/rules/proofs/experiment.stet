// What follows from the claims in experiment.stet.
part of experiment

// Every finished entry's chip has just the plate's working links, at their widths.
pub proof fn trials_have_the_working_links(experiment: Experiment, spacing: Spacing) {
  claim if experiment.survey.trials.get(spacing) is some(trial) {
    trial.chip.matches(idle.working_part(experiment.plan))
      and every channel in trial.chip.channels {
        experiment.plan.widths.get(channel.link()) == channel.width
      }
  }

  if experiment.survey.trials.get(spacing) is some(trial) {
    equal_plans_match(trial.chip, trial.working, experiment.survey.working)
  }
}

proof fn equal_plans_match(chip: Chip, one: Plan, other: Plan) {
  require one == other, chip.matches(one)
  claim chip.matches(other)
}

// Drawings with the same working links, in any order, open on the same drops, tile, pump and
// rhythm.
pub proof fn opens_alike(one: Plan, other: Plan, feed: Feed) {
  require idle.working_part(one) == idle.working_part(other)

  claim if Experiment.open(one, feed) returns ours {
    if Experiment.open(other, feed) returns theirs {
      ours.chip.differs_only_in_empty_channels(theirs.chip)
        and ours.rhythm() == theirs.rhythm()
        and ours.chip.is_held_up() == theirs.chip.is_held_up()
    }
  }

  chip.new_ignores_order(idle.working_part(one), idle.working_part(other))
  prove fresh.head_start(one) == fresh.head_start(other)
  prove if fresh.bare_chip(one, feed) returns ours {
    if fresh.bare_chip(other, feed) returns theirs { identical(ours, theirs) }
  }
}
