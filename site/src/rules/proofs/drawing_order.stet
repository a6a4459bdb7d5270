// The order in which a plan's links were drawn or saved makes no difference to a new chip, or to
// one that's edited. A tick goes by the chip and the feed alone, so it makes none to their runs.
part of chip

pub proof fn new_ignores_order(one: Plan, other: Plan) {
  require one == other
  claim identical(Chip(one), Chip(other))

  plan.has_one_reading_order(one.in_reading_order(), other.in_reading_order())
}

pub proof fn follow_ignores_order(chip: Chip, one: Plan, other: Plan) {
  require one == other
  claim identical(edited(chip, one), edited(chip, other))

  plan.has_one_reading_order(one.in_reading_order(), other.in_reading_order())
}

fn edited(take chip: Chip, plan: Plan) -> Chip {
  chip.follow(plan)
  chip
}
