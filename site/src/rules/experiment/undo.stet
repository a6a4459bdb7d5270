// Undo and Redo. A step is a stroke, or the exchange of one whole chip for another.
part of experiment

const max_steps = 200

// How the page was showing a chip: the length of its rows, and the drop that Wander counts from.
pub data Showing { row_beats: RowBeats, wander_from: Int }

// A chip that's been put away, with all that it needs to go on. The glazes aren't its own.
type Shelved { plan: Plan, chip: Chip, spacing: Spacing, undisturbed_since: Size }
  claim @chip.matches(@plan)

// A step holds whichever side of its change isn't on the plate.
type Step = stroke(Plan) | new_chip(Shelved, Showing)

// Makes all that has changed since the plan was `before` into one step for Undo.
pub fn Experiment.finish_stroke(edit self, take before: Plan) {
  claim if before == @plan {
    identical(self, old self)
  } else {
    @has_one_more_step(old self) and @steps.last() == :stroke(before)
  }

  if before != @plan { @record(:stroke(before)) }
}

fn Experiment.record(edit self, take step: Step) {
  @steps.truncate(@done)
  @steps.push(step)
  if @steps.size > max_steps { _ = @steps.remove(0) }
  @done = @steps.size
}

pub fn Experiment.can_undo(self) -> Bool { @done > 0 }
pub fn Experiment.can_redo(self) -> Bool { @done < @steps.size }

// If these bring back another chip, they keep `showing` with this one, and return the other's.
pub fn Experiment.undo(edit self, showing: Showing) -> Showing? {
  claim if old @done == 0 {
    identical(self, old self)
  } else {
    @done == old @done - 1 and @has_crossed(old self, @done)
  }

  if not @can_undo() { return none }
  @done -= 1
  @cross(showing)
}

pub fn Experiment.redo(edit self, showing: Showing) -> Showing? {
  claim if old @done == old @steps.size {
    identical(self, old self)
  } else {
    @done == old @done + 1 and @has_crossed(old self, old @done)
  }

  if not @can_redo() { return none }
  shown = @cross(showing)
  @done += 1
  shown
}

// Goes to the other side of the first step that Redo has, and leaves this side in its place. A
// stroke brings back the channels, and not the drops that were in them.
fn Experiment.cross(edit self, showing: Showing) -> Showing? {
  proved require @done < @steps.size

  // The step is taken out of the list meanwhile, so that a chip is moved and not copied.
  match take @steps.remove(@done) {
    :stroke(plan) => {
      @steps.insert(@done, :stroke(@plan))
      @follow(plan)
      none
    }
    :new_chip(other, shown) => {
      earlier = @exchange(other)
      @steps.insert(@done, :new_chip(earlier, showing))
      shown
    }
  }
}

// Puts another chip on the plate, and returns the one that was there.
fn Experiment.exchange(edit self, take other: Shelved) -> Shelved {
  Shelved { plan, chip, spacing, undisturbed_since } = take other
  @survey.follow(plan)
  Shelved {
    plan: replace(edit @plan, plan),
    chip: replace(edit @chip, chip),
    spacing: replace(edit @feed.spacing, spacing),
    undisturbed_since: replace(edit @undisturbed_since, undisturbed_since),
  }
}

// The rest is what Undo claims.

spec fn Experiment.still_has(self, earlier: Chip) -> Bool {
  @chip.carries_on_from(earlier) or any step in @steps {
    step is :new_chip(other, _) and other.chip.carries_on_from(earlier)
  }
}

spec fn Experiment.has_on_plate(self, other: Shelved) -> Bool {
  identical(@plan, other.plan)
    and identical(@chip, other.chip)
    and (@feed.spacing, @undisturbed_since) == (other.spacing, other.undisturbed_since)
}

// Whether there's one new step since `was`. It follows the latest 199 of those that Undo had, and
// Redo has none.
spec fn Experiment.has_one_more_step(self, was: Experiment) -> Bool {
  @done == @steps.size == min(was.done + 1, 200)
    and every i in 0..@done - 1 { identical(@steps[i], was.steps[i + was.done + 1 - @done]) }
}

// Whether the plate and one step have changed sides since `was`, and no other step has changed.
spec fn Experiment.has_crossed(self, was: Experiment, index: Int) -> Bool {
  @steps.size == was.steps.size
    and (every i, step in @steps { i == index or identical(step, was.steps[i]) })
    and match (was.steps.get(index), @steps.get(index)) {
      (some(:stroke(wanted)), some(:stroke(left))) => identical(@plan, wanted)
        and identical(left, was.plan)
        and @feed == was.feed
        and @chip.carries_on_from(was.chip)
        and @chip.is_edit_of(was.chip, @plan)
      (some(:new_chip(wanted, _)), some(:new_chip(left, _))) =>
        @has_on_plate(wanted) and was.has_on_plate(left)
      else => false
    }
}
