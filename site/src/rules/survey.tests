import random
import ./lattice { Link }
import ./layouts { Layout }
import ./sketches

// A trial of no links is quick.
fn empty_trial(spacing: Spacing) -> Trial { Trial.run(Plan {}, spacing) }

test "there's a spacing for each notch of the dial" {
  expect spacings == List.filled_by(100, ticks => Spacing.of(ticks)).filter_map(notch => notch)
}

test "a trial runs for 700 beats, however many outlets it has" {
  set_time_limit(2m)
  delta = Trial.run(Layout.delta.plan(), 42)
  expect delta.entry == Entry { rhythm: :repeats(26), is_held_up: false }
  expect (delta.chip.ticks, delta.chip.released, delta.chip.drops_afloat()) == (29_400, 700, 26)
}

test "a trial whose pump is held up ends on time, with fewer drops" {
  set_time_limit(2m)
  trial = Trial.run(Layout.loop.plan(), 12)
  expect trial.entry == Entry { rhythm: :repeats(55), is_held_up: true }
  expect (trial.chip.ticks, trial.chip.released, trial.chip.drops_afloat()) == (8400, 511, 62)
}

test "trials spread out from the dial, the shorter first, and go on once one side is done" {
  set_time_limit(2m)
  var survey = Survey(Plan {}), order = List<Int>()
  while survey.next(14) is some(spacing) {
    order.push(spacing)
    survey.add(empty_trial(spacing))
  }

  expect order == [14, 13, 15, 12] + List.filled_by(57, k => 16 + k)
  expect survey.repeats() == 0 and survey.entry(72)?.rhythm == :too_soon
}

test "a change of width empties the survey, but the same links in another order don't" {
  line = Layout.line.plan()
  var survey = Survey(line), backward = Plan {}, pinched = copy line
  for link in line.widths.keys().reversed() { backward.draw(link) }
  pinched.trace(0, 6, `-<`)

  trial = Trial.run(line, 12)
  survey.add(trial)
  survey.follow(backward)
  expect survey.entry(12)?.rhythm == :repeats(1) and survey.repeats() == 1

  survey.follow(pinched)
  expect survey.entry(12) is none

  // This is one that was under way at the change.
  survey.add(trial)
  expect survey.entry(12) is none

  survey.follow(line)
  expect survey.entry(12) is none
}

test "idle links change no entry, and a trial that was under way as they changed still counts" {
  line = Layout.line.plan()
  var littered = copy line, pinched = copy line
  littered.trace(4, 6, `//`)
  pinched.trace(4, 6, `/<`)
  pinched.trace(0, 0, `--->`)

  var survey = Survey(littered)
  survey.add(Trial.run(littered, 12))
  under_way = Trial.run(littered, 13)
  for plan in [line, pinched] { survey.follow(plan) }
  survey.add(under_way)
  expect survey.trials.keys() == [12, 13] and survey.repeats() == 2

  // This makes a ring of the dead end.
  pinched.trace(5, 5, `\`)
  survey.follow(pinched)
  expect survey.trials.is_empty()
}

test "a tangle's trial prints the same tile without its stray link, and in any order" {
  set_time_limit(5m)
  tangle = sketches.dead_heat()
  var tidied = copy tangle, rng = random.new(1)
  tidied.erase(Link { first: 12, second: 13 })

  first = Trial.run(tangle, 13)
  for plan in [tidied, sketches.backward(tangle), sketches.shuffled(tangle, edit rng)] {
    again = Trial.run(plan, 13)
    expect again.entry == first.entry and again.chip.released == first.chip.released
    expect again.chip.tile == first.chip.tile
  }
}
