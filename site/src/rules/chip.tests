import random
import ./channel { gap, length }
import ./idle
import ./layouts { Layout }
import ./sketches { random_link, scribble, shuffled, traced }
import ./surprise

fn Chip.run(edit self, ticks: Int, spacing: Spacing = 30) {
  self = @after(ticks, Feed { spacing, glazes: 3 })
}

fn straight() -> Plan { traced([(0, 6, `-------------`)]) }

// A fork whose two branches are alike, and lead to the upper and lower outlets.
fn even_fork() -> Plan { traced([(0, 6, `---------////--`), (18, 6, `\\\\--`)]) }

test "a straight line prints the drops in order, a beat apart, with the glazes in turn" {
  var chip = Chip(straight())
  chip.run(30 * 13)
  expect chip.released == 13 and chip.drops_afloat() == 9
  expect chip.tile.marks.map(mark => mark.drop.glaze) == [:cobalt, :coral, :saffron, :cobalt]

  // Thirteen links at 5,040 a tick take 258 ticks, and a mark has the time at which its tick began.
  expect chip.tile.marks.all(mark => mark.outlet == :middle and mark.journey() == 257 * beat / 30)
}

test "at every spacing, the pump releases each drop on time" {
  spacing: Spacing = each(12..=72)
  var chip = Chip(straight())
  for tick in 1..=4 * spacing {
    chip.run(1, spacing: spacing)
    expect chip.released == tick / spacing and chip.now == tick * beat / spacing
  }
}

test "each drop turns the next one away from the branch that it took" {
  var chip = Chip(even_fork())
  chip.run(900, spacing: 50)
  outlets = chip.tile.marks.filter_map(mark => mark.outlet)
  expect outlets[..6] == [:upper, :lower, :upper, :lower, :upper, :lower]
}

test "drops shun a pinched branch until the other is crowded" {
  var plan = even_fork()
  plan.trace(22, 2, `-<<`)
  var chip = Chip(plan)
  chip.run(900, spacing: 50)
  marks = chip.tile.marks.sorted_by(mark => mark.drop.number)
  expect marks[..3].map(mark => mark.outlet) == [:lower, :lower, :upper]
}

test "the pump and the drops wait while the way is cut, and go on when it's mended" {
  var chip = Chip(straight())
  chip.run(100)
  chip.follow(traced([(0, 6, `------------`)]))
  before = chip.channels
  chip.run(500)
  expect not chip.is_flowing() and chip.released == 3 and chip.channels == before

  chip.follow(straight())
  chip.run(300)
  expect chip.tile.marks.size == 4
}

test "erasing channels blots their drops on the tile, and leaves the others afloat" {
  var chip = Chip(straight())
  chip.run(100)
  chip.follow(traced([(0, 6, `---`)]))
  expect chip.tile.marks.map(mark => (Int(mark.drop.number), mark.outlet)) == [(0, none)]
  expect chip.tile.marks.all(mark => mark.tick == 100 and mark.time == 100 * beat / 30)
  expect chip.drops_afloat() == 2
}

// This times the drops from outside the chip, and counts those in a row that weren't late.
test "the pump is held up from when a drop is late until 30 in a row have been on time" {
  var chip = Chip(each(Layout.loop, Layout.necklace).plan())
  var waited = 0, was_late = false, on_time = 30, changes = 0
  for spacing in [12, 26, 12, 15, 60] {
    for _ in 0..2000 {
      (released, was_held_up) = (chip.released, chip.is_held_up())
      chip.run(1, spacing: spacing)
      waited += 1
      if chip.released > released {
        if not was_late { on_time += 1 }
        (waited, was_late) = (0, false)
      } else if waited >= spacing {
        (on_time, was_late) = (0, true)
      }

      expect chip.is_held_up() == (on_time < 30)
      if chip.is_held_up() != was_held_up { changes += 1 }
    }
  }

  expect changes >= 2
}

test "waiting for a way out isn't being held up, however near the last drop is to the inlet" {
  var chip = Chip(straight())
  chip.run(120 + each(0..12), spacing: 12)
  for plan in [traced([(0, 6, `------------`)]), straight()] {
    chip.follow(plan)
    for _ in 0..100 {
      chip.run(1, spacing: 12)
      expect not chip.is_held_up()
    }
  }

  expect chip.released > 15
}

test "a pump that's held up isn't called so while the way is cut, and is again once it's mended" {
  var chip = Chip(Layout.loop.plan())
  chip.run(700, spacing: 12)
  expect chip.is_held_up()

  var cut = Layout.loop.plan()
  cut.erase(Link { first: 93, second: 94 })
  chip.follow(cut)
  expect not chip.is_flowing() and not chip.is_held_up()

  chip.follow(Layout.loop.plan())
  expect chip.is_held_up()
}

// Draws, erases or resizes a random link, but spares the row that joins the inlet to an outlet.
fn meddle(edit plan: Plan, edit rng: random.Rng) {
  link = random_link(edit rng)
  match rng.below(4) {
    0 | 1 => plan.draw(link)
    2 => plan.resize(link, rng.below(5) - 2)
    else => if not straight().widths.has(link) { plan.erase(link) }
  }
}

fn tangle(edit rng: random.Rng) -> Plan {
  var plan = straight()
  for _ in 0..700 { meddle(edit plan, edit rng) }
  plan
}

// Where each drop is, as its channel and its distance from that channel's first peg.
fn Chip.places(self) -> Map<Int, (Link, Int)> {
  var places = Map<Int, (Link, Int)>()
  for channel in @channels {
    for rider in channel.riders {
      along = if channel.from < channel.to { rider.at } else { length - rider.at }
      places[rider.drop.number] = (channel.link(), along)
    }
  }

  places
}

test "while a tangle is meddled with, no drop jumps, and each turn is down the strongest flow" {
  var rng = random.new(each(1..=6))
  var plan = tangle(edit rng)
  var chip = Chip(plan)
  for _ in 0..600 {
    meddle(edit plan, edit rng)
    chip.follow(plan)
    expect Map.of(chip.channels, channel => (channel.link(), channel.width)) == plan.widths
    expect chip.channels.size == plan.widths.size

    (before, places) = (chip.channels, chip.places())
    chip.run(1, spacing: 12)
    for number, (link, along) in chip.places() {
      (last_link, last_along) = places.get(number) else continue
      if link == last_link {
        expect (along - last_along).abs() <= 12_000
        continue
      }

      left = before.first_where(channel => channel.link() == last_link) else panic("it was there")
      entered = before.first_where(channel => channel.link() == link) else panic("it was there")
      expect entered.from == left.to
      expect entered.flow
        == before.filter(other => other.from == left.to).map(other => other.flow).max()
    }
  }
}

test "an edit blots just the drops of what it erases, and moves no other" {
  var rng = random.new(each(1..=3))
  var plan = tangle(edit rng)
  var chip = Chip(plan), blots = 0
  for _ in 0..40 {
    chip.run(60, spacing: 12)
    (places, printed) = (chip.places(), chip.tile.marks.size)
    for _ in 0..60 { meddle(edit plan, edit rng) }
    chip.follow(plan)

    fresh = chip.tile.marks[printed..]
    expect fresh.all(mark => mark.outlet is none)
    for number, place in places {
      is_spared = plan.widths.has(place.0)
      expect chip.places().get(number) == if is_spared { some(place) } else { none }
      expect fresh.any(mark => mark.drop.number == number) != is_spared
    }

    expect oil.flows(chip.channels) == chip.channels.map(channel => Int(channel.flow))
    blots += fresh.size
  }

  expect blots > 0
}

// For each peg, and each channel that meets there, how far away its nearest drop is.
fn Chip.clearances(self) -> List<List<Int>> {
  var found = List.filled(lattice.peg_count, List<Int>())
  for channel in @channels {
    found[channel.from].push(channel.riders.last()?.at else length)
    found[channel.to].push(length - (channel.riders.first()?.at else 0))
  }

  found
}

// The proof of this supposes that oil which runs into a plain peg also runs out. This doesn't.
test "drops keep their distance across every plain peg, in every layout" {
  var chip = Chip(each(Layout.all).plan())
  for _ in 0..1500 {
    chip.run(1, spacing: 12)
    expect chip.clearances().all(arms => arms.size != 2 or arms.sum() >= gap)
  }
}

test "where the oil turns round or stands still, drops come no nearer across a plain peg" {
  var rng = random.new(each(1..=3))
  var plan = tangle(edit rng)
  var chip = Chip(plan)
  for _ in 0..60 {
    for _ in 0..10 { meddle(edit plan, edit rng) }
    chip.follow(plan)
    before = chip.clearances()
    chip.run(20, spacing: 12)
    for peg, arms in chip.clearances() {
      if arms.size == 2 and peg != lattice.inlet {
        expect arms.sum() >= min(gap, before[peg].sum())
      }
    }
  }
}

// A drop waits only for the branch that it takes. If it waited for the others too, one that's
// stranded in the mouth of a dead end would shut the junction for good.
test "drops go past one that's stranded beside a junction, however near it is" {
  var chip = Chip(even_fork())
  junction = 90
  while chip.channels.all(channel => channel.from != junction or channel.riders.is_empty()) {
    chip.run(1)
  }

  // The first drop has just entered the upper branch, which is now cut off from its outlet.
  chip.follow(traced([(0, 6, `---------/`), (18, 6, `\\\\--`)]))
  stranded = chip.places().get(0) else panic("it wasn't erased")
  chip.run(900)
  expect chip.places().get(0) == stranded and chip.clearances()[junction].any(far => far < gap / 4)
  expect chip.tile.marks.count(mark => mark.outlet == :lower) == 26
}

// README.md gives this as the place where the rule of distance stops.
test "at a junction, drops in different branches can overlap" {
  var chip = Chip(Layout.honeycomb.plan())
  chip.run(1988, spacing: 12)
  expect chip.clearances()[82].sorted()[..2] == [107, 3944]
}

test "after every tick, the flows are those for where the drops now are" {
  var rng = random.new(each(1..=3))
  var chip = Chip(tangle(edit rng))
  for _ in 0..600 {
    chip.run(1, spacing: 20)
    expect oil.flows(chip.channels) == chip.channels.map(channel => Int(channel.flow))
  }
}

// Where the oil spreads out, even the strongest branch is slow, so drops may queue as far back as
// the pump. The queue has to keep moving.
test "a tangle never locks up, however close the drops are" {
  var rng = random.new(each(1..=6))
  var chip = Chip(tangle(edit rng))
  chip.run(3000, spacing: 12)
  for _ in 0..6 {
    (released, printed) = (chip.released, chip.tile.marks.size)
    chip.run(400, spacing: 12)
    expect chip.released > released and chip.tile.marks.size > printed
  }
}

// In this chip, a branch from below joins one from above that's always full.
test "a drop that has to join an endless queue still gets to the tile" {
  var chip = Chip(surprise.plan(15))
  chip.run(6000, spacing: 12)
  expect chip.tile.marks.count(mark => mark.drop.number < 200) == 200
}

// The link and peg of each drop that's about to cross a peg, if its oil is on the move.
fn Chip.crossing(self) -> Map<Int, (Link, Peg)> {
  var found = Map<Int, (Link, Peg)>()
  for channel in @channels {
    first = channel.riders.first() else continue
    if first.at >= length - gap and channel.pace() >= 250 {
      found[first.drop.number] = (channel.link(), channel.to)
    }
  }

  found
}

// The most later drops that went through a peg while one drop waited there, in a crowded chip.
fn most_overtaken(seed: u32) -> Int {
  var rng = random.new(seed)
  var chip = Chip(if seed % 4 == 0 { tangle(edit rng) } else { surprise.plan(seed) })
  var overtaken = Map<Int, Int>(), most = 0
  spacing: Spacing = 12 + rng.below(8)
  for _ in 0..2500 {
    before = chip.crossing()
    chip.run(1, spacing: spacing)
    after = chip.crossing()
    overtaken.retain((number, _) => after.get(number) == before.get(number) and after.has(number))
    for gone, (link, peg) in before {
      if after.has(gone) or chip.places().get(gone)?.0 == link { continue }
      for waiting, (_, at) in after {
        if at == peg and waiting < gone { overtaken.get_or_insert(waiting, 0) += 1 }
      }
    }

    for _, times in overtaken { most = max(most, times) }
  }

  most
}

// Five other links can meet at a peg, and each may have had a drop that got there first.
test "no drop waits at a junction while a stream of later ones goes through" (seed: u32) {
  set_time_limit(2m)
  expect most_overtaken(seed) <= 5
}

// Here the oil at one junction keeps all but stopping.
expect most_overtaken(1565397324) <= 5

test "a chip that's reglazed is just the one that would have run in those glazes" (
  seed: u32,
  feed: Feed,
  glazes: GlazeCount,
) {
  (plan, other) = (surprise.plan(seed), Feed { ..feed, glazes })
  var chip = Chip(plan), model = Chip(plan)
  while chip.tile.marks.size < 6 {
    chip.tick(feed)
    model.tick(other)
  }

  expect chip.reglazed(other) == model
}

// A surprise, among stray links of any width. Some join up, and the rest are islands and dead ends.
fn littered(seed: u32) -> Plan {
  var rng = random.new(seed), plan = surprise.plan(seed)
  times = rng.below(120)
  scribble(edit plan, edit rng, times: times, most_steps: 2)
  plan
}

test "a chip that's given its idle links late is just the one that ran with them" (
  seed: u32,
  feed: Feed,
) {
  set_time_limit(5m)
  plan = littered(seed)
  var bare = Chip(idle.working_part(plan)), whole = Chip(plan)
  while whole.tile.marks.size < 12 {
    bare.tick(feed)
    whole.tick(feed)
  }

  expect bare.extended(plan) == whole
}

// Draws the plan's new links one at a time, as a person would.
fn Chip.draw_in_turn(edit self, before: Plan, after: Plan) {
  var plan = copy before
  for link, width in after.widths {
    if plan.widths.has(link) { continue }
    plan.widths[link] = width
    @follow(plan)
  }
}

test "the same changes at the same moments give the same run, in any order of drawing" (seed: u32) {
  set_time_limit(5m)
  var rng = random.new(seed)
  var plan = littered(seed)
  var one = Chip(plan), other = Chip(shuffled(plan, edit rng))
  for _ in 0..4 {
    before = copy plan
    for _ in 0..30 { meddle(edit plan, edit rng) }
    one.draw_in_turn(before, plan)
    other.draw_in_turn(before, shuffled(plan, edit rng))

    one.follow(plan)
    other.follow(shuffled(plan, edit rng))
    one.run(200, spacing: 12)
    other.run(200, spacing: 12)
    expect one.tile == other.tile and one.places() == other.places()
  }
}
