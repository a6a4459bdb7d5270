// The chip: its channels, the pump that feeds them, and the tile that they print on. Other modules
// can change it only by `tick` and `follow`, so its claims hold whatever they do.
import json { Json }
import ./channel { Channel, Drop, Glaze, Position, Rider, gap, top_pace }
import ./fork
import ./lattice { Link, Outlet, Peg }
import ./motion
import ./oil
import ./order
import ./plan { Plan }
import ./tile { Mark, Tile, beat }

part proofs/chip

// The ticks from one drop to the next, and how many glazes take turns.
pub type Spacing = Int where 12 <= it <= 72
pub type GlazeCount = Int where 1 <= it <= 5
pub data Feed { spacing: Spacing, glazes: GlazeCount }
pub Feed is Json

// The glaze of the drop with this number.
pub fn Feed.glaze(self, number: Size) -> Glaze { Glaze.all[number % @glazes] }

// `wait` is the ticks that the pump has spent on the next drop, and `now` is on the tile's clock.
// `last_held` is the number of the latest drop that was due, but had to wait for room at the inlet.
pub type Chip {
  pub readonly channels: List<Channel> = [],
  pub readonly tile: Tile = Tile {},
  pub readonly released: Size = 0,
  pub readonly now: Size = 0,
  pub readonly ticks: Size = 0,
  wait: Size = 0,
  last_held: Size? = none,
}
  // Every drop that has been released is in exactly one place, and there are no others.
  claim every number: Int {
    afloat(@channels, number) + @tile.copies(number)
      == (if 0 <= number < @released { 1 } else { 0 })
  }
  // No two channels join the same pegs. They're kept in reading order, however they were drawn,
  // since their order settles which of two drops is passed on or printed first in a tick.
  claim every i, one in @channels {
    every j, other in @channels { i >= j or one.link().rank() < other.link().rank() }
  }
  // The tile's clock keeps in step with the pump, and never goes back.
  claim @released * beat <= @now <= (@released + 1) * beat
  claim every method { @now >= old @now }

  claim every method { @carries_on_from(old self) }

  // Apart from edits, all that other modules can do to a chip keeps the rules of a tick.
  claim every pub method except [follow] {
    motion.moves_fairly(old self, self)
      and motion.prints_fairly(old self, self)
      and motion.keeps_distance(old self, self)
  }

// Whether nothing has been lost since the chip was `earlier`. Its marks are all still there, in the
// same order, and every drop that it had released still has to be accounted for.
pub spec fn Chip.carries_on_from(self, earlier: Chip) -> Bool {
  @tile.marks.starts_with(earlier.tile.marks) and @released >= earlier.released
}

// How many times the drop with this number is in a channel.
spec fn afloat(channels: [Channel], number: Int) -> Int {
  channels.sum(channel => channel.copies(number))
}

// Whether the chip has just the plan's channels, at the plan's widths.
pub spec fn Chip.matches(self, plan: Plan) -> Bool {
  (every channel in @channels { plan.widths.get(channel.link()) == channel.width })
    and every link, _ in plan.widths {
      any channel in @channels { channel.link() == link }
    }
}

// Whether the chip has only been edited to fit a plan since it was `earlier`. The drops in each
// channel that's gone are blotted, nothing else is printed, and the other drops and the pump are
// just as they were.
pub spec fn Chip.is_edit_of(self, earlier: Chip, plan: Plan) -> Bool {
  (@released, @wait, @last_held) == (earlier.released, earlier.wait, earlier.last_held)
    and (every was in earlier.channels { @has_kept_or_blotted(was, plan) })
    and every i in earlier.tile.marks.size..@tile.marks.size {
      is_fair_blot(@tile.marks[i], earlier.channels, plan)
    }
}

spec fn Chip.has_kept_or_blotted(self, was: Channel, plan: Plan) -> Bool {
  if plan.widths.has(was.link()) {
    any channel in @channels { channel.stands_as(was) }
  } else {
    every rider in was.riders { @tile.has_mark(rider.drop, none) }
  }
}

spec fn is_fair_blot(mark: Mark, before: [Channel], plan: Plan) -> Bool {
  mark.outlet is none
    and any was in before { was.holds(mark.drop) and not plan.widths.has(was.link()) }
}

pub fn Chip.new(plan: Plan) -> Chip {
  claim result.matches(plan) and result.last_held is none

  var chip = Chip {}
  chip.follow(plan)
  chip
}

// The order in which a plan's links were drawn or saved makes no difference to a new chip, or to
// one that's edited. A tick goes by the chip and the feed alone, so it makes none to their runs.
pub proof fn new_ignores_order(one: Plan, other: Plan) {
  require one == other
  claim identical(Chip(one), Chip(other))

  plan.has_one_reading_order(one.in_reading_order(), other.in_reading_order())
}

pub proof fn follow_ignores_order(chip: Chip, one: Plan, other: Plan) {
  require one == other
  claim identical(edited(chip, one), edited(chip, other))

  plan.has_one_reading_order(one.in_reading_order(), other.in_reading_order())
}

fn edited(take chip: Chip, plan: Plan) -> Chip {
  chip.follow(plan)
  chip
}

// The glazes all flow alike, so this is the chip that the same run would have made in the feed's.
pub fn Chip.reglazed(self, feed: Feed) -> Chip {
  claim result.is_reglazed(self, feed)

  channels = @channels.map(channel => channel.reglazed(number => feed.glaze(number)))
  marks =
    @tile.marks.map(mark => Mark { ..mark, drop: mark.drop.reglazed(number => feed.glaze(number)) })
  Chip { ..self, channels, tile: Tile { marks } }
}

// Whether every drop and mark has the feed's glaze for its number, and all else is as in `other`.
pub spec fn Chip.is_reglazed(self, other: Chip, feed: Feed) -> Bool {
  identical(self, Chip { ..other, channels: @channels, tile: @tile })
    and have_same_oil(other.channels, @channels)
    and (every i, channel in @channels {
      channel.riders.size == other.channels[i].riders.size
        and every k, was in other.channels[i].riders {
          channel.riders[k] == Rider { ..was, drop: in_glaze(was.drop, feed) }
        }
    })
    and @tile.marks.size == other.tile.marks.size
    and every i, was in other.tile.marks {
      @tile.marks[i] == Mark { ..was, drop: in_glaze(was.drop, feed) }
    }
}

spec fn in_glaze(drop: Drop, feed: Feed) -> Drop { Drop { ..drop, glaze: feed.glaze(drop.number) } }

// The same chip, with the plan's other links too. They're meant to be idle, so that no oil runs in
// them, and the flows needn't be worked out again.
pub fn Chip.extended(self, plan: Plan) -> Chip {
  require every channel in @channels { plan.widths.get(channel.link()) == channel.width }
  claim result.matches(plan) and result.is_extension_of(self)
  claim result.is_held_up() == @is_held_up()

  var chip = self
  chip.add_missing(plan.in_reading_order())
  chip
}

// Whether this is `other` but for some more channels, which have no drops and no flow.
pub spec fn Chip.is_extension_of(self, other: Chip) -> Bool {
  identical(self, Chip { ..other, channels: @channels })
    and (every was in other.channels { @channels.has(was) })
    and other.has_busy_channels_of(self)
}

// Whether two chips are the same but for channels that have no drops and no flow.
pub spec fn Chip.differs_only_in_empty_channels(self, other: Chip) -> Bool {
  identical(self, Chip { ..other, channels: @channels })
    and @has_busy_channels_of(other)
    and other.has_busy_channels_of(self)
}

spec fn Chip.has_busy_channels_of(self, other: Chip) -> Bool {
  every channel in other.channels {
    @channels.has(channel) or (channel.riders.is_empty() and channel.flow == 0)
  }
}

// Whether the oil has a way from the inlet to an outlet. The pump waits while it hasn't.
pub fn Chip.is_flowing(self) -> Bool { fork.way_out(@channels, lattice.inlet) is not none }

// The pump counts as held up until this many drops in a row have been released on time.
const drops_to_recover = 30

pub fn Chip.is_held_up(self) -> Bool {
  // The drops after the one that was held have all been on time.
  claim result == (@is_flowing() and @last_held is some(held) and @released - (held + 1) < 30)

  @last_held is some(number) and @released <= number + drops_to_recover and @is_flowing()
}

pub fn Chip.drops_afloat(self) -> Int { @channels.sum(channel => channel.riders.size) }

// Moves everything on by one tick. If a drop has entered or left a channel, the flow is then worked
// out again.
pub fn Chip.tick(edit self, feed: Feed) {
  claim motion.keeps_none_waiting(old self, self)
  claim order.is_kept(old self, self) by { order.follows_from_fair_moves(old self, self) }

  // Drops are released one at a time, and never sooner than the spacing says.
  claim has_kept_the_spacing(old self, self, feed)
  claim is_on_time(old self, self, feed)
  claim has_noted_any_wait(old self, self, feed)

  spec start = self
  @ticks += 1
  loads = @loads()
  overshoots = @carry_drops()
  for index, overshoot in overshoots {
    invariant is_under_way(start, self) and motion.prints_fairly(start, self)
    invariant has_served(start, self, index)

    spec was = self
    @pass_on(index, overshoot)
    proof passing_on_is_fair(start, was, self, index)
    proof passing_on_serves(start, was, self, index)
    proof passing_on_keeps_distance(was, self, index)
  }

  @pump(feed)
  if @loads() != loads { @settle_flows() }
}

// The chip once it has run for this many times the spacing.
pub fn Chip.after(take self, beats: Int, feed: Feed) -> Chip {
  claim motion.has_same_links(old self, result)

  for _ in 0..beats * feed.spacing { @tick(feed) }
  self
}

spec fn has_kept_the_spacing(before: Chip, after: Chip, feed: Feed) -> Bool {
  if after.released == before.released { return after.wait <= before.wait + 1 }
  after.released == before.released + 1 and before.wait + 1 >= feed.spacing and after.wait == 0
}

// While oil leaves the inlet, every tick counts toward the next drop. That's released as soon as
// it's due, unless another is in the mouth of the strongest branch.
spec fn is_on_time(before: Chip, after: Chip, feed: Feed) -> Bool {
  every i, _ in before.channels {
    if fork.is_strongest(before.channels, lattice.inlet, i) and after.released == before.released {
      after.wait == min(before.wait + 1, feed.spacing)
        and (after.wait < feed.spacing
          or (after.channels.get(i) is some(branch)
            and any rider in branch.riders { branch.distance(lattice.inlet, rider) < gap }))
    }
  }
}

// A drop is held up just when it's due, oil leaves the inlet, and yet it isn't released.
spec fn has_noted_any_wait(before: Chip, after: Chip, feed: Feed) -> Bool {
  if before.is_flowing() and before.wait + 1 >= feed.spacing and after.released == before.released {
    after.last_held == before.released
  } else {
    after.last_held == before.last_held
  }
}

// How many drops each channel holds.
fn Chip.loads(self) -> List<Size> { @channels.map(channel => channel.riders.size) }

// Returns how far past its channel's end each first drop would have gone.
fn Chip.carry_drops(edit self) -> List<Size> {
  claim have_same_oil(old @channels, @channels)
  claim identical(self, Chip { ..old self, channels: @channels })
  claim result.size == @channels.size
    and every i, overshoot in result { overshoot <= @channels[i].pace() }
  claim every i, channel in @channels { channel.is_carried_from((old @channels)[i]) }
  claim is_under_way(old self, self)
  claim motion.keeps_distance(old self, self)

  stops = @channels.map(channel => fork.stop_line(@channels, channel))
  overshoots = @channels.map(channel => channel.overshoot())
  for index in 0..@channels.size { @channels[index].carry(stops[index]) }

  proof carrying_keeps_pace(old self, self, stops)
  proof carrying_keeps_distance(old self, self, stops)
  overshoots
}

// If a drop has reached the end of this channel, it's printed, or goes on by the strongest branch.
// It waits while there's no room in that branch, and never settles for a weaker one.
fn Chip.pass_on(edit self, index: Size, overshoot: Size) {
  proved require index < @channels.size and overshoot <= @channels[index].pace()
  claim has_passed_on(old self, self, index)
  claim identical(self, Chip { ..old self, channels: @channels, tile: @tile })
  claim only_the_strongest_gained(old @channels, @channels, (old @channels)[index].to)

  // A drop that can go on does so.
  spec arriving = (old @channels)[index]
  spec exit = lattice.outlet_at(arriving.to)
  claim if arriving.has_arrival() and exit is not none {
    @tile.marks.last()?.drop == arriving.riders[0].drop and @tile.marks.last()?.outlet == exit
  }

  claim if arriving.has_arrival()
      and exit is none
      and fork.way_out(old @channels, arriving.to) is some(way) {
    (old @channels)[way].room() < 0 or @channels[way].riders.last()?.drop == arriving.riders[0].drop
  }

  if not @channels[index].has_arrival() { return }
  peg = @channels[index].to
  if lattice.outlet_at(peg) is some(outlet) {
    @tile.marks.push(Mark { drop: @channels[index].let_out(), outlet, time: @now, tick: @ticks })
    return
  }

  next = fork.way_out(@channels, peg) else return
  if @channels[next].room() < 0 { return }

  // The drop spends the rest of the tick at its new channel's pace.
  depth = overshoot * @channels[next].pace() / max(@channels[index].pace(), 1)
  drop = @channels[index].let_out()
  @channels[next].admit(drop, depth)
}

// Releases a drop once `spacing` ticks have passed since the last, as soon as there's room for it.
fn Chip.pump(edit self, feed: Feed) {
  claim has_pumped(old self, self)
  claim has_kept_the_spacing(old self, self, feed) and is_on_time(old self, self, feed)
  claim motion.keeps_distance(old self, self)
  claim identical(@tile, old @tile)
  claim only_the_strongest_gained(old @channels, @channels, lattice.inlet)

  next = fork.way_out(@channels, lattice.inlet) else return
  @wait = min(@wait + 1, feed.spacing)
  @now = max(@now, @released * beat + @wait * beat / feed.spacing)
  if @wait < feed.spacing { return }
  if @channels[next].room() < 0 {
    @last_held = @released
    return
  }

  @channels[next].admit(Drop { number: @released, glaze: feed.glaze(@released) }, 0)
  @released += 1
  @wait = 0
}

spec fn only_the_strongest_gained(before: [Channel], after: [Channel], peg: Peg) -> Bool {
  after.size == before.size and every index in 0..after.size {
    if after[index].riders.size > before[index].riders.size {
      fork.is_strongest(before, peg, index)
    }
  }
}

fn Chip.settle_flows(edit self) {
  claim identical(self, Chip { ..old self, channels: @channels })
  claim @channels.size == old @channels.size
  claim every i, channel in @channels {
    channel.stands_as((old @channels)[i]) and channel.width == (old @channels)[i].width
  }

  claim motion.keeps_distance(old self, self)

  flows = oil.flows(@channels)
  for index in 0..@channels.size { @channels[index].set_flow(flows[index]) }
}

// Changes the channels to match a plan. The drops in any that have gone are blotted on the tile.
pub fn Chip.follow(edit self, plan: Plan) {
  claim @matches(plan)
  claim @is_edit_of(old self, plan)

  ordered = plan.in_reading_order()
  prove every link: Link { ordered.widths.has(link) == plan.widths.has(link) }
  @resize_or_erase(ordered)
  prove @is_edit_of(old self, plan)
  @add_missing(ordered)
  prove @is_edit_of(old self, plan)
  @settle_flows()
}

fn Chip.resize_or_erase(edit self, plan: Plan) {
  claim every channel in @channels { plan.widths.get(channel.link()) == channel.width }
  claim @is_edit_of(old self, plan)

  spec start = self
  for index in reverse 0..@channels.size {
    invariant every i in 0..index { @channels[i] == start.channels[i] }

    // Each channel that has had its turn still has its drops, or has had them blotted.
    invariant every i in index..start.channels.size {
      @has_kept_or_blotted(start.channels[i], plan)
    }

    // Nothing has been printed but the drops of channels that were erased.
    invariant every i in start.tile.marks.size..@tile.marks.size {
      is_fair_blot(@tile.marks[i], start.channels, plan)
    }

    if plan.widths.get(@channels[index].link()) is some(width) {
      @channels[index].width = width
    } else {
      @blot(index)
    }
  }
}

fn Chip.blot(edit self, index: Size) {
  spec gone = (old @channels)[index]
  claim identical(self, Chip { ..old self, channels: @channels, tile: @tile })
  claim @channels == (old @channels)[..index] + (old @channels)[index + 1..]
  claim every rider in gone.riders { @tile.has_mark(rider.drop, none) }
  claim every i in old @tile.marks.size..@tile.marks.size {
    @tile.marks[i].outlet is none and gone.holds(@tile.marks[i].drop)
  }

  erased = @channels.remove(index)
  for rider in erased.riders {
    @tile.marks.push(Mark { drop: rider.drop, outlet: none, time: @now, tick: @ticks })
  }
}

fn Chip.add_missing(edit self, plan: Plan) {
  proved require plan.is_in_reading_order()
  proved require every channel in @channels { plan.widths.get(channel.link()) == channel.width }
  claim @is_extension_of(old self) and @matches(plan)

  links = plan.widths.keys()
  for index, link in links {
    invariant index <= @channels.size and every i in 0..index { @channels[i].link() == links[i] }
    invariant every channel in @channels { plan.widths.get(channel.link()) == channel.width }
    invariant @is_extension_of(old self)

    if @channels.get(index)?.link() != link {
      @channels.insert(index, Channel(link, plan.widths[link]))
    }
  }
}
