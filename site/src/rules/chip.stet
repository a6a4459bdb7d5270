// The chip: its channels, the pump that feeds them, and the tile that they print on. Other modules
// can change a chip only by `tick` and `follow`, or get a changed copy from `after`, `reglazed` or
// `extended`. The claims on its type hold whichever they do.
//
// This file has the tick. The pump, the edits and the changed copies each have a part in chip/.
import json { Json }
import ./channel { Channel, Drop, Glaze, Position, Rider, gap, top_pace }
import ./fork
import ./lattice { Link, Outlet, Peg }
import ./motion
import ./oil
import ./overtaking
import ./plan { Plan }
import ./tile { Mark, Tile, beat }

part chip/pump, chip/edits, chip/copies
part proofs/chip, proofs/drawing_order

// How fast a chip runs at 1×.
pub const ticks_per_second = 60

// The ticks from one drop to the next, and how many glazes take turns.
pub type Spacing = Int where 12 <= it <= 72
pub type GlazeCount = Int where 1 <= it <= 5
pub data Feed { spacing: Spacing, glazes: GlazeCount }
pub Feed is Json

// The glaze of the drop with this number.
pub fn Feed.glaze(self, number: Size) -> Glaze { Glaze.all[number % @glazes] }

// `wait` is the ticks that the pump has spent on the next drop, and `now` is on the tile's clock.
// `last_held` is the number of the latest drop that was due, but had to wait for room at the inlet.
pub type Chip {
  pub readonly channels: List<Channel> = [],
  pub readonly tile: Tile = Tile {},
  pub readonly released: Size = 0,
  pub readonly now: Size = 0,
  pub readonly ticks: Size = 0,
  wait: Size = 0,
  last_held: Size? = none,
}
  // Every drop that has been released is in exactly one place, and there are no others.
  claim every number: Int {
    afloat(@channels, number) + @tile.copies(number)
      == (if 0 <= number < @released { 1 } else { 0 })
  }
  // No two channels join the same pegs. They're kept in reading order, however they were drawn,
  // since their order settles which of two drops is passed on or printed first in a tick.
  claim every i, one in @channels {
    every j, other in @channels { i >= j or one.link().rank() < other.link().rank() }
  }
  // The tile's clock keeps in step with the pump, and never goes back.
  claim @released * beat <= @now <= (@released + 1) * beat
  claim every method { @now >= old @now }

  claim every method { @carries_on_from(old self) }

  // Apart from edits, all that other modules can do to a chip keeps the rules of a tick.
  claim every pub method except [follow] {
    motion.moves_fairly(old self, self)
      and motion.prints_fairly(old self, self)
      and motion.keeps_distance(old self, self)
  }

pub fn Chip.new(plan: Plan) -> Chip {
  claim result.matches(plan) and result.last_held is none

  var chip = Chip {}
  chip.follow(plan)
  chip
}

// Moves everything on by one tick. If a drop has entered or left a channel, the flow is then worked
// out again.
pub fn Chip.tick(edit self, feed: Feed) {
  claim motion.keeps_none_waiting(old self, self)
  claim overtaking.never_happens(old self, self) by {
    overtaking.follows_from_fair_moves(old self, self)
  }

  // The pump keeps time, and notes when it can't.
  claim has_kept_the_spacing(old self, self, feed)
  claim is_on_time(old self, self, feed)
  claim has_noted_any_wait(old self, self, feed)

  spec start = self
  @ticks += 1
  loads = @loads()
  overshoots = @carry_drops()
  for index, overshoot in overshoots {
    invariant is_fair_so_far(start, self) and motion.prints_fairly(start, self)
    invariant has_served(start, self, index)

    spec was = self
    @pass_on(index, overshoot)
    proof passing_on_is_fair(start, was, self, index)
    proof passing_on_serves(start, was, self, index)
    proof passing_on_keeps_distance(was, self, index)
  }

  @pump(feed)
  if @loads() != loads { @settle_flows() }
}

// The chip once it has run for this many ticks.
pub fn Chip.after(take self, ticks: Int, feed: Feed) -> Chip {
  claim motion.has_same_links(old self, result)

  for _ in 0..ticks { @tick(feed) }
  self
}

pub fn Chip.drops_afloat(self) -> Int { @channels.sum(channel => channel.riders.size) }

// How many drops each channel holds.
fn Chip.loads(self) -> List<Size> { @channels.map(channel => channel.riders.size) }

// Returns how far past its channel's end each first drop would have gone.
fn Chip.carry_drops(edit self) -> List<Size> {
  claim have_same_oil(old @channels, @channels)
  claim identical(self, Chip { ..old self, channels: @channels })
  claim result.size == @channels.size
    and every i, overshoot in result { overshoot <= @channels[i].pace() }
  claim every i, channel in @channels { channel.is_carried_from((old @channels)[i]) }
  claim is_fair_so_far(old self, self)
  claim motion.keeps_distance(old self, self)

  stops = @channels.map(channel => fork.stop_line(@channels, channel))
  overshoots = @channels.map(channel => channel.overshoot())
  for index in 0..@channels.size { @channels[index].carry(stops[index]) }

  proof carrying_keeps_pace(old self, self, stops)
  proof carrying_keeps_distance(old self, self, stops)
  overshoots
}

// If a drop has reached the end of this channel, it's printed, or goes on by the strongest branch.
// It waits while there's no room in that branch, and never settles for a weaker one.
fn Chip.pass_on(edit self, index: Size, overshoot: Size) {
  proved require index < @channels.size and overshoot <= @channels[index].pace()
  claim has_passed_on(old self, self, index)
  claim identical(self, Chip { ..old self, channels: @channels, tile: @tile })
  claim only_the_strongest_gained(old @channels, @channels, (old @channels)[index].to)

  // A drop that can go on does so.
  spec arriving = (old @channels)[index]
  spec exit = lattice.outlet_at(arriving.to)
  claim if arriving.has_arrival() and exit is not none {
    @tile.marks.last()?.drop == arriving.riders[0].drop and @tile.marks.last()?.outlet == exit
  }

  claim if arriving.has_arrival()
      and exit is none
      and fork.way_out(old @channels, arriving.to) is some(way) {
    (old @channels)[way].room() < 0 or @channels[way].riders.last()?.drop == arriving.riders[0].drop
  }

  if not @channels[index].has_arrival() { return }
  peg = @channels[index].to
  if lattice.outlet_at(peg) is some(outlet) {
    @tile.marks.push(Mark { drop: @channels[index].let_out(), outlet, time: @now, tick: @ticks })
    return
  }

  next = fork.way_out(@channels, peg) else return
  if @channels[next].room() < 0 { return }

  // The drop spends the rest of the tick at its new channel's pace.
  depth = overshoot * @channels[next].pace() / max(@channels[index].pace(), 1)
  drop = @channels[index].let_out()
  @channels[next].admit(drop, depth)
}

fn Chip.settle_flows(edit self) {
  claim identical(self, Chip { ..old self, channels: @channels })
  claim @channels.size == old @channels.size
  claim every i, channel in @channels {
    channel.stands_as((old @channels)[i]) and channel.width == (old @channels)[i].width
  }

  claim motion.keeps_distance(old self, self)

  flows = oil.flows(@channels)
  for index in 0..@channels.size { @channels[index].set_flow(flows[index]) }
}

// Whether nothing has been lost since the chip was `earlier`. Its marks are all still there, in the
// same order, and every drop that it had released still has to be accounted for.
pub spec fn Chip.carries_on_from(self, earlier: Chip) -> Bool {
  @tile.marks.starts_with(earlier.tile.marks) and @released >= earlier.released
}

// How many times the drop with this number is in a channel.
spec fn afloat(channels: [Channel], number: Int) -> Int {
  channels.sum(channel => channel.copies(number))
}

spec fn only_the_strongest_gained(before: [Channel], after: [Channel], peg: Peg) -> Bool {
  after.size == before.size and every index in 0..after.size {
    if after[index].riders.size > before[index].riders.size {
      fork.is_strongest(before, peg, index)
    }
  }
}
