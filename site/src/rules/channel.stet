// A channel is what a link of the plan becomes on a chip: a passage from one peg to the next, with
// oil and drops in it. Other modules can change one only by the methods here, none of which lets a
// drop pass another.
import json { Json }
import ./lattice { Link, Peg }

// Every channel is this long, and drops keep their centers at least `gap` apart.
pub const length = 100_000
pub const gap = 42_000

// A distance from a channel's upstream end.
pub type Position = Int where 0 <= it <= length

// The pump pushes in this much oil at each tick, so no channel can carry more. It divides evenly in
// many ways, so that branches that are alike get exactly the same flow.
pub const pump_flow = 504_000
pub type Flow = Int where 0 <= it <= pump_flow

// No drop goes further than this along a channel in one tick. It's well short of `gap`.
pub const top_pace = 12_000

// `bore` is a percentage of the width that a channel is drawn with.
pub table Width | bore: Int {
  hair          | 42
  pinched       | 56
  narrow        | 75
  plain         | 100
  wide          | 130
}

pub Width is Json

pub type Glaze = cobalt | coral | saffron | jade | plum

// Drops are numbered from 0, in the order that they're released.
pub data Drop { number: Size, glaze: Glaze }
pub data Rider { drop: Drop, at: Position }

pub fn Drop.reglazed(self, glaze_of: fn(Size) -> Glaze) -> Drop {
  Drop { number: @number, glaze: glaze_of(@number) }
}

// A channel always faces the way that its oil runs, and its first rider is the furthest along.
pub type Channel {
  pub readonly from: Peg,
  pub readonly to: Peg,
  pub width: Width,
  pub readonly flow: Flow = 0,
  pub readonly riders: List<Rider> = [],
} where from != to
  // Each drop is well behind the one before it, so none can overlap or overtake another.
  claim every i in 1..@riders.size { @riders[i].at + gap <= @riders[i - 1].at }

pub fn Channel.new(link: Link, width: Width) -> Channel {
  claim result.riders.is_empty() and result.link() == link and result.width == width

  Channel { from: link.first, to: link.second, width }
}

pub fn Channel.link(self) -> Link {
  claim (result.first, result.second) == (@from, @to)
    or (result.first, result.second) == (@to, @from)

  Link { first: min(@from, @to), second: max(@from, @to) }
}

// Whether two channels join the same pegs and have the same drops in the same places, though they
// may face opposite ways.
pub spec fn Channel.stands_as(self, other: Channel) -> Bool {
  if @from == other.from { return @to == other.to and @riders == other.riders }

  @from == other.to
    and @to == other.from
    and @riders.size == other.riders.size
    and every i, rider in @riders {
      rider.drop == other.riders[@riders.size - 1 - i].drop
        and rider.at + other.riders[@riders.size - 1 - i].at == length
    }
}

// How far a rider is from the peg at one end.
pub spec fn Channel.distance(self, peg: Peg, rider: Rider) -> Int {
  if peg == @from { rider.at } else { length - rider.at }
}

// Whether these are the drops that `was` had, each carried along by at most one tick's worth.
pub spec fn Channel.is_carried_from(self, was: Channel) -> Bool {
  @riders.size == was.riders.size and every i, rider in @riders {
    rider.drop == was.riders[i].drop
      and was.riders[i].at <= rider.at <= was.riders[i].at + was.pace()
  }
}

// Whether the first drop has also kept short of `stop`, and each has gone as far as it could.
pub spec fn Channel.is_carried_up_to(self, was: Channel, stop: Int) -> Bool {
  @is_carried_from(was)
    and (@riders.is_empty() or @riders[0].at <= max(stop, was.riders[0].at))
    and every i, rider in @riders {
      rider.at == was.riders[i].at + was.pace()
        or rider.at >= if i == 0 { stop } else { @riders[i - 1].at - gap }
    }
}

pub spec fn Channel.holds(self, drop: Drop) -> Bool {
  any rider in @riders { rider.drop == drop }
}

// How many times the drop with this number is in the channel.
pub spec fn Channel.copies(self, number: Int) -> Int {
  @riders.count(rider => rider.drop.number == number)
}

// How hard it is to push oil through. An empty channel of plain width has a resistance of 100, and
// each drop in it adds 150.
pub fn Channel.resistance(self) -> F64 {
  (100.0 + 150.0 * F64(@riders.size)) * (100.0 / F64(@width.bore)).powi(2)
}

// How far the oil carries a drop in one tick. The same flow runs faster through a narrower bore.
pub fn Channel.pace(self) -> Size {
  claim result <= top_pace
  claim if @flow == 0 { result == 0 }
  claim if @flow >= Width.wide.bore { result > 0 }

  @flow / @width.bore
}

// A negative flow runs from `to` to `from`, so the channel turns to face that way.
pub fn Channel.set_flow(edit self, flow: Int) {
  require -pump_flow <= flow <= pump_flow
  claim @flow == flow.abs()
  claim every number: Int { @copies(number) == (old self).copies(number) }
  claim if flow >= 0 { identical(self, Channel { ..old self, flow: @flow }) }

  // Turning round moves no drop. Each is only measured from the other end.
  claim @riders.size == old @riders.size
  claim if flow < 0 {
    @from == old @to and @to == old @from and every i, rider in @riders {
      rider.drop == (old @riders)[@riders.size - 1 - i].drop
        and rider.at + (old @riders)[@riders.size - 1 - i].at == length
    }
  }

  if flow < 0 {
    self = Channel { from: @to, to: @from, width: @width, riders: @riders.reversed().map(mirrored) }
  }

  @flow = flow.abs()
}

fn mirrored(rider: Rider) -> Rider { Rider { drop: rider.drop, at: length - rider.at } }

// Carries the drops along for one tick. The first goes no further than `stop`, and the others queue
// behind it.
pub fn Channel.carry(edit self, stop: Position) {
  claim identical(self, Channel { ..old self, riders: @riders })
  claim @is_carried_up_to(old self, stop)
  claim every number: Int { @copies(number) == (old self).copies(number) }

  pace = @pace()
  for i in 0..@riders.size {
    limit = if i == 0 { stop } else { @riders[i - 1].at - gap }
    @riders[i].at = max(@riders[i].at, min(@riders[i].at + pace, limit))
  }
}

// How far past the end the first drop would go in this tick, if nothing stopped it.
pub fn Channel.overshoot(self) -> Size {
  first = @riders.first() else return 0
  max(first.at + @pace() - length, 0)
}

// How far in a new drop could be put. It's negative while the last drop is still in the way.
pub fn Channel.room(self) -> Int {
  if @riders.last() is some(last) { last.at - gap } else { length }
}

// Puts a drop behind all the others, as near to `depth` as there's room for.
pub fn Channel.admit(edit self, drop: Drop, depth: Size) {
  proved require @room() >= 0
  claim identical(self, Channel { ..old self, riders: @riders })
  claim @riders == old @riders + [Rider { drop, at: min(depth, (old self).room()) }]

  @riders.push(Rider { drop, at: min(depth, @room()) })
}

// Whether the first drop has reached the downstream end.
pub fn Channel.has_arrival(self) -> Bool { @riders.first()?.at == length }

// Only the first drop can leave, and only from the end.
pub fn Channel.let_out(edit self) -> Drop {
  proved require @has_arrival()
  claim identical(self, Channel { ..old self, riders: @riders })
  claim old @riders == [Rider { drop: result, at: length }] + @riders

  @riders.remove(0).drop
}

// The same channel, with each drop in the glaze that's given for its number.
pub fn Channel.reglazed(self, glaze_of: fn(Size) -> Glaze) -> Channel {
  riders = @riders.map(rider => Rider { ..rider, drop: rider.drop.reglazed(glaze_of) })
  Channel { ..self, riders }
}
