// What holds partway through a tick. It's only here to prove the claims in chip.stet and chip/.
part of chip

// Whether only the drops have changed.
spec fn have_same_oil(before: [Channel], after: [Channel]) -> Bool {
  after.size == before.size and every i, channel in after {
    channel.from == before[i].from
      and channel.to == before[i].to
      and channel.width == before[i].width
      and channel.flow == before[i].flow
  }
}

// Whether every drop has moved fairly so far, in a tick that began at `start`. No channel has
// turned round yet.
spec fn is_fair_so_far(start: Chip, now: Chip) -> Bool {
  have_same_oil(start.channels, now.channels) and every i, channel in now.channels {
    every rider in channel.riders { motion.is_fair_move(start, i, rider.drop, rider.at) }
  }
}

// What `Chip.carry_drops` does.
spec fn has_carried(was: Chip, now: Chip, stops: [Position]) -> Bool {
  have_same_oil(was.channels, now.channels)
    and stops.size == was.channels.size
    and every i, channel in was.channels {
      stops[i] == fork.stop_line(was.channels, channel)
        and now.channels[i].is_carried_up_to(channel, stops[i])
    }
}

proof fn carrying_keeps_pace(was: Chip, now: Chip, stops: [Position]) {
  require has_carried(was, now, stops)
  claim is_fair_so_far(was, now)

  prove every i, channel in now.channels {
    every k, rider in channel.riders {
      motion.keeps_pace(was.channels, was.channels[i], was.channels[i].riders[k], rider.at)
    }
  } by {
    one_keeps_pace(was.channels, was.channels[i], channel, k)
  }
}

proof fn one_keeps_pace(channels: [Channel], was: Channel, now: Channel, k: Int) {
  require now.is_carried_up_to(was, fork.stop_line(channels, was)), 0 <= k < now.riders.size
  claim motion.keeps_pace(channels, was, was.riders[k], now.riders[k].at)
}

proof fn carrying_keeps_distance(was: Chip, now: Chip, stops: [Position]) {
  require has_carried(was, now, stops)
  claim motion.keeps_distance(was, now)
}

// Whether a drop has entered this channel in this tick. It's then in the way of any other.
spec fn has_taken_one(start: Chip, channel: Channel) -> Bool {
  channel.riders.last() is some(last)
    and last.at <= top_pace
    and motion.is_due_at(start, channel.from, last.drop)
}

// Whether the first `done` channels have had their turn to pass a drop on.
spec fn has_served(start: Chip, now: Chip, done: Int) -> Bool {
  now.channels.size == start.channels.size and every i, was in start.channels {
    (was.room() < 0 or now.channels[i].room() >= 0 or has_taken_one(start, now.channels[i]))
      and if was.has_arrival() {
        if i < done {
          is_served(start, now, was)
        } else {
          now.channels[i].riders.first() == was.riders.first()
        }
      }
  }
}

spec fn is_served(start: Chip, now: Chip, was: Channel) -> Bool {
  first = was.riders.first() else return true
  if lattice.outlet_at(was.to) is some(outlet) { return now.tile.has_mark(first.drop, outlet) }

  every i, branch in start.channels {
    if fork.is_strongest(start.channels, was.to, i) and branch.room() >= 0 {
      now.channels.get(i) is some(entered) and has_taken_one(start, entered)
    }
  }
}

// Just what `Chip.pass_on` does.
spec fn has_passed_on(was: Chip, now: Chip, index: Int) -> Bool {
  source = was.channels.get(index) else return false
  if not source.has_arrival() { return identical(now, was) }
  if lattice.outlet_at(source.to) is some(outlet) { return has_printed(was, now, index, outlet) }

  next = fork.way_out(was.channels, source.to) else return identical(now, was)
  if was.channels[next].room() < 0 {
    identical(now, was)
  } else {
    has_handed_over(was, now, index, next)
  }
}

spec fn has_printed(was: Chip, now: Chip, index: Int, outlet: Outlet) -> Bool {
  first = was.channels.get(index)?.riders.first() else return false
  have_same_oil(was.channels, now.channels)
    and now.tile.marks
      == was.tile.marks + [Mark { drop: first.drop, outlet, time: was.now, tick: was.ticks }]
    and now.channels[index].riders == was.channels[index].riders[1..]
    and every i, channel in now.channels { i == index or channel == was.channels[i] }
}

spec fn has_handed_over(was: Chip, now: Chip, index: Int, next: Int) -> Bool {
  first = was.channels.get(index)?.riders.first() else return false
  entered = now.channels.get(next)?.riders.last() else return false
  have_same_oil(was.channels, now.channels)
    and now.tile == was.tile
    and entered.drop == first.drop
    and entered.at <= was.channels[next].pace()
    and now.channels[index].riders == was.channels[index].riders[1..]
    and now.channels[next].riders == was.channels[next].riders + [entered]
    and every i, channel in now.channels { i == index or i == next or channel == was.channels[i] }
}

proof fn arrival_was_due(start: Chip, now: Chip, index: Int) {
  require is_fair_so_far(start, now),
    0 <= index < now.channels.size,
    now.channels[index].has_arrival()
  claim motion.is_due_at(start, now.channels[index].to, now.channels[index].riders[0].drop)
}

proof fn passing_on_is_fair(start: Chip, was: Chip, now: Chip, index: Int) {
  require is_fair_so_far(start, was),
    motion.prints_fairly(start, was),
    has_passed_on(was, now, index)
  claim is_fair_so_far(start, now), motion.prints_fairly(start, now)

  if was.channels[index].has_arrival() { arrival_was_due(start, was, index) }
}

proof fn passing_on_serves(start: Chip, was: Chip, now: Chip, index: Int) {
  require is_fair_so_far(start, was), has_served(start, was, index), has_passed_on(was, now, index)
  claim has_served(start, now, index + 1)

  if was.channels[index].has_arrival() { arrival_was_due(start, was, index) }
}

// What `Chip.pump` does to the channels.
spec fn has_pumped(was: Chip, now: Chip) -> Bool {
  have_same_oil(was.channels, now.channels) and every i, channel in now.channels {
    channel == was.channels[i]
      or (channel.riders.last() is some(entered)
        and channel.riders == was.channels[i].riders + [entered]
        and entered.at == 0
        and entered.drop.number == was.released
        and fork.is_strongest(was.channels, lattice.inlet, i))
  }
}

proof fn passing_on_keeps_distance(was: Chip, now: Chip, index: Int) {
  require has_passed_on(was, now, index)
  claim motion.keeps_distance(was, now)
}

// The count of each drop, in a form that's easier to use.
pub proof fn is_in_one_place(chip: Chip, i: Int, k: Int) {
  require 0 <= i < chip.channels.size, 0 <= k < chip.channels[i].riders.size

  spec drop = chip.channels[i].riders[k].drop
  claim drop.number < chip.released
  claim every j, other in chip.channels {
    if other.holds(drop) { j == i }
  }

  claim every l, rider in chip.channels[i].riders {
    if rider.drop == drop { l == k }
  }

  // This channel has the drop's only copy, since the others can't have fewer than none.
  prove afloat(chip.channels.without(i), drop.number) >= 0
}
