// What one tick may do to the drops, and what it has to do. `Chip.tick` claims all of this. It
// compares a chip before the tick with the chip after it, and goes by the flows from before.
import ./channel { Channel, Drop, Rider, gap, length, top_pace }
import ./chip { Chip }
import ./fork { is_strongest }
import ./lattice { Outlet, Peg }

pub spec fn has_same_links(before: Chip, after: Chip) -> Bool {
  after.channels.size == before.channels.size and every i, channel in after.channels {
    channel.link() == before.channels[i].link() and channel.width == before.channels[i].width
  }
}

// Every drop that's in a channel got to its place by a fair move.
pub spec fn moves_fairly(before: Chip, after: Chip) -> Bool {
  has_same_links(before, after) and every i, channel in after.channels {
    every rider in channel.riders {
      is_fair_move(before, i, rider.drop, channel.distance(before.channels[i].from, rider))
    }
  }
}

// A drop goes downstream with the oil. It can only enter a channel from the peg that it has just
// reached, and only if that channel is the strongest branch there.
pub spec fn is_fair_move(before: Chip, index: Int, drop: Drop, at: Int) -> Bool {
  channel = before.channels.get(index) else return false
  (any was in channel.riders {
    was.drop == drop and keeps_pace(before.channels, channel, was, at)
  })
    or (at <= channel.pace()
      and is_strongest(before.channels, channel.from, index)
      and (is_due_at(before, channel.from, drop)
        or (channel.from == lattice.inlet and drop.number == before.released)))
}

// A drop never outruns the oil, and falls behind it only if another drop is in the way.
pub spec fn keeps_pace(channels: [Channel], channel: Channel, was: Rider, at: Int) -> Bool {
  due = min(was.at + channel.pace(), length)
  at == due or (was.at <= at < due and is_crowded(channels, channel, was))
}

// Whether there's a drop just ahead in the channel, or else this one is nearing a peg that another
// is near.
spec fn is_crowded(channels: [Channel], channel: Channel, rider: Rider) -> Bool {
  near = gap + top_pace
  (any ahead in channel.riders { rider.at < ahead.at <= rider.at + near })
    or (length - rider.at <= near and any other in channels {
      other != channel
        and (other.from == channel.to or other.to == channel.to)
        and any rival in other.riders { other.distance(channel.to, rival) <= near }
    })
}

// Whether the drop is first in a channel that leads to this peg, and can get there in this tick.
pub spec fn is_due_at(before: Chip, peg: Peg, drop: Drop) -> Bool {
  any channel in before.channels {
    channel.to == peg
      and channel.riders.first() is some(first)
      and first.drop == drop
      and first.at + channel.pace() >= length
  }
}

// Every new mark is of a drop that has just reached the outlet that the mark names.
pub spec fn prints_fairly(before: Chip, after: Chip) -> Bool {
  every i in before.tile.marks.size..after.tile.marks.size {
    after.tile.marks[i].outlet is some(outlet)
      and is_due_at(before, outlet.peg, after.tile.marks[i].drop)
  }
}

// No drop that's waiting at the end of a channel is held up without a reason.
pub spec fn keeps_none_waiting(before: Chip, after: Chip) -> Bool {
  every channel in before.channels { has_gone_on(before, after, channel) }
}

// At an outlet the drop is printed. Elsewhere, if the strongest branch has room, then that takes
// either this drop or one that's merging with it.
pub spec fn has_gone_on(before: Chip, after: Chip, channel: Channel) -> Bool {
  first = channel.riders.first() else return true
  if first.at < length { return true }
  if lattice.outlet_at(channel.to) is some(outlet) {
    return after.tile.has_mark(first.drop, outlet)
  }

  every i, branch in before.channels {
    if is_strongest(before.channels, channel.to, i)
        and every rider in branch.riders { rider.at >= gap } {
      after.channels.get(i) is some(entered)
        and any rider in entered.riders { is_due_at(before, channel.to, rider.drop) }
    }
  }
}

// A peg, and the indexes of two channels that meet there.
pub spec data Joint { peg: Peg, one: Size, other: Size }

// Drops on either side of a plain peg stay `gap` apart, as they do within a channel. If erasing a
// junction's other branches has left two of them nearer than that, they come no nearer.
pub spec fn keeps_distance(before: Chip, after: Chip) -> Bool {
  every joint: Joint {
    every least in 0..=gap {
      if joint.is_plain(before.channels) and joint.has_space(before.channels, least) {
        joint.has_space(after.channels, least)
      }
    }
  }
}

// Whether no other channel meets there, and any oil that carries drops toward the peg in one runs
// on in the other. That part follows from Kirchhoff's laws, which are only tested.
pub spec fn Joint.is_plain(self, channels: [Channel]) -> Bool {
  one = channels.get(@one) else return false
  other = channels.get(@other) else return false
  @one != @other
    and @peg != lattice.inlet
    and (every i, channel in channels {
      (channel.from == @peg or channel.to == @peg) == (i == @one or i == @other)
    })
    and runs_on(one, @peg, other)
    and runs_on(other, @peg, one)
}

spec fn runs_on(inward: Channel, peg: Peg, onward: Channel) -> Bool {
  if inward.to == peg and inward.pace() > 0 { onward.from == peg and onward.flow > 0 }
}

// Whether each drop in one channel is at least this far from each in the other, by way of the peg.
pub spec fn Joint.has_space(self, channels: [Channel], least: Int) -> Bool {
  one = channels.get(@one) else return false
  other = channels.get(@other) else return false
  every ours in one.riders {
    every theirs in other.riders {
      one.distance(@peg, ours) + other.distance(@peg, theirs) >= least
    }
  }
}
