// What happens where channels meet: which way a drop goes, and which drop goes first.
import ./channel { Channel, Position, gap, length }
import ./lattice { Peg }

// Whether this channel has the strongest flow out of the peg. Of equals, it's the one that leads
// highest up, or else furthest left, so the order in which they were drawn doesn't matter.
pub spec fn is_strongest(channels: [Channel], peg: Peg, index: Int) -> Bool {
  chosen = channels.get(index) else return false
  chosen.from == peg and chosen.flow > 0 and every other in channels {
    if other.from == peg {
      other.flow < chosen.flow or (other.flow == chosen.flow and chosen.to <= other.to)
    }
  }
}

// The channel that a drop at this peg would take. It's none if no oil leaves the peg.
pub fn way_out(channels: [Channel], peg: Peg) -> Size? {
  claim if result is some(index) { is_strongest(channels, peg, index) }
  claim (result is none) == every channel in channels { channel.from != peg or channel.flow == 0 }

  var best: Size? = none
  for index, channel in channels {
    if channel.from != peg or channel.flow == 0 { continue }
    if best is some(rival) and not outdraws(channel, channels[rival]) { continue }
    best = index
  }

  best
}

fn outdraws(channel: Channel, rival: Channel) -> Bool {
  channel.flow > rival.flow or (channel.flow == rival.flow and channel.to < rival.to)
}

// How far a channel's first drop may go in this tick. It keeps its distance from the drop that has
// just gone through the peg ahead, and gives way to one that will merge ahead of it.
pub fn stop_line(channels: [Channel], channel: Channel) -> Position {
  claim if channel.riders.first() is some(first)
      and first.at + channel.pace() >= length - gap
      and way_out(channels, channel.to) is some(next)
      and channels[next].riders.last() is some(ahead) {
    length - result + ahead.at >= gap
  }

  first = channel.riders.first() else return length
  if first.at + channel.pace() < length - gap { return length }
  if channels.any(other => has_right_of_way(other, channel)) { return length - gap }

  next = way_out(channels, channel.to) else return length
  length + channels[next].room().clamp(-gap, 0)
}

// A drop that would take longer than this many ticks to cross a junction isn't waited for.
const patience = 200

// Of two drops that are bound for one peg, the nearer goes first, or else the older. Queues meet in
// a dead heat every time, so a tie that went by the branch would shut the other one out.
fn has_right_of_way(other: Channel, channel: Channel) -> Bool {
  if other.to != channel.to or other.pace() * patience < gap { return false }
  theirs = other.riders.first() else return false
  ours = channel.riders.first() else return false
  theirs.at > ours.at or (theirs.at == ours.at and theirs.drop.number < ours.drop.number)
}
