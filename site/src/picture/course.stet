// The curves that channels are drawn along. Where just two channels meet, the corner is rounded
// from the middle of one to the middle of the other. That changes only the picture, and not the
// rules.
import shading { Vec2, mix }
import ../rules/channel { Channel }
import ../rules/lattice { Peg }
import ./stage { place_of }

// Half the width of a plain channel.
pub const plain_radius: F32 = 0.2

// A point on a channel's center line. `heading` is the way that the channel faces.
pub data Spot { at: Vec2, heading: Vec2, radius: F32 }

// The curve at one end of a channel. It's a parabola that starts at the middle, is drawn toward
// `peg`, and would end at `beyond`, though the channel has only its first half.
data Bend { peg: Vec2, beyond: Vec2, radius: F32 }

pub type Course { middle: Vec2, radius: F32, upstream: Bend, downstream: Bend }

// The course of each channel, in the same order.
pub fn courses(channels: [Channel]) -> List<Course> {
  meeting = meetings(channels)
  List.filled_by(channels.size, index => {
    channel = channels[index]
    Course {
      middle: middle_of(channel),
      radius: radius_of(channel),
      upstream: bend_at(channel.from, index, channels, meeting[channel.from]),
      downstream: bend_at(channel.to, index, channels, meeting[channel.to]),
    }
  })
}

// For each peg, the indexes of the channels that meet there.
pub fn meetings(channels: [Channel]) -> List<List<Size>> {
  var meeting = List.filled(lattice.peg_count, List<Size>())
  for index, channel in channels {
    meeting[channel.from].push(index)
    meeting[channel.to].push(index)
  }

  meeting
}

fn middle_of(channel: Channel) -> Vec2 { (place_of(channel.from) + place_of(channel.to)) / 2 }
fn radius_of(channel: Channel) -> F32 { plain_radius * F32(channel.width.bore) / 100 }

fn bend_at(peg: Peg, index: Size, channels: [Channel], arms: [Size]) -> Bend {
  (corner, channel) = (place_of(peg), channels[index])
  is_port = peg == lattice.inlet or lattice.outlet_at(peg) is not none
  if arms is [a, b] and not is_port {
    other = channels[if a == index { b } else { a }]
    radius = (radius_of(channel) + radius_of(other)) / 2
    return Bend { peg: corner, beyond: middle_of(other), radius }
  }

  widest = arms.map(arm => radius_of(channels[arm])).max() else plain_radius
  Bend { peg: corner, beyond: corner * 2 - middle_of(channel), radius: widest }
}

// `along` runs from 0 at the upstream end to 1 at the downstream one.
pub fn Course.spot(self, along: F32) -> Spot {
  (bend, facing) = if along < 0.5 { (@upstream, F32(-1)) } else { (@downstream, F32(1)) }
  t = (along - 0.5).abs()
  (near, far) = (@middle.mix(bend.peg, t), bend.peg.mix(bend.beyond, t))
  Spot {
    at: near.mix(far, t),
    heading: (far - near).normalize_or_zero() * facing,
    radius: mix(@radius, bend.radius, (2 * t).powi(2)),
  }
}
