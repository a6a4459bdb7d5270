// Specks in the oil, which show how it runs. Unlike drops, they block nothing, and they divide at a
// fork in proportion to the flow.
import gpu
import graphics { RenderPass, Texture }
import random { Rng }
import shading { Quad, Vec2, saturate, smoothstep, srgb }
import ../rules/channel { Channel, length }
import ../rules/lattice { Link }
import ./course { Course }
import ./glass
import ./shapes { coverage, nearest_along }
import ./stage { Stage }

const motes_per_link = 5
const lifetime: F32 = 200
const ink = srgb(0x14707c)

// `along` runs from 0 at the link's first peg to 1 at its second, whichever way the oil goes.
// `lane` runs from -1 at one wall to 1 at the other, and `age` is in ticks.
data Mote { link: Link, along: F32, lane: F32, age: F32 }

pub type Motes { all: List<Mote> = [], rng: Rng }

pub fn Motes.new() -> Motes { Motes { rng: random.new(1) } }

pub fn Motes.drift(edit self, channels: [Channel], ticks: F32) {
  (indexes, meeting) = (indexes_of(channels), course.meetings(channels))
  for edit mote in @all {
    channel = channels[indexes.get(mote.link) else continue]
    mote.age += ticks
    mote.along += mote.velocity(channel) * ticks
    if 0 <= mote.along <= 1 { continue }

    // A mote that leaves by an outlet comes back at the inlet, which keeps them evenly spread.
    peg = if lattice.outlet_at(channel.to) is none { channel.to } else { lattice.inlet }
    onward = meeting[peg].map(index => channels[index]).filter(next => next.from == peg)
    if weighted_choice(onward, edit @rng) is some(next) {
      mote.enter(next)
    } else {
      mote.age = lifetime
    }
  }

  @all.retain(mote => mote.age < lifetime and indexes.has(mote.link))
  @replenish(channels)
}

fn indexes_of(channels: [Channel]) -> Map<Link, Int> {
  var indexes = Map<Link, Int>()
  for index, channel in channels { indexes[channel.link()] = index }
  indexes
}

// In links for each tick. The oil is fastest in the middle of a channel.
fn Mote.velocity(self, channel: Channel) -> F32 {
  speed = F32(channel.pace()) / length * (1.4 - @lane * @lane)
  if channel.from < channel.to { speed } else { -speed }
}

fn Mote.enter(edit self, channel: Channel) {
  overshoot = saturate(max(-@along, @along - 1))
  was_forward = @along > 1
  is_forward = channel.from < channel.to
  (@link, @along) = (channel.link(), if is_forward { overshoot } else { 1 - overshoot })
  if is_forward != was_forward { @lane = -@lane }
}

fn weighted_choice(channels: [Channel], edit rng: Rng) -> Channel? {
  total = channels.sum(channel => channel.flow)
  if total == 0 { return none }

  var roll = rng.below(total)
  for channel in channels {
    if roll < channel.flow { return channel }
    roll -= channel.flow
  }

  none
}

// Motes that are made together get different ages, so that they don't all fade together.
fn Motes.replenish(edit self, channels: [Channel]) {
  missing = channels.size * motes_per_link - @all.size
  for _ in 0..missing {
    @all.push(Mote {
      link: channels[@rng.below(channels.size)].link(),
      along: F32(@rng.float()),
      lane: F32(@rng.float()) * 1.6 - 0.8,
      age: if missing > channels.size { F32(@rng.float()) * lifetime } else { 0 },
    })
  }
}

// A mote is drawn as a streak, which is longer the faster it goes.
pub data Streak { head: Vec2, tail: Vec2, opacity: F32 }

pub fn Motes.streaks(self, channels: [Channel], courses: [Course]) -> List<Streak> {
  indexes = indexes_of(channels)
  @all.filter_map(mote => {
    index = try indexes.get(mote.link)
    channel = channels[index]
    facing: F32 = if channel.from < channel.to { 1 } else { -1 }
    spot = courses[index].spot(0.5 + (mote.along - 0.5) * facing)
    head = spot.at + spot.heading.perpendicular() * (facing * mote.lane * spot.radius * 0.85)
    Streak {
      head,
      tail: head - spot.heading * min(mote.velocity(channel).abs() * 9, 0.36),
      opacity: smoothstep(0, 20, min(mote.age, lifetime - mote.age)),
    }
  })
}

// `oil` is the map of the channels, which keeps a streak from crossing a wall at a bend.
pub fn draw(edit pass: RenderPass, stage: Stage, streaks: [Streak], oil: Texture) {
  pass.draw_quads(
    gpu.Buffer.of(streaks),
    :alpha,
    streak => Quad.square(streak.head.mix(streak.tail, 0.5), 0.23),
    (pixel, streak) => {
      at = pixel.position_2d()
      along = nearest_along(at, streak.head, streak.tail)
      edge = (at - streak.head.mix(streak.tail, along)).length() - 0.017 * (1 - along * 0.6)
      covered = coverage(max(edge, -glass.depth_at(oil, at, stage)), stage.pixel_size)
      ink.with_alpha(covered * streak.opacity * (0.62 - along * 0.5))
    },
  )
}
