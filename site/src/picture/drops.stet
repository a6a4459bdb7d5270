// The drops that are on the move.
import gpu
import graphics { RenderPass }
import shading { Quad, Rgb, Rgba, Vec2, mix, smoothstep, vec2 }
import ../rules/channel { Channel, length }
import ../rules/chip { Chip, Feed }
import ../rules/lattice
import ../rules/tile { beat }
import ./course { Course, Spot }
import ./glaze
import ./shapes { coverage, toward_lamp }
import ./sheet { Sheet }
import ./stage { Stage, place_of }

pub const drop_radius: F32 = 0.185

// An ellipse. `radii` are along and across its heading, and `neighbor` leads to the nearest other
// drop, which it flattens against.
pub data Blob { at: Vec2, heading: Vec2, radii: Vec2, color: Rgb, neighbor: Vec2 = vec2(9, 0) }

pub fn Blob.round(at: Vec2, radius: F32, color: Rgb) -> Blob {
  Blob { at, heading: vec2(1, 0), radii: vec2(radius, radius), color }
}

pub fn afloat(channels: [Channel], courses: [Course]) -> List<Blob> {
  var blobs = List<Blob>()
  for index, channel in channels {
    for rider in channel.riders {
      spot = courses[index].spot(F32(rider.at) / length)
      blobs.push(squeezed(spot, glaze.color_of(rider.drop.glaze)))
    }
  }

  find_neighbors(edit blobs)
  blobs
}

// The rules keep drops apart along a branch, but they can still touch across a sharp corner or at
// a junction.
fn find_neighbors(edit blobs: List<Blob>) {
  blobs.sort_by(blob => (blob.at.x * 1000).to_int_clamped())
  for i in 0..blobs.size {
    for j in i + 1..blobs.size {
      apart = blobs[j].at - blobs[i].at
      if apart.x > 4 * drop_radius { break }
      if apart.length() < blobs[i].neighbor.length() { blobs[i].neighbor = apart }
      if apart.length() < blobs[j].neighbor.length() { blobs[j].neighbor = apart * -1 }
    }
  }
}

// A drop that's too wide for its channel grows longer.
fn squeezed(spot: Spot, color: Rgb) -> Blob {
  across = min(spot.radius * 0.97, drop_radius)
  along = drop_radius * (drop_radius / across).pow(0.75) * 1.08
  Blob { at: spot.at, heading: spot.heading, radii: vec2(along, across), color }
}

// The next drop, which swells at the inlet until it's released.
pub fn forming(chip: Chip, feed: Feed) -> Blob {
  progress = min(F32(chip.now - chip.released * beat) / beat, 1)
  color = glaze.color_of(feed.glaze(chip.released))
  Blob.round(place_of(lattice.inlet), drop_radius * max(progress, 0.01).sqrt(), color)
}

// The drops that have left an outlet, and are hopping across to their places on the tile.
pub fn in_flight(chip: Chip, sheet: Sheet) -> List<Blob> {
  var blobs = List<Blob>()
  for mark in reverse chip.tile.marks {
    progress = sheet.flight_of(mark)
    if progress >= 1 { break }

    outlet = mark.outlet else continue
    landing = sheet.place_of(mark) else continue
    if not sheet.shows(mark) { continue }

    height = 4 * progress * (1 - progress)
    at = place_of(outlet.peg).mix(landing, smoothstep(0, 1, progress)) - vec2(0, height * 0.45)
    radius = mix(drop_radius, sheet.bead_radii().x, progress) + height * 0.06
    blobs.push(Blob.round(at, radius, glaze.color_of(mark.drop.glaze)))
  }

  blobs
}

pub fn draw(edit pass: RenderPass, stage: Stage, blobs: [Blob]) {
  pass.draw_quads(
    gpu.Buffer.of(blobs),
    :premultiplied,
    blob => Quad.square(blob.at, blob.radii.x + 0.12),
    (pixel, blob) => blob.color_at(pixel.position_2d(), stage),
  )
}

// The offset from the center, scaled so that it's 1 long all round the rim.
fn Blob.offset(self, at: Vec2) -> Vec2 {
  (from_center, side) = (at - @at, @heading.perpendicular())
  @heading * (from_center.dot(@heading) / @radii.x) + side * (from_center.dot(side) / @radii.y)
}

fn Blob.color_at(self, at: Vec2, stage: Stage) -> Rgba {
  offset = @offset(at)
  past_halfway = (at - @at).dot(@neighbor.normalize_or_zero()) - @neighbor.length() / 2
  covered = coverage(max((offset.length() - 1) * @radii.y, past_halfway + 0.006), stage.pixel_size)
  shade = smoothstep(1.35, 0.7, @offset(at + toward_lamp * 0.04).length()) * 0.5
  shadow = (@color * 0.2).opaque() * shade
  shadow.mix(glaze.dome(@color, offset).opaque(), covered)
}
