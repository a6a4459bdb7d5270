// The bench, the glass plate, and the channels of oil in it.
import gpu
import graphics { Frame, RenderPass, Texture }
import math { tau }
import shading {
  Quad, Rgb, Rgba, Vec2, direction, exp, mix, noise, rgba, saturate, smoothstep, srgb, vec2,
}
import ../rules/lattice
import ./course { Course, Spot }
import ./shapes { Rect, coverage, nearest_along, toward_lamp }
import ./stage { Stage, place_of, plate }

// The page's background is this color too, so that the canvas has no visible edge.
const slate = srgb(0x14171c)
const deep_glass = srgb(0x0a2630)
const lit_glass = srgb(0x17505c)
const still_oil = srgb(0x2f6670)
const slow_oil = srgb(0x93c2b2)
const fast_oil = srgb(0xffefbd)

// A short, straight piece of a channel. `strength` is the share of the pump's flow that it has.
data Piece { from: Spot, to: Spot, strength: F32 }

const pieces_per_link = 6

// How far outside a channel the map of the oil reaches.
const margin: F32 = 0.4

// Draws a map of the channels. Its red is how far inside one a pixel is, plus `margin`, and its
// green is how strongly the oil runs there. Keeping the greatest of each joins the pieces smoothly.
pub fn map_oil(edit frame: Frame, stage: Stage, courses: [Course], strengths: [F32]) -> Texture {
  pieces = gpu.Buffer.of(pieces_of(courses, strengths))
  frame.render_to_texture(frame.width, frame.height, shading.transparent, (edit pass) => {
    pass.camera = stage.camera
    pass.draw_quads(
      pieces,
      :max,
      piece => piece.quad(),
      (pixel, piece) => piece.map_at(pixel.position_2d()),
    )
  })
}

fn pieces_of(courses: [Course], strengths: [F32]) -> List<Piece> {
  var pieces = List<Piece>()
  for index, course in courses {
    var from = course.spot(0)
    for k in 1..=pieces_per_link {
      to = course.spot(F32(k) / pieces_per_link)
      pieces.push(Piece { from, to, strength: strengths[index] })
      from = to
    }
  }

  pieces
}

fn Piece.quad(self) -> Quad {
  Quad.stroke(@from.at, @to.at, max(@from.radius, @to.radius) + margin)
}

fn Piece.map_at(self, at: Vec2) -> Rgba {
  along = nearest_along(at, @from.at, @to.at)
  depth = mix(@from.radius, @to.radius, along) - (at - @from.at.mix(@to.at, along)).length()
  rgba(max(depth + margin, 0), @strength * smoothstep(-margin, 0, depth), 0, 1)
}

// How far inside a channel a place is, by the map.
pub fn depth_at(map: Texture, at: Vec2, stage: Stage) -> F32 {
  map.sample((at - stage.camera.top_left) / stage.camera.size).r - margin
}

pub fn draw(edit pass: RenderPass, stage: Stage, oil: Texture) {
  pass.fill(pixel => {
    at = pixel.position_2d()
    bench = slate * shadow_of(plate, at) * shadow_of(stage.tile, at)
    on_plate = coverage(plate.distance(at, corner: 0.45), stage.pixel_size)
    if on_plate == 0 { return bench }
    bench.mix(with_oil(glass_at(at, stage), oil_at(oil, pixel.uv, stage), stage), on_plate)
  })
}

fn shadow_of(slab: Rect, at: Vec2) -> F32 {
  1 - 0.8 * smoothstep(0.3, -0.2, slab.distance(at + toward_lamp * 0.12, corner: 0.4))
}

fn glass_at(at: Vec2, stage: Stage) -> Rgb {
  lamplight = exp(-(at - vec2(3, 1)).length_squared() / 130)
  mottle = noise(at * 0.5) * 0.2 + noise(at * 23) * 0.05
  glass = deep_glass.mix(lit_glass, lamplight * 0.55 + mottle * 0.5)

  // The ground edge catches the lamp on two sides.
  edge = plate.distance(at, corner: 0.45)
  facing = (plate.distance(at + toward_lamp * 0.05, corner: 0.45) - edge) / 0.05
  rim = smoothstep(-0.09, -0.02, edge) * (0.7 + facing * 0.6)
  dimple = coverage(distance_to_peg(at) - 0.035, stage.pixel_size)
  glass + lit_glass * (rim * 1.6 + dimple * 1.1)
}

// The even rows of pegs make one rectangular grid, and the odd rows another.
fn distance_to_peg(at: Vec2) -> F32 {
  (cell, last) = (place_of(lattice.reach) * 2, place_of(lattice.peg_count - 1))
  inside = at.max(Vec2.zero()).min(last)
  even = (inside / cell).map(shading.round) * cell
  odd = ((inside.min(last - 0.01) / cell).map(shading.floor) + 0.5) * cell
  min((at - even).length(), (at - odd).length())
}

// `depth` is how far inside a channel a place is, and `inward` points the way in.
data Oil { depth: F32, inward: Vec2, strength: F32 }

// Averaging a ring of samples rounds off the sharp corners between a fork's branches.
fn oil_at(map: Texture, uv: Vec2, stage: Stage) -> Oil {
  var sum = Vec2.zero(), slope = Vec2.zero()
  for k in 0..8 {
    way = direction(F32(k) * F32(tau) / 8)
    sample = map.sample(uv + way * 0.075 / stage.camera.size).rg()
    sum += sample
    slope += way * sample.x
  }

  Oil { depth: sum.x / 8 - margin, inward: slope / (4 * 0.075), strength: sum.y / 8 }
}

// The harder the oil runs, the brighter it is, so a branch dims as drops crowd into it.
fn with_oil(glass: Rgb, oil: Oil, stage: Stage) -> Rgb {
  brightness = saturate(oil.strength).sqrt()
  color = still_oil
    .mix(slow_oil, smoothstep(0, 0.42, brightness))
    .mix(fast_oil, smoothstep(0.3, 0.85, brightness))

  // The wall that's nearer the lamp shades the oil, and the far one gleams.
  away_from_lamp = oil.inward.dot(toward_lamp)
  near_wall = smoothstep(0.11, 0, oil.depth)
  inside = color * (1 - near_wall * (0.35 - away_from_lamp * 0.3))
  lip = smoothstep(-0.07, -0.03, oil.depth)
  outside = (glass + slow_oil * oil.strength * 0.12) * (1 - lip * (0.55 - away_from_lamp * 0.3))
  outside.mix(inside, coverage(-oil.depth, stage.pixel_size))
}
