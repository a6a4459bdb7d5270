// The bare tile: white slip over red clay, with a painted border and a frame round each band.
import gpu
import graphics { RenderPass }
import shading { Rgba, Vec2, fract, noise, round, smoothstep, srgb, vec2 }
import ./shapes { Rect, coverage, toward_lamp }
import ./sheet { Sheet }
import ./stage { Stage }

pub const slip = srgb(0xf8f2e3)
const clay = srgb(0xc08658)
const paint = srgb(0x24479f)

const corner: F32 = 0.22

pub fn draw(edit pass: RenderPass, stage: Stage, sheet: Sheet) {
  pass.draw_quads(
    gpu.Buffer.of([stage.tile]),
    :alpha,
    tile => tile.grown(0.1).quad(),
    (pixel, tile) => tile_at(pixel.position_2d(), tile, stage),
  )
  pass.draw_quads(
    gpu.Buffer.of(sheet.bands.map(band => band.area.grown(0.07))),
    :alpha,
    frame => frame.grown(0.1).quad(),
    (pixel, frame) => {
      from_line = frame.distance(pixel.position_2d(), corner: 0.1).abs()
      paint.with_alpha(coverage(from_line - 0.012, stage.pixel_size) * 0.85)
    },
  )
}

// The clay shows where the slip runs thin at the edge.
fn tile_at(at: Vec2, tile: Rect, stage: Stage) -> Rgba {
  edge = tile.distance(at, corner: corner)
  facing = (tile.distance(at + toward_lamp * 0.05, corner: corner) - edge) / 0.05
  bevel = smoothstep(-0.16, 0, edge) * (facing * 0.16 - 0.08)
  crazing = smoothstep(0.012, 0, (noise(at * 1.7 + noise(at * 5) * 0.25) - 0.5).abs())
  painted = coverage(distance_to_border(at, tile), stage.pixel_size) * (0.85 + noise(at * 9) * 0.15)
  body = slip.mix(paint, painted) * (0.95 + noise(at * 1.1) * 0.05 - crazing * 0.05 + bevel)
  thinness = smoothstep(-0.04 - noise(at * 2.5) * 0.04, 0, edge)
  body.mix(clay, thinness * 0.8).with_alpha(coverage(edge, stage.pixel_size))
}

// The border is a line with scallops along its inside, and a dot between each two.
fn distance_to_border(at: Vec2, tile: Rect) -> F32 {
  line = tile.grown(-0.17)
  inset = line.size / 2 - (at - line.center()).abs()
  (inward, along, side) = if inset.x < inset.y {
    (inset.x, inset.y, line.size.y)
  } else {
    (inset.y, inset.x, line.size.x)
  }

  // Each side has a whole number of scallops.
  pitch = side / round(side / 0.36)
  from_scallop = (fract(along / pitch + 0.5) - 0.5).abs() * pitch
  scallop = vec2(from_scallop, inward).length() - 0.14
  dot = vec2(pitch / 2 - from_scallop, inward - 0.19).length() - 0.032
  max(min(min(scallop, dot), inward - 0.025), -0.025 - inward)
}
