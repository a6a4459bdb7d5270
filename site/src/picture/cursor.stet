// Shows what the pointer is about to act on.
import gpu
import graphics { RenderPass }
import shading { Quad, Rgb, Vec2, srgb }
import ./shapes { coverage, distance_to_line }
import ./stage { Stage }

pub const gold = srgb(0xffc94d)
pub const red = srgb(0xff5c47)

// An outline round a line, or round a point if its two ends are the same.
pub data Cursor { from: Vec2, to: Vec2, radius: F32, color: Rgb }

pub fn draw(edit pass: RenderPass, stage: Stage, cursors: [Cursor]) {
  pass.draw_quads(
    gpu.Buffer.of(cursors),
    :alpha,
    cursor => Quad.square(
      (cursor.from + cursor.to) / 2,
      (cursor.to - cursor.from).length() / 2 + cursor.radius + 0.1,
    ),
    (pixel, cursor) => {
      edge = distance_to_line(pixel.position_2d(), cursor.from, cursor.to) - cursor.radius
      line = coverage(edge.abs() - 0.02, stage.pixel_size)
      cursor.color.with_alpha(max(line, coverage(edge, stage.pixel_size) * 0.1))
    },
  )
}
