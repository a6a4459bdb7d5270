// Where things lie on the bench. Places are measured in links, from the top left peg.
import shading { Camera2d, Vec2, vec2 }
import ../rules/lattice { Peg }
import ./shapes { Rect }

const row_height: F32 = 0.8660254

pub fn place_of(peg: Peg) -> Vec2 {
  vec2(F32(lattice.column_of(peg)) / 2, F32(lattice.row_of(peg)) * row_height)
}

// The slab of glass that the channels are cut in.
pub const plate = Rect { top_left: Vec2.zero(), size: place_of(lattice.peg_count - 1) }.grown(0.8)

const gutter: F32 = 0.5

// `camera` is the part of the bench that the canvas shows, and `pixel_size` is the width of one of
// its pixels there.
pub data Stage { camera: Camera2d, tile: Rect, pixel_size: F32 }

// Fits the plate and the tile to a canvas, side by side or else one above the other, whichever
// shows them larger.
pub fn Stage.new(width: F32, height: F32) -> Stage {
  canvas = vec2(max(width, 1), max(height, 1))
  beside = Rect {
    top_left: plate.top_left + vec2(plate.size.x + gutter, 0),
    size: vec2(8.2, plate.size.y),
  }

  below = Rect {
    top_left: plate.top_left + vec2(0, plate.size.y + gutter),
    size: vec2(plate.size.x, 9.5),
  }

  (wide, tall) = (fitted(canvas, beside), fitted(canvas, below))
  if wide.pixel_size <= tall.pixel_size { wide } else { tall }
}

fn fitted(canvas: Vec2, tile: Rect) -> Stage {
  both = Rect { top_left: plate.top_left, size: tile.bottom_right() - plate.top_left }.grown(0.45)
  pixel_size = max(both.size.x / canvas.x, both.size.y / canvas.y)
  size = canvas * pixel_size
  Stage { camera: Camera2d { top_left: both.center() - size / 2, size }, tile, pixel_size }
}

// The place on the bench that's this many pixels from the canvas's top left corner.
pub fn Stage.place_at(self, pixels: Vec2) -> Vec2 { @camera.top_left + pixels * @pixel_size }
pub fn Stage.pixels_to(self, place: Vec2) -> Vec2 { (place - @camera.top_left) / @pixel_size }
