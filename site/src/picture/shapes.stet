// Small pieces of geometry that the shaders share.
import shading { Quad, Vec2, saturate, vec2 }

pub data Rect { top_left: Vec2, size: Vec2 }

pub fn Rect.center(self) -> Vec2 { @top_left + @size / 2 }
pub fn Rect.bottom_right(self) -> Vec2 { @top_left + @size }

// A negative margin shrinks it.
pub fn Rect.grown(self, margin: F32) -> Rect {
  Rect { top_left: @top_left - margin, size: @size + 2 * margin }
}

pub fn Rect.quad(self) -> Quad { Quad.rectangle(@center(), @size, 0) }

// The distance to its outline once the corners are rounded, which is negative inside it.
pub fn Rect.distance(self, at: Vec2, corner: F32 = 0) -> F32 {
  beyond = (at - @center()).abs() - @size / 2 + corner
  beyond.max(Vec2.zero()).length() + min(max(beyond.x, beyond.y), 0) - corner
}

// How far along a line its nearest point to `at` is, from 0 to 1.
pub fn nearest_along(at: Vec2, from: Vec2, to: Vec2) -> F32 {
  saturate((at - from).dot(to - from) / max((to - from).length_squared(), 1e-9))
}

pub fn distance_to_line(at: Vec2, from: Vec2, to: Vec2) -> F32 {
  (at - from.mix(to, nearest_along(at, from, to))).length()
}

// How much of a pixel a shape covers, given the distance to its outline and the pixel's size.
pub fn coverage(distance: F32, pixel_size: F32) -> F32 { saturate(0.5 - distance / pixel_size) }

// One lamp lights everything, from the upper left.
pub const toward_lamp = vec2(-0.6, -0.8)
