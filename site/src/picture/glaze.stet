// How wet glaze looks, whether it's a drop in the oil or a bead on the tile.
import shading { Rgb, Vec2, saturate, smoothstep, srgb, white }
import ../rules/channel { Glaze }
import ./shapes { toward_lamp }

const colors = [srgb(0x1f4fd1), srgb(0xe8432e), srgb(0xf5a800), srgb(0x049a72), srgb(0x8d2a8f)]

pub fn color_of(glaze: Glaze) -> Rgb { colors[Int(glaze)] }

// A glossy dome. `offset` runs from its center, and is 1 long at its rim.
pub fn dome(color: Rgb, offset: Vec2) -> Rgb {
  height = saturate(1 - offset.length_squared()).sqrt()

  // Light goes in on the lamp's side, and gathers on the other.
  gathered = smoothstep(0.75, 0, (offset + toward_lamp * 0.42).length())
  glint = smoothstep(0.3, 0.1, (offset - toward_lamp * 0.5).length())
  (color * (0.3 + height * 0.55 + gathered * 0.45) + gathered * 0.025).mix(white, glint * 0.8)
}
