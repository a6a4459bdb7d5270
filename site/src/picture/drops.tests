test "a drop fits its channel, and grows longer in a pinch" {
  (plain, pinched) = (in_channel_of(0.2), in_channel_of(0.084))
  expect plain.radii.y < 0.2 and pinched.radii.y < 0.084
  expect pinched.radii.x > plain.radii.x * 1.5
}

fn in_channel_of(radius: F32) -> Blob {
  squeezed(Spot { at: Vec2.zero(), heading: vec2(1, 0), radius }, shading.white)
}
