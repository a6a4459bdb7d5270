test "a drop fits its channel, and grows longer in a pinch" {
  (plain, pinched) = (in_channel_of(0.2), in_channel_of(0.084))
  expect plain.radii.y < 0.2 and pinched.radii.y < 0.084
  expect pinched.radii.x > plain.radii.x * 1.5
}

fn in_channel_of(radius: F32) -> Blob {
  squeezed(Spot { at: Vec2.zero(), heading: vec2(1, 0), radius }, shading.white)
}

test "drops that touch flatten against each other" {
  var blobs = [vec2(5, 0), vec2(0.2, 0), vec2(0, 0)].map(at => Blob.round(at, 0.185, shading.white))
  find_neighbors(edit blobs)
  stage = Stage(2000, 1000)
  expect blobs.map(blob => blob.neighbor.x) == [0.2, -0.2, 9]
  expect blobs[0].color_at(vec2(-0.15, 0), stage).a == 1
    and blobs[0].color_at(vec2(0.15, 0), stage).a < 0.6
}
