test "the plate and the tile are both in view, and apart, on any canvas" (width: u16, height: u16) {
  stage = Stage(F32(width), F32(height))
  view = Rect { top_left: stage.camera.top_left, size: stage.camera.size }
  for slab in [plate, stage.tile] {
    expect view.distance(slab.top_left) < 0 and view.distance(slab.bottom_right()) < 0
  }

  expect plate.distance(stage.tile.top_left) > 0
}

test "the tile is beside the plate on a wide canvas, and under it on a tall one" {
  expect Stage(1280, 700).tile.top_left.y == plate.top_left.y
  expect Stage(390, 600).tile.top_left.x == plate.top_left.x
}

test "every link is one unit long" (peg: Peg) {
  for other in lattice.neighbors(peg) {
    expect ((place_of(other) - place_of(peg)).length() - 1).abs() < 0.001
  }
}
