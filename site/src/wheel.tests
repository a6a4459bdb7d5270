// A test's tab can turn the wheel only over the canvas's middle, which is on the plate.
test "turning the wheel up looks back, but only over the tile" {
  wheel = PointerEvent { x: 1000.0, y: 300.0, dy: -60.0, width: 1280.0, height: 650.0 }
  expect rows_turned_back(wheel) is some(rows) and 3.0 < rows < 4.0
  expect rows_turned_back(PointerEvent { ..wheel, x: 400.0 }) is none
  expect rows_turned_back(PointerEvent { ..wheel, ctrl: true }) is none
}
