// The wheel scrolls the tile.
import ./picture/sheet { row_height }
import ./pointer { is_over_tile, stage_of }
import ./studio

pub fn turn(event: PointerEvent) {
  rows = rows_turned_back(event) else return
  event.prevent_default()
  studio.scroll_back(rows)
}

// The wheel is left to the browser away from the tile, and when Ctrl makes it zoom.
fn rows_turned_back(event: PointerEvent) -> F64? {
  if event.ctrl or not is_over_tile(event) { return none }
  -event.dy * F64(stage_of(event).pixel_size / row_height)
}
