// The keys that work while the plate has the focus. The arrows move the hand from peg to peg, and
// Page Up and Page Down scroll the tile.
import ./arrows { Walker }
import ./hand
import ./studio

const rows_in_a_page = 4.0

var walker = Walker()

// With Shift, an arrow uses the tool on the link that it crosses.
pub fn hear(key: KeyEvent) {
  if key.ctrl or key.meta or key.alt { return }
  if key.key is "PageUp" | "PageDown" {
    key.prevent_default()
    studio.scroll_back(if key.key == "PageUp" { rows_in_a_page } else { -rows_in_a_page })
    return
  }

  arrow = arrows.arrow_for(key.key) else return
  key.prevent_default()
  crossed = @walker.step(arrow)
  hand.walk_to(@walker.peg)
  if crossed is some(link) and key.shift { hand.use_tool_on(link) }
}
