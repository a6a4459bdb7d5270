import test_tabs { css, open_tab }
import ./looking { grid, is_on, layout_shown, open_paused, pixels_of, point_at, press_keys }

with test_tabs

test "a second finger doesn't take over the first one's stroke" {
  tab = open_tab("/")
  tab.click("Erase")
  (bare, stem) = (pixels_of(tab, grid(2, 0)), pixels_of(tab, grid(3, 6)))
  tab.finger_down(css("canvas"), bare.0, bare.1, finger: 1)
  tab.finger_down(css("canvas"), stem.0, stem.1, finger: 2)
  tab.finger_move(css("canvas"), stem.0 - 30.0, stem.1, finger: 2)
  tab.finger_up(finger: 2)
  expect tab.is_visible("Repeats every 26 drops")

  tab.finger_move(css("canvas"), stem.0, stem.1, finger: 1)
  tab.finger_up(finger: 1)
  expect tab.is_visible("No way to an outlet")
}

test "a stroke that's interrupted can still be undone" {
  tab = open_tab("/")
  tab.click("Erase")
  stem = pixels_of(tab, grid(3, 6))
  tab.finger_down(css("canvas"), stem.0, stem.1)
  tab.cancel_touch()
  expect tab.is_visible("No way to an outlet")

  tab.click("Undo")
  expect tab.is_visible("Watching for a repeat…")
}

// A stroke that went on would put its own plan back, and blot the drops of the chip that was
// chosen.
test "a button that changes the channels ends a stroke that's under way" {
  set_time_limit(5m)
  button = each("Line", "Surprise", "Undo", "Redo")
  tab = open_tab("/")
  tab.click("Ladder")
  tab.click("Loop")
  tab.click("Undo")
  point_at(tab, grid(0, 0))
  tab.pointer_down()
  tab.press_in(button, "enter")
  chosen = tab.texts(css("header [aria-pressed=true], .reading"))

  point_at(tab, grid(4, 0))
  tab.pointer_up()
  expect tab.texts(css("header [aria-pressed=true], .reading")) == chosen
}

// A test's tab can turn the wheel only over the canvas's middle, which is on the plate.
test "turning the wheel up looks back, but only over the tile" {
  wheel = PointerEvent { x: 1000.0, y: 300.0, dy: -60.0, width: 1280.0, height: 650.0 }
  expect rows_turned_back(wheel) is some(rows) and 3.0 < rows < 4.0
  expect rows_turned_back(PointerEvent { ..wheel, x: 400.0 }) is none
  expect rows_turned_back(PointerEvent { ..wheel, ctrl: true }) is none
}

test "nothing that's pressed or typed at random makes the page panic" {
  set_time_limit(3m)
  open_tab("/").run_random_steps(30)
}

test "picking up another tool ends the stroke, so the eraser doesn't go on as the pen" {
  tab = open_tab("/")
  tab.click("Erase")
  point_at(tab, grid(3, 9))
  tab.pointer_down()
  tab.press("d")
  point_at(tab, grid(3, 6))
  tab.pointer_up()
  expect tab.texts(css(".segmented [aria-pressed=true]")) == ["Delta", "Draw", "1×"]
}

// The cursor starts at the inlet.
test "the keyboard alone can erase a channel, draw a way round, and undo each" {
  tab = open_tab("/")
  press_keys(tab, "e right")
  expect tab.is_disabled("Undo")

  press_keys(tab, "shift+left")
  expect tab.is_visible("No way to an outlet")

  press_keys(tab, "d shift+down")
  expect tab.is_visible("No way to an outlet")

  press_keys(tab, "shift+up")
  expect tab.is_visible("Watching for a repeat…")

  press_keys(tab, "ctrl+z ctrl+z ctrl+z")
  expect layout_shown(tab) == ["Delta"]
}

test "the keyboard alone can look back along the tile" {
  tab = open_tab("/")
  press_keys(tab, "pageup")
  expect tab.is_visible("Back to the latest rows")

  tab.press("pagedown")
  expect not tab.is_visible("Back to the latest rows")
}

test "the tile scrolls back no further than its first row" {
  set_time_limit(2m)
  tab = open_paused()
  tab.click("Loop")
  tab.press_in("Surprise", "tab")
  expect tab.is_focused(css("canvas"))

  for _ in 0..20 { tab.press("pageup") }
  for _ in 0..8 { tab.press("pagedown") }
  expect tab.is_visible("Back to the latest rows")

  tab.press("pagedown")
  expect not tab.is_visible("Back to the latest rows")
}

// Only one of these two links is there to begin with, so every tool has just one to change.
test "every tool can be used from the keyboard" {
  tab = open_tab("/")
  tab.click(each(Tool.all).title)
  press_keys(tab, "shift+right shift+up")
  expect not is_on(tab, "Delta")

  tab.click("Undo")
  expect layout_shown(tab) == ["Delta"] and tab.is_disabled("Undo")
}
