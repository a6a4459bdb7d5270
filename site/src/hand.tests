import test_tabs { css, open_tab }
import ./looking { grid, pixels_of, point_at }

with test_tabs

test "a second finger doesn't take over the first one's stroke" {
  tab = open_tab("/")
  tab.click("Erase")
  (bare, stem) = (pixels_of(tab, grid(2, 0)), pixels_of(tab, grid(3, 6)))
  tab.finger_down(css("canvas"), bare.0, bare.1, finger: 1)
  tab.finger_down(css("canvas"), stem.0, stem.1, finger: 2)
  tab.finger_move(css("canvas"), stem.0 - 30.0, stem.1, finger: 2)
  tab.finger_up(finger: 2)
  expect tab.is_visible("Repeats every 26 drops")

  tab.finger_move(css("canvas"), stem.0, stem.1, finger: 1)
  tab.finger_up(finger: 1)
  expect tab.is_visible("No way to an outlet")
}

test "a stroke that's interrupted can still be undone" {
  tab = open_tab("/")
  tab.click("Erase")
  stem = pixels_of(tab, grid(3, 6))
  tab.finger_down(css("canvas"), stem.0, stem.1)
  tab.cancel_touch()
  expect tab.is_visible("No way to an outlet")

  tab.click("Undo")
  expect tab.is_visible("Watching for a repeat…")
}

// A stroke that went on would put its own plan back, and blot the drops of the chip that was
// chosen.
test "a button that changes the channels ends a stroke that's under way" {
  set_time_limit(5m)
  button = each("Line", "Surprise", "Undo", "Redo")
  tab = open_tab("/")
  tab.click("Ladder")
  tab.click("Loop")
  tab.click("Undo")
  point_at(tab, grid(0, 0))
  tab.pointer_down()
  tab.press_in(button, "enter")
  chosen = tab.texts(css("header [aria-pressed=true], .reading"))

  point_at(tab, grid(4, 0))
  tab.pointer_up()
  expect tab.texts(css("header [aria-pressed=true], .reading")) == chosen
}

test "nothing that's pressed or typed at random makes the page panic" {
  set_time_limit(3m)
  open_tab("/").run_random_steps(30)
}

test "picking up another tool ends the stroke, so the eraser doesn't go on as the pen" {
  tab = open_tab("/")
  tab.click("Erase")
  point_at(tab, grid(3, 9))
  tab.pointer_down()
  tab.press("d")
  point_at(tab, grid(3, 6))
  tab.pointer_up()
  expect tab.texts(css(".segmented [aria-pressed=true]")) == ["Delta", "Draw", "1×"]
}
