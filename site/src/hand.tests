import test_tabs { BrowserTab, css, open_tab }
import ./looking { grid }

with test_tabs

fn pixels_of(tab: BrowserTab, place: Vec2) -> (F64, F64) {
  pixels = looking.stage_of(tab).pixels_to(place)
  (F64(pixels.x), F64(pixels.y))
}

test "a second finger doesn't take over the first one's stroke" {
  tab = open_tab("/")
  tab.click("Erase")
  (bare, stem) = (pixels_of(tab, grid(2, 0)), pixels_of(tab, grid(3, 6)))
  tab.finger_down(css("canvas"), bare.0, bare.1, finger: 1)
  tab.finger_down(css("canvas"), stem.0, stem.1, finger: 2)
  tab.finger_move(css("canvas"), stem.0 - 30.0, stem.1, finger: 2)
  tab.finger_up(finger: 2)
  expect tab.is_visible("Repeats every 26 drops")

  tab.finger_move(css("canvas"), stem.0, stem.1, finger: 1)
  tab.finger_up(finger: 1)
  expect tab.is_visible("No way to an outlet")
}

test "a stroke that's interrupted can still be undone" {
  tab = open_tab("/")
  tab.click("Erase")
  stem = pixels_of(tab, grid(3, 6))
  tab.finger_down(css("canvas"), stem.0, stem.1)
  tab.cancel_touch()
  expect tab.is_visible("No way to an outlet")

  tab.click("Undo")
  expect tab.is_visible("Watching for a repeat…")
}

test "nothing that's pressed or typed at random makes the page panic" {
  set_time_limit(3m)
  open_tab("/").run_random_steps(30)
}
