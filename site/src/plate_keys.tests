import test_tabs { css, open_tab }
import ./looking { is_on, layout_shown, open_paused, press_keys }
import ./tools { Tool }

with test_tabs

// The cursor starts at the inlet.
test "the keyboard alone can erase a channel, draw a way round, and undo each" {
  tab = open_tab("/")
  press_keys(tab, "e right")
  expect tab.is_disabled("Undo")

  press_keys(tab, "shift+left")
  expect tab.is_visible("No way to an outlet")

  press_keys(tab, "d shift+down")
  expect tab.is_visible("No way to an outlet")

  press_keys(tab, "shift+up")
  expect tab.is_visible("Watching for a repeat…")

  press_keys(tab, "ctrl+z ctrl+z ctrl+z")
  expect layout_shown(tab) == ["Delta"]
}

test "the keyboard alone can look back along the tile" {
  tab = open_tab("/")
  press_keys(tab, "pageup")
  expect tab.is_visible("Back to the latest rows")

  tab.press("pagedown")
  expect not tab.is_visible("Back to the latest rows")
}

test "the tile scrolls back no further than its first row" {
  set_time_limit(2m)
  tab = open_paused()
  tab.click("Loop")
  tab.press_in("Surprise", "tab")
  expect tab.is_focused(css("canvas"))

  for _ in 0..20 { tab.press("pageup") }
  for _ in 0..8 { tab.press("pagedown") }
  expect tab.is_visible("Back to the latest rows")

  tab.press("pagedown")
  expect not tab.is_visible("Back to the latest rows")
}

// Only one of these two links is there to begin with, so every tool has just one to change.
test "every tool can be used from the keyboard" {
  tab = open_tab("/")
  tab.click(each(Tool.all).title)
  press_keys(tab, "shift+right shift+up")
  expect not is_on(tab, "Delta")

  tab.click("Undo")
  expect layout_shown(tab) == ["Delta"] and tab.is_disabled("Undo")
}
