import test_tabs { BrowserTab, css, open_tab, wait }
import ./looking {
  entry, erase_inlet_link, finished, grid, layout_shown, point_at, progress, tally, wait_for_trials,
}
import ./rules/survey { spacings }

with test_tabs

fn names(tab: BrowserTab) -> List<Text> { spacings.map(spacing => tab.name_of(entry(spacing))) }

test "Line is a steady beat at every spacing, and surveying it leaves the plate and Undo alone" {
  set_time_limit(15m)
  tab = open_tab("/")
  tab.click("Line")
  expect progress(tab) == "" and tab.attribute("Survey", "aria-expanded") == "false"

  tab.click("Survey")
  expect progress(tab) == "Surveyed 0 of 61"

  wait_for_trials(61)
  expect progress(tab) == "Repeats at 61 of 61 spacings"
  expect names(tab) == spacings.map(ticks => "{(F64(ticks) / 60.0).to_fixed(2)} s: A steady beat")
  expect tally(tab) == "700 released = 9 in channels + 691 printed"

  // A survey that had ended starts again too.
  tab.click("Undo")
  expect layout_shown(tab) == ["Delta"] and tab.is_disabled("Undo")
  expect progress(tab) == "Surveyed 0 of 61"

  wait_for_trials(1)
  expect finished(tab) == [42]
}

test "a pinch empties the survey until the stroke ends, and so does Undo while it's closed" {
  set_time_limit(20m)
  tab = open_tab("/")
  for button in ["Loop", "Pinch", "Survey"] { tab.click(button) }
  wait_for_trials(3)
  expect finished(tab) == [25, 26, 27]

  point_at(tab, grid(10, 1))
  tab.pointer_down()
  expect progress(tab) == "Surveyed 0 of 61"

  wait(1s)
  expect progress(tab) == "Surveyed 0 of 61"

  tab.pointer_up()
  wait_for_trials(61)
  expect tab.name_of(entry(26)) == "0.43 s: Repeats every 22 drops"
  expect tab.name_of(entry(27)) == "0.45 s: Repeats every 43 drops"
  expect progress(tab) == "Repeats at 49 of 61 spacings"

  for button in ["Survey", "Undo"] { tab.click(button) }
  wait(1s)
  tab.click("Survey")
  expect progress(tab) == "Surveyed 0 of 61"

  wait_for_trials(61)
  expect progress(tab) == "Repeats at 45 of 61 spacings"
  expect tab.name_of(entry(26)) == "0.43 s: Repeats every 19 drops"
}

test "there's nothing to survey while the way is cut, and it starts again once that's mended" {
  set_time_limit(15m)
  tab = open_tab("/")
  tab.click("Survey")
  wait_for_trials(2)
  erase_inlet_link(tab)
  wait(1s)
  expect progress(tab) == "Nothing to survey" and tab.count(css(".entry")) == 0
  expect tally(tab) == "300 released = 25 in channels + 275 printed"

  tab.click("Undo")
  expect progress(tab) == "Surveyed 0 of 61" and tab.count(css(".entry")) == 61

  wait_for_trials(61)
  expect progress(tab) == "Repeats at 32 of 61 spacings"
}

test "a change that's taken back while the survey is closed has still emptied it" {
  set_time_limit(5m)
  tab = open_tab("/")
  for button in ["Line", "Survey"] { tab.click(button) }
  wait_for_trials(1)
  tab.click("Survey")
  for button in each(["Undo", "Redo"], ["Loop", "Line"], ["Surprise", "Undo"]) { tab.click(button) }
  tab.click("Survey")
  expect progress(tab) == "Surveyed 0 of 61"
}

test "what leaves the channels as they are doesn't empty the survey" {
  set_time_limit(5m)
  tab = open_tab("/")
  for button in ["Line", "Survey"] { tab.click(button) }
  wait_for_trials(1)
  for button in ["Line", "Undo", "Redo", "Wander", "Fit", "4×", "Pause", "Erase"] {
    tab.click(button)
  }

  // The eraser touches nothing here, so the trials go on.
  point_at(tab, grid(2, 0))
  tab.pointer_down()
  wait_for_trials(1)
  tab.pointer_up()
  expect finished(tab) == [29, 30]
}

test "a trial that was under way for other channels gives way to one for these" {
  set_time_limit(5m)
  tab = open_tab("/")
  tab.click("Survey")
  wait(5ms)
  tab.click("Line")
  wait_for_trials(1)
  expect finished(tab) == [30] and tab.name_of(entry(30)) == "0.50 s: A steady beat"
}

test "opening the survey ends a stroke, since the plate moves to make room" {
  set_time_limit(5m)
  tab = open_tab("/")
  point_at(tab, grid(0, 0))
  tab.pointer_down()
  tab.press_in("Survey", "enter")
  point_at(tab, grid(4, 0))
  tab.pointer_up()
  expect layout_shown(tab) == ["Delta"]
}
