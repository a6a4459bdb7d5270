import shading { vec2 }
import test_tabs { BrowserTab, TestColor, css, open_tab, wait }
import ./looking {
  color_at, entry, erase_inlet_link, finished, grid, layout_shown, open_page, point_at, progress,
  stage_of, tally, wait_for_trials, wait_unseen,
}
import ./rules/survey { spacings }

with test_tabs

fn names(tab: BrowserTab) -> List<Text> { spacings.map(spacing => tab.name_of(entry(spacing))) }

test "Line is a steady beat at every spacing, and surveying it leaves the plate and Undo alone" {
  set_time_limit(15m)
  tab = open_tab("/")
  tab.click("Line")
  expect progress(tab) == "" and tab.attribute("Survey", "aria-expanded") == "false"

  tab.click("Survey")
  expect progress(tab) == "Surveyed 0 of 61"

  wait_for_trials(61)
  expect progress(tab) == "Repeats at 61 of 61 spacings"
  expect names(tab) == spacings.map(ticks => "{(F64(ticks) / 60.0).to_fixed(2)} s: A steady beat")
  expect tally(tab) == "700 released = 9 in channels + 691 printed"

  // A survey that had ended starts again too.
  tab.click("Undo")
  expect layout_shown(tab) == ["Delta"] and tab.is_disabled("Undo")
  expect progress(tab) == "Surveyed 0 of 61"

  wait_for_trials(1)
  expect finished(tab) == [42]
}

test "a pinch empties the survey until the stroke ends, and so does Undo while it's closed" {
  set_time_limit(20m)
  tab = open_tab("/")
  for button in ["Loop", "Pinch", "Survey"] { tab.click(button) }
  wait_for_trials(3)
  expect finished(tab) == [25, 26, 27]

  point_at(tab, grid(10, 1))
  tab.pointer_down()
  expect progress(tab) == "Surveyed 0 of 61"

  wait(1s)
  expect progress(tab) == "Surveyed 0 of 61"

  tab.pointer_up()
  wait_for_trials(61)
  expect tab.name_of(entry(26)) == "0.43 s: Repeats every 22 drops"
  expect tab.name_of(entry(27)) == "0.45 s: Repeats every 43 drops"
  expect progress(tab) == "Repeats at 49 of 61 spacings"

  for button in ["Survey", "Undo"] { tab.click(button) }
  wait(1s)
  tab.click("Survey")
  expect progress(tab) == "Surveyed 0 of 61"

  wait_for_trials(61)
  expect progress(tab) == "Repeats at 45 of 61 spacings"
  expect tab.name_of(entry(26)) == "0.43 s: Repeats every 19 drops"
}

test "there's nothing to survey while the way is cut, and it starts again once that's mended" {
  set_time_limit(15m)
  tab = open_tab("/")
  tab.click("Survey")
  wait_for_trials(2)
  erase_inlet_link(tab)
  wait(1s)
  expect progress(tab) == "Nothing to survey" and tab.count(css(".entry")) == 0
  expect tally(tab) == "300 released = 25 in channels + 275 printed"

  tab.click("Undo")
  expect progress(tab) == "Surveyed 0 of 61" and tab.count(css(".entry")) == 61

  wait_for_trials(61)
  expect progress(tab) == "Repeats at 32 of 61 spacings"
}

test "a change that's taken back while the survey is closed has still emptied it" {
  set_time_limit(5m)
  tab = open_tab("/")
  for button in ["Line", "Survey"] { tab.click(button) }
  wait_for_trials(1)
  tab.click("Survey")
  for button in each(["Undo", "Redo"], ["Loop", "Line"], ["Surprise", "Undo"]) { tab.click(button) }
  tab.click("Survey")
  expect progress(tab) == "Surveyed 0 of 61"
}

test "what leaves the channels as they are doesn't empty the survey" {
  set_time_limit(5m)
  tab = open_tab("/")
  for button in ["Line", "Survey"] { tab.click(button) }
  wait_for_trials(1)
  for button in ["Line", "Undo", "Redo", "Wander", "Fit", "4×", "Pause", "Erase"] {
    tab.click(button)
  }

  // The eraser touches nothing here, so the trials go on.
  point_at(tab, grid(2, 0))
  tab.pointer_down()
  wait_for_trials(1)
  tab.pointer_up()
  expect finished(tab) == [29, 30]
}

test "a trial that was under way for other channels gives way to one for these" {
  set_time_limit(5m)
  tab = open_tab("/")
  tab.click("Survey")
  wait(5ms)
  tab.click("Line")
  wait_for_trials(1)
  expect finished(tab) == [30] and tab.name_of(entry(30)) == "0.50 s: A steady beat"
}

test "opening the survey ends a stroke, since the plate moves to make room" {
  set_time_limit(5m)
  tab = open_tab("/")
  point_at(tab, grid(0, 0))
  tab.pointer_down()
  tab.press_in("Survey", "enter")
  point_at(tab, grid(4, 0))
  tab.pointer_up()
  expect layout_shown(tab) == ["Delta"]
}

// Runs Delta at 20× for as long as ten trials take, and leaves the page paused with no chart.
fn run_delta(is_surveyed: Bool) -> BrowserTab {
  tab = open_page(width: 640, height: 640)
  tab.set_gpu_drawing(false)
  tab.click("Wander")
  tab.store(:local, "drawing", none)
  if is_surveyed { tab.click("Survey") }
  tab.click("20×")
  wait_for_trials(10)
  tab.click("Pause")
  if is_surveyed { tab.click("Survey") }
  wait_unseen(tab, 1s)
  tab
}

fn tile_colors(tab: BrowserTab) -> List<TestColor> {
  tile = stage_of(tab).tile
  List.filled_by(100, k => {
    color_at(tab, tile.top_left + tile.size * vec2(F32(k % 10) + 0.5, F32(k / 10) + 0.5) / 10)
  })
}

test "surveying changes no mark, step or save, and closing it keeps the finished entries" {
  set_time_limit(10m)
  plain = run_delta(false)
  (counts, colors) = (tally(plain), tile_colors(plain))
  plain.close()

  tab = run_delta(true)
  expect tally(tab) == counts and counts.starts_with("302 released") and tile_colors(tab) == colors
  expect tab.stored_keys(:local).is_empty() and tab.is_disabled("Undo")

  tab.set_gpu_drawing(false)
  tab.type("Glazes", "2")
  tab.type("Spacing", "14")
  tab.click("Survey")
  first_ten = List.filled_by(10, k => 37 + k)
  expect finished(tab) == first_ten

  wait_for_trials(1)
  expect finished(tab) == [14] + first_ten
}
