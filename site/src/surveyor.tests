import random
import shading { Vec2, vec2 }
import test_tabs { BrowserTab, TestColor, css, open_tab, wait }
import ./looking {
  brightness, color_at, dials, entry, erase_inlet_link, finished, grid, layout_shown, open_page,
  point_at, progress, saved, stage_of, stroke, tally, verdict, wait_for_trials, wait_unseen,
}
import ./rules/chip { Feed }
import ./rules/drawing { Drawing }
import ./rules/layouts { Layout }
import ./rules/plan { Plan }
import ./rules/sketches { traced }
import ./rules/survey { spacings }

with test_tabs

fn names(tab: BrowserTab) -> List<Text> { spacings.map(spacing => tab.name_of(entry(spacing))) }

test "Line is a steady beat at every spacing, and surveying it leaves the plate and Undo alone" {
  set_time_limit(15m)
  tab = open_tab("/")
  tab.click("Line")
  expect progress(tab) == "" and tab.attribute("Survey", "aria-expanded") == "false"

  tab.click("Survey")
  expect progress(tab) == "Surveyed 0 of 61"

  wait_for_trials(61)
  expect progress(tab) == "Repeats at 61 of 61 spacings"
  expect names(tab) == spacings.map(ticks => "{(F64(ticks) / 60.0).to_fixed(2)} s: A steady beat")
  expect tally(tab) == "700 released = 9 in channels + 691 printed"

  // A survey that had ended starts again too.
  tab.click("Undo")
  expect layout_shown(tab) == ["Delta"] and tab.is_disabled("Undo")
  expect progress(tab) == "Surveyed 0 of 61"

  wait_for_trials(1)
  expect finished(tab) == [42]
}

test "a pinch empties the survey until the stroke ends, and so does Undo while it's closed" {
  set_time_limit(20m)
  tab = open_tab("/")
  for button in ["Loop", "Pinch", "Survey"] { tab.click(button) }
  wait_for_trials(3)
  expect finished(tab) == [25, 26, 27]

  point_at(tab, grid(10, 1))
  tab.pointer_down()
  expect progress(tab) == "Surveyed 0 of 61"

  wait(1s)
  expect progress(tab) == "Surveyed 0 of 61"

  tab.pointer_up()
  wait_for_trials(61)
  expect tab.name_of(entry(26)) == "0.43 s: Repeats every 22 drops"
  expect tab.name_of(entry(27)) == "0.45 s: Repeats every 43 drops"
  expect progress(tab) == "Repeats at 49 of 61 spacings"

  for button in ["Survey", "Undo"] { tab.click(button) }
  wait(1s)
  tab.click("Survey")
  expect progress(tab) == "Surveyed 0 of 61"

  wait_for_trials(61)
  expect progress(tab) == "Repeats at 45 of 61 spacings"
  expect tab.name_of(entry(26)) == "0.43 s: Repeats every 19 drops"
}

test "there's nothing to survey while the way is cut, and it starts again once that's mended" {
  set_time_limit(15m)
  tab = open_tab("/")
  tab.click("Survey")
  wait_for_trials(2)
  erase_inlet_link(tab)
  wait(1s)
  expect progress(tab) == "Nothing to survey" and tab.count(css(".entry")) == 0
  expect tally(tab) == "300 released = 25 in channels + 275 printed"

  tab.click("Undo")
  expect progress(tab) == "Surveyed 0 of 61" and tab.count(css(".entry")) == 61

  wait_for_trials(61)
  expect progress(tab) == "Repeats at 32 of 61 spacings"
}

test "a change that's taken back while the survey is closed has still emptied it" {
  set_time_limit(5m)
  tab = open_tab("/")
  for button in ["Line", "Survey"] { tab.click(button) }
  wait_for_trials(1)
  tab.click("Survey")
  for button in each(["Undo", "Redo"], ["Loop", "Line"], ["Surprise", "Undo"]) { tab.click(button) }
  tab.click("Survey")
  expect progress(tab) == "Surveyed 0 of 61"
}

test "what leaves the channels as they are doesn't empty the survey" {
  set_time_limit(5m)
  tab = open_tab("/")
  for button in ["Line", "Survey"] { tab.click(button) }
  wait_for_trials(1)
  for button in ["Line", "Undo", "Redo", "Wander", "Fit", "4×", "Pause", "Erase"] {
    tab.click(button)
  }

  // The eraser touches nothing here, so the trials go on.
  point_at(tab, grid(2, 0))
  tab.pointer_down()
  wait_for_trials(1)
  tab.pointer_up()
  expect finished(tab) == [29, 30]
}

test "a trial that was under way for other channels gives way to one for these" {
  set_time_limit(5m)
  tab = open_tab("/")
  tab.click("Survey")
  wait(5ms)
  tab.click("Line")
  wait_for_trials(1)
  expect finished(tab) == [30] and tab.name_of(entry(30)) == "0.50 s: A steady beat"
}

test "opening the survey ends a stroke, since the plate moves to make room" {
  set_time_limit(5m)
  tab = open_tab("/")
  point_at(tab, grid(0, 0))
  tab.pointer_down()
  tab.press_in("Survey", "enter")
  point_at(tab, grid(4, 0))
  tab.pointer_up()
  expect layout_shown(tab) == ["Delta"]
}

// Runs Delta at 20× for as long as ten trials take, and leaves the page paused with no chart.
fn run_delta(is_surveyed: Bool) -> BrowserTab {
  tab = open_page(width: 640, height: 640)
  tab.set_gpu_drawing(false)
  tab.click("Wander")
  tab.store(:local, "drawing", none)
  if is_surveyed { tab.click("Survey") }
  tab.click("20×")
  wait_for_trials(10)
  tab.click("Pause")
  if is_surveyed { tab.click("Survey") }
  wait_unseen(tab, 1s)
  tab
}

fn tile_colors(tab: BrowserTab) -> List<TestColor> {
  tile = stage_of(tab).tile
  List.filled_by(100, k => {
    color_at(tab, tile.top_left + tile.size * vec2(F32(k % 10) + 0.5, F32(k / 10) + 0.5) / 10)
  })
}

test "surveying changes no mark, step or save, and closing it keeps the finished entries" {
  set_time_limit(10m)
  plain = run_delta(false)
  (counts, colors) = (tally(plain), tile_colors(plain))
  plain.close()

  tab = run_delta(true)
  expect tally(tab) == counts and counts.starts_with("302 released") and tile_colors(tab) == colors
  expect tab.stored_keys(:local).is_empty() and tab.is_disabled("Undo")

  tab.set_gpu_drawing(false)
  tab.type("Glazes", "2")
  tab.type("Spacing", "14")
  tab.click("Survey")
  first_ten = List.filled_by(10, k => 37 + k)
  expect finished(tab) == first_ten

  wait_for_trials(1)
  expect finished(tab) == [14] + first_ten
}

const loop_plan = Layout.loop.plan()

fn open_loop() -> BrowserTab {
  tab = open_page(width: 1280, height: 800)
  tab.set_gpu_drawing(false)
  tab.click("Loop")
  expect tally(tab) == "700 released = 24 in channels + 676 printed"
  tab
}

fn finished_names(tab: BrowserTab) -> List<Text> {
  finished(tab).map(spacing => tab.name_of(entry(spacing)))
}

fn has_five_entries(tab: BrowserTab) -> Bool {
  progress(tab) == "Surveyed 5 of 61"
    and finished_names(tab) == [
      "0.40 s: Repeats every 21 drops",
      "0.42 s: No repeat in sight",
      "0.43 s: Repeats every 19 drops",
      "0.45 s: Repeats every 21 drops",
      "0.47 s: No repeat in sight",
    ]
}

// The chart is left open. Loop's fork is at column 4 of row 6, and its branches merge at column 22.
fn loop_with_five_entries() -> BrowserTab {
  tab = open_loop()
  tab.click("Survey")
  wait_for_trials(5)
  expect has_five_entries(tab)
  tab
}

fn use_tool(tab: BrowserTab, tool: Str, path: [Vec2]) {
  tab.click(tool)
  stroke(tab, path)
}

test "a stray stroke keeps a whole survey, and so do its Undo and Redo" {
  set_time_limit(15m)
  tab = open_loop()
  tab.click("Survey")
  wait_for_trials(61)
  whole = ("Repeats at 45 of 61 spacings", names(tab))
  expect progress(tab) == whole.0

  // No time passes in this test from here on, so no trial could put an entry back.
  point_at(tab, grid(0, 0))
  tab.pointer_down()
  point_at(tab, grid(6, 0))
  expect layout_shown(tab).is_empty() and (progress(tab), names(tab)) == whole

  tab.pointer_up()
  expect (progress(tab), names(tab)) == whole

  tab.click("Undo")
  expect layout_shown(tab) == ["Loop"] and (progress(tab), names(tab)) == whole

  tab.click("Redo")
  expect layout_shown(tab).is_empty() and (progress(tab), names(tab)) == whole
}

test "dead ends can be drawn, pinched, widened and erased, and the survey then goes on" {
  set_time_limit(5m)
  tab = loop_with_five_entries()
  tab.click("Survey")
  stroke(tab, [grid(4, 6), grid(20, 6)])
  use_tool(tab, "Pinch", [grid(5, 6)])
  use_tool(tab, "Widen", [grid(7, 6)])
  use_tool(tab, "Erase", [grid(19, 6)])
  use_tool(tab, "Draw", [grid(0, 6), grid(1, 5)])
  stroke(tab, [grid(26, 6), grid(25, 5)])
  expect saved(tab)?.widths
    == traced([(4, 6, `-<->-----`), (0, 6, `/`), (25, 5, `\`)], onto: loop_plan).widths

  tab.click("Survey")
  expect has_five_entries(tab)

  wait_for_trials(1)
  expect progress(tab) == "Surveyed 6 of 61"
  expect tab.name_of(entry(23)) == "0.38 s: Repeats every 23 drops"
}

test "trials wait for a stroke of idle links, which empties the survey as soon as they work" {
  set_time_limit(5m)
  tab = loop_with_five_entries()
  point_at(tab, grid(4, 6))
  tab.pointer_down()
  point_at(tab, grid(20, 6))
  wait(1s)
  expect has_five_entries(tab)

  point_at(tab, grid(22, 6))
  expect progress(tab) == "Surveyed 0 of 61"

  tab.pointer_up()
  wait_for_trials(3)
  expect finished_names(tab) == ["0.42", "0.43", "0.45"].map(at => "{at} s: No repeat in sight")

  tab.click("Undo")
  expect progress(tab) == "Surveyed 0 of 61"

  wait_for_trials(1)
  expect finished_names(tab) == ["0.43 s: Repeats every 19 drops"]
}

test "rubbing out what's left of a cut branch keeps the survey, and cutting the way doesn't" {
  set_time_limit(5m)
  tab = open_loop()
  use_tool(tab, "Erase", [grid(10, 1)])
  expect tally(tab) == "700 released = 23 in channels + 677 printed"

  tab.click("Survey")
  wait_for_trials(5)
  steady = ["0.40", "0.42", "0.43", "0.45", "0.47"].map(at => "{at} s: A steady beat")
  expect finished_names(tab) == steady

  tab.click("Survey")
  stroke(tab, [grid(4.5, 5.5), grid(9, 1), grid(17, 1), grid(21.5, 5.5)])
  expect tally(tab) == "700 released = 15 in channels + 685 printed"
  expect saved(tab)?.widths.size == loop_plan.widths.size - 14

  tab.click("Survey")
  expect progress(tab) == "Surveyed 5 of 61" and finished_names(tab) == steady

  stroke(tab, [grid(1, 6)])
  expect progress(tab) == "Nothing to survey"

  tab.click("Undo")
  expect progress(tab) == "Surveyed 0 of 61"
}

test "a ring that's on its own is idle, but closing one on a stalk empties the survey" {
  set_time_limit(5m)
  tab = loop_with_five_entries()
  tab.click("Survey")
  stroke(tab, [grid(0, 0), grid(2, 0), grid(1, 1), grid(0, 0)])
  stroke(tab, [grid(4, 6), grid(14, 6)])
  stroke(tab, [grid(12, 6), grid(13, 5)])
  expect saved(tab)?.widths
    == traced([(0, 0, `-j`), (0, 0, `\`), (4, 6, `-----`), (12, 6, `/`)], onto: loop_plan).widths

  tab.click("Survey")
  expect has_five_entries(tab)

  stroke(tab, [grid(13, 5), grid(14, 6)])
  expect progress(tab) == "Surveyed 0 of 61"

  wait_for_trials(1)
  expect finished_names(tab) == ["0.43 s: Repeats every 19 drops"]
}

test "a layout that only takes idle links away keeps the survey, and so does undoing it" {
  set_time_limit(5m)
  tab = loop_with_five_entries()
  tab.click("Survey")
  stroke(tab, [grid(0, 0), grid(6, 0)])
  for button in ["Loop", "Undo", "Survey"] { tab.click(button) }
  expect saved(tab)?.widths == traced([(0, 0, `---`)], onto: loop_plan).widths
    and has_five_entries(tab)

  use_tool(tab, "Pinch", [grid(1, 6)])
  expect progress(tab) == "Surveyed 0 of 61"
}

test "a trial that's under way goes on through a key's stroke of an idle link, and its Undo" {
  set_time_limit(5m)
  tab = open_loop()
  tab.click("Survey")
  wait(4ms)
  tab.press_in(css("canvas"), "shift+up")
  expect saved(tab)?.widths == traced([(0, 6, `/`)], onto: loop_plan).widths

  wait(4ms)
  tab.click("Undo")
  wait(2ms)
  expect finished(tab) == [26]
}

test "a kept entry can be chosen in the middle of a stroke, and leaves the drawing as it is" {
  set_time_limit(5m)
  tab = open_loop()
  stroke(tab, [grid(0, 12), grid(4, 12)])
  tab.click("Survey")
  wait_for_trials(3)
  tab.click("Undo")
  point_at(tab, grid(4, 6))
  tab.pointer_down()
  point_at(tab, grid(10, 6))
  tab.press_in(entry(27), "enter")
  tab.pointer_up()
  tab.hover(css("h1"))
  expect verdict(tab) == ["Repeats every 21 drops"] and finished(tab) == [25, 26, 27]
  expect saved(tab)?.widths == traced([(4, 6, `---`)], onto: loop_plan).widths

  // The stray links from the time of the trial are gone, and the new ones show, with no oil's glow.
  tab.click("Survey")
  wait_unseen(tab, 0s)
  expect brightness(color_at(tab, grid(1, 12))) < 60
  expect 75 < brightness(color_at(tab, grid(9, 6))) < 130

  tab.click("Undo")
  expect dials(tab)[0] == "0.43 s" and layout_shown(tab).is_empty()

  tab.click("Undo")
  expect layout_shown(tab) == ["Loop"]
}

fn reload_on(tab: BrowserTab, plan: Plan) {
  work = Drawing { widths: plan.widths, feed: Feed { spacing: 13, glazes: 3 }, wanders: false }
  tab.store(:local, "drawing", work.text())
  tab.reload()
}

// Surveys 0.22 s and chooses it, and gives its words and its counts.
fn first_trial(tab: BrowserTab) -> (Text, Text) {
  tab.click("Survey")
  wait_for_trials(1)
  words = tab.name_of(entry(13))
  tab.click(entry(13))
  tab.click("Survey")
  (words, tally(tab))
}

test "a tangle's trial is the same without its stray link, and in any order that it's saved in" {
  set_time_limit(15m)
  (tab, tangle) = (open_tab("/"), sketches.dead_heat())
  reload_on(tab, tangle)
  first = first_trial(tab)
  expect tangle.widths.size == 150 and first.1.starts_with("41")

  use_tool(tab, "Erase", [grid(25, 0)])
  expect saved(tab)?.widths.size == 149

  tab.reload()
  expect first_trial(tab) == first

  var rng = random.new(1)
  for plan in [sketches.backward(tangle), sketches.shuffled(tangle, edit rng)] {
    reload_on(tab, plan)
    expect first_trial(tab) == first
  }
}
