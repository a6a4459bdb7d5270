import test_tabs { BrowserTab, TestColor, css, open_tab, wait }
import ./looking {
  color_at, dials, erase_inlet_link, glaze_of, grid, is_glass, is_on, layout_shown, open_page,
  stage_of, tally, verdict, wait_unseen,
}
import ./picture/course
import ./picture/sheet { Sheet }
import ./rules/channel { Drop, length }
import ./rules/tile { Mark }

with test_tabs

// The colors where a chip's drops and its latest marks belong.
fn picture_of(tab: BrowserTab, chip: Chip) -> List<TestColor> {
  (courses, shown) = (course.courses(chip.channels), Sheet(stage_of(tab).tile, chip, 26, 0))
  var places = chip.tile.marks.reversed()[..20].filter_map(mark => shown.place_of(mark))
  for index, channel in chip.channels {
    for rider in channel.riders { places.push(courses[index].spot(F32(rider.at) / length).at) }
  }

  places.map(place => color_at(tab, place))
}

test "Undo and Redo bring back the chips on either side of a layout, as they were left" {
  set_time_limit(5m)
  (tab, delta) = (open_page(), opening().chip)
  at_first = picture_of(tab, delta)
  tab.click("Line")
  wait(20ms)
  expect dials(tab)[0] == "0.50 s" and tally(tab) == "700 released = 9 in channels + 691 printed"
  expect picture_of(tab, delta) != at_first

  tab.click("Undo")
  wait(20ms)
  expect layout_shown(tab) == ["Delta"] and dials(tab) == ["0.70 s", "3", "26 drops"]
  expect verdict(tab) == ["Repeats every 26 drops"]
  expect tally(tab) == "300 released = 26 in channels + 274 printed"
  expect picture_of(tab, delta) == at_first

  tab.click("Redo")
  expect layout_shown(tab) == ["Line"] and dials(tab) == ["0.50 s", "3", "24 drops"]
  expect verdict(tab) == ["A steady beat"]
  expect tally(tab) == "700 released = 9 in channels + 691 printed"
}

test "a chip comes back with its gap and its blot, and undoing the stroke leaves the blot" {
  set_time_limit(5m)
  tab = open_page()
  blot = Sheet(stage_of(tab).tile, opening().chip, 26, 0)
    .place_of_blot(Mark { drop: Drop { number: 299, glaze: :saffron }, outlet: none, time: 0 })
  erase_inlet_link(tab)
  expect verdict(tab) == ["No way to an outlet"]
  expect tally(tab) == "300 released = 25 in channels + 275 printed"

  tab.click("Line")
  wait(20ms)
  expect glaze_of(color_at(tab, blot)) is none

  tab.click("Undo")
  wait(20ms)
  expect verdict(tab) == ["No way to an outlet"] and is_glass(color_at(tab, grid(1.3, 6)))
  expect tally(tab) == "300 released = 25 in channels + 275 printed"
  expect glaze_of(color_at(tab, blot)) == :saffron

  tab.click("Undo")
  wait(20ms)
  expect layout_shown(tab) == ["Delta"] and not is_glass(color_at(tab, grid(1.3, 6)))
  expect tally(tab) == "300 released = 25 in channels + 275 printed"
  expect glaze_of(color_at(tab, blot)) == :saffron
}

fn run_for(tab: BrowserTab, time: Duration) {
  tab.set_gpu_drawing(false)
  tab.click("1×")
  wait(time)
  tab.click("Pause")
  wait_unseen(tab, 0s)
}

test "a layout that's already there is a step too, and the earlier chip goes on as if paused" {
  set_time_limit(20m)
  var model = opening()
  model.run(1200)
  paused = open_page(width: 640, height: 480)
  for _ in 0..2 { run_for(paused, 10s) }
  (unbroken_tally, unbroken_picture) = (tally(paused), picture_of(paused, model.chip))
  expect unbroken_tally.starts_with("{model.chip.released} released")
  paused.close()

  tab = open_page(width: 640, height: 480)
  run_for(tab, 10s)
  noted = tally(tab)
  tab.click("Delta")
  expect tally(tab) == "300 released = 26 in channels + 274 printed" and tab.is_enabled("Undo")

  tab.click("Undo")
  expect tally(tab) == noted and noted.starts_with("314 released")

  run_for(tab, 10s)
  expect tally(tab) == unbroken_tally and picture_of(tab, model.chip) == unbroken_picture
}

test "the glazes, Wander, the speed and Pause stay as they're set when a chip comes back" {
  tab = open_tab("/")
  tab.click("Line")
  tab.type("Glazes", "5")
  for button in ["Wander", "4×", "Pause", "Undo"] { tab.click(button) }
  expect dials(tab) == ["0.70 s", "5", "26 drops"]
  expect not is_on(tab, "Wander")
  expect is_on(tab, "Pause")

  tab.click("Pause")
  expect is_on(tab, "4×")
}

test "a chip comes back at its latest rows, but undoing a stroke doesn't scroll the tile" {
  tab = open_tab("/")
  tab.click("Line")
  erase_inlet_link(tab)
  for (button, stays) in [("Undo", true), ("Undo", false), ("Redo", false), ("Redo", true)] {
    tab.press_in(css("canvas"), "pageup")
    tab.click(button)
    expect tab.is_visible("Back to the latest rows") == stays
  }
}

test "a chip whose repeat isn't known comes back with its own rows, unless they're set by hand" {
  tab = open_tab("/")
  tab.type("Spacing", "30")
  tab.click("Line")
  tab.click("Undo")
  expect verdict(tab) == ["Watching for a repeat…"] and dials(tab) == ["0.50 s", "3", "26 drops"]

  tab.type("Row", "40")
  tab.click("Redo")
  expect dials(tab) == ["0.50 s", "3", "40 drops"]
}

// Left alone, Delta is nudged after 2.8 seconds of this.
test "Wander's count goes on from where it was when the chip was put away" {
  set_time_limit(5m)
  tab = open_page(width: 640, height: 480)
  tab.set_frame_rate(20)
  tab.click("20×")
  wait_unseen(tab, 1500ms)
  tab.click("Line")
  wait_unseen(tab, 500ms)
  tab.click("Undo")
  wait_unseen(tab, 1s)
  expect dials(tab)[0] == "0.70 s"

  wait_unseen(tab, 500ms)
  expect dials(tab)[0] != "0.70 s"
}
