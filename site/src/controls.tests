import test_tabs { BoundingBox, BrowserTab, css, open_tab, wait }
import ./looking {
  dials, erase_inlet_link, grid, is_on, layout_shown, open_page, point_at, stroke, tally, verdict,
  wait_unseen,
}

with test_tabs

test "the page opens on a long repeat, with rows to fit it, and every drop accounted for" {
  tab = open_tab("/")
  expect verdict(tab) == ["Repeats every 26 drops"]
  expect tally(tab) == "300 released = 26 in channels + 274 printed"
  expect dials(tab) == ["0.70 s", "3", "26 drops"]
  expect layout_shown(tab) == ["Delta"]
}

test "a layout brings its own spacing and rhythm" {
  tab = open_tab("/")
  tab.click("Honeycomb")
  expect verdict(tab) == ["No repeat in sight"]
  expect dials(tab) == ["0.43 s", "3", "24 drops"]
  expect layout_shown(tab) == ["Honeycomb"]
}

test "a layout with one outlet has run for longer, since its band is taller" {
  tab = open_tab("/")
  tab.click("Line")
  expect verdict(tab) == ["A steady beat"]
  expect tally(tab) == "700 released = 9 in channels + 691 printed"
}

test "Surprise brings a new chip, and Undo brings back the old one" {
  tab = open_tab("/")
  tab.click("Surprise")
  expect layout_shown(tab).is_empty()
  expect verdict(tab) != ["No way to an outlet"]

  tab.click("Undo")
  expect layout_shown(tab) == ["Delta"]
}

test "no control but the layouts loses a drop or a mark" {
  set_time_limit(5m)
  tab = open_tab("/")
  tab.click("Line")
  tab.click("Pinch")
  stroke(tab, [grid(3, 6)])
  for button in ["Undo", "Redo", "Wander", "Fit", "Sound", "4×", "Pause"] {
    tab.click(button)
    expect tally(tab) == "700 released = 9 in channels + 691 printed"
  }

  for (dial, setting) in [("Spacing", "50"), ("Glazes", "5"), ("Row", "30")] {
    tab.type(dial, setting)
    expect tally(tab) == "700 released = 9 in channels + 691 printed"
  }
}

test "setting the row by hand stops it fitting, until Fit is pressed" {
  tab = open_tab("/")
  tab.type("Row", "40")
  tab.type("Glazes", "5")
  expect dials(tab) == ["0.70 s", "5", "40 drops"]
  expect not is_on(tab, "Fit")

  tab.click("Fit")
  expect dials(tab) == ["0.70 s", "5", "26 drops"]
}

test "a new spacing has the page watch for a new repeat" {
  tab = open_tab("/")
  tab.type("Spacing", "30")
  expect dials(tab)[0] == "0.50 s"
  expect verdict(tab) == ["Watching for a repeat…"]
  expect not is_on(tab, "Wander")
}

test "left alone, the spacing wanders after 80 drops, unless that's turned off" {
  set_time_limit(5m)
  wanders = each(true, false)
  tab = open_page(width: 640, height: 480)
  tab.set_frame_rate(20)
  if not wanders { tab.click("Wander") }
  tab.click("20×")
  wait_unseen(tab, 2500ms)
  expect dials(tab)[0] == "0.70 s"

  wait_unseen(tab, 500ms)
  expect (dials(tab)[0] != "0.70 s") == wanders
}

test "drops are released at the chosen speed, and none while it's paused" {
  set_time_limit(5m)
  tab = open_page(width: 640, height: 480)
  wait_unseen(tab, 1s)
  expect tally(tab).starts_with("300 released")

  // A drop is released every 0.7 seconds, and each wait takes two frames more than it says.
  tab.click("1×")
  wait_unseen(tab, 1500ms)
  expect tally(tab).starts_with("302 released")

  tab.click("20×")
  wait_unseen(tab, 670ms)
  tab.click("Pause")
  wait_unseen(tab, 500ms)
  expect tally(tab).starts_with("322 released")
}

test "the sound is off at first, and drops go on arriving once it's on" {
  set_time_limit(5m)
  tab = open_page(width: 640, height: 480)
  expect not is_on(tab, "Sound")

  tab.click("Sound")
  tab.click("4×")
  wait_unseen(tab, 500ms)
  expect is_on(tab, "Sound")

  // That was 32 frames, of four ticks each.
  var model = studio.opening()
  model.run(128)
  expect model.chip.tile.marks.size > 274
  expect tally(tab).ends_with("+ {model.chip.tile.marks.size} printed")
}

test "the page fits a phone, and leaves most of it to the picture" {
  (tab, width) = (open_tab("/"), each(390, 360, 320))
  tab.resize(width, 800)
  expect not tab.overflows_horizontally(css("html"))
  expect tab.bounding_boxes(css("footer button"))
    .all(box => box.x >= 0.0 and box.x + box.width <= F64(width))
  expect tab.bounding_box(css("canvas")).height > 450.0
}

test "on a tablet, the plate stays put while a stroke changes the reading" {
  tab = open_tab("/")
  tab.resize(834, 1100)
  tab.click("Erase")
  before = tab.bounding_box(css("canvas"))
  point_at(tab, grid(3, 6))
  tab.pointer_down()
  expect verdict(tab) == ["No way to an outlet"]
  expect tab.bounding_box(css("canvas")) == before
}

fn canvas_heights(tab: BrowserTab) -> List<F64> {
  List.filled_by(30, k => {
    tab.resize(320 + 30 * k, 800)
    tab.bounding_box(css("canvas")).height
  })
}

test "at any width, the canvas keeps its size whatever the captions say" {
  set_time_limit(5m)
  tab = open_tab("/")
  heights = canvas_heights(tab)
  for button in ["Line", "Widen", "Ladder", "Erase"] {
    tab.click(button)
    expect canvas_heights(tab) == heights
  }
}

const notice = "Pump held up by the queue"

// Frames are few, so that the waits are quick.
fn crowded(layout: Str) -> BrowserTab {
  tab = open_page(width: 640, height: 480)
  tab.set_frame_rate(20)
  tab.set_gpu_drawing(false)
  tab.click(layout)
  tab.type("Spacing", "12")
  tab
}

test "the pump's notice comes when Loop's queue reaches the inlet, and goes 30 drops after it" {
  set_time_limit(5m)
  tab = crowded("Loop")
  tab.click("1×")
  wait(8s)
  expect not tab.is_visible(notice)

  wait(2s)
  tab.click("20×")
  for _ in 0..50 {
    expect tab.is_visible(notice)
    wait(50ms)
  }

  tab.click("1×")
  tab.type("Spacing", "26")
  wait(11s)
  expect tab.is_visible(notice)

  wait(3s)
  expect not tab.is_visible(notice)
}

test "Line never holds the pump up, even when it has had to wait for a way out" {
  set_time_limit(5m)
  tab = crowded("Line")
  tab.click("20×")
  always(
    () => not tab.is_visible(notice),
    () => {
      wait(6s)
      erase_inlet_link(tab)
      wait(250ms)
      expect verdict(tab) == ["No way to an outlet"]

      tab.click("Undo")
      wait(250ms)
    },
  )

  expect tally(tab).starts_with("1,3")
}

fn held_up() -> BrowserTab {
  tab = crowded("Loop")
  tab.click("20×")
  wait(1s)
  tab.click("Pause")
  expect tab.is_visible(notice)
  tab
}

test "the notice belongs to its chip, and gives way to No way to an outlet" {
  set_time_limit(5m)
  tab = held_up()
  tab.click("Line")
  expect not tab.is_visible(notice)

  tab.click("Undo")
  expect tab.is_visible(notice)

  erase_inlet_link(tab)
  expect verdict(tab) == ["No way to an outlet"] and not tab.is_visible(notice)
}

test "at any width, the notice can be read beside the rhythm's name, and doesn't move the plate" {
  set_time_limit(5m)
  tab = held_up()
  var canvases = List<(Int, BoundingBox)>()
  for width in [320, 390, 700, 701, 940, 941, 1280] {
    tab.resize(width, 800)
    (box, name) = (tab.bounding_box(css(".held_up")), tab.bounding_box(css(".reading strong")))
    expect box.x >= 0.0 and box.x + box.width <= F64(width) and box.width > 160.0
    expect (name.y - box.y - box.height).abs() < 4.0 and (name.x - box.x).abs() < 30.0
    expect tab.bounding_boxes(css("canvas, .hint, .reading *:not(.notice)"))
      .all(other => not other.overlaps(box))
    canvases.push((width, tab.bounding_box(css("canvas"))))
  }

  tab.click("Line")
  expect not tab.is_visible(notice)
  for (width, canvas) in canvases {
    tab.resize(width, 800)
    expect tab.bounding_box(css("canvas")) == canvas
  }
}
