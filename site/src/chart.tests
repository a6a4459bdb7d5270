import shading { vec2 }
import test_tabs { BoundingBox, BrowserTab, css, open_blank_tab, open_tab, wait }
import ./looking {
  color_at, dials, entry, erase_inlet_link, glaze_of, grid, is_glass, is_on, layout_shown,
  open_page, open_paused, pixels_of, point_at, progress, stage_of, tally, verdict, wait_for_trials,
  wait_unseen,
}
import ./picture/sheet { Sheet }
import ./rules/chip { Chip, Feed }
import ./rules/drawing { Drawing }
import ./rules/lattice
import ./rules/layouts { Layout }
import ./rules/plan { Plan }

with test_tabs

// This is README.md's first experiment.
test "Loop's survey spreads out from the dial, and an entry that's held up brings its notice" {
  set_time_limit(15m)
  tab = open_tab("/")
  for button in ["Pause", "Loop"] { tab.click(button) }
  expect verdict(tab) == ["Repeats every 19 drops"]
  expect tally(tab) == "700 released = 24 in channels + 676 printed"

  tab.click("Survey")
  for count, (spacing, name) in [
    (26, "0.43 s: Repeats every 19 drops"),
    (25, "0.42 s: No repeat in sight"),
    (27, "0.45 s: Repeats every 21 drops"),
    (24, "0.40 s: Repeats every 21 drops"),
    (28, "0.47 s: No repeat in sight"),
  ] {
    wait_for_trials(1)
    expect progress(tab) == "Surveyed {count + 1} of 61" and tab.name_of(entry(spacing)) == name
  }

  wait_for_trials(56)
  expect progress(tab) == "Repeats at 45 of 61 spacings"
  expect spacings.filter(spacing => tab.name_of(entry(spacing)).contains("held up"))
    == [12, 13, 14, 15, 16]
  expect tab.texts(css(".entry .held")) == List.filled(5, "55")
  expect tab.count(css(".entry .short, .entry .long")) == 45
  expect tab.count(css(".entry .disorder")) == 16

  tab.click("0.20 s: Repeats every 55 drops. Pump held up by the queue")
  expect verdict(tab) == ["Repeats every 55 drops"] and tab.is_visible("Pump held up by the queue")
  expect tally(tab) == "511 released = 62 in channels + 449 printed"
  expect dials(tab) == ["0.20 s", "3", "55 drops"]
  expect tab.attribute(css("[aria-current=true]"), "id") == "entry-12"

  tab.click("Undo")
  expect verdict(tab) == ["Repeats every 19 drops"]
}

test "at 0.20 s, Ladder's trial ends with its pump recovered, and Honeycomb's with it held up" {
  set_time_limit(5m)
  (layout, counts, is_held_up) = each(
    ("Ladder", "698 released = 51 in channels + 647 printed", false),
    ("Honeycomb", "501 released = 109 in channels + 392 printed", true),
  )
  tab = open_paused()
  tab.click(layout)
  tab.type("Spacing", "12")
  tab.click("Survey")
  wait_for_trials(1)
  tab.click(entry(12))
  expect verdict(tab) == ["No repeat in sight"] and tally(tab) == counts
  expect tab.is_visible("Pump held up by the queue") == is_held_up
}

test "a chosen entry comes in today's glazes, comes the same again, and is one step for Undo" {
  set_time_limit(15m)
  tab = open_page(width: 1280, height: 800)
  tab.set_gpu_drawing(false)
  tab.click("Necklace")
  tab.type("Glazes", "5")
  tab.click("Survey")
  wait_for_trials(61)
  expect progress(tab) == "Repeats at 43 of 61 spacings" and is_on(tab, "Wander")

  tab.click(entry(49))
  expect verdict(tab) == ["A steady rhythm of 5 drops"]
  expect tally(tab) == "700 released = 16 in channels + 684 printed"
  expect dials(tab) == ["0.82 s", "5", "25 drops"] and is_on(tab, "Pause")
  expect not is_on(tab, "Wander") and progress(tab) == "Repeats at 43 of 61 spacings"

  wait_unseen(tab, 0s)
  model = Chip(Layout.necklace.plan()).after(700 * 49, Feed { spacing: 49, glazes: 5 })
  shown = Sheet(stage_of(tab).tile, model, 25, 0)

  // The next bead may cover a bead's middle, so this looks at its left side.
  for mark in model.tile.marks[650..655] {
    at = shown.place_of(mark) else panic("it has a band")
    expect glaze_of(color_at(tab, at - vec2(shown.bead_radii().x * 0.65, 0))) == mark.drop.glaze
  }

  tab.set_gpu_drawing(false)
  tab.set_frame_rate(20)
  tab.click("1×")
  wait(10s)
  tab.click("Pause")
  expect tally(tab).starts_with("712 released")

  tab.click(entry(49))
  expect tally(tab) == "700 released = 16 in channels + 684 printed"

  tab.click("Undo")
  expect tally(tab).starts_with("712 released")

  tab.click("Undo")
  expect dials(tab)[0] == "0.47 s" and verdict(tab) == ["Repeats every 14 drops"]
  expect tally(tab) == "700 released = 27 in channels + 673 printed"
  expect not is_on(tab, "Wander") and progress(tab) == "Repeats at 43 of 61 spacings"
}

test "a choice leaves the speed, and rows that were set by hand, and shows the latest rows" {
  set_time_limit(5m)
  tab = open_tab("/")
  for button in ["Line", "4×", "Survey"] { tab.click(button) }
  tab.type("Row", "40")
  tab.press_in(css("canvas"), "pageup")
  wait_for_trials(2)
  expect tab.is_visible("Back to the latest rows")

  tab.click(entry(29))
  expect dials(tab) == ["0.48 s", "3", "40 drops"] and is_on(tab, "4×")
  expect not tab.is_visible("Back to the latest rows")
}

test "choosing a finished entry ends a stroke, and an unfinished one does nothing at all" {
  set_time_limit(5m)
  tab = open_tab("/")
  tab.click("Survey")
  wait_for_trials(1)
  is_finished = each(true, false)
  point_at(tab, grid(0, 0))
  tab.pointer_down()
  tab.press_in(entry(if is_finished { 42 } else { 12 }), "enter")
  expect tab.is_enabled("Undo") == is_finished and is_on(tab, "Wander") != is_finished
  expect tab.stored_keys(:local).is_empty() != is_finished

  point_at(tab, grid(4, 0))
  tab.pointer_up()
  expect layout_shown(tab).is_empty() != is_finished
}

fn told(tab: BrowserTab) -> Text { tab.texts(css(".words")).join("") }

test "Delta's entries can be chosen by pointer or keyboard, and a reload has its own head start" {
  set_time_limit(15m)
  tab = open_tab("/")
  tab.press("v")
  wait_for_trials(61)
  expect progress(tab) == "Repeats at 32 of 61 spacings"

  tab.click(entry(42))
  expect verdict(tab) == ["Repeats every 26 drops"]
  expect tally(tab) == "700 released = 26 in channels + 674 printed"

  tab.click(entry(12))
  expect verdict(tab) == ["No repeat in sight"] and tab.is_visible("Pump held up by the queue")
  expect tally(tab) == "560 released = 85 in channels + 475 printed"

  tab.press_in(css("canvas"), "tab")
  for _ in 0..15 { tab.press("right") }
  expect told(tab) == "0.45 s: Repeats every 52 drops" and dials(tab)[0] == "0.20 s"

  tab.press("enter")
  expect verdict(tab) == ["Repeats every 52 drops"]
  expect tally(tab) == "700 released = 39 in channels + 661 printed"

  tab.reload()
  expect layout_shown(tab) == ["Delta"] and dials(tab)[0] == "0.45 s" and not is_on(tab, "Wander")
  expect progress(tab) == "" and verdict(tab) == ["No repeat in sight"]
  expect tally(tab) == "300 released = 43 in channels + 257 printed"
}

test "the words are those of the entry that's pointed at or reached, or else the dial's" {
  set_time_limit(5m)
  tab = open_tab("/")
  tab.press("v")
  expect told(tab) == "0.70 s: Not surveyed yet"

  tab.hover(entry(41))
  expect told(tab) == "0.68 s: Not surveyed yet"

  wait_for_trials(2)
  expect told(tab) == "0.68 s: Repeats every 26 drops"

  tab.hover(css("h1"))
  expect told(tab) == "0.70 s: Repeats every 26 drops"
}

test "the chart is one Tab stop, whose arrows stop at its ends, and V closes it" {
  set_time_limit(5m)
  tab = open_tab("/")
  tab.press("v")
  tab.focus(css("canvas"))
  for (key, spacing) in [
    ("tab", 42),
    ("left", 41),
    ("up", 40),
    ("down", 41),
    ("alt+right", 41),
    ("home", 12),
    ("left", 12),
    ("end", 72),
    ("right", 72),
  ] {
    tab.press(key)
    expect tab.is_focused(entry(spacing)) and told(tab) == tab.name_of(entry(spacing))
  }

  tab.press("shift+tab")
  expect tab.is_focused(css("canvas"))

  for key in ["tab", "left", "tab"] { tab.press(key) }
  expect tab.is_focused("Draw")

  for key in ["shift+tab", "v"] { tab.press(key) }
  expect progress(tab) == "" and tab.is_focused("Survey")
}

test "holding down Enter on an entry chooses it once" {
  set_time_limit(5m)
  tab = open_tab("/")
  tab.press("v")
  wait_for_trials(1)
  tab.focus(entry(42))
  tab.key_down("enter")
  for _ in 0..2 { tab.key_repeat("enter") }
  tab.key_up("enter")
  tab.click("Undo")
  expect tally(tab).starts_with("300 released") and tab.is_disabled("Undo")
}

fn blank_phone() -> BrowserTab {
  tab = open_blank_tab()
  tab.add_touch_screen()
  tab.set_reduced_motion(true)
  tab.resize(390, 800)
  tab
}

test "on a phone, the plate, the tile and the controls stay in view, and a tap chooses an entry" {
  set_time_limit(10m)
  tab = blank_phone()
  tab.add_gpu()
  tab.visit("/")
  tab.tap("Survey")
  wait(50ms)
  expect is_glass(color_at(tab, grid(3, 10)))
  expect color_at(tab, stage_of(tab).tile.center()).r > 200
  expect tab.bounding_box(css("canvas")).height > 200.0
  expect tab.bounding_boxes(css("canvas, .survey, footer button"))
    .all(box => box.y >= 0.0 and box.y + box.height <= 800.0)
  expect tab.bounding_boxes(css(".entry")).all(box => box.width >= 28.0 and box.height >= 36.0)

  // The dial says which trial comes next, so this needn't wait for them all.
  tab.set_gpu_drawing(false)
  for (spacing, seconds) in [(12, "0.20 s"), (42, "0.70 s"), (72, "1.20 s")] {
    tab.type("Spacing", "{spacing}")
    wait_for_trials(2)
    tab.type("Spacing", "30")
    tab.tap(entry(spacing))
    expect dials(tab)[0] == seconds and told(tab).starts_with("{seconds}: {verdict(tab)[0]}")
  }
}

test "with every link drawn, a tap on an unfinished entry does nothing, and a stroke still works" {
  set_time_limit(10m)
  var plan = Plan {}
  for peg in 0..lattice.peg_count {
    for link in lattice.neighbors(peg).filter_map(near => lattice.link_between(peg, near)) {
      plan.draw(link)
    }
  }

  drawing = Drawing { widths: plan.widths, feed: Feed { spacing: 12, glazes: 3 }, wanders: true }
  tab = blank_phone()
  tab.store(:local, "drawing", drawing.text())
  tab.visit("/")
  tab.tap("Survey")
  before = tab.screen()
  tab.tap(entry(12))
  expect plan.widths.size == 475 and tab.screen() == before

  (x, y) = pixels_of(tab, grid(3, 6))
  tab.finger_down(css("canvas"), x, y)
  tab.finger_up()
  expect tab.is_enabled("Undo") and verdict(tab) == ["Watching for a repeat…"]
}

test "at any width, the entries are in order, and the plate stays put whatever the chart holds" {
  set_time_limit(10m)
  tab = open_tab("/")
  tab.click("Loop")
  tab.type("Spacing", "12")
  tab.click("Survey")
  widths = [320, 390, 700, 701, 820, 821, 1100, 1101, 1280]
  empty = widths.map(width => canvas_at(tab, width))

  // These have the longest words.
  wait_for_trials(8)
  for i, width in widths {
    expect canvas_at(tab, width) == empty[i]
    expect not tab.overflows_horizontally(css("html, .survey h2, .words, .legend"))

    boxes = tab.bounding_boxes(css(".entry"))
    expect boxes.size == 61 and boxes.all(box => box.width >= 16.0)
    for k in 1..boxes.size {
      expect boxes[k].y > boxes[k - 1].y
        or (boxes[k].y == boxes[k - 1].y and boxes[k].x > boxes[k - 1].x)
    }
  }

  erase_inlet_link(tab)
  expect progress(tab) == "Nothing to survey"
  expect widths.map(width => canvas_at(tab, width)) == empty
}

fn canvas_at(tab: BrowserTab, width: Int) -> BoundingBox {
  tab.resize(width, 800)
  tab.bounding_box(css("canvas"))
}
