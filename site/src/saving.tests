import test_tabs { BoundingBox, BrowserTab, css, open_blank_tab, open_tab, role, wait }
import ./looking {
  dials, entry, erase_inlet_link, grid, is_on, layout_shown, open_page, open_paused, point_at,
  press_keys, saved, stroke, tally, verdict, wait_for_trials,
}
import ./rules/layouts { Layout }

with test_tabs

fn is_on_delta(tab: BrowserTab) -> Bool {
  layout_shown(tab) == ["Delta"]
    and dials(tab) == ["0.70 s", "3", "26 drops"]
    and is_on(tab, "Wander")
    and tally(tab) == "300 released = 26 in channels + 274 printed"
}

test "a reload brings back the channels, their widths and the dials, with a fresh tile" {
  tab = open_tab("/")
  tab.click("Line")
  press_keys(tab, "p right shift+right")
  tab.type("Spacing", "36")
  tab.type("Glazes", "5")
  tab.reload()
  expect dials(tab)[..2] == ["0.60 s", "5"] and not is_on(tab, "Wander")
  expect tally(tab) == "700 released = 8 in channels + 692 printed"
  expect tab.is_disabled("Undo") and tab.is_disabled("Redo")

  // Widening just that link by one step gives Line again.
  press_keys(tab, "w right shift+right left left")
  expect layout_shown(tab) == ["Line"]

  tab.click("Undo")
  erase_inlet_link(tab)
  tab.reload()
  expect verdict(tab) == ["No way to an outlet"]
  expect tally(tab) == "0 released = 0 in channels + 0 printed"

  press_keys(tab, "shift+right w shift+right")
  expect layout_shown(tab) == ["Line"]
}

test "an empty drawing comes back empty" {
  tab = open_tab("/")
  tab.click("Line")
  press_keys(tab, "e" + " shift+right".repeat(13))
  tab.reload()
  expect tally(tab) == "0 released = 0 in channels + 0 printed"

  press_keys(tab, "shift+right" + " shift+right".repeat(12))
  expect layout_shown(tab) == ["Line"]
}

test "the pump's notice counts the run that a chip had before the page opened" {
  tab = open_tab("/")
  tab.click("Loop")
  tab.type("Spacing", "12")
  expect not tab.is_visible("Pump held up by the queue")

  tab.reload()
  expect tab.is_visible("Pump held up by the queue")
}

test "an idle link at an unused outlet doesn't change what a reload opens on" {
  set_time_limit(5m)
  tab = open_tab("/")
  tab.click("Loop")
  tab.type("Spacing", "12")
  for row in [F32(2), 10] {
    stroke(tab, [grid(26, row), grid(24, row)])
    tab.reload()
    expect verdict(tab) == ["Repeats every 55 drops"] and dials(tab)[2] == "55 drops"
    expect tally(tab) == "511 released = 62 in channels + 449 printed"
  }

  tab.type("Spacing", "26")
  tab.reload()
  expect verdict(tab) == ["Repeats every 19 drops"] and saved(tab)?.widths.size == 32
  expect tally(tab) == "700 released = 24 in channels + 676 printed"
}

test "the head start counts an outlet that's been joined up, and not one that's been cut off" {
  set_time_limit(5m)
  tab = open_tab("/")
  for button in ["Delta", "Erase"] { tab.click(button) }
  stroke(tab, [grid(21, 2)])
  tab.reload()
  expect verdict(tab) == ["No repeat in sight"]
  expect tally(tab) == "400 released = 22 in channels + 378 printed"

  tab.click("Loop")
  stroke(tab, [grid(22, 6), grid(26, 2)])
  tab.reload()
  expect verdict(tab) == ["Repeats every 19 drops"]
  expect tally(tab) == "400 released = 25 in channels + 375 printed"
}

test "a layout says the same when it's pressed as after a reload" {
  set_time_limit(5m)
  (layout, name, counts, row) = each(
    ("Line", "A steady beat", "700 released = 9 in channels + 691 printed", 24),
    ("Loop", "Repeats every 19 drops", "700 released = 24 in channels + 676 printed", 19),
    ("Ladder", "A steady rhythm of 5 drops", "400 released = 18 in channels + 382 printed", 25),
    ("Necklace", "Repeats every 14 drops", "700 released = 27 in channels + 673 printed", 28),
    ("Delta", "Repeats every 26 drops", "300 released = 26 in channels + 274 printed", 26),
    ("Honeycomb", "No repeat in sight", "300 released = 55 in channels + 245 printed", 24),
  )
  tab = open_paused()
  tab.click(layout)
  expect verdict(tab) == [name] and tally(tab) == counts and dials(tab)[2] == "{row} drops"

  tab.reload()
  expect verdict(tab) == [name] and tally(tab) == counts and dials(tab)[2] == "{row} drops"
}

test "a pinch that can go no further is no step, and a reload opens on those that were redone" {
  set_time_limit(5m)
  tab = open_paused()
  for button in ["Loop", "Pinch"] { tab.click(button) }
  for _ in 0..4 { stroke(tab, [grid(10, 1)]) }
  for _ in 0..3 {
    expect layout_shown(tab).is_empty()
    tab.click("Undo")
  }

  expect layout_shown(tab) == ["Loop"]

  for _ in 0..3 { tab.click("Redo") }
  tab.reload()
  expect verdict(tab) == ["Repeats every 20 drops"]
  expect tally(tab) == "700 released = 23 in channels + 677 printed"
}

test "a reload opens on a link that was widened" {
  set_time_limit(5m)
  tab = open_paused()
  for button in ["Loop", "Widen"] { tab.click(button) }
  stroke(tab, [grid(10, 1)])
  tab.reload()
  expect verdict(tab) == ["Repeats every 23 drops"]
  expect tally(tab) == "700 released = 24 in channels + 676 printed"
}

test "the head start counts an outlet that's joined only by way of another" {
  set_time_limit(5m)
  tab = open_paused()
  tab.click("Line")
  stroke(tab, [grid(26, 6), grid(24, 8), grid(26, 10)])
  tab.reload()
  expect saved(tab)?.widths.size == 17 and verdict(tab) == ["A steady beat"]
  expect tally(tab) == "400 released = 9 in channels + 391 printed"
}

test "an arrow key ends a stroke, which is then saved, and is one step for Undo" {
  set_time_limit(5m)
  tab = open_paused()
  tab.click("Loop")
  point_at(tab, grid(0, 0))
  tab.pointer_down()
  point_at(tab, grid(4, 0))
  tab.press("right")
  expect saved(tab)?.widths.size == 32

  point_at(tab, grid(10, 0))
  tab.pointer_up()
  expect saved(tab)?.widths.size == 32

  tab.click("Undo")
  expect saved(tab)?.widths.size == 30 and layout_shown(tab) == ["Loop"]
}

fn settings(tab: BrowserTab) -> List<Text> {
  layout_shown(tab) + dials(tab)[..2] + tab.texts(css(".dials [aria-pressed=true]"))
}

test "each change that a person makes is saved at once" {
  set_time_limit(2m)
  tab = open_tab("/")
  for button in ["Ladder", "Loop", "Undo"] { tab.click(button) }
  before = settings(tab)
  match each("Undo", "Redo", "Necklace", "Surprise", "Wander", "Spacing", "Glazes") {
    "Spacing" => tab.type("Spacing", "50")
    "Glazes" => tab.type("Glazes", "1")
    button => tab.click(button)
  }

  after = settings(tab)
  tab.reload()
  expect settings(tab) == after and after != before
}

test "a stroke is saved when it ends, and not before, even if a dial is turned meanwhile" {
  tab = open_tab("/")
  point_at(tab, grid(0, 0))
  tab.pointer_down()
  point_at(tab, grid(4, 0))
  expect tab.stored(:local, key) is none

  tab.press_in("Wander", "enter")
  expect saved(tab)?.widths == Layout.delta.plan().widths and saved(tab)?.wanders == false

  tab.pointer_up()
  expect saved(tab)?.widths.size == Layout.delta.plan().widths.size + 2
}

test "the tab that was changed last wins, and what changes nothing saves nothing" {
  set_time_limit(2m)
  (first, second) = (open_tab("/"), open_tab("/"))
  second.click("Loop")
  stroke(first, [grid(0, 0)])
  press_keys(first, "ctrl+z ctrl+shift+z shift+right pageup")
  for button in ["Fit", "4×", "Pause", "Erase"] { first.click(button) }
  first.type("Row", "26")
  expect is_on_delta(first) and layout_shown(open_tab("/")) == ["Loop"]

  first.type("Glazes", "2")
  expect settings(second) == ["Loop", "0.43 s", "3", "Wander", "Fit"]
  expect settings(open_tab("/")) == ["Delta", "0.70 s", "2", "Wander", "Fit"]
}

test "a tab that's left to wander doesn't overwrite another's work" {
  set_time_limit(5m)
  first = open_page(width: 640, height: 480)
  first.set_frame_rate(20)
  first.set_gpu_drawing(false)
  first.click("20×")
  second = open_tab("/")
  second.click("Loop")
  second.close()
  expect dials(first)[0] == "0.70 s"

  wait(3500ms)
  expect dials(first)[0] != "0.70 s" and layout_shown(first) == ["Delta"]

  third = open_tab("/")
  expect layout_shown(third) == ["Loop"] and dials(third)[0] == "0.43 s"
  expect tally(third) == "700 released = 24 in channels + 676 printed"
}

test "a spoiled save opens on Delta, and a stroke made then outlasts a reload" {
  set_time_limit(2m)
  tab = open_tab("/")
  tab.click("Line")
  good = tab.stored(:local, key) else panic("Line wasn't saved")
  spoiled = each(
    "nonsense",
    good.first_bytes(good.size / 2),
    good.replace(`"spacing":30`, `"spacing":73`),
    good.replace(`"second":82`, `"second":120`),
  )
  tab.store(:local, key, spoiled)
  tab.reload()
  expect is_on_delta(tab)

  erase_inlet_link(tab)
  tab.reload()
  expect verdict(tab) == ["No way to an outlet"] and dials(tab)[0] == "0.70 s"
}

test "the page works while the browser stores nothing, and saves again once it can" {
  tab = open_blank_tab()
  tab.set_storage_full(true)
  tab.visit("/")
  for button in ["Line", "Loop", "Undo"] { tab.click(button) }
  expect layout_shown(tab) == ["Line"] and tab.stored(:local, key) is none

  tab.set_storage_full(false)
  tab.click("Wander")
  tab.reload()
  expect layout_shown(tab) == ["Line"]
}

const refusal = "Not saved: the browser refused"

test "a stroke that isn't saved says so, until a later change is" {
  set_time_limit(5m)
  tab = open_tab("/")
  tab.click("Loop")
  tab.set_storage_full(true)
  plate = tab.bounding_box(css("canvas"))
  point_at(tab, grid(0, 0))
  tab.pointer_down()
  point_at(tab, grid(6, 0))
  expect not tab.is_visible(refusal)

  tab.pointer_up()
  expect tab.is_visible(refusal) and tab.texts(role(:alert)).has(refusal)
  expect tab.bounding_box(css("canvas")) == plate and saved(tab)?.widths.size == 30

  tab.set_storage_full(false)
  wait(1m)
  expect tab.is_visible(refusal) and saved(tab)?.widths.size == 30

  tab.type("Glazes", "4")
  expect not tab.is_visible(refusal)

  tab.reload()
  expect saved(tab)?.widths.size == 33 and layout_shown(tab).is_empty() and dials(tab)[1] == "4"
}

test "Wander brings no notice, and at any width a refusal can be read along with the pump's" {
  set_time_limit(10m)
  tab = open_page(width: 640, height: 480)
  tab.set_storage_full(true)
  tab.set_frame_rate(20)
  tab.set_gpu_drawing(false)
  tab.click("20×")
  wait(3500ms)
  expect dials(tab)[0] != "0.70 s" and not tab.is_visible(refusal)

  tab.click("Loop")
  expect tab.is_visible(refusal)

  tab.type("Spacing", "12")
  wait(1s)
  tab.click("Pause")
  expect tab.is_visible(refusal) and tab.is_visible("Pump held up by the queue")

  var canvases = List<(Int, BoundingBox)>()
  for width in [320, 360, 700, 701, 940, 941, 1280] {
    tab.resize(width, 800)
    boxes = tab.bounding_boxes(css(".notice"))
    expect boxes.size == 2 and not boxes[0].overlaps(boxes[1])
    for box in boxes {
      expect box.x >= 0.0 and box.x + box.width <= F64(width) and box.width > 130.0
      expect tab.bounding_boxes(css("canvas, .hint, .reading *:not(.notice), button"))
        .all(other => not other.overlaps(box))
    }

    canvases.push((width, tab.bounding_box(css("canvas"))))
  }

  tab.set_storage_full(false)
  tab.click("Wander")
  expect not tab.is_visible(refusal)
  for (width, canvas) in canvases {
    tab.resize(width, 800)
    expect tab.bounding_box(css("canvas")) == canvas
  }
}

// The arrow keys' cursor has to be at the inlet, and it's left there.
fn take_step(tab: BrowserTab, step: Str) {
  match step {
    "Spacing" | "Row" => tab.type(step, if tab.value(step) == "12" { "13" } else { "12" })
    "Glazes" => tab.type(step, if tab.value(step) == "1" { "2" } else { "1" })
    "stroke" => press_keys(tab, "p shift+right left")
    "empty stroke" => press_keys(tab, "d shift+right left")
    "entry" => {
      for button in ["Survey", entry(30), "Survey"] { tab.click(button) }
    }
    "wait" => wait(10s)
    button => tab.click(button)
  }
}

test "after any step, the notice shows just if the latest attempt to save was refused" {
  set_time_limit(10m)
  tab = open_tab("/")
  for button in ["Line", "Survey"] { tab.click(button) }
  wait_for_trials(1)
  tab.click("Survey")

  // Over the two runs, each change is both one that's refused and one that succeeds.
  var is_full = each(true, false)
  for change in [
    "entry", "Spacing", "Glazes", "Wander", "stroke", "Undo", "Redo", "Surprise", "Line",
  ] {
    (before, showed) = (tab.stored(:local, key), tab.is_visible(refusal))
    tab.set_storage_full(is_full)
    for other in ["Fit", "Row", "Pause", "empty stroke", "wait"] {
      take_step(tab, other)
      expect tab.is_visible(refusal) == showed and tab.stored(:local, key) == before
    }

    take_step(tab, change)
    expect tab.is_visible(refusal) == is_full
    expect not is_full or tab.stored(:local, key) == before
    is_full = not is_full
  }
}
