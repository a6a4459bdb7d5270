// Helpers for the tests that open the page and look at its picture.
import shading { Vec2, vec2 }
import test_tabs { BrowserTab, TestColor, css, open_blank_tab, wait }
import ./picture/stage { Stage }
import ./rules/channel { Glaze }
import ./rules/drawing { Drawing }
import ./rules/survey { spacings }

// The page opens paused for someone who prefers less motion, so a test knows just what it shows.
pub fn open_page(width: Int = 1000, height: Int = 640) -> BrowserTab {
  tab = open_blank_tab()
  tab.add_gpu()
  tab.set_reduced_motion(true)
  tab.resize(width, height)
  tab.visit("/")
  wait(50ms)
  tab
}

// It has no GPU, so it's quick, but has no picture.
pub fn open_paused() -> BrowserTab {
  tab = open_blank_tab()
  tab.set_reduced_motion(true)
  tab.visit("/")
  tab
}

// A test's GPU is slow, so only the last frames of a wait are drawn.
pub fn wait_unseen(tab: BrowserTab, time: Duration) {
  tab.set_gpu_drawing(false)
  wait(time)
  tab.set_gpu_drawing(true)
  wait(35ms)
}

pub fn verdict(tab: BrowserTab) -> List<Text> { tab.texts(css(".reading strong")) }
pub fn tally(tab: BrowserTab) -> Text { tab.texts(css(".reading span")).join("") }
pub fn dials(tab: BrowserTab) -> List<Text> { tab.texts(css("output")) }

pub fn layout_shown(tab: BrowserTab) -> List<Text> { tab.texts(css("header [aria-pressed=true]")) }

pub fn is_on(tab: BrowserTab, button: Str) -> Bool {
  match tab.attribute(button, "aria-pressed") {
    some("true") => true
    some("false") => false
    else => panic("{button} doesn't say whether it's on")
  }
}

// What the browser has stored, or none if there's nothing that can be read.
pub fn saved(tab: BrowserTab) -> Drawing? { drawing.read(try tab.stored(:local, "drawing")) }

pub fn progress(tab: BrowserTab) -> Text { tab.texts(css(".survey h2")).join("") }
pub fn entry(spacing: Int) -> Text { css("#entry-{spacing}") }

// The spacings whose entries are finished.
pub fn finished(tab: BrowserTab) -> List<Int> {
  spacings
    .filter(spacing => tab.attribute(entry(spacing), "aria-disabled") == "false")
    .map(spacing => spacing)
}

// In a test, each trial takes 10 ms of the page's time, and a second or so of real time.
pub fn wait_for_trials(count: Int) { wait(10ms * count) }

// Presses each of these on the plate, which has to keep the focus.
pub fn press_keys(tab: BrowserTab, keys: Str) {
  tab.focus(css("canvas"))
  for key in keys.split(' ') { tab.press(key) }
  expect tab.is_focused(css("canvas"))
}

// The arrow keys' cursor has to be at the inlet, where it starts, and it's left there.
pub fn erase_inlet_link(tab: BrowserTab) { press_keys(tab, "e shift+right left") }

pub fn stage_of(tab: BrowserTab) -> Stage {
  box = tab.bounding_box(css("canvas"))
  Stage(F32(box.width), F32(box.height))
}

// The place at a column and a row of the lattice, or between them.
pub fn grid(column: F32, row: F32) -> Vec2 { vec2(column / 2, row * 0.866) }

pub fn pixels_of(tab: BrowserTab, place: Vec2) -> (F64, F64) {
  pixels = stage_of(tab).pixels_to(place)
  (F64(pixels.x), F64(pixels.y))
}

pub fn color_at(tab: BrowserTab, place: Vec2) -> TestColor {
  (x, y) = pixels_of(tab, place)
  tab.color_at(css("canvas"), x, y)
}

pub fn point_at(tab: BrowserTab, place: Vec2) {
  (x, y) = pixels_of(tab, place)
  tab.point_at(css("canvas"), x, y)
}

// Presses at the first place, lets go at the last, and moves off the plate.
pub fn stroke(tab: BrowserTab, path: [Vec2]) {
  point_at(tab, path[0])
  tab.pointer_down()
  for place in path[1..] { point_at(tab, place) }
  tab.pointer_up()
  tab.hover(css("h1"))
}

pub fn brightness(color: TestColor) -> Int { (color.r + color.g + color.b) / 3 }

pub fn is_glass(color: TestColor) -> Bool { color.r < 60 and color.r + 20 < color.b < 125 }

pub fn is_brass(color: TestColor) -> Bool { color.r > 150 and color.r > color.g > color.b + 40 }

// The glaze that a color is a shade of, if any.
pub fn glaze_of(color: TestColor) -> Glaze? {
  (r, g, b) = (color.r, color.g, color.b)
  if b > 150 and r < 90 and g < 120 { return :cobalt }
  if r > 170 and g < 110 and b < 95 { return :coral }
  if r > 190 and g > 125 and b < 75 { return :saffron }
  if g > 115 and r < 70 and b < g { return :jade }
  if 100 < r < 175 and g < 80 and b > 100 { return :plum }
  none
}
