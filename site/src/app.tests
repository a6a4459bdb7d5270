import shading { vec2 }
import test_tabs { css, open_tab, wait }
import ./looking {
  brightness, color_at, glaze_of, grid, is_brass, is_glass, open_page, point_at, press_keys,
  stage_of, stroke, wait_unseen,
}
import ./picture/course
import ./picture/drops
import ./picture/fittings
import ./picture/motes { Motes }
import ./picture/sheet { Sheet, row_height }
import ./rules/channel { Drop, length }
import ./rules/tile { Mark, beat }
import ./studio { opening }

with test_tabs

test "channels are cut in the glass, and are brighter where more oil runs" {
  set_time_limit(5m)
  tab = open_page()
  (stem, rung) = (color_at(tab, grid(3, 6)), color_at(tab, grid(20, 4)))
  expect brightness(stem) > 210
  expect 100 < brightness(rung) < brightness(stem) - 30
  expect is_glass(color_at(tab, grid(3, 10)))
}

test "motes speckle the oil" {
  set_time_limit(5m)
  tab = open_page()
  channels = opening().chip.channels
  var specks = Motes()
  specks.drift(channels, 0)

  // No drops are in the last stretch of the middle branch, where the oil alone is pale.
  streaks = specks.streaks(channels, course.courses(channels)).filter(
    streak => streak.opacity == 1
      and 11.3 < streak.head.x < 12.5
      and (streak.head.y - 5.2).abs() < 0.12
  )
  expect streaks.size > 0 and streaks.all(streak => color_at(tab, streak.head).r < 235)
}

test "the inlet and the outlets have brass rings" {
  set_time_limit(5m)
  tab = open_page()
  for port in [grid(0, 6), grid(26, 2), grid(26, 6), grid(26, 10)] {
    expect is_brass(color_at(tab, port + vec2(0, 0.33)))
  }
}

test "a needle points down the branch that's emptier" {
  set_time_limit(5m)
  tab = open_page()
  expect fittings.needles(opening().chip.channels)
    .any(needle => needle.at.x == 2 and needle.heading.y > 0)

  // No mote lies on this part of the oil.
  (on_needle, on_oil) = (grid(4.3, 6.3), grid(4.85, 6.85))
  expect brightness(color_at(tab, on_needle)) < brightness(color_at(tab, on_oil)) - 30
}

test "every drop is drawn where it is, in its own glaze" {
  set_time_limit(5m)
  (tab, chip) = (open_page(), opening().chip)
  courses = course.courses(chip.channels)
  var seen = 0
  for index, channel in chip.channels {
    for rider in channel.riders {
      at = courses[index].spot(F32(rider.at) / length).at
      if not 0.5 < at.x < 12.5 { continue }  // The rings hide these.
      expect glaze_of(color_at(tab, at)) == rider.drop.glaze
      seen += 1
    }
  }

  expect seen > 15
}

test "each outlet's latest arrivals are printed in its own band of the tile" {
  set_time_limit(5m)
  (tab, chip) = (open_page(), opening().chip)
  sheet = Sheet(stage_of(tab).tile, chip, 26, 0)
  landed = chip.tile.marks.filter(mark => sheet.flight_of(mark) >= 1)
  for k, band in sheet.bands {
    for mark in landed.filter(mark => mark.outlet == band.outlet).reversed()[..3] {
      at = sheet.place_of(mark) else panic("its band is showing")
      expect glaze_of(color_at(tab, at)) == mark.drop.glaze
      expect (at.y - sheet.tile.top_left.y) / sheet.tile.size.y * 3 - F32(k) > 0.5
    }
  }

  // The end of the latest row is still bare.
  expect sheet.bands.size == 3
  expect brightness(color_at(tab, sheet.bands[0].area.bottom_right() - vec2(0.5, 0.16))) > 220
}

test "the tile has a painted border, and a long wait leaves a long tail on it" {
  set_time_limit(5m)
  (tab, chip) = (open_page(), opening().chip)
  sheet = Sheet(stage_of(tab).tile, chip, 26, 0)
  scallop = color_at(tab, sheet.tile.top_left + vec2(0.21, 0.21))
  expect scallop.b > scallop.r + 40

  // The middle outlet's drops come in pairs, with about twelve beats between the pairs.
  middle = chip.tile.marks.filter(mark => mark.outlet == :middle).reversed()
  waiting = middle[2..].first_where(
    mark => 5 < mark.time / beat % 26 < 12
      and mark.drop.glaze == :cobalt
      and not middle.any(next => 0 < next.time - mark.time < 8 * beat)
  )
  head = sheet.place_of(waiting else panic("there's no long wait")) else panic("it has a band")
  tail = color_at(tab, head + vec2(3 * sheet.beat_width(), 0))
  expect tail.b > tail.r + 60
  expect brightness(color_at(tab, head + vec2(7.6 * sheet.beat_width(), 0))) > 220
}

test "a drop swells at the inlet, and one that has arrived hops across to the tile" {
  set_time_limit(5m)
  tab = open_page()
  tab.click("1×")
  wait_unseen(tab, 235ms)

  // That was 16 frames.
  var model = opening()
  model.run(16)
  expect glaze_of(color_at(tab, grid(0, 6))) == :cobalt

  sheet = Sheet(stage_of(tab).tile, model.chip, 26, 0)
  hopping = drops.in_flight(model.chip, sheet).min_by(blob => (blob.at.x * 100).to_int_clamped())
    else panic("nothing has just arrived")
  expect 13.2 < hopping.at.x < sheet.bands[0].area.top_left.x
  expect glaze_of(color_at(tab, hopping.at)) == model.chip.tile.marks.last()?.drop.glaze
}

test "the chip is still there after the GPU has been lost and found" {
  set_time_limit(5m)
  tab = open_page(width: 640, height: 480)
  tab.click("Line")
  tab.lose_gpu(missing_for: 1s)
  tab.set_frame_rate(2)
  wait(4s)
  expect is_glass(color_at(tab, grid(20, 2))) and not is_glass(color_at(tab, grid(13, 6)))
}

test "dragging the tile down brings back earlier rows" {
  set_time_limit(5m)
  (tab, chip) = (open_page(), opening().chip)
  tile = stage_of(tab).tile
  stroke(tab, [tile.center(), tile.center() + vec2(0, 5 * row_height)])
  wait(20ms)
  sheet = Sheet(tile, chip, 26, 5)
  for mark in chip.tile.marks[..4] {
    expect glaze_of(color_at(tab, sheet.place_of(mark) else panic("it has a band")))
      == mark.drop.glaze
  }

  tab.click("Back to the latest rows")
  expect not tab.is_visible("Back to the latest rows")
}

test "a browser without WebGPU is told so" {
  tab = open_tab("/")
  wait(50ms)
  expect tab.is_visible("This page needs a browser that has WebGPU.")
}

test "channels appear where the pen was dragged, and Undo takes them away" {
  set_time_limit(5m)
  tab = open_page()
  expect tab.is_disabled("Undo")
  stroke(tab, [grid(7, 9), grid(4, 12), grid(14, 12), grid(13, 11)])
  wait(20ms)
  expect brightness(color_at(tab, grid(9, 12))) > 130
  expect tab.is_visible("Watching for a repeat…")

  tab.click("Undo")
  wait(20ms)
  expect is_glass(color_at(tab, grid(9, 12)))
  expect tab.is_disabled("Undo") and tab.is_enabled("Redo")
}

test "a pinch narrows the channel, and the pointer outlines what it will touch" {
  set_time_limit(5m)
  tab = open_page()
  (middle, near_wall) = (grid(19, 6), grid(19, 6) + vec2(0, 0.15))
  expect brightness(color_at(tab, near_wall)) > 150

  tab.click("Pinch")
  for _ in 0..3 { stroke(tab, [middle]) }
  point_at(tab, grid(17, 6))
  wait(20ms)
  expect brightness(color_at(tab, near_wall)) < 110 and brightness(color_at(tab, middle)) > 130
  expect is_brass(color_at(tab, grid(17, 6) + vec2(0, 0.34)))
}

test "erasing the stem stops the flow, and blots its drops on the tile" {
  set_time_limit(5m)
  tab = open_page()
  tab.click("Erase")
  stroke(tab, [grid(0.5, 6), grid(3.2, 6)])
  wait(20ms)
  expect tab.is_visible("No way to an outlet")
  expect tab.is_visible("300 released = 25 in channels + 275 printed")
  expect is_glass(color_at(tab, grid(3, 6)))

  // Drops are just over two links apart, so the stem held only the 300th, which is the third glaze.
  sheet = Sheet(stage_of(tab).tile, opening().chip, 26, 0)
  blot = Mark { drop: Drop { number: 299, glaze: :saffron }, outlet: none, time: 0 }
  expect glaze_of(color_at(tab, sheet.place_of_blot(blot))) == :saffron
}

test "the arrow keys' cursor rings the peg that they've reached" {
  set_time_limit(5m)
  tab = open_page()
  press_keys(tab, "up up up up")
  wait(20ms)
  on_ring = grid(4, 2) + vec2(0, 0.46)
  expect is_brass(color_at(tab, on_ring))

  tab.press("tab")
  wait(20ms)
  expect is_glass(color_at(tab, on_ring))
}
