import shading { vec2 }
import test_tabs { open_tab, wait }
import ./looking {
  brightness, color_at, glaze_of, grid, is_brass, is_glass, open_page, wait_unseen,
}

with test_tabs

test "channels are cut in the glass, and are brighter where more oil runs" {
  tab = open_page()
  (stem, rung) = (color_at(tab, grid(3, 6)), color_at(tab, grid(20, 4)))
  expect brightness(stem) > 210
  expect 100 < brightness(rung) < brightness(stem) - 30
  expect is_glass(color_at(tab, grid(3, 10)))
}

test "a browser without WebGPU is told so" {
  tab = open_tab("/")
  wait(50ms)
  expect tab.is_visible("This page needs a browser that has WebGPU.")
}

test "the inlet and the outlets have brass rings, and a needle shows the way at a fork" {
  tab = open_page()
  for port in [grid(0, 6), grid(26, 2), grid(26, 6), grid(26, 10)] {
    expect is_brass(color_at(tab, port + vec2(0, -0.33)))
  }

  expect brightness(color_at(tab, grid(4.3, 5.7))) < brightness(color_at(tab, grid(4.3, 6.3))) - 40
}

// Drops are a link and a half apart, so the stem always has one once the first is out.
test "drops are carried down the stem" {
  tab = open_page()
  wait_unseen(tab, 1s)
  expect List
    .filled_by(14, k => grid(1 + F32(k) * 0.25, 6))
    .any(place => glaze_of(color_at(tab, place)) is not none)
}
