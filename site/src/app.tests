import test_tabs { open_tab, wait }
import ./looking { brightness, color_at, grid, is_glass, open_page }

with test_tabs

test "channels are cut in the glass, and are brighter where more oil runs" {
  tab = open_page()
  (stem, rung) = (color_at(tab, grid(3, 6)), color_at(tab, grid(20, 4)))
  expect brightness(stem) > 210
  expect 100 < brightness(rung) < brightness(stem) - 30
  expect is_glass(color_at(tab, grid(3, 10)))
}

test "a browser without WebGPU is told so" {
  tab = open_tab("/")
  wait(50ms)
  expect tab.is_visible("This page needs a browser that has WebGPU.")
}
