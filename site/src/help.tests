import test_tabs { css, open_tab }
import ./looking { grid, is_on, layout_shown, point_at }

with test_tabs

test "keys pick the tool and the speed" {
  tab = open_tab("/")
  tab.press("e")
  tab.press("3")
  expect tab.texts(css(".segmented [aria-pressed=true]")) == ["Delta", "Erase", "20×"]
  expect tab.is_visible("Rub a channel out. Its drops are blotted on the tile.")

  tab.press("0")
  expect is_on(tab, "Pause")
}

test "Undo in the middle of a stroke ends the stroke, and takes it back" {
  tab = open_tab("/")
  point_at(tab, grid(0, 0))
  tab.pointer_down()
  point_at(tab, grid(4, 0))
  expect not is_on(tab, "Delta")

  tab.press("ctrl+z")
  point_at(tab, grid(8, 0))
  tab.pointer_up()
  expect layout_shown(tab) == ["Delta"]
}

test "the help explains the world, and closes again" {
  tab = open_tab("/")
  tab.click("Help")
  expect tab.has_text(css("dialog"), "a drop takes the branch with the strongest flow")
  expect tab.has_text(css("dialog"), "Survey tries a fresh chip at every spacing")

  tab.click("Close")
  expect tab.count(css("dialog")) == 0
}

test "on a phone, the help opens at its title" {
  tab = open_tab("/")
  tab.resize(390, 640)
  tab.click("Help")
  expect tab.bounding_box(css("dialog h2")).y > 0.0
}

test "holding down S invents one chip, so one Undo brings the drawing back" {
  tab = open_tab("/")
  tab.key_down("s")
  for _ in 0..2 { tab.key_repeat("s") }
  tab.key_up("s")
  tab.click("Undo")
  expect layout_shown(tab) == ["Delta"]
}

test "holding a key down does no more than pressing it, apart from Undo and Redo" {
  set_time_limit(2m)
  key = each(
    commands.filter(command => command.id is not :undo | :redo).map(command => command.keys)
  )
  tab = open_tab("/")
  tab.key_down(key)
  (screen, pressed) = (tab.screen(), tab.texts(css("[aria-pressed=true]")))
  tab.key_repeat(key)
  expect (tab.screen(), tab.texts(css("[aria-pressed=true]"))) == (screen, pressed)
}

test "holding down Undo goes on taking steps back" {
  tab = open_tab("/")
  tab.click("Ladder")
  tab.click("Loop")
  tab.key_down("ctrl")
  tab.key_down("z")
  tab.key_repeat("z")
  expect layout_shown(tab) == ["Delta"]
}
