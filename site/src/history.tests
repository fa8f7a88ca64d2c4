import test_tabs
import ./driving { grid, open_with, total, use_pattern }
import ./rules/samples { small_plan }

with test_tabs

test "a change is undone and redone, and one that does nothing isn't a step" {
  tab = open_with(small_plan())
  use_pattern(tab, "Always off")
  use_pattern(tab, "Always off")
  tab.click("Undo")
  expect total(tab) == "$15.23" and tab.is_disabled("Undo")
  tab.press("ctrl+shift+z")
  expect total(tab) == "$10.16" and tab.is_disabled("Redo")
  tab.press("ctrl+z")
  tab.reload()
  expect total(tab) == "$15.23"
}

test "Undo in the middle of a stroke takes back only that stroke" {
  tab = open_with(small_plan())
  use_pattern(tab, "Always off")
  tab.focus(grid)
  for key in ["down", "shift+down", "ctrl+z"] { tab.press(key) }
  expect total(tab) == "$10.16"
}
