import test_tabs { css, open_tab }
import ./driving { grid, open_with, total, use_pattern }
import ./rules/samples { small_plan }

with test_tabs

test "a change is undone and redone, and one that does nothing isn't a step" {
  tab = open_with(small_plan())
  use_pattern(tab, "Always off")
  use_pattern(tab, "Always off")
  tab.click("Undo")
  expect total(tab) == "$15.23" and tab.is_disabled("Undo")
  tab.press("ctrl+shift+z")
  expect total(tab) == "$10.16" and tab.is_disabled("Redo")
  tab.press("ctrl+z")
  tab.reload()
  expect total(tab) == "$15.23"
}

test "Undo in the middle of a stroke takes back only that stroke" {
  tab = open_with(small_plan())
  use_pattern(tab, "Always off")
  tab.focus(grid)
  for key in ["down", "shift+down", "ctrl+z"] { tab.press(key) }
  expect total(tab) == "$10.16"
}

test "the number keys pick a brush" {
  tab = open_tab("/")
  for (key, brush) in [("1", "Off"), ("2", "Small"), ("3", "Full")] {
    tab.press(key)
    expect tab.texts(css("[aria-pressed=true]")) == [brush]
  }
}

test "two tabs keep each other's changes, and neither can undo the other's" {
  first = open_with(small_plan())
  second = open_tab("/")
  use_pattern(first, "Always off")
  second.click("System 3")
  use_pattern(second, "Always off")
  expect total(first) == "$0.00" and total(second) == "$0.00"
  expect first.is_disabled("Undo")
  second.click("Undo")
  expect total(first) == "$10.16"
}
