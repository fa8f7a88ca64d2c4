import test_tabs { BrowserTab, css, open_tab, wait }
import ./driving { total }

with test_tabs

const grid = "Week to paint"

fn painted_blocks(tab: BrowserTab, name: Str) -> Int {
  tab.count(css(".system[aria-label='{name}'] rect.painted"))
}

test "a double click on a pattern paints no hour, and a click a second later does" {
  tab = open_tab("/")
  tab.resize(1366, 768)
  tab.click("Use a pattern")
  tab.double_click("Always off")
  expect painted_blocks(tab, "Claims portal test") == 0 and total(tab) == "$416.59"
  tab.click("Undo")
  expect total(tab) == "$561.03"

  tab.click("Use a pattern")
  tab.double_click("Always off")
  wait(1s)
  box = tab.bounding_box(grid)
  tab.point_at(grid, box.width * 22.5 / 24.0, box.height * 3.5 / 7.0)
  tab.click(grid)
  expect tab.has_text(css(".readout"), "Thursday 22:00: on at full size, as painted.")
  expect painted_blocks(tab, "Claims portal test") > 0 and total(tab) == "$420.40"
}

test "a double click on a form's button only closes the form" {
  tab = open_tab("/")
  tab.resize(1280, 720)
  tab.click("Message queue")
  tab.click("Edit")
  tab.double_click(each("Save", "Cancel"))
  expect tab.count(css("dialog")) == 0 and painted_blocks(tab, "Message queue") == 0
  expect total(tab) == "$561.03" and tab.is_disabled("Undo")
}
