import test_tabs { BrowserTab, css, open_tab, wait }
import ./driving { drawn, grid, point, total }
import ./rules/plan { write_plan }
import ./rules/samples { department }

with test_tabs

fn painted_blocks(tab: BrowserTab, name: Str) -> Int {
  tab.count(css(".system[aria-label='{name}'] rect.painted"))
}

test "a double click on a pattern paints no hour, and a click a second later does" {
  tab = open_tab("/")
  tab.resize(1366, 768)
  tab.click("Use a pattern")
  tab.double_click("Always off")
  expect painted_blocks(tab, "Claims portal test") == 0 and total(tab) == "$416.59"
  tab.click("Undo")
  expect total(tab) == "$561.03"

  tab.click("Use a pattern")
  tab.double_click("Always off")
  wait(1s)
  point(tab, 3, 22)
  tab.pointer_down()
  tab.pointer_up()
  expect tab.has_text(css(".readout"), "Thursday 22:00: on at full size, as painted.")
  expect painted_blocks(tab, "Claims portal test") > 0 and total(tab) == "$420.40"
}

test "a double click on a form's button only closes the form" {
  tab = open_tab("/")
  tab.resize(1280, 720)
  tab.click("Message queue")
  tab.click("Edit")
  tab.double_click(each("Save", "Cancel"))
  expect tab.count(css("dialog")) == 0 and painted_blocks(tab, "Message queue") == 0
  expect total(tab) == "$561.03" and tab.is_disabled("Undo")
}

// Each goes away or moves when it's pressed. The steps before it bring it into view.
const fleeting: List<(List<Text>, Text)> = [
  (["Use a pattern"], "Always off"),
  (["Use a pattern"], "Office hours, 08:00 to 18:00"),
  (["Plan"], "Save as a file"),
  (["Plan", "Open a file…"], "Cancel"),
  (["Plan", "Load the example"], "Replace it"),
  (["Plan", "Start an empty plan"], "Keep it"),
  (["Edit"], "Save"),
  (["Add system"], "Cancel"),
  (["Needs running"], css("[role=option]:last-of-type")),
  ([], css(".system:nth-of-type(2)")),
]

type Pressing = click | double_click | tap | double_tap

// What the pressing leaves saved and open, and whether it leaves the focus on the grid.
fn outcome(
  steps: [Text],
  target: Str,
  window: (Int, Int),
  pressing: Pressing,
) -> (Text?, List<Text>, Bool) {
  tab = open_tab("/", browser: pressing.name)
  tab.resize(window.0, window.1)
  tab.store(:local, "plan", write_plan(department(1, 6)))
  for step in steps {
    tab.click(step)
    wait(1s)
  }

  tab.hover(target)
  box = tab.bounding_box(target)
  match pressing {
    :click => tab.click(target)
    :double_click => tab.double_click(target)
    :tap | :double_tap => tab.tap(target)
  }

  // A finger never comes down twice in quite the same place.
  if pressing == :double_tap {
    wait(200ms)
    page = tab.bounding_box(css("body"))
    (x, y) = (box.x + box.width / 2.0 + 6.0, box.y + box.height / 2.0 - 6.0)
    tab.finger_down(css("body"), x - page.x, y - page.y)
    tab.finger_up()
  }

  (tab.stored(:local, "plan"), tab.texts(css(".editor h2, dialog h2")), tab.is_focused(grid))
}

test "pressing anything twice does what pressing it once does, whatever comes to be under it" {
  set_time_limit(300s)
  (steps, target) = fleeting[each(0..fleeting.size)]
  (window, once, twice) = each(
    ((1366, 768), Pressing.click, Pressing.double_click),
    ((390, 844), Pressing.tap, Pressing.double_tap),
  )

  expect outcome(steps, target, window, twice) == outcome(steps, target, window, once)
}

test "quick presses on the grid all paint, and so does one just after a menu has closed elsewhere" {
  tab = open_tab("/")
  tab.click("Use a pattern")
  tab.click("Always off")
  point(tab, 0, 2)
  tab.pointer_down()
  tab.pointer_up()
  expect drawn(tab, ".day:first-child")[1] == "painted lower 8+4"
  tab.pointer_down()
  point(tab, 0, 5)
  tab.pointer_up()
  expect drawn(tab, ".day:first-child")[1] == "painted lower 8+16"
}
