import test_tabs { BrowserTab, css, open_blank_tab, open_tab, role, wait }
import ./driving { drawn, grid, middle_of, open_with, point, readout, total }
import ./rules/samples { at_a_dollar, database_and_users, on_monday, plain, small_plan }
import ./rules/system { MachineSize }
import ./rules/week { Area, painted }

with test_tabs

fn day_drawn(tab: BrowserTab, day: Int) -> List<Text> { drawn(tab, ".day:nth-of-type({day + 1})") }

test "a drag paints a block, wakes what's needed, and is saved" {
  tab = open_with(small_plan())
  tab.click("Small")
  point(tab, 2, 13)
  tab.pointer_down()
  point(tab, 1, 12)

  // That adds 2 × (2.5 + 2.75) hours at $0.096, which takes the 2-core bill from $11.20 to $12.20.
  expect readout(tab)
    == "Small: Tuesday to Wednesday, 12:00 to 14:00. It adds $1.00 a week. Escape cancels."
  expect total(tab) == "$16.23"
  tab.pointer_up()
  tab.reload()
  expect total(tab) == "$16.23"
  expect day_drawn(tab, 1) == ["starting lower 142+2", "painted lower 144+8"]
  expect day_drawn(tab, 3).is_empty()
  tab.click("System 2")
  expect day_drawn(tab, 2) == ["starting lower 237+1", "supporting lower 238+10"]
}

test "Escape takes back a drag, however it goes on" {
  tab = open_with(small_plan())
  point(tab, 1, 1)
  tab.pointer_down()
  point(tab, 3, 9)
  expect total(tab) != "$15.23"
  tab.press("escape")
  point(tab, 3, 12)
  tab.pointer_up()
  expect total(tab) == "$15.23"
}

test "a drag that ends outside the grid paints up to its edge" {
  tab = open_with(small_plan())
  tab.click("Off")
  point(tab, 0, 17)
  tab.pointer_down()
  point(tab, -1, -1)
  expect tab.is_visible("It saves $4.32 a week.")
  tab.pointer_up()
  expect day_drawn(tab, 0)[..2] == ["starting lower 70+2", "painted lower 72+4"]
}

test "a tap paints its hour" {
  tab = open_blank_tab()
  tab.add_touch_screen()
  tab.visit("/")
  tab.click("Records database")
  (x, y) = middle_of(tab, 0, 10)
  tab.finger_down(grid, x, y)
  tab.finger_up()
  expect readout(tab) == "Monday 10:00: on at full size, as painted." and total(tab) == "$563.72"
}

test "a second finger is ignored, and a touch that's canceled paints nothing" {
  tab = open_blank_tab()
  tab.add_touch_screen()
  tab.visit("/")
  before = total(tab)
  (first, second) = (middle_of(tab, 0, 2), middle_of(tab, 2, 23))
  tab.finger_down(grid, first.0, first.1)
  tab.finger_down(grid, second.0, second.1, finger: 2)

  // That's 12 more hours of 4-core machines, and 5.25 of 2-core ones for the sign-in system.
  expect readout(tab) == "Full: Monday, 02:00 to 03:00. It adds $2.80 a week. Escape cancels."
  expect total(tab) != before
  tab.cancel_touch()
  expect total(tab) == before
}

test "a stroke that's cut short by a change of screen isn't in the report" {
  tab = open_blank_tab()
  tab.add_touch_screen()
  tab.visit("/")
  before = total(tab)
  tab.focus(role(:tab, "Paint the hours"))
  (x, y) = middle_of(tab, 6, 12)
  tab.finger_down(grid, x, y)
  expect total(tab) != before
  tab.press("end")
  tab.finger_up()
  expect tab.is_visible("Print") and total(tab) == before
}

test "the number keys pick a brush" {
  tab = open_tab("/")
  for (key, brush) in [("1", "Off"), ("2", "Small"), ("3", "Full")] {
    tab.press(key)
    expect tab.texts(css("[aria-pressed=true]")) == [brush]
  }
}

test "the keys paint an hour or a block" {
  tab = open_with(small_plan())
  tab.click("Small")
  tab.focus(grid)
  for key in ["down", "down", "right", "space", "down", "shift+right", "shift+right", "enter"] {
    tab.press(key)
  }

  expect day_drawn(tab, 1) == ["starting lower 98+2", "painted lower 100+4"]
  expect day_drawn(tab, 2) == ["starting lower 194+2", "painted lower 196+12"]
}

test "a block that's marked and then left isn't painted" {
  tab = open_with(small_plan())
  tab.focus(grid)
  for key in ["down", "shift+down"] { tab.press(key) }
  expect total(tab) != "$15.23"
  tab.click("System 2")
  expect total(tab) == "$15.23"
}

test "pointing at an hour says why the system is on" {
  tab = open_with(small_plan())
  point(tab, 0, 9)
  expect readout(tab) == "Monday 09:00: on at full size, as painted."
  tab.click("System 2")
  point(tab, 0, 8)
  expect readout(tab)
    == "Monday 08:00: off. 08:15: starting up, paid for by its own team, Platform. "
      + "08:30: on at small size for System 1, paid for by its own team, Platform."
}

test "pointing at a supporting hour says who it's recharged to" {
  var systems = database_and_users((8, 18), (16, 22))
  systems[2].needs = [4]
  tab = open_with(at_a_dollar(systems + [plain(4, "Queue", "Messaging", none, [1])]))
  for (hour, said) in [
    (7, "off"),
    (15, "on at small size for Portal, recharged to Portal"),
    (17, "on at small size for Portal and Queue, recharged to Portal and Batch"),
    (18, "on at small size for Queue, recharged to Batch"),
  ] {
    point(tab, 0, hour)
    expect readout(tab) == "Monday {hour.zero_pad(2)}:00: {said}."
  }
}

test "pointing says which machines are recharged, and when none is" {
  var systems = database_and_users((9, 10), (10, 11))
  systems[0].details.startup_minutes = 60
  systems[0].week = painted(systems[0].week, Area.of((0, 0), (10, 11)), :full)
  (full_size, at_nine) = each(
    (MachineSize.four_core, "with its small machines recharged to Portal"),
    (MachineSize.two_core, "paid for by its own team, Platform"),
  )

  systems[0].details.full.size = full_size
  tab = open_with(at_a_dollar(systems))
  for (hour, said) in [
    (8, "starting up, recharged to Portal"),
    (9, "growing to full size, {at_nine}"),
    (10, "on at full size, as painted"),
  ] {
    point(tab, 0, hour)
    expect readout(tab) == "Monday {hour.zero_pad(2)}:00: {said}."
  }
}

test "the open system's charges and the list's costs follow a stroke" {
  tab = open_with(at_a_dollar(database_and_users((8, 18), (16, 22))))
  expect tab.texts(css(".charges dt")) == ["Own cost", "Charged", "Passes on", "After recharges"]
  expect tab.texts(css(".charges dd")) == ["$14.00", "$0.00", "$14.00", "$0.00"]
  expect tab.texts(css(".figures")) == ["14 h · $0.00", "10 h · $19.00", "6 h · $11.00"]
  point(tab, 0, 8)
  tab.pointer_down()
  point(tab, 0, 11)
  expect tab.texts(css(".charges dd")) == ["$14.00", "$0.00", "$10.00", "$4.00"]
  expect tab.texts(css(".figures")) == ["14 h · $4.00", "10 h · $15.00", "6 h · $11.00"]
  tab.pointer_up()
  tab.click(css(".system b", text: "Portal"))
  expect tab.texts(css(".charges dd")) == ["$10.00", "$5.00", "$0.00", "$15.00"]
}

test "at the end of a list of 60, naming an hour's many causes doesn't move the grid" {
  set_time_limit(120s)
  var systems =
    List.filled_by(58, id => plain(id + 3, "Claims test {id}", "Tax", on_monday((9, 10)), [2]))
  systems += [plain(2, "Queue", "Messaging", none, [1]), database_and_users(none, none)[0]]
  tab = open_with(at_a_dollar(systems))
  tab.resize(1280, 720)
  tab.click(css(".system b", text: "Database"))
  tab.scroll_by(css(".board"), 0.0, 9000.0)
  wait(1s)
  point(tab, 0, 8)
  before = tab.bounding_box(grid)
  point(tab, 0, 9)
  expect readout(tab).ends_with("Claims test 56 and Claims test 57.")
  expect tab.bounding_box(grid) == before
  tab.pointer_down()
  expect tab.texts(css(".charges dd")) == ["$1.00", "$0.00", "$0.00", "$1.00"]
  expect tab.bounding_box(grid) == before
}

test "a pattern replaces the week" {
  tab = open_with(small_plan())
  tab.click("Use a pattern")
  tab.click("Always on, full in office hours")
  point(tab, 0, 7)
  expect readout(tab) == "Monday 07:00: on at small size, as painted. 07:30: growing to full size."
  point(tab, 0, 17)
  expect readout(tab).ends_with("17:30: on at full size, and starting its small machines.")
  tab.click("Use a pattern")
  tab.click("Always off")
  expect tab.texts(css(".figures")) == ["0 h · $0.00", "0 h · $0.00", "168 h · $10.16"]
}

test "the outline surrounds the block, and the board marks the hour" {
  tab = open_with(small_plan())
  point(tab, 1, 6)
  tab.pointer_down()
  point(tab, 3, 12)
  (whole, outline) = (tab.bounding_box(grid), tab.bounding_box(css(".outline")))
  hours = [outline.x - whole.x, outline.width].map(length => (length * 24.0 / whole.width).round())
  days = [outline.y - whole.y, outline.height].map(length => (length * 7.0 / whole.height).round())
  expect hours == [6.0, 7.0] and days == [1.0, 3.0]

  // Noon on Thursday is the middle of the week.
  (strip, marker) = (tab.bounding_boxes(css(".week"))[0], tab.bounding_boxes(css(".marker"))[0])
  expect (marker.x - strip.x - strip.width / 2.0).abs() < 1.0
}
