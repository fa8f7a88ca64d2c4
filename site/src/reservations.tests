import test_tabs { css, open_tab, wait }
import ./driving { add_system, advised, open_reservations, point, set_price, show_size, total }
import ./rules/samples { every_hour, plan_of, sample, small_plan }
import ./rules/system { Details, Machines }

with test_tabs

test "each size has its number, its peak and its cost, and the number is explained" {
  tab = open_reservations(small_plan())
  expect tab.texts(css(".size"))[..3] == [
    "2-core Reserve 1 Peak of 2 · $11.20",
    "4-core Reserve 0 Peak of 2 · $4.03",
    "8-core Reserve 0 Peak of 0 · $0.00",
  ]
  expect tab.has_text(css(".advice"), "more than 105.75 of the week's 168 hours")
  expect tab.has_text(
    css(".advice"),
    "Machine 1 is busy for 168, but machine 2 would be busy for 10.75.",
  )
  tab.click(css(".size b", text: "4-core"))
  expect tab.has_text(css(".advice"), "Here machine 1 would be busy for 10.5.")
  tab.click(css(".size b", text: "8-core"))
  expect tab.is_visible("No system runs on this size.")
}

test "the chart stacks each system on those that are on for longer" {
  tab = open_reservations(small_plan())
  expect tab.texts(css(".demand .legend li")) == ["System 3", "System 2"]
  expect tab.attribute(css("path.series-0"), "d") == "M0 0 H0 V1 H672 V0 Z"
  expect tab.attribute(css("path.series-1"), "d") == "M0 0 H0 V1 H33 V2 H76 V1 H672 V0 Z"
  expect tab.attribute(css(".demand svg"), "viewBox") == "0 -3 672 3"
  expect tab.texts(css(".tick")) == ["0", "1", "2", "3"]
  (line, plot) = (tab.bounding_box(css(".demand .reserved")), tab.bounding_box(css(".plot")))
  expect (line.height * 3.0 - plot.height).abs() < 1.0
}

test "the keys can pick out each system's layer, even where the colors repeat" {
  tab = open_reservations(plan_of(List.filled_by(10, id => sample(id, [(every_hour, :small)]))))
  tab.focus("Already held")
  for id in 0..10 {
    tab.press("tab")
    expect tab.is_focused(css(".legend li:nth-child({id + 1}) > *"))
    tab.press("enter")
    expect tab.attribute(css(".demand path:not(.faded)"), "d") == "M0 0 H0 V{id + 1} H672 V0 Z"
  }

  tab.press("enter")
  expect tab.count(css(".demand .faded")) == 0
}

test "another number can be tried, without changing the budget" {
  tab = open_reservations(small_plan())
  expect tab.texts(css(".curve small")) == ["$17.16", "$11.20", "$20.33", "$30.49"]
  heights = tab.bounding_boxes(css(".column")).map(box => box.height.round())
  expect heights == [45.0, 29.0, 53.0, 80.0]
  tab.click("Try 2, for $20.33")
  expect tab.is_visible("Reserving 2 would cost $9.13 more a week, so the budget keeps 1.")
  expect tab.is_visible("2 reserved") and total(tab) == "$15.23"
}

test "a number that would cost the same isn't reserved" {
  tab = open_tab("/")
  tab.click("Start your own")
  add_system(tab, "Portal", "Benefits")
  tab.click("Edit")
  tab.type("Startup time", "0 minutes")
  tab.click("Save")
  wait(1s)
  point(tab, 0, 8)
  tab.pointer_down()
  point(tab, 6, 19)
  tab.pointer_up()
  expect tab.texts(css(".editor header > p"))[0].ends_with("starts at once")

  show_size(tab, "4-core")
  set_price(tab, "On demand", "1")
  set_price(tab, "Reserved", "0.50")
  expect advised(tab) == ["Reserve 0 × 4-core"] and total(tab) == "$336.00"
  tab.click("Try 4, for $336.00")
  expect tab.is_visible("Reserving 4 would cost the same, so the budget keeps 0.")
}

test "a large pool shows the numbers around its best" {
  var plan = small_plan()
  system = copy plan.systems[2]
  small = Machines { count: 999, size: :two_core }
  expect plan.save_form(system, Details { ..system.details, small }) == :saved

  tab = open_reservations(plan)

  // With System 2's machine the peak is 1,000, and the bars go one past it.
  expect tab.texts(css(".curve b")) == List.filled_by(13, at => "{989 + at}")
  expect tab.texts(css(".best b")) == ["999"]
}
