import test_tabs { css, open_tab }
import ./driving { open_file, open_with, pick, send_to_colleague, total }
import ./rules/example { example_plan }
import ./rules/plan { Plan, write_plan }
import ./rules/reserve { Price }
import ./rules/samples { small_plan }

with test_tabs

test "a plan that's saved as a file opens in another browser" {
  tab = open_with(small_plan())
  other = send_to_colleague(tab)
  expect total(other) == "$15.23" and other.count(css("dialog")) == 0
  expect other.is_visible("Opened the plan. Undo brings back the last one.")
}

test "a file that isn't a plan changes nothing" {
  tab = open_with(small_plan())
  open_file(tab, each("", "name,team", `{}`).bytes)
  expect tab.has_text(css("dialog .alert"), "Nothing has changed.") and total(tab) == "$15.23"
}

test "the example is marked as made up, and can be left and loaded again" {
  tab = open_tab("/")
  tab.click("Start your own")
  expect total(tab) == "$0.00" and not tab.is_visible("Start your own")
  pick(tab, "Load the example")
  expect tab.count(css(".system")) == 8
}

test "starting an empty plan can be undone" {
  tab = open_with(small_plan())
  pick(tab, "Start an empty plan")
  tab.click("Replace it")
  expect total(tab) == "$0.00"
  tab.click("Undo")
  expect total(tab) == "$15.23"
}

test "one click on the menu can't lose a plan for good" {
  tab = open_with(small_plan())
  pick(tab, "Load the example")
  tab.reload()
  expect total(tab) == "$15.23"
}

test "however a person's own plan is replaced, it's only after they agree" {
  set_time_limit(120s)
  var prices_alone = Plan()
  prices_alone.set_price(:two_core, Price { on_demand: 2, reserved: 1 })
  var held_alone = Plan()
  held_alone.set_held(:two_core, 1)
  own = each(small_plan(), prices_alone, held_alone)
  tab = open_with(own)
  (item, other) = each(
    ("Start an empty plan", Plan()),
    ("Load the example", example_plan()),
    ("Open a file…", Plan()),
  )

  if item == "Open a file…" { open_file(tab, write_plan(other)) } else { pick(tab, item) }
  expect tab.stored(:local, "plan") == write_plan(own)
  (answer, kept) = each(("Keep it", own), ("Replace it", other))
  tab.click(answer)
  expect tab.stored(:local, "plan") == write_plan(kept) and tab.count(css("dialog")) == 0
}

test "a change that can't be saved is reported" {
  tab = open_with(small_plan())
  tab.set_storage_full(true)
  pick(tab, "Load the example")
  tab.click("Replace it")
  expect tab.is_visible("Your changes couldn't be saved on this device.")
}
