import test_tabs { BrowserTab, css, open_tab }
import ./driving { add_system, grid, open_file, open_with, pick, saved, total }
import ./rules/example { example_plan }
import ./rules/plan { Plan, write_plan }
import ./rules/samples { small_plan }

with test_tabs

const details = [
  ("Name", "Grants"),
  ("Team that pays", "Arts"),
  ("Machines when small", "7"),
  ("Their size when small", "8-core"),
  ("Machines when full", "40"),
  ("Their size when full", "16-core"),
  ("Startup time", "60 minutes"),
  ("Who pays for its supporting hours", "The systems that cause them"),
]

const prices = [
  ("On demand, $ an hour", "0.5"),
  ("Reserved, $ an hour", "0.25"),
  ("Already held", "3"),
]

// One tab fills in the field at `own`, while another has saved all the rest. That has to give the
// same plan as if they had taken turns.
fn expect_no_loss(opener: Str, entries: [(Str, Str)], own: Size, submit: fn(BrowserTab)) {
  tab = open_with(small_plan())
  tab.click(opener)
  for at, (field, entry) in entries {
    if at != own { tab.type(field, entry) }
  }

  submit(tab)
  theirs = saved(tab)
  tab.click(opener)
  tab.type(entries[own].0, entries[own].1)
  submit(tab)
  in_turn = saved(tab)
  expect in_turn != theirs

  tab.store(:local, "plan", write_plan(small_plan()))
  tab.click(opener)
  tab.type(entries[own].0, entries[own].1)
  tab.store(:local, "plan", theirs, is_heard: each(true, false))
  submit(tab)
  expect saved(tab) == in_turn
}

test "each of a system's details can be changed while another tab changes the rest" {
  set_time_limit(120s)
  own = each(0..details.size)

  // The other tab only respells the name, since a renamed system counts as another.
  name = if own == 0 { "Grants" } else { "SYSTEM 1" }
  expect_no_loss("Edit", [("Name", name)] + details[1..], own, tab => tab.click("Save"))
}

test "each price, and the number held, can be changed while another tab changes the rest" {
  expect_no_loss("Reserve machines", prices, each(0..prices.size), tab => tab.press("tab"))
}

test "a stroke is dropped if another tab removes its system" {
  tab = open_with(small_plan())
  tab.focus(grid)
  for key in ["down", "shift+down"] { tab.press(key) }
  var without = small_plan()
  without.remove(1)
  for plan in [without, small_plan()] { tab.store(:local, "plan", write_plan(plan)) }
  expect total(tab) == "$15.23"
}

const batch_has_gone =
  "This wasn't saved, since Batch has been removed, replaced or renamed in another tab."

// The plan's only system is Batch.
fn start_with_batch() -> BrowserTab {
  tab = open_tab("/")
  tab.click("Start your own")
  add_system(tab, "Batch", "Revenue")
  tab
}

test "a form isn't saved once another tab has replaced its plan, and says why" {
  set_time_limit(120s)
  first = start_with_batch()
  second = open_tab("/")
  first.click("Edit")
  (field, entry) = each(("Machines when full", "20"), ("Team that pays", "Arts"))
  first.type(field, entry)
  if each(true, false) {
    pick(second, "Load the example")
  } else {
    open_file(second, write_plan(example_plan()))
  }

  second.click("Replace it")
  first.click("Save")
  for tab in [first, second] {
    expect total(tab) == "$561.03"
    expect tab.texts(css(".editor header > p"))
      == ["Benefits · small is 2 × 4-core · full is 8 × 4-core · starts in 30 min"]
  }

  expect first.texts(css("form .alert")) == [batch_has_gone]
}

test "two tabs' forms for one system both count" {
  (first, second) = (open_tab("/"), open_tab("/"))
  for tab in [first, second] { tab.click("Edit") }
  first.type("Machines when full", "20")
  second.type("Team that pays", "Arts")
  for tab in [second, first] { tab.click("Save") }
  for tab in [first, second] {
    expect total(tab) == "$658.95"
    expect tab.is_visible("Arts · small is 2 × 4-core · full is 20 × 4-core · starts in 30 min")
  }
}

// Every way of changing one system.
type Change = save_form | use_pattern | paint | add_need | drop_need | remove

fn begin(tab: BrowserTab, change: Change) {
  match change {
    :save_form => {
      tab.click("Edit")
      tab.type("Machines when full", "20")
    }
    :use_pattern => tab.click("Use a pattern")
    :paint => for key in ["down", "shift+down"] { tab.press_in(grid, key) }
    :add_need => tab.type("Needs running", "3")
    :drop_need | :remove => {}
  }
}

// It does nothing if the page no longer offers to.
fn finish(tab: BrowserTab, change: Change) {
  target = match change {
    :save_form => css("form .primary")
    :use_pattern => css("[role=menuitem]", text: "Always off")
    :paint => return tab.press("enter")
    :add_need => css("[role=option]")
    :drop_need => css(".chip-remove")
    :remove => css(".actions button", text: "Remove")
  }

  if tab.count(target) > 0 { tab.click(target) }
}

test "no change reaches a system that has taken the place of the one that it was aimed at" {
  set_time_limit(120s)
  change = Change.all[each(0..Change.all.size)]

  // Nothing is under way before a single click, so that goes by what the tab shows.
  is_heard = if change is :drop_need | :remove { false } else { each(true, false) }
  own = write_plan(small_plan())
  (theirs, is_there) = each(
    (own.replace("System 1", "Payroll"), false),
    (own.replace(`"id":1`, `"id":7`), false),
    (write_plan(Plan()), false),
    (own.replace("Platform", "Arts"), true),
  )

  tab = open_with(small_plan())
  begin(tab, change)
  tab.store(:local, "plan", theirs, is_heard: is_heard)
  finish(tab, change)
  expect (saved(tab) != theirs) == is_there
  if change == :save_form or not is_heard {
    expect tab.screen().contains("This wasn't saved, since System 1 has been") == not is_there
  }
}

test "no need is added or dropped for a system that has taken the place of the one that was meant" {
  (change, needed) = each((Change.add_need, "System 3"), (Change.drop_need, "System 2"))
  theirs = write_plan(small_plan()).replace(needed, "Payroll")
  tab = open_with(small_plan())
  begin(tab, change)
  tab.store(:local, "plan", theirs, is_heard: false)
  finish(tab, change)
  expect saved(tab) == theirs and tab.screen().contains("This wasn't saved, since {needed} has")
}

test "a form isn't saved to a system that's added in the place of its own, whatever its name" {
  first = start_with_batch()
  second = open_tab("/")
  first.click("Edit")
  first.type("Machines when full", "20")
  second.click("Remove")
  add_system(second, each("Batch", "Payroll"), "Revenue")
  theirs = saved(second)
  first.click("Save")
  expect saved(first) == theirs and first.texts(css("form .alert")) == [batch_has_gone]
}
