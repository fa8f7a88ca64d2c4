import test_tabs { BrowserTab, css, open_tab }
import ./driving { open_file, open_with, pick, small_plan, total }
import ./rules/example { example_plan }
import ./rules/plan { write_plan }

with test_tabs

const details = [
  ("Name", "Grants"),
  ("Team that pays", "Arts"),
  ("Machines when small", "7"),
  ("Their size when small", "8-core"),
  ("Machines when full", "40"),
  ("Their size when full", "16-core"),
  ("Startup time", "60 minutes"),
  ("Who pays for its supporting hours", "The systems that cause them"),
]

const prices = [
  ("On demand, $ an hour", "0.5"),
  ("Reserved, $ an hour", "0.25"),
  ("Already held", "3"),
]

fn saved(tab: BrowserTab) -> Text { tab.stored(:local, "plan") else panic("a plan is saved") }

// One tab fills in the field at `own`, while another has saved all the rest. That has to give the
// same plan as if they had taken turns.
fn expect_no_loss(opener: Str, entries: [(Str, Str)], own: Size, submit: fn(BrowserTab)) {
  tab = open_with(small_plan())
  tab.click(opener)
  for at, (field, entry) in entries {
    if at != own { tab.type(field, entry) }
  }

  submit(tab)
  theirs = saved(tab)
  tab.click(opener)
  tab.type(entries[own].0, entries[own].1)
  submit(tab)
  in_turn = saved(tab)
  expect in_turn != theirs

  tab.store(:local, "plan", write_plan(small_plan()))
  tab.click(opener)
  tab.type(entries[own].0, entries[own].1)
  tab.store(:local, "plan", theirs, is_heard: each(true, false))
  submit(tab)
  expect saved(tab) == in_turn
}

test "each of a system's details can be changed while another tab changes the rest" {
  set_time_limit(120s)
  expect_no_loss("Edit", details, each(0..details.size), tab => tab.click("Save"))
}

test "each price, and the number held, can be changed while another tab changes the rest" {
  expect_no_loss("Reserve machines", prices, each(0..prices.size), tab => tab.press("tab"))
}

test "a stroke is dropped if another tab removes its system" {
  tab = open_with(small_plan())
  tab.focus("Week to paint")
  for key in ["down", "shift+down"] { tab.press(key) }
  var without = small_plan()
  without.remove(1)
  for plan in [without, small_plan()] { tab.store(:local, "plan", write_plan(plan)) }
  expect total(tab) == "$15.23"
}

const batch_has_gone =
  "This wasn't saved, since Batch has been removed, replaced or renamed in another tab."

fn add_system(tab: BrowserTab, name: Str) {
  tab.click("Add system")
  tab.type("Name", name)
  tab.type("Team that pays", "Revenue")
  tab.click("Save")
}

// The plan's only system is Batch.
fn open_batch() -> BrowserTab {
  tab = open_tab("/")
  tab.click("Start your own")
  add_system(tab, "Batch")
  tab
}

test "a form isn't saved once another tab has replaced its plan, and says why" {
  first = open_batch()
  second = open_tab("/")
  first.click("Edit")
  (field, entry) = each(("Machines when full", "20"), ("Team that pays", "Arts"))
  first.type(field, entry)
  if each(true, false) {
    pick(second, "Load the example")
  } else {
    open_file(second, write_plan(example_plan()))
  }

  second.click("Replace it")
  first.click("Save")
  for tab in [first, second] {
    expect total(tab) == "$561.03"
    expect tab.texts(css(".editor header > p"))
      == ["Benefits · small is 2 × 4-core · full is 8 × 4-core · starts in 30 min"]
  }

  expect first.texts(css("form .alert")) == [batch_has_gone]
}

test "two tabs' forms for one system both count" {
  (first, second) = (open_tab("/"), open_tab("/"))
  for tab in [first, second] { tab.click("Edit") }
  first.type("Machines when full", "20")
  second.type("Team that pays", "Arts")
  for tab in [second, first] { tab.click("Save") }
  for tab in [first, second] {
    expect total(tab) == "$658.95"
    expect tab.is_visible("Arts · small is 2 × 4-core · full is 20 × 4-core · starts in 30 min")
  }
}
