// Two tabs at once. `tab.store` stands for a save by another tab.
import test_tabs { BrowserTab, css, open_tab }
import ./driving {
  add_system, advised, grid, hold, listed, open_file, open_report, open_reservations, open_with,
  pick, rows, saved, set_price, show_size, total, type_team, use_pattern,
}
import ./rules/example { example_plan }
import ./rules/plan { Plan, write_plan }
import ./rules/samples {
  at_a_dollar, batch_and_portal, database_and_users, recharging, small_plan, with_teams,
}

with test_tabs

// Changes that both tabs make.

test "two tabs keep each other's changes, and neither can undo the other's" {
  first = open_with(small_plan())
  second = open_tab("/")
  use_pattern(first, "Always off")
  second.click("System 3")
  use_pattern(second, "Always off")
  expect total(first) == "$0.00" and total(second) == "$0.00"
  expect first.is_disabled("Undo")
  second.click("Undo")
  expect total(first) == "$10.16"
}

test "two tabs can't each add a system with the same name" {
  (first, second) = (open_with(small_plan()), open_tab("/"))
  for tab in [first, second] {
    tab.click("Add system")
    tab.type("Name", "Grants")
    tab.type("Team that pays", "Arts")
  }

  first.click("Save")
  second.click("Save")
  expect second.texts(css("form .alert")) == ["Another system has that name."]
  expect listed(first)[3..] == ["Grants Arts"]
}

test "a form is told that its name is taken, even if its tab hadn't heard of that" {
  theirs = write_plan(small_plan()).replace("System 3", "Grants")
  tab = open_with(small_plan())
  tab.click("Edit")
  tab.type("Name", "Grants")
  tab.store(:local, "plan", theirs, is_heard: false)
  tab.click("Save")
  expect tab.texts(css("form .alert")) == ["Another system has that name."] and saved(tab) == theirs
}

test "saving a form doesn't take back what another tab saved while it was open" {
  (first, second) = (open_with(small_plan()), open_tab("/"))
  first.click("Edit")
  second.click("Edit")
  second.type("Machines when full", "40")
  second.click("Save")
  first.type("Name", "Grants")
  first.click("Save")
  expect listed(second)[0] == "Grants Tax"
  expect second.is_visible("Tax · small is 1 × 2-core · full is 40 × 4-core · starts in 30 min")
}

test "two tabs' forms for one system both count" {
  (first, second) = (open_tab("/"), open_tab("/"))
  for tab in [first, second] { tab.click("Edit") }
  first.type("Machines when full", "20")
  second.type("Team that pays", "Arts")
  for tab in [second, first] { tab.click("Save") }
  for tab in [first, second] {
    expect total(tab) == "$658.95"
    expect tab.is_visible("Arts · small is 2 × 4-core · full is 20 × 4-core · starts in 30 min")
  }
}

test "a form does what it said, though another tab has changed the teams" {
  (typed, theirs, expected) = each(
    ("Tax", ["Roads", "tax", "Roads"], "A Roads, B Tax, C Roads"),
    ("ROADS", ["Roads", "tax", "Roads"], "A Roads, B tax, C Roads"),
    ("tax", ["TAX", "TAX", "Roads"], "A TAX, B TAX, C Roads"),
  )

  notice = "When you save, every system in “tax” takes the spelling “Tax”."
  tab = open_with(with_teams(["tax", "tax", "Roads"]))
  type_team(tab, "A", typed)
  tab.store(:local, "plan", write_plan(with_teams(theirs)), is_heard: each(true, false))
  expect tab.is_visible(notice) == (typed == "Tax")
  tab.click("Save")
  expect listed(tab).join(", ") == expected
}

test "removing a system names one that another tab has just made need it" {
  tab = open_with(small_plan())
  var theirs = small_plan()
  expect theirs.add_need(3, 1)
  tab.store(:local, "plan", write_plan(theirs), is_heard: false)
  tab.click("Remove")
  expect tab.is_visible("Removed System 1. System 3 no longer needs it. Undo brings it back.")
}

test "one tab can hold machines while another changes their price" {
  tab = open_reservations(batch_and_portal(0), size: "4-core")
  other = open_tab("/")
  show_size(other, "4-core")
  hold(tab, "2")
  set_price(other, "Reserved", "1.50")
  for page in [tab, other] {
    expect page.value("Already held") == "2" and page.value("Reserved, $ an hour") == "1.5000"
    expect total(page) == "$864.00"
    expect advised(page)[1] == "2 held machines are spare, and add $264.00 to the week's cost."
  }
}

const details = [
  ("Name", "Grants"),
  ("Team that pays", "Arts"),
  ("Machines when small", "7"),
  ("Their size when small", "8-core"),
  ("Machines when full", "40"),
  ("Their size when full", "16-core"),
  ("Startup time", "60 minutes"),
  ("Who pays for its supporting hours", "The systems that cause them"),
]

const prices = [
  ("On demand, $ an hour", "0.5"),
  ("Reserved, $ an hour", "0.25"),
  ("Already held", "3"),
]

// One tab fills in the field at `own`, while another has saved all the rest. That has to give the
// same plan as if they had taken turns.
fn expect_no_loss(opener: Str, entries: [(Str, Str)], own: Size, submit: fn(BrowserTab)) {
  tab = open_with(small_plan())
  tab.click(opener)
  for at, (field, entry) in entries {
    if at != own { tab.type(field, entry) }
  }

  submit(tab)
  theirs = saved(tab)
  tab.click(opener)
  tab.type(entries[own].0, entries[own].1)
  submit(tab)
  in_turn = saved(tab)
  expect in_turn != theirs

  tab.store(:local, "plan", write_plan(small_plan()))
  tab.click(opener)
  tab.type(entries[own].0, entries[own].1)
  tab.store(:local, "plan", theirs, is_heard: each(true, false))
  submit(tab)
  expect saved(tab) == in_turn
}

test "each of a system's details can be changed while another tab changes the rest" {
  set_time_limit(120s)
  own = each(0..details.size)

  // The other tab only respells the name, since a renamed system counts as another.
  name = if own == 0 { "Grants" } else { "SYSTEM 1" }
  expect_no_loss("Edit", [("Name", name)] + details[1..], own, tab => tab.click("Save"))
}

test "each price, and the number held, can be changed while another tab changes the rest" {
  expect_no_loss("Reserve machines", prices, each(0..prices.size), tab => tab.press("tab"))
}

// A report that's open while another tab changes the plan.

test "an open report that's sorted by the number held follows another tab that clears it" {
  tab = open_report(batch_and_portal(5))
  tab.click("Held")
  tab.store(:local, "plan", write_plan(batch_and_portal(0)))
  expect tab.texts(css(".machines th"))[..3] == ["Size", "Reserve", "Reservations"]
  expect rows(tab, "machines").has("4-core | 4 | $336.00 | $120.00 | $456.00")
}

test "once nothing recharges, a table can't be sorted by a column of recharges" {
  plan = at_a_dollar(database_and_users((8, 18), (16, 22)))
  tab = open_report(plan)
  tab.click("Other teams charge it")
  tab.resize(390, 900)
  expect tab.texts(css(".report option")).any(choice => choice.contains("charge"))
  tab.store(:local, "plan", write_plan(recharging(plan, _ => false)))
  expect not tab.texts(css(".report option")).any(choice => choice.contains("charge"))
  expect tab.count(css(".teams tbody tr")) == 3
}

// Changes to a system that has gone.

test "a stroke is dropped if another tab removes its system" {
  tab = open_with(small_plan())
  tab.focus(grid)
  for key in ["down", "shift+down"] { tab.press(key) }
  var without = small_plan()
  without.remove(1)
  for plan in [without, small_plan()] { tab.store(:local, "plan", write_plan(plan)) }
  expect total(tab) == "$15.23"
}

const batch_has_gone =
  "This wasn't saved, since Batch has been removed, replaced or renamed in another tab."

// The plan's only system is Batch.
fn start_with_batch() -> BrowserTab {
  tab = open_tab("/")
  tab.click("Start your own")
  add_system(tab, "Batch", "Revenue")
  tab
}

test "a form isn't saved once another tab has replaced its plan, and says why" {
  set_time_limit(120s)
  first = start_with_batch()
  second = open_tab("/")
  first.click("Edit")
  (field, entry) = each(("Machines when full", "20"), ("Team that pays", "Arts"))
  first.type(field, entry)
  if each(true, false) {
    pick(second, "Load the example")
  } else {
    open_file(second, write_plan(example_plan()))
  }

  second.click("Replace it")
  first.click("Save")
  for tab in [first, second] {
    expect total(tab) == "$561.03"
    expect tab.texts(css(".editor header > p"))
      == ["Benefits · small is 2 × 4-core · full is 8 × 4-core · starts in 30 min"]
  }

  expect first.texts(css("form .alert")) == [batch_has_gone]
}

test "a form whose system was renamed says only that, though it has a mistake of its own" {
  (first, second) = (open_tab("/"), open_tab("/"))
  for tab in [first, second] { tab.click("Edit") }
  first.type("Machines when full", "20")
  second.type("Name", "Claims portal")
  second.click("Save")
  first.type("Name", "")
  first.click("Save")
  expect first.texts(css("form .alert")) == [
    "This wasn't saved, since Claims portal test has been removed, replaced or renamed in another tab.",
  ]
  expect first.value("Machines when full") == "20" and total(first) == "$561.03"
}

// Every way of changing one system.
type Change = save_form | use_pattern | paint | add_need | drop_need | remove

fn begin(tab: BrowserTab, change: Change) {
  match change {
    :save_form => {
      tab.click("Edit")
      tab.type("Machines when full", "20")
    }
    :use_pattern => tab.click("Use a pattern")
    :paint => for key in ["down", "shift+down"] { tab.press_in(grid, key) }
    :add_need => tab.type("Needs running", "3")
    :drop_need | :remove => {}
  }
}

// It does nothing if the page no longer offers to.
fn finish(tab: BrowserTab, change: Change) {
  target = match change {
    :save_form => css("form .primary")
    :use_pattern => css("[role=menuitem]", text: "Always off")
    :paint => return tab.press("enter")
    :add_need => css("[role=option]")
    :drop_need => css(".chip-remove")
    :remove => css(".actions button", text: "Remove")
  }

  if tab.count(target) > 0 { tab.click(target) }
}

test "no change reaches a system that has taken the place of the one that it was aimed at" {
  set_time_limit(120s)
  change = Change.all[each(0..Change.all.size)]

  // Nothing is under way before a single click, so that goes by what the tab shows.
  is_heard = if change is :drop_need | :remove { false } else { each(true, false) }
  own = write_plan(small_plan())
  (theirs, is_there) = each(
    (own.replace("System 1", "Payroll"), false),
    (own.replace(`"id":1`, `"id":7`), false),
    (write_plan(Plan()), false),
    (own.replace("Platform", "Arts"), true),
  )

  tab = open_with(small_plan())
  begin(tab, change)
  tab.store(:local, "plan", theirs, is_heard: is_heard)
  finish(tab, change)
  expect (saved(tab) != theirs) == is_there
  if change == :save_form or not is_heard {
    expect tab.screen().contains("This wasn't saved, since System 1 has been") == not is_there
  }
}

test "no need is added or dropped for a system that has taken the place of the one that was meant" {
  (change, needed) = each((Change.add_need, "System 3"), (Change.drop_need, "System 2"))
  theirs = write_plan(small_plan()).replace(needed, "Payroll")
  tab = open_with(small_plan())
  begin(tab, change)
  tab.store(:local, "plan", theirs, is_heard: false)
  finish(tab, change)
  expect saved(tab) == theirs and tab.screen().contains("This wasn't saved, since {needed} has")
}

test "a form isn't saved to a system that's added in the place of its own, whatever its name" {
  first = start_with_batch()
  second = open_tab("/")
  first.click("Edit")
  first.type("Machines when full", "20")
  second.click("Remove")
  add_system(second, each("Batch", "Payroll"), "Revenue")
  theirs = saved(second)
  first.click("Save")
  expect saved(first) == theirs and first.texts(css("form .alert")) == [batch_has_gone]
}
