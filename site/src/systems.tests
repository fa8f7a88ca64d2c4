import test_tabs { css, open_tab }
import ./driving { listed, open_with, total, use_pattern }
import ./rules/plan { Plan }
import ./rules/samples { small_plan }

with test_tabs

test "a first system is added and painted" {
  tab = open_with(Plan())
  expect tab.is_visible("There are no systems yet") and total(tab) == "$0.00"
  tab.click("Add system")
  tab.type("Name", " Grants ")
  tab.type("Team that pays", "Arts")
  tab.type("Machines when small", "2")
  tab.type("Their size when small", "2-core")
  tab.type("Machines when full", "3")
  tab.type("Their size when full", "8-core")
  tab.type("Startup time", "60 minutes")
  tab.click("Save")
  expect listed(tab) == ["Grants Arts"]
  expect tab.is_visible("Arts · small is 2 × 2-core · full is 3 × 8-core · starts in 60 min")

  // That's 55 hours of three machines at $0.384.
  use_pattern(tab, "Office hours, 08:00 to 18:00")
  expect total(tab) == "$63.36"
}

test "the form says what's missing, and joins a team however it's spelled" {
  tab = open_with(small_plan())
  tab.click("Add system")
  tab.type("Machines when full", "")
  steps = [
    ("Give the system a name.", "Name", "system 2"),
    ("Another system has that name.", "Name", "Grants"),
    ("Say which team pays for it.", "Team that pays", "PLATFORM "),
    ("Each size needs from 1 to 999 machines.", "Machines when full", "2"),
  ]
  for (advice, field, entry) in steps {
    tab.click("Save")
    expect tab.texts(css("form .alert")) == [advice]
    tab.type(field, entry)
  }

  tab.click("Save")
  expect listed(tab)[3..] == ["Grants Platform"]
  expect tab.texts(css(".editor h2")) == ["Grants"]
}

test "an edit keeps the week, and one that's canceled is forgotten" {
  tab = open_with(small_plan())
  tab.click("Edit")
  tab.type("Name", "Half typed")
  tab.click("Cancel")
  tab.click("Edit")
  tab.type("Machines when full", "4")
  tab.click("Save")
  expect listed(tab)[0] == "System 1 Tax" and tab.texts(css(".figures"))[0] == "10.5 h · $8.06"
}

test "a system starts with its own team paying, and keeps another choice through later edits" {
  question = "Who pays for its supporting hours"
  details = "Arts · small is 1 × 4-core · full is 4 × 4-core · starts in 15 min"
  tab = open_with(Plan())
  tab.click("Add system")
  expect tab.value(question) == "own_team"
  tab.type("Name", "Grants")
  tab.type("Team that pays", "Arts")
  tab.type(question, "The systems that cause them")
  tab.click("Save")
  tab.reload()
  tab.click("Edit")
  tab.type("Name", "Loans")
  tab.click("Save")
  expect tab.is_visible("{details} · recharges its supporting hours")
  tab.click("Edit")
  tab.type(question, "Its own team")
  tab.click("Save")
  expect tab.is_visible(details)
}

test "a double click removes one system, and Undo brings it back with its needs" {
  tab = open_with(small_plan())
  tab.double_click("Remove")
  expect listed(tab) == ["System 2 Platform", "System 3 Tax"] and total(tab) == "$10.16"
  tab.click("Undo")
  expect total(tab) == "$15.23"
}

test "removing a system says which systems lost their need for it" {
  tab = open_tab("/")
  (name, losers) = each(
    ("Records database", "Audit reports, Citizen sign-in and Message queue no longer need it. "),
    ("Message queue", "Claims portal test and Payment run test no longer need it. "),
    ("Audit reports", ""),
  )

  tab.click(css(".system b", text: name))
  tab.click("Remove")
  expect tab.is_visible("Removed {name}. {losers}Undo brings it back.")
}
