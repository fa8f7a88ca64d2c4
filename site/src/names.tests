// The names of systems and teams: their spelling, and those that clash.
import test_tabs { BrowserTab, css, open_tab }
import ./driving { listed, open_file, open_with, rows, shares, total, type_team }
import ./rules/example { example_plan }
import ./rules/plan { write_plan }
import ./rules/samples { small_plan, with_teams }

with test_tabs

const notice = "When you save, every system in “tax” takes the spelling “Tax”."

// Looks at the report, and comes back.
fn team_rows(tab: BrowserTab) -> List<Text> {
  tab.click("Costs and start times")
  teams = rows(tab, "teams")
  tab.click("Paint the hours")
  teams
}

test "a team is respelled in one step, and a system that moves takes its new team's spelling" {
  tab = open_with(with_teams(["tax", "tax", "Roads"]))
  expect team_rows(tab) == ["tax |  | 2 | $20.32", "Roads |  | 1 | $10.17"]

  type_team(tab, "A", "Tax")
  before_saving = tab.texts(css("form .alert"))
  tab.click("Save")
  expect listed(tab) == ["A Tax", "B Tax", "C Roads"] and before_saving == [notice]
  expect team_rows(tab) == ["Tax |  | 2 | $20.32", "Roads |  | 1 | $10.17"]

  tab.click("Undo")
  expect listed(tab) == ["A tax", "B tax", "C Roads"] and tab.is_disabled("Undo")

  type_team(tab, "C", "TAX")
  expect tab.count(css("form .alert")) == 0
  tab.click("Save")
  expect listed(tab) == ["A tax", "B tax", "C tax"]
  expect team_rows(tab) == ["tax |  | 3 | $30.49"]
}

test "a new system takes its team's spelling, and changes no other system" {
  tab = open_with(with_teams(["tax", "tax"]))
  tab.click("Add system")
  tab.type("Name", "C")
  tab.type("Team that pays", "Tax")
  expect tab.count(css("form .alert")) == 0
  tab.click("Save")
  expect listed(tab) == ["A tax", "B tax", "C tax"]
}

test "a respelling is saved with the form's other changes, or not at all" {
  tab = open_with(with_teams(["tax", "tax"]))
  type_team(tab, "B", "Tax")
  tab.type("Name", "a")
  tab.click("Save")
  expect listed(tab) == ["A tax", "B tax"]
  tab.type("Name", "Grants")
  tab.press_in("Team that pays", "enter")
  expect listed(tab) == ["A Tax", "Grants Tax"]
}

test "teams that differ by a straight or a curly apostrophe each have their own share" {
  tab = open_tab("/")
  type_team(tab, "Claims portal test", "Children's Services")
  tab.click("Save")
  type_team(tab, "Payment run test", "Children’s Services")
  tab.click("Save")
  tab.click("Costs and start times")
  expect shares(tab)[..2] == ["Children's Services $198.21", "Children’s Services $90.76"]
}

test "a team whose name doesn't show is turned down" {
  tab = open_with(small_plan())
  tab.click("Edit")
  tab.type("Team that pays", "\u{200e}")
  tab.click("Save")
  expect tab.texts(css("form .alert")) == ["Say which team pays for it."]
}

// Two systems are called "A", and are in the teams "Tax" and "tax ".
fn with_clashing_names() -> Text {
  write_plan(small_plan())
    .replace("System 1", "A")
    .replace("System 2", "A")
    .replace("Platform", "tax ")
}

test "a file's clashing names are mended, and the page says so" {
  tab = open_tab("/")
  open_file(tab, with_clashing_names())
  expect tab.screen().contains("Opened the plan, and changed some names")
  tab.click("Costs and start times")
  expect tab.texts(css(".teams tbody td")) == ["Tax", "", "3", "$15.23"]
  expect tab.texts(css(".times tbody td:nth-child(3)")) == ["A (2)", "A", "A", "A (2)"]
}

test "a plan that the browser saved with clashing names isn't lost" {
  tab = open_tab("/")
  tab.store(:local, "plan", with_clashing_names())
  tab.reload()
  expect listed(tab) == ["A Tax", "A (2) Tax", "System 3 Tax"]
  expect total(tab) == "$15.23"
  expect tab.has_text(css(".notice"), "Some names")
}

test "a right-to-left name is saved, and comes back to its form, just as it was typed" {
  name = "قاعدة السجلات"
  tab = open_tab("/")
  tab.click("Records database")
  tab.click("Edit")
  tab.type("Name", name)
  tab.click("Save")
  expect tab.stored(:local, "plan") == write_plan(example_plan()).replace("Records database", name)
  tab.click("Edit")
  expect tab.value("Name") == name
}
