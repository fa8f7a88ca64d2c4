import test_tabs { BrowserTab, css }
import ./driving { listed, open_with, rows, type_team }
import ./rules/samples { with_teams }

with test_tabs

const notice = "When you save, every system in “tax” takes the spelling “Tax”."

// Looks at the report, and comes back.
fn team_rows(tab: BrowserTab) -> List<Text> {
  tab.click("Costs and start times")
  teams = rows(tab, "teams")
  tab.click("Paint the hours")
  teams
}

test "a team is respelled in one step, and a system that moves takes its new team's spelling" {
  tab = open_with(with_teams(["tax", "tax", "Roads"]))
  expect team_rows(tab) == ["tax |  | 2 | $20.32", "Roads |  | 1 | $10.17"]

  type_team(tab, "A", "Tax")
  before_saving = tab.texts(css("form .alert"))
  tab.click("Save")
  expect listed(tab) == ["A Tax", "B Tax", "C Roads"] and before_saving == [notice]
  expect team_rows(tab) == ["Tax |  | 2 | $20.32", "Roads |  | 1 | $10.17"]

  tab.click("Undo")
  expect listed(tab) == ["A tax", "B tax", "C Roads"] and tab.is_disabled("Undo")

  type_team(tab, "C", "TAX")
  expect tab.count(css("form .alert")) == 0
  tab.click("Save")
  expect listed(tab) == ["A tax", "B tax", "C tax"]
  expect team_rows(tab) == ["tax |  | 3 | $30.49"]
}

test "a new system takes its team's spelling, and changes no other system" {
  tab = open_with(with_teams(["tax", "tax"]))
  tab.click("Add system")
  tab.type("Name", "C")
  tab.type("Team that pays", "Tax")
  expect tab.count(css("form .alert")) == 0
  tab.click("Save")
  expect listed(tab) == ["A tax", "B tax", "C tax"]
}

test "a respelling is saved with the form's other changes, or not at all" {
  tab = open_with(with_teams(["tax", "tax"]))
  type_team(tab, "B", "Tax")
  tab.type("Name", "a")
  tab.click("Save")
  expect listed(tab) == ["A tax", "B tax"]
  tab.type("Name", "Grants")
  tab.press_in("Team that pays", "enter")
  expect listed(tab) == ["A Tax", "Grants Tax"]
}
