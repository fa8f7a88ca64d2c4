import test_tabs { BrowserTab, css }
import ./driving { listed, open_with, rows }
import ./rules/plan { Plan, write_plan }
import ./rules/samples { every_hour, plan_of, sample }

with test_tabs

const notice = "When you save, every system in “tax” takes the spelling “Tax”."

// Each system has one 2-core machine on all week.
fn with_teams(teams: [Str]) -> Plan {
  plan_of(List.filled_by(teams.size, at => {
    var system = sample(at, [(every_hour, :small)], team: teams[at])
    system.details.name = ["A", "B", "C"][at]
    system
  }))
}

// Looks at the report, and comes back.
fn team_rows(tab: BrowserTab) -> List<Text> {
  tab.click("Costs and start times")
  teams = rows(tab, "teams")
  tab.click("Paint the hours")
  teams
}

fn type_team(tab: BrowserTab, system: Str, team: Str) {
  tab.click(system)
  tab.click("Edit")
  tab.type("Team that pays", team)
}

test "a team is respelled in one step, and a system that moves takes its new team's spelling" {
  tab = open_with(with_teams(["tax", "tax", "Roads"]))
  expect team_rows(tab) == ["tax |  | 2 | $20.32", "Roads |  | 1 | $10.17"]

  type_team(tab, "A", "Tax")
  before_saving = tab.texts(css("form .alert"))
  tab.click("Save")
  expect listed(tab) == ["A Tax", "B Tax", "C Roads"] and before_saving == [notice]
  expect team_rows(tab) == ["Tax |  | 2 | $20.32", "Roads |  | 1 | $10.17"]

  tab.click("Undo")
  expect listed(tab) == ["A tax", "B tax", "C Roads"] and tab.is_disabled("Undo")

  type_team(tab, "C", "TAX")
  expect tab.count(css("form .alert")) == 0
  tab.click("Save")
  expect listed(tab) == ["A tax", "B tax", "C tax"]
  expect team_rows(tab) == ["tax |  | 3 | $30.49"]
}

test "a new system takes its team's spelling, and changes no other system" {
  tab = open_with(with_teams(["tax", "tax"]))
  tab.click("Add system")
  tab.type("Name", "C")
  tab.type("Team that pays", "Tax")
  expect tab.count(css("form .alert")) == 0
  tab.click("Save")
  expect listed(tab) == ["A tax", "B tax", "C tax"]
}

test "a respelling is saved with the form's other changes, or not at all" {
  tab = open_with(with_teams(["tax", "tax"]))
  type_team(tab, "B", "Tax")
  tab.type("Name", "a")
  tab.click("Save")
  expect listed(tab) == ["A tax", "B tax"]
  tab.type("Name", "Grants")
  tab.press_in("Team that pays", "enter")
  expect listed(tab) == ["A Tax", "Grants Tax"]
}

test "a form does what it said, though another tab has changed the teams" {
  (typed, theirs, expected) = each(
    ("Tax", ["Roads", "tax", "Roads"], "A Roads, B Tax, C Roads"),
    ("ROADS", ["Roads", "tax", "Roads"], "A Roads, B tax, C Roads"),
    ("tax", ["TAX", "TAX", "Roads"], "A TAX, B TAX, C Roads"),
  )

  tab = open_with(with_teams(["tax", "tax", "Roads"]))
  type_team(tab, "A", typed)
  tab.store(:local, "plan", write_plan(with_teams(theirs)), is_heard: each(true, false))
  expect tab.is_visible(notice) == (typed == "Tax")
  tab.click("Save")
  expect listed(tab).join(", ") == expected
}
