import test_tabs { BrowserTab, css }
import ./driving { open_with, small_plan }
import ./rules/plan { Plan }

with test_tabs

fn open_report(plan: Plan) -> BrowserTab {
  tab = open_with(plan)
  tab.click("Costs and start times")
  tab
}

fn rows(tab: BrowserTab, section: Str) -> List<Text> {
  cells = tab.texts(css(".{section} tbody td"))
  cells.chunks(tab.count(css(".{section} th"))).map(row => row.join(" | "))
}

test "the costs are those that were worked out by hand" {
  tab = open_report(small_plan())
  expect rows(tab, "teams") == ["Tax |  | 2 | $14.56", "Platform |  | 1 | $0.67"]
  bar = css("[aria-label^=Tax]")
  expect tab.attribute(bar, "value") == "1456" and tab.attribute(bar, "max") == "1523"
  expect rows(tab, "machines")[..2]
    == ["2-core | 1 | $10.16 | $1.04 | $11.20", "4-core | 0 | $0.00 | $4.03 | $4.03"]
  expect rows(tab, "systems") == [
    "System 1 | Tax | 10 | 0.5 | 157.5 | $4.03",
    "System 2 | Platform | 0 | 10.75 | 157.25 | $0.67",
    "System 3 | Tax | 168 | 0 | 0 | $10.53",
  ]
  expect tab.texts(css(".total span")) == ["$15.23", "$15.23", "$15.23"]
}

test "an empty plan has an empty report" {
  tab = open_report(Plan())
  expect tab.is_visible("No team has a system yet.")
  expect tab.texts(css(".total span")) == ["$0.00", "$0.00", "$0.00"]
}
