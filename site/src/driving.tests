// What the page tests share.
import test_tabs { BrowserTab, css, open_tab }
import ./rules/plan { Plan, write_plan }

pub fn open_with(plan: Plan) -> BrowserTab {
  tab = open_tab("/")
  tab.store(:local, "plan", write_plan(plan))
  tab
}

pub fn open_report(plan: Plan) -> BrowserTab {
  tab = open_with(plan)
  tab.click("Costs and start times")
  tab
}

pub fn total(tab: BrowserTab) -> Text { tab.texts(css(".paid .amount")).join("") }

// Describes each rectangle of the strip that's inside `selector`, as in "painted lower 36+40".
pub fn drawn(tab: BrowserTab, selector: Str) -> List<Text> {
  List.filled_by(tab.count(css("{selector} rect")), at => {
    rect = css("{selector} rect:nth-of-type({at + 1})")
    [class, y, x, width] = ["class", "y", "x", "width"].map(
      name => tab.attribute(rect, name) else ""
    ) else panic("there are four")
    "{class.cut(' ').0} {if y == "0" { "upper" } else { "lower" }} {x}+{width}"
  })
}

pub fn use_pattern(tab: BrowserTab, label: Str) {
  tab.click("Use a pattern")
  tab.click(label)
}

pub fn set_price(tab: BrowserTab, kind: Str, price: Str) {
  tab.type("{kind}, $ an hour", price)
  tab.press("tab")
}

pub fn pick(tab: BrowserTab, item: Str) {
  tab.click("Plan")
  tab.click(item)
}

pub fn open_file(tab: BrowserTab, contents: [u8]) {
  pick(tab, "Open a file…")
  tab.add_file("plan.json", "application/json", contents)
  tab.drop_files(css(".drop-zone"), ["plan.json"])
}

// The rows of one of the report's tables.
pub fn rows(tab: BrowserTab, section: Str) -> List<Text> {
  cells = tab.texts(css(".{section} tbody td"))
  cells.chunks(tab.count(css(".{section} th"))).map(row => row.join(" | "))
}
