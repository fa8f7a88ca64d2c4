// What the page tests share.
import test_tabs { BrowserTab, css, open_tab, role }
import ./rules/plan { Plan, write_plan }

pub const grid = "Week to paint"

// Upright A4 is just over this many pixels wide, inside its margins.
pub const a4_width = 700

// Opening a tab.

pub fn open_with(plan: Plan) -> BrowserTab {
  tab = open_tab("/")
  tab.store(:local, "plan", write_plan(plan))
  tab
}

pub fn open_reservations(plan: Plan, size: Str? = none) -> BrowserTab {
  tab = open_with(plan)
  if size is some(label) { show_size(tab, label) } else { tab.click("Reserve machines") }
  tab
}

pub fn open_report(plan: Plan) -> BrowserTab {
  tab = open_with(plan)
  tab.click("Costs and start times")
  tab
}

// Saves the tab's plan as a file, and opens that in another browser.
pub fn send_to_colleague(tab: BrowserTab) -> BrowserTab {
  pick(tab, "Save as a file")
  colleague = open_tab("/", browser: "colleague")
  open_file(colleague, tab.downloads()[0].body)
  colleague
}

// Using the page.

pub fn add_system(tab: BrowserTab, name: Str, team: Str) {
  tab.click("Add system")
  tab.type("Name", name)
  tab.type("Team that pays", team)
  tab.click("Save")
}

// Leaves the form open.
pub fn type_team(tab: BrowserTab, system: Str, team: Str) {
  tab.click(system)
  tab.click("Edit")
  tab.type("Team that pays", team)
}

pub fn use_pattern(tab: BrowserTab, label: Str) {
  tab.click("Use a pattern")
  tab.click(label)
}

pub fn pick_need(tab: BrowserTab, name: Str) {
  tab.type("Needs running", name)
  tab.click(role(:option, name))
}

// Where an hour is, from the top left of the grid.
pub fn middle_of(tab: BrowserTab, day: Int, hour: Int) -> (F64, F64) {
  box = tab.bounding_box(grid)
  (box.width * (F64(hour) + 0.5) / 24.0, box.height * (F64(day) + 0.5) / 7.0)
}

pub fn point(tab: BrowserTab, day: Int, hour: Int) {
  (x, y) = middle_of(tab, day, hour)
  tab.point_at(grid, x, y)
}

pub fn show_size(tab: BrowserTab, size: Str) {
  tab.click("Reserve machines")
  tab.click(css(".size b", text: size))
}

pub fn set_price(tab: BrowserTab, kind: Str, price: Str) {
  tab.type("{kind}, $ an hour", price)
  tab.press("tab")
}

pub fn hold(tab: BrowserTab, entry: Str) {
  tab.type("Already held", entry)
  tab.press("tab")
}

// Picks an item of the Plan menu.
pub fn pick(tab: BrowserTab, item: Str) {
  tab.click("Plan")
  tab.click(item)
}

pub fn open_file(tab: BrowserTab, contents: [u8]) {
  pick(tab, "Open a file…")
  tab.add_file("plan.json", "application/json", contents)
  tab.drop_files(css(".drop-zone"), ["plan.json"])
}

pub fn print_on_a4(tab: BrowserTab) {
  tab.resize(a4_width, 1000)
  tab.set_printing(true)
}

// Reading the page.

pub fn total(tab: BrowserTab) -> Text { tab.texts(css(".paid .amount")).join("") }

// Each system in the list, with its team.
pub fn listed(tab: BrowserTab) -> List<Text> { tab.texts(css(".system .title")) }

// Describes each rectangle of the strip that's inside `selector`, as in "painted lower 36+40".
pub fn drawn(tab: BrowserTab, selector: Str) -> List<Text> {
  List.filled_by(tab.count(css("{selector} rect")), at => {
    rect = css("{selector} rect:nth-of-type({at + 1})")
    [class, y, x, width] = ["class", "y", "x", "width"].map(
      name => tab.attribute(rect, name) else ""
    ) else panic("there are four")
    "{class.cut(' ').0} {if y == "0" { "upper" } else { "lower" }} {x}+{width}"
  })
}

pub fn readout(tab: BrowserTab) -> Text { tab.texts(css(".readout")).join("") }

// What the Reserve screen says of the open size.
pub fn advised(tab: BrowserTab) -> List<Text> { tab.texts(css(".pool h2, .spare")) }

// The rows of one of the report's tables.
pub fn rows(tab: BrowserTab, section: Str) -> List<Text> {
  cells = tab.texts(css(".{section} tbody td"))
  cells.chunks(tab.count(css(".{section} th"))).map(row => row.join(" | "))
}

// The report's teams, as in "Tax $14.56", without the row of totals.
pub fn shares(tab: BrowserTab) -> List<Text> {
  tab.texts(css(".teams tbody tr:not(.totals) td:is(:first-child, :last-child)"))
    .chunks(2)
    .map(cells => cells.join(" "))
}

// Reads the amount that a text ends with.
pub fn cents_in(text: Str) -> Int {
  amount = text.cut_last(' ').1 else text
  digits = amount.replace("−", "-").replace("$", "").replace(",", "").replace(".", "")
  digits.to_int() else panic("it's an amount")
}

// The text of the plan that the browser has saved.
pub fn saved(tab: BrowserTab) -> Text { tab.stored(:local, "plan") else panic("a plan is saved") }
