// Reservations that are already held.
import test_tabs { BrowserTab, css, open_tab }
import ./driving { open_file, open_with, pick, set_price, total }
import ./rules/plan { Plan }
import ./rules/reserve { Held, Price }
import ./rules/samples { plan_of, sample }
import ./rules/system { MachineCount, Machines, Name, System }
import ./rules/week { Area }

with test_tabs

const refusal = "The number held wasn't changed. Enter a whole number from 0 to 9,999."

fn on_four_cores(id: Int, name: Name, team: Str, count: MachineCount, hours: Area) -> System {
  var system = sample(id, [(hours, :full)], team: team)
  system.details.name = name
  system.details.small = Machines { count, size: :four_core }
  system.details.full = system.details.small
  system
}

fn at_half_price(systems: [System], held: Held) -> Plan {
  var plan = plan_of(systems)
  plan.set_price(:four_core, Price { on_demand: 1, reserved: 0.50 })
  plan.set_held(:four_core, held)
  plan
}

fn batch_and_portal(held: Held) -> Plan {
  batch = on_four_cores(1, "Batch", "Revenue", 4, Area.of((0, 4), (0, 23)))
  portal = on_four_cores(2, "Portal", "Benefits", 2, Area.of((0, 4), (8, 19)))
  at_half_price([batch, portal], held)
}

fn show_size(tab: BrowserTab, size: Str) {
  tab.click("Reserve machines")
  tab.click(css(".size b", text: size))
}

fn open_four_cores(plan: Plan) -> BrowserTab {
  tab = open_with(plan)
  show_size(tab, "4-core")
  tab
}

fn hold(tab: BrowserTab, entry: Str) {
  tab.type("Already held", entry)
  tab.press("tab")
}

test "the number held is kept by a reload and by a file" {
  tab = open_four_cores(batch_and_portal(0))
  hold(tab, "5")
  tab.reload()
  pick(tab, "Save as a file")
  other = open_tab("/", browser: "colleague")
  open_file(other, tab.downloads()[0].body)
  for page in [tab, other] {
    show_size(page, "4-core")
    expect total(page) == "$480.00" and page.value("Already held") == "5"
    show_size(page, "2-core")
    expect page.value("Already held") == "0"
  }
}

test "entering the number held is one step for Undo" {
  tab = open_four_cores(batch_and_portal(0))
  hold(tab, "5")
  tab.click("Undo")
  expect total(tab) == "$456.00" and tab.value("Already held") == "0" and tab.is_disabled("Undo")
  tab.click("Redo")
  expect total(tab) == "$480.00" and tab.value("Already held") == "5"
}

test "any other entry is refused with a reason, and the number stays" {
  tab = open_four_cores(batch_and_portal(5))
  expect not tab.is_visible(refusal)
  hold(tab, each("-1", "−1", "2.5", "10000", "two", ""))
  expect tab.is_visible(refusal) and tab.value("Already held") == "5" and total(tab) == "$480.00"
}

test "one tab can hold machines while another changes their price" {
  tab = open_four_cores(batch_and_portal(0))
  other = open_tab("/")
  show_size(other, "4-core")
  hold(tab, "2")
  set_price(other, "Reserved", "1.50")
  for page in [tab, other] {
    expect page.value("Already held") == "2" and page.value("Reserved, $ an hour") == "1.5000"
    expect total(page) == "$864.00"
  }
}

test "reserving can lose money, and then has no part of the summary's bar" {
  tab = open_four_cores(batch_and_portal(0))
  hold(tab, "8")
  expect tab.texts(css(".summary .amount")) == ["$672.00", "−$72.00", "$408.00", "$1,008.00"]
  expect tab.is_visible("8 machines reserved")
  expect (tab.attribute(css(".bar .reserving"), "style") else "").contains("flex-grow: 0")
}
