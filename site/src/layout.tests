// That everything is whole and in its place, on any screen and on paper.
import test_tabs { BrowserTab, css, open_tab, role, wait }
import ./driving {
  a4_width, advised, grid, open_report, open_reservations, open_with, print_on_a4, rows, total,
}
import ./rules/budget { Budget }
import ./rules/example { example_plan }
import ./rules/plan { Plan, read_plan, write_plan }
import ./rules/reserve { Price }
import ./rules/samples { at_a_dollar, batch_and_portal, plain, plan_of, recharging, sample }
import ./rules/system { Details, MachineSize, Machines }
import ./rules/timetable { timetable }
import ./rules/week { Area, all_week }

with test_tabs

fn right_edges(tab: BrowserTab, selector: Str) -> List<F64> {
  tab.bounding_boxes(css(selector)).map(box => box.x + box.width)
}

test "every screen fits a phone, and picking a system brings its grid into view" {
  tab = open_tab("/")
  tab.resize(360, 740)
  tab.click("Payment run test")
  wait(1s)
  box = tab.bounding_box(grid)
  expect 0.0 <= box.y <= 740.0 - box.height
  for screen in ["Reserve machines", "Costs and start times", "Paint the hours"] {
    tab.click(screen)
    expect not tab.overflows_horizontally(css("html"))
    expect not tab.overflows_horizontally(css(".screens"))
  }
}

test "held machines fit a phone's Reserve screen" {
  tab = open_reservations(batch_and_portal(5), size: "4-core")
  tab.resize(360, 740)
  expect not tab.overflows_horizontally(css("html"))
  expect not tab.overflows_horizontally(css(".rate:first-child"))
}

test "the sizes stay still when a click on another one ends the entry" {
  tab = open_reservations(batch_and_portal(0), size: "4-core")
  before = tab.bounding_boxes(css(".size"))
  tab.type("Already held", "5")
  tab.click(css(".size b", text: "16-core"))
  expect tab.bounding_boxes(css(".size")) == before
  expect advised(tab) == ["Reserve 0 × 16-core"] and total(tab) == "$480.00"
}

test "each numeric heading ends where its figures do, on screen and on paper" {
  tab = open_report(example_plan())
  tab.click("Share")
  tab.set_printing(each(false, true))

  // Only a price has a box of its own, which shows how far each figure is from its cell's edge.
  (prices, cells) = (right_edges(tab, ".rates td > span"), right_edges(tab, ".rates th.numeric"))
  (inset, last_inset) = (cells[0] - prices[0], cells[1] - prices[1])
  counts = [("teams", 5), ("recharges", 3), ("machines", 4), ("rates", 2), ("systems", 5)]
  for (section, count) in counts {
    edges = right_edges(tab, ".{section} th.numeric")
    headings = right_edges(tab, ".{section} th.numeric span")
    expect headings.size == count
    for at, heading in headings {
      figures = edges[at] - if at == count - 1 { last_inset } else { inset }
      expect (heading - figures).abs() < 1.0
    }
  }
}

test "the printout has every step, and no buttons or tabs" {
  tab = open_report(example_plan())
  tab.click("Print")
  tab.set_printing(true)
  expect rows(tab, "times").size == timetable(Budget(example_plan())).size
  expect tab.is_visible("Each team's share")
  expect not tab.is_visible("Print") and not tab.is_visible(role(:tab, "Costs and start times"))
}

test "a large department's printout isn't cut short" {
  hours = Area.of((0, 4), (8, 17))
  team = "Directorate for Rural Payments and Inspections"
  tab = open_report(plan_of(List.filled_by(60, id => sample(id, [(hours, :full)], team: team))))
  tab.set_printing(true)
  expect tab.count(css(".times .step")) == 120
  expect tab.count(css(".systems td", text: team)) == 60
}

test "a large department's recharges are all printed, and fit the sheet" {
  set_time_limit(120s)

  // Each has its own team, and the most machines at the highest price. The last 55 need the
  // first 5.
  var plan = at_a_dollar(List.filled_by(60, id => {
    var system =
      plain(id, "Entitlements reconciliation {id}", "Infrastructure Directorate {id}", none)
    system.details.small = Machines { count: 999, size: :two_core }
    system.details.support_payer = :causes
    if id >= 5 {
      (system.needs, system.week) = ([0, 1, 2, 3, 4], all_week(:small))
    }

    system
  }))

  plan.set_price(:two_core, Price { on_demand: 1000, reserved: 1000 })
  tab = open_report(plan)
  print_on_a4(tab)
  expect tab.count(css(".recharges td", text: "168")) == 275
  expect tab.count(css(".teams progress")) == 60
  expect tab.texts(css(".totals td"))[3..]
    == ["$10,069,920,000.00", "$839,160,000.00", "$839,160,000.00", "$10,069,920,000.00"]
  expect tab.bounding_boxes(css(".report th")).all(box => box.x + box.width <= F64(a4_width))
}

test "the most that can be held, at the highest price, is priced exactly and fits the report" {
  var plan = batch_and_portal(0)
  for size in MachineSize.all {
    plan.set_price(size, Price { on_demand: 1000, reserved: 1000 })
    plan.set_held(size, 9999)
  }

  // That's 4 × 9,999 × 168 hours at $1,000, shared four to one.
  tab = open_report(plan)
  expect total(tab) == "$6,719,328,000.00"
  expect rows(tab, "teams")
    == ["Revenue |  | 1 | $5,375,462,400.00", "Benefits |  | 1 | $1,343,865,600.00"]
  if each(false, true) { print_on_a4(tab) }
  panel = tab.bounding_box(css(".machines"))
  expect tab.bounding_boxes(css(".machines th"))
    .all(box => box.x + box.width <= panel.x + panel.width)
}

test "long names are printed whole, and leave each recharge's amount on the sheet" {
  portal = "benefits_claims_portal_preprod_integration_test_region_west_02"
  database = "platform_records_database_preprod_integration_test_region_west_02"
  text = write_plan(example_plan())
    .replace("Claims portal test", portal)
    .replace("Records database", database)
  tab = open_report(read_plan(text)?.plan else panic("only names have changed"))
  print_on_a4(tab)
  recharges = rows(tab, "recharges")
  expect recharges.size == 10
  expect recharges[4] == "{database} | Platform | {portal} | Benefits | 99 | 21.5 | $52.87"
  expect right_edges(tab, ".report table").all(edge => edge <= F64(a4_width))
  expect not tab.overflows_horizontally(css("html, .report td"))

  // "(2 × 16-core)" isn't split between two lines.
  expect tab.bounding_box(css(".carried span")).height == tab.bounding_box(css(".carried b")).height
}

// The example, in which each name is this word and a number. One system is never on.
fn named_after(word: Str, is_dearest: Bool) -> Plan {
  var plan = example_plan()
  for at, system in copy plan.systems {
    var details = Details { ..system.details, name: "{word}{at}", team: "{word}{at % 3}" }
    if is_dearest { (details.small.count, details.full.count) = (999, 999) }
    expect plan.save_form(system, details) == :saved
  }

  plan.set_week(plan.systems[2].id, all_week(:off))
  if is_dearest {
    for size in MachineSize.all {
      plan.set_price(size, Price { on_demand: 1000, reserved: 999.999999 })
      plan.set_held(size, 9999)
    }
  }

  plan
}

test "a long name doesn't widen the other screens" {
  tab = open_with(named_after("W".repeat(60), is_dearest: false))
  tab.resize(360, 740)
  tab.click(css(".system:last-of-type"))
  tab.hover(grid)
  expect not tab.overflows_horizontally(css("html, .readout, .needs"))
  tab.click("Reserve machines")
  expect not tab.overflows_horizontally(css("html"))
}

test "whatever the names, nothing in the report is cut short or off the page, on screen or on paper" {
  set_time_limit(120s)
  word = each("W".repeat(300), "Grants\u{a0}".repeat(12), "خادم".repeat(20), "Tax")
  plan = named_after(word, is_dearest: each(false, true))
  tab = open_report(if each(true, false) { plan } else { recharging(plan, _ => false) })
  for width in [1280, 800, 360] {
    tab.resize(width, 900)
    expect not tab.overflows_horizontally(css("html, .report td, .carried, .steady"))
  }

  print_on_a4(tab)
  expect not tab.overflows_horizontally(
    css("html, .summary, .data-table, .report td, .carried, .steady")
  )
  expect right_edges(tab, ".report table").all(edge => edge <= F64(a4_width))
}
