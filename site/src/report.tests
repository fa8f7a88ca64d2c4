import test_tabs { BrowserTab, css, open_tab, role }
import ./driving { a4_width, grid, open_report, open_with, print_on_a4, rows }
import ./rules/budget { Budget }
import ./rules/example { example_plan }
import ./rules/plan { Plan, read_plan, write_plan }
import ./rules/reserve { Price }
import ./rules/samples { department, every_hour, plan_of, recharging, sample, small_plan }
import ./rules/system { Details, MachineSize, Machines, System }
import ./rules/timetable { Step, describe_days, timetable }
import ./rules/week { Area, Day, Level, all_week, day_names }

with test_tabs

test "the costs are those that were worked out by hand" {
  tab = open_report(small_plan())
  expect rows(tab, "teams") == ["Tax |  | 2 | $14.56", "Platform |  | 1 | $0.67"]
  bar = css("[aria-label^=Tax]")
  expect tab.attribute(bar, "value") == "1456" and tab.attribute(bar, "max") == "1523"
  expect rows(tab, "machines")[..2]
    == ["2-core | 1 | $10.16 | $1.04 | $11.20", "4-core | 0 | $0.00 | $4.03 | $4.03"]
  expect rows(tab, "systems") == [
    "System 1 | Tax | 10 | 0.5 | 157.5 | $4.03",
    "System 2 | Platform | 0 | 10.75 | 157.25 | $0.67",
    "System 3 | Tax | 168 | 0 | 0 | $10.53",
  ]
  expect tab.texts(css(".total span")) == ["$15.23", "$15.23", "$15.23"]
}

test "each size's row has its own number to reserve, and its own price" {
  // Each size has 1, 2, 3 or 4 machines on all week, and 9 for one hour.
  strokes = [(every_hour, Level.small), (Area.of((0, 0), (9, 9)), Level.full)]
  systems = MachineSize.all.map(size => {
    var system = sample(Int(size), strokes)
    system.details.small = Machines { count: Int(size) + 1, size }
    system.details.full = Machines { count: 9, size }
    system
  })

  expect rows(open_report(plan_of(systems)), "machines") == [
    "2-core | 1 | $10.16 | $0.77 | $10.93",
    "4-core | 2 | $40.66 | $1.34 | $42.00",
    "8-core | 3 | $108.36 | $2.30 | $110.66",
    "16-core | 4 | $263.42 | $3.84 | $267.26",
  ]
}

test "an empty plan has an empty report" {
  tab = open_report(Plan())
  expect tab.is_visible("No team has a system yet.")
  expect tab.texts(css(".total span")) == ["$0.00", "$0.00", "$0.00"]
}

test "the start times allow for each system's startup, and can be shown for one day" {
  tab = open_report(small_plan())
  monday: List<Text> = [
    "08:15 | Mon | System 2 | Start small | 1 × 2-core | 08:30",
    "08:30 | Mon | System 1 | Start full | 2 × 4-core | 09:00",
    "19:00 | Mon | System 1 | Switch off |  | ",
    "19:00 | Mon | System 2 | Switch off |  | ",
  ]
  expect rows(tab, "times") == monday
  expect tab.texts(css(".steady")) == ["Small all week: System 3"]
  tab.type("Day", "Tuesday")
  expect tab.is_visible("There's nothing to start or stop.")
  tab.type("Day", "Monday")
  expect rows(tab, "times") == monday
}

test "the page shows every step in the proved order, for the week and for each day" {
  plan = department(4, 12)
  steps = timetable(Budget(plan))
  expect Set.of(steps.map(step => step.action)).size == 9

  tab = open_report(plan)
  expect rows(tab, "times") == steps.map(as_row)
  for day, name in day_names {
    tab.type("Day", name)
    expect rows(tab, "times") == steps.filter(step => step.days.has(day)).map(as_row)
  }

  // A sorted table would no longer be safe to follow.
  expect tab.count(css(".times th button")) == 0 and tab.count(css(".teams th button")) > 0
}

fn as_row(step: Step) -> Text {
  days = describe_days(step.days)
  "{step.time} | {days} | {step.system} | {step.action} | {step.machines} | {step.ready_by}"
}

test "the start times say what has to be on from the day before" {
  tab = open_report(example_plan())
  expect tab.texts(css(".carried"))
    == ["Already on as Monday begins: Records database (2 × 16-core)"]
  tab.type("Day", "Tuesday")
  expect tab.texts(css(".carried"))
    == ["Already on as Tuesday begins: Records database (2 × 16-core)"]
  tab.type("Day", "Saturday")
  expect tab.count(css(".carried")) == 0
}

test "each day names itself, and what's on as it begins" {
  // Each system is on for the last hour before its own day.
  tab = open_report(plan_of(List.filled_by(7, day => {
    eve = Day((day + 6) % 7)
    sample(day, [(Area.of((eve, eve), (23, 23)), :full)])
  })))

  for day, name in day_names {
    tab.type("Day", name)
    expect tab.texts(css(".carried")) == ["Already on as {name} begins: System {day} (2 × 4-core)"]
  }
}

test "the start times name every system that's never switched" {
  var systems: List<System> = [sample(1, [(every_hour, :full)]), sample(2)]
  systems[0].details.name = "A"
  systems[1].details.name = "B"
  tab = open_report(plan_of(systems))
  expect tab.is_visible("There's nothing to start or stop.")
  expect tab.texts(css(".steady")) == ["Off all week: B", "Full all week: A"]

  systems += [sample(3, [(every_hour, :small)]), sample(4), sample(5, [(every_hour, :full)])]
  tab.store(:local, "plan", write_plan(plan_of(systems)))
  tab.type("Day", "Tuesday")
  expect tab.texts(css(".steady"))
    == ["Off all week: B, System 4", "Small all week: System 3", "Full all week: A, System 5"]
}

test "the printout has every step, and no buttons or tabs" {
  tab = open_report(example_plan())
  tab.click("Print")
  tab.set_printing(true)
  expect rows(tab, "times").size == timetable(Budget(example_plan())).size
  expect tab.is_visible("Each team's share")
  expect not tab.is_visible("Print") and not tab.is_visible(role(:tab, "Costs and start times"))
}

test "a large department's printout isn't cut short" {
  hours = Area.of((0, 4), (8, 17))
  team = "Directorate for Rural Payments and Inspections"
  tab = open_report(plan_of(List.filled_by(60, id => sample(id, [(hours, :full)], team: team))))
  tab.set_printing(true)
  expect tab.count(css(".times .step")) == 120
  expect tab.count(css(".systems td", text: team)) == 60
}

fn right_edges(tab: BrowserTab, selector: Str) -> List<F64> {
  tab.bounding_boxes(css(selector)).map(box => box.x + box.width)
}

test "each numeric heading ends where its figures do, on screen and on paper" {
  tab = open_report(example_plan())
  tab.click("Share")
  tab.set_printing(each(false, true))

  // Only a price has a box of its own, which shows how far each figure is from its cell's edge.
  (prices, cells) = (right_edges(tab, ".rates td > span"), right_edges(tab, ".rates th.numeric"))
  (inset, last_inset) = (cells[0] - prices[0], cells[1] - prices[1])
  counts = [("teams", 5), ("recharges", 3), ("machines", 4), ("rates", 2), ("systems", 5)]
  for (section, count) in counts {
    edges = right_edges(tab, ".{section} th.numeric")
    headings = right_edges(tab, ".{section} th.numeric span")
    expect headings.size == count
    for at, heading in headings {
      figures = edges[at] - if at == count - 1 { last_inset } else { inset }
      expect (heading - figures).abs() < 1.0
    }
  }
}

test "a right-to-left name is saved, and comes back to its form, just as it was typed" {
  name = "قاعدة السجلات"
  tab = open_tab("/")
  tab.click("Records database")
  tab.click("Edit")
  tab.type("Name", name)
  tab.click("Save")
  expect tab.stored(:local, "plan") == write_plan(example_plan()).replace("Records database", name)
  tab.click("Edit")
  expect tab.value("Name") == name
}

test "long names are printed whole, and leave each recharge's amount on the sheet" {
  portal = "benefits_claims_portal_preprod_integration_test_region_west_02"
  database = "platform_records_database_preprod_integration_test_region_west_02"
  text = write_plan(example_plan())
    .replace("Claims portal test", portal)
    .replace("Records database", database)
  tab = open_report(read_plan(text) else panic("only names have changed"))
  print_on_a4(tab)
  recharges = rows(tab, "recharges")
  expect recharges.size == 10
  expect recharges[4] == "{database} | Platform | {portal} | Benefits | 99 | 21.5 | $52.87"
  expect right_edges(tab, ".report table").all(edge => edge <= F64(a4_width))
  expect not tab.overflows_horizontally(css("html, .report td"))

  // "(2 × 16-core)" isn't split between two lines.
  expect tab.bounding_box(css(".carried span")).height == tab.bounding_box(css(".carried b")).height
}

// The example, in which each name is this word and a number. One system is never on.
fn named_after(word: Str, is_dearest: Bool) -> Plan {
  var plan = example_plan()
  for at, system in copy plan.systems {
    var details = Details { ..system.details, name: "{word}{at}", team: "{word}{at % 3}" }
    if is_dearest { (details.small.count, details.full.count) = (999, 999) }
    expect plan.set_details(system.id, details)
  }

  plan.set_week(plan.systems[2].id, all_week(:off))
  if is_dearest {
    for size in MachineSize.all {
      plan.set_price(size, Price { on_demand: 1000, reserved: 999.999999 })
      plan.set_held(size, 9999)
    }
  }

  plan
}

test "a long name doesn't widen the other screens" {
  tab = open_with(named_after("W".repeat(60), is_dearest: false))
  tab.resize(360, 740)
  tab.click(css(".system:last-of-type"))
  tab.hover(grid)
  expect not tab.overflows_horizontally(css("html, .readout, .needs"))
  tab.click("Reserve machines")
  expect not tab.overflows_horizontally(css("html"))
}

test "whatever the names, nothing in the report is cut short or off the page, on screen or on paper" {
  set_time_limit(120s)
  word = each("W".repeat(300), "Grants\u{a0}".repeat(12), "خادم".repeat(20), "Tax")
  plan = named_after(word, is_dearest: each(false, true))
  tab = open_report(if each(true, false) { plan } else { recharging(plan, _ => false) })
  for width in [1280, 800, 360] {
    tab.resize(width, 900)
    expect not tab.overflows_horizontally(css("html, .report td, .carried, .steady"))
  }

  print_on_a4(tab)
  expect not tab.overflows_horizontally(
    css("html, .summary, .data-table, .report td, .carried, .steady")
  )
  expect right_edges(tab, ".report table").all(edge => edge <= F64(a4_width))
}
