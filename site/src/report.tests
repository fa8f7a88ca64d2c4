import test_tabs { css }
import ./driving { open_report, rows }
import ./rules/budget { Budget }
import ./rules/example { example_plan }
import ./rules/plan { Plan, write_plan }
import ./rules/samples { department, every_hour, plan_of, sample, small_plan }
import ./rules/system { MachineSize, Machines, System }
import ./rules/timetable { Step, describe_days, timetable }
import ./rules/week { Area, Day, Level, day_names }

with test_tabs

test "the costs are those that were worked out by hand" {
  tab = open_report(small_plan())
  expect rows(tab, "teams") == ["Tax |  | 2 | $14.56", "Platform |  | 1 | $0.67"]
  bar = css("[aria-label^=Tax]")
  expect tab.attribute(bar, "value") == "1456" and tab.attribute(bar, "max") == "1523"
  expect rows(tab, "machines")[..2]
    == ["2-core | 1 | $10.16 | $1.04 | $11.20", "4-core | 0 | $0.00 | $4.03 | $4.03"]
  expect rows(tab, "systems") == [
    "System 1 | Tax | 10 | 0.5 | 157.5 | $4.03",
    "System 2 | Platform | 0 | 10.75 | 157.25 | $0.67",
    "System 3 | Tax | 168 | 0 | 0 | $10.53",
  ]
  expect tab.texts(css(".total span")) == ["$15.23", "$15.23", "$15.23"]
}

test "each size's row has its own number to reserve, and its own price" {
  // Each size has 1, 2, 3 or 4 machines on all week, and 9 for one hour.
  strokes = [(every_hour, Level.small), (Area.of((0, 0), (9, 9)), Level.full)]
  systems = MachineSize.all.map(size => {
    var system = sample(Int(size), strokes)
    system.details.small = Machines { count: Int(size) + 1, size }
    system.details.full = Machines { count: 9, size }
    system
  })

  expect rows(open_report(plan_of(systems)), "machines") == [
    "2-core | 1 | $10.16 | $0.77 | $10.93",
    "4-core | 2 | $40.66 | $1.34 | $42.00",
    "8-core | 3 | $108.36 | $2.30 | $110.66",
    "16-core | 4 | $263.42 | $3.84 | $267.26",
  ]
}

test "an empty plan has an empty report" {
  tab = open_report(Plan())
  expect tab.is_visible("No team has a system yet.")
  expect tab.texts(css(".total span")) == ["$0.00", "$0.00", "$0.00"]
}

test "the start times allow for each system's startup, and can be shown for one day" {
  tab = open_report(small_plan())
  monday: List<Text> = [
    "08:15 | Mon | System 2 | Start small | 1 × 2-core | 08:30",
    "08:30 | Mon | System 1 | Start full | 2 × 4-core | 09:00",
    "19:00 | Mon | System 1 | Switch off |  | ",
    "19:00 | Mon | System 2 | Switch off |  | ",
  ]
  expect rows(tab, "times") == monday
  expect tab.texts(css(".steady")) == ["Small all week: System 3"]
  tab.type("Day", "Tuesday")
  expect tab.is_visible("There's nothing to start or stop.")
  tab.type("Day", "Monday")
  expect rows(tab, "times") == monday
}

test "the page shows every step in the proved order, for the week and for each day" {
  plan = department(4, 12)
  steps = timetable(Budget(plan))
  expect Set.of(steps.map(step => step.action)).size == 9

  tab = open_report(plan)
  expect rows(tab, "times") == steps.map(as_row)
  for day, name in day_names {
    tab.type("Day", name)
    expect rows(tab, "times") == steps.filter(step => step.days.has(day)).map(as_row)
  }

  // A sorted table would no longer be safe to follow.
  expect tab.count(css(".times th button")) == 0 and tab.count(css(".teams th button")) > 0
}

fn as_row(step: Step) -> Text {
  days = describe_days(step.days)
  "{step.time} | {days} | {step.system} | {step.action} | {step.machines} | {step.ready_by}"
}

test "the start times say what has to be on from the day before" {
  tab = open_report(example_plan())
  expect tab.texts(css(".carried"))
    == ["Already on as Monday begins: Records database (2 × 16-core)"]
  tab.type("Day", "Tuesday")
  expect tab.texts(css(".carried"))
    == ["Already on as Tuesday begins: Records database (2 × 16-core)"]
  tab.type("Day", "Saturday")
  expect tab.count(css(".carried")) == 0
}

test "each day names itself, and what's on as it begins" {
  // Each system is on for the last hour before its own day.
  tab = open_report(plan_of(List.filled_by(7, day => {
    eve = Day((day + 6) % 7)
    sample(day, [(Area.of((eve, eve), (23, 23)), :full)])
  })))

  for day, name in day_names {
    tab.type("Day", name)
    expect tab.texts(css(".carried")) == ["Already on as {name} begins: System {day} (2 × 4-core)"]
  }
}

test "the start times name every system that's never switched" {
  var systems: List<System> = [sample(1, [(every_hour, :full)]), sample(2)]
  systems[0].details.name = "A"
  systems[1].details.name = "B"
  tab = open_report(plan_of(systems))
  expect tab.is_visible("There's nothing to start or stop.")
  expect tab.texts(css(".steady")) == ["Off all week: B", "Full all week: A"]

  systems += [sample(3, [(every_hour, :small)]), sample(4), sample(5, [(every_hour, :full)])]
  tab.store(:local, "plan", write_plan(plan_of(systems)))
  tab.type("Day", "Tuesday")
  expect tab.texts(css(".steady"))
    == ["Off all week: B, System 4", "Small all week: System 3", "Full all week: A, System 5"]
}
