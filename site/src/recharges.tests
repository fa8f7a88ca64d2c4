import test_tabs { BrowserTab, css, open_tab }
import ./driving { cents_in, open_file, open_report, rows, send_to_colleague, shares, total }
import ./rules/example { example_plan }
import ./rules/plan { write_plan }
import ./rules/reserve { Price }
import ./rules/samples { at_a_dollar, database_and_users, on_monday, plain, recharging }
import ./rules/system { System }
import ./rules/week { Area, all_week, painted }

with test_tabs

fn set_payer(tab: BrowserTab, system: Str, payer: Str) {
  tab.click("Paint the hours")
  tab.click(css(".system b", text: system))
  tab.click("Edit")
  tab.type("Who pays for its supporting hours", payer)
  tab.click("Save")
  tab.click("Costs and start times")
}

fn day_and_evening() -> List<System> { database_and_users((8, 18), (16, 22)) }

const recharged: List<Text> = ["Platform $0.00", "Benefits $19.00", "Revenue $11.00"]

test "the report has the recharges, and each team's and system's cost, on screen and on paper" {
  tab = open_report(at_a_dollar(day_and_evening()))
  tab.set_printing(each(false, true))
  expect total(tab) == "$30.00"
  expect rows(tab, "recharges") == [
    "Database | Platform | Portal | Benefits | 10 | 8 | $9.00",
    "Database | Platform | Batch | Revenue | 6 | 4 | $5.00",
  ]
  expect rows(tab, "teams") == [
    "Platform |  | 1 | $14.00 | $0.00 | $14.00 | $0.00",
    "Benefits |  | 1 | $10.00 | $9.00 | $0.00 | $19.00",
    "Revenue |  | 1 | $6.00 | $5.00 | $0.00 | $11.00",
    "Total for a week |  | 3 | $30.00 | $14.00 | $14.00 | $30.00",
  ]
  expect rows(tab, "systems") == [
    "Database | Platform | 0 | 14 | 154 | $14.00 | $0.00",
    "Portal | Benefits | 10 | 0 | 158 | $10.00 | $19.00",
    "Batch | Revenue | 6 | 0 | 162 | $6.00 | $11.00",
  ]
  expect tab.texts(css(".teams th"))[3..]
    == ["Its own systems", "Other teams charge it", "It charges them", "Share"]
  expect tab.texts(css(".recharges th"))[4..]
    == ["Hours caused", "Hours as the only cause", "Amount"]
  expect tab.texts(css(".systems th"))[5..] == ["Cost", "After recharges"]
}

test "the recharges outlast a reload, and go with a file" {
  tab = open_report(at_a_dollar(day_and_evening()))
  tab.reload()
  other = send_to_colleague(tab)
  for shown in [tab, other] {
    shown.click("Costs and start times")
    expect shares(shown) == recharged
  }
}

test "a system's own team can pay instead, and one Undo brings the recharges back" {
  tab = open_report(at_a_dollar(day_and_evening()))
  set_payer(tab, "Database", "Its own team")
  expect rows(tab, "teams")
    == ["Platform |  | 1 | $14.00", "Benefits |  | 1 | $10.00", "Revenue |  | 1 | $6.00"]
  expect tab.count(css(".recharges")) == 0 and not tab.is_visible("After recharges")
  tab.click("Undo")
  expect shares(tab) == recharged and tab.is_visible("After recharges")
}

test "the totals stay last however the teams are sorted" {
  tab = open_report(at_a_dollar(day_and_evening()))
  for _ in 0..2 {
    tab.click("It charges them")
    expect rows(tab, "teams")[3].starts_with("Total for a week")
  }
}

test "a system's own painted hours stay with its team" {
  var systems = day_and_evening()
  systems[0].week = painted(systems[0].week, Area.of((0, 0), (8, 11)), :full)
  tab = open_report(at_a_dollar(systems))
  expect rows(tab, "recharges") == [
    "Database | Platform | Portal | Benefits | 6 | 4 | $5.00",
    "Database | Platform | Batch | Revenue | 6 | 4 | $5.00",
  ]
  expect shares(tab) == ["Platform $4.00", "Benefits $15.00", "Revenue $11.00"]
}

test "the report says so if there are no recharges" {
  var systems = day_and_evening()
  systems[0].week = all_week(:full)
  tab = open_report(at_a_dollar(systems))
  tab.set_printing(each(false, true))
  expect tab.has_text(css(".recharges"), "There are no recharges")
  expect shares(tab)[0] == "Platform $168.00"
}

test "a cause is charged through a system that doesn't recharge, and across the week's end" {
  var systems = database_and_users((0, 2), none)
  systems[1].needs = [3]
  systems[2] = plain(3, "Queue", "Messaging", none, [1])
  for edit system in systems { system.details.startup_minutes = 30 }

  tab = open_report(at_a_dollar(systems))
  expect rows(tab, "recharges") == ["Database | Platform | Portal | Benefits | 3.5 | 3.5 | $3.50"]
  expect shares(tab) == ["Platform $0.00", "Benefits $6.00", "Messaging $3.00"]
  expect rows(tab, "times")[3..] == [
    "22:30 | Sun | Database | Start small | 1 × 2-core | 23:00",
    "23:00 | Sun | Queue | Start small | 1 × 2-core | 23:30",
    "23:30 | Sun | Portal | Start full | 1 × 2-core | 00:00, next day",
  ]
  set_payer(tab, "Queue", "The systems that cause them")
  expect shares(tab) == ["Platform $0.00", "Benefits $9.00", "Messaging $0.00"]
}

test "a need that the full machines serve isn't charged" {
  var systems = database_and_users((9, 10), (10, 11))
  systems[0].details.full.size = :four_core
  systems[0].details.startup_minutes = 60
  systems[0].week = painted(systems[0].week, Area.of((0, 0), (10, 11)), :full)
  var plan = at_a_dollar(systems)
  plan.set_price(:four_core, Price { on_demand: 2, reserved: 2 })
  tab = open_report(plan)
  expect rows(tab, "recharges") == ["Database | Platform | Portal | Benefits | 2 | 2 | $2.00"]
  expect shares(tab) == ["Platform $6.00", "Benefits $3.00", "Revenue $1.00"]
}

test "an odd cent goes to one cause, and a team's own recharges aren't among its charges" {
  backup = plain(4, "Backup", "Platform", on_monday((9, 10)), [1])
  tab = open_report(at_a_dollar(database_and_users((9, 10), (9, 10)) + [backup]))
  expect rows(tab, "recharges") == [
    "Database | Platform | Portal | Benefits | 1 | 0 | $0.34",
    "Database | Platform | Batch | Revenue | 1 | 0 | $0.33",
    "Database | Platform | Backup | Platform | 1 | 0 | $0.33",
  ]
  expect rows(tab, "teams") == [
    "Platform |  | 2 | $2.00 | $0.00 | $0.67 | $1.33",
    "Benefits |  | 1 | $1.00 | $0.34 | $0.00 | $1.34",
    "Revenue |  | 1 | $1.00 | $0.33 | $0.00 | $1.33",
    "Total for a week |  | 4 | $4.00 | $0.67 | $0.67 | $4.00",
  ]
}

test "a reservation's idle hours are recharged with the rest" {
  var systems = database_and_users(none, none)
  systems[0].details.small.size = :four_core
  systems[0].details.full.size = :four_core
  systems[1].week = painted(systems[1].week, Area.of((0, 4), (0, 23)), :full)
  systems[2].week = painted(systems[2].week, Area.of((5, 5), (0, 5)), :full)
  var plan = at_a_dollar(systems)
  plan.set_price(:four_core, Price { on_demand: 1, reserved: 0.5 })
  tab = open_report(plan)
  expect rows(tab, "machines")[1] == "4-core | 1 | $84.00 | $0.00 | $84.00"
  expect rows(tab, "recharges") == [
    "Database | Platform | Portal | Benefits | 120 | 120 | $80.00",
    "Database | Platform | Batch | Revenue | 6 | 6 | $4.00",
  ]
  expect shares(tab) == ["Platform $0.00", "Benefits $200.00", "Revenue $10.00"]
}

test "the example has ten recharges" {
  tab = open_tab("/")
  tab.click("Costs and start times")
  recharges = rows(tab, "recharges")
  expect total(tab) == "$561.03" and recharges.size == 10
  expect recharges[4..6] == [
    "Records database | Platform | Claims portal test | Benefits | 99 | 21.5 | $52.87",
    "Records database | Platform | Payment run test | Benefits | 26.25 | 26.25 | $29.38",
  ]
  expect shares(tab)
    == ["Benefits $288.97", "Revenue $206.50", "Licensing $19.82", "Platform $45.74"]
}

test "the recharges are sorted by their values, and not by their text" {
  tab = open_report(example_plan())
  tab.click("Amount")
  amounts = tab.texts(css(".recharges td:nth-child(7)"))
  expect amounts[..3] == ["$0.36", "$4.70", "$12.10"] and amounts.last() == "$52.87"
  expect amounts == amounts.sorted_by(amount => cents_in(amount))

  tab.click("Hours caused")
  hours = tab.texts(css(".recharges td:nth-child(5)"))
  expect hours[..3] == ["2.5", "18.75", "22.5"] and hours.last() == "99"
}

test "the example, as it was saved before there were recharges, opens with none" {
  text =
    write_plan(recharging(example_plan(), _ => false)).replace(`,"support_payer":"own_team"`, "")
  expect not text.contains("payer")
  tab = open_tab("/")
  if each(true, false) { open_file(tab, text) } else { tab.store(:local, "plan", text) }
  tab.click("Costs and start times")
  expect shares(tab)
    == ["Benefits $130.06", "Revenue $163.53", "Licensing $15.12", "Platform $252.32"]
  expect tab.count(css(".recharges")) == 0 and tab.count(css(".notice .alert")) == 0
}
