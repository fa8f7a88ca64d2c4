// Reservations that are already held.
import test_tabs { css, open_tab }
import ./driving {
  advised, cents_in, hold, open_file, open_report, open_reservations, rows, send_to_colleague,
  shares, show_size, total,
}
import ./rules/example { example_plan }
import ./rules/plan { Plan, write_plan }
import ./rules/reserve { Held }
import ./rules/samples { at_half_price, batch_and_portal, four_cores, plain, plan_of, sample }
import ./rules/week { Area }

with test_tabs

const held_refusal = "The number held wasn't changed. Enter a whole number from 0 to 9,999."

test "the Reserve screen says how many more to reserve, and how many are spare" {
  tab = open_reservations(batch_and_portal(0), size: "4-core")
  expect advised(tab) == ["Reserve 4 × 4-core"] and total(tab) == "$456.00"
  (held, more, spare, cost) = each(
    (1, 3, "No held machine is spare.", "$456.00"),
    (4, 0, "No held machine is spare.", "$456.00"),
    (5, 0, "1 held machine is spare, and adds $24.00 to the week's cost.", "$480.00"),
    (8, 0, "4 held machines are spare, and add $216.00 to the week's cost.", "$672.00"),
  )

  hold(tab, "{held}")
  expect advised(tab) == ["{held} × 4-core held, so reserve {more} more", "{spare}"]
  expect total(tab) == cost
  expect tab.texts(css(".size"))[..2] == [
    "2-core Reserve 0 more 0 held · Peak of 0 · $0.00",
    "4-core Reserve {more} more {held} held · Peak of 6 · {cost}",
  ]
  expect tab.has_text(
    css(".advice"),
    "Machine 4 is busy for 120, but machine 5 would be busy for 60.",
  )
}

test "a held machine that only breaks even is spare, and no more are recommended" {
  portal = plain(1, "Portal", "Benefits", Area.of((0, 6), (8, 19)), machines: four_cores(2))
  tab = open_reservations(at_half_price([portal], 1), size: "4-core")
  expect total(tab) == "$168.00"
  expect advised(tab) == [
    "1 × 4-core held, so reserve 0 more",
    "1 held machine is spare, and adds $0.00 to the week's cost.",
  ]
}

test "the chart of costs begins at the number held, even past the peak" {
  (held, last, first_cost) =
    each((1, 7, "$564.00"), (5, 7, "$480.00"), (8, 9, "$672.00"), (9999, 10_000, "$839,916.00"))
  tab = open_reservations(batch_and_portal(Held(held)), size: "4-core")
  expect tab.texts(css(".curve b")) == List.filled_by(last - held + 1, at => "{held + at}")
  expect tab.texts(css(".curve small"))[0] == first_cost
  expect tab.texts(css(".best b")) == ["{max(held, 4)}"]
}

test "a number that was tried is dropped once more than that are held" {
  tab = open_reservations(batch_and_portal(1), size: "4-core")
  tab.click("Try 3, for $492.00")
  expect tab.is_visible(
    "Reserving 2 more, for 3 in all, would cost $36.00 more a week, so the budget keeps 4 in all."
  )
  hold(tab, "5")
  expect tab.is_visible("5 reserved") and tab.has_text(css(".verdict"), "No other number")
}

test "the Reserve screen says who pays for a held size that no system runs on" {
  tab = open_reservations(batch_and_portal(0), size: "4-core")
  show_size(tab, "16-core")
  hold(tab, "2")
  expect total(tab) == "$587.71"
  expect advised(tab) == [
    "2 × 16-core held, so reserve 0 more",
    "2 held machines are spare, and add $131.71 to the week's cost. Held machines of a size that's never on are shared by the painted systems' machine-hours of all sizes.",
  ]
}

test "the number held is kept by a reload and by a file" {
  tab = open_reservations(batch_and_portal(0), size: "4-core")
  hold(tab, "5")
  tab.reload()
  other = send_to_colleague(tab)
  for page in [tab, other] {
    show_size(page, "4-core")
    expect total(page) == "$480.00" and page.value("Already held") == "5"
    expect advised(page)[1] == "1 held machine is spare, and adds $24.00 to the week's cost."
    expect page.texts(css(".curve b"))[0] == "5"
    show_size(page, "2-core")
    expect page.value("Already held") == "0"
  }
}

test "a number that's typed counts once Enter is pressed" {
  tab = open_tab("/")
  show_size(tab, "4-core")
  tab.type("Already held", "5")
  expect total(tab) == "$561.03"
  tab.press("enter")
  expect total(tab) == "$565.97"
  expect advised(tab)[1] == "2 held machines are spare, and add $4.94 to the week's cost."
}

test "entering the number held is one step for Undo" {
  tab = open_reservations(batch_and_portal(0), size: "4-core")
  hold(tab, "5")
  tab.click("Undo")
  expect total(tab) == "$456.00" and tab.value("Already held") == "0" and tab.is_disabled("Undo")
  tab.click("Redo")
  expect total(tab) == "$480.00" and tab.value("Already held") == "5"
}

test "any other entry is refused with a reason, and the number stays" {
  tab = open_reservations(batch_and_portal(5), size: "4-core")
  expect not tab.is_visible(held_refusal)
  hold(tab, each("-1", "−1", "2.5", "10000", "two", ""))
  expect tab.is_visible(held_refusal)
    and tab.value("Already held") == "5"
    and total(tab) == "$480.00"
}

test "reserving can lose money, and then has no part of the summary's bar" {
  tab = open_reservations(batch_and_portal(0), size: "4-core")
  hold(tab, "8")
  expect tab.texts(css(".summary .amount")) == ["$672.00", "−$72.00", "$408.00", "$1,008.00"]
  expect tab.is_visible("8 machines reserved")
  expect (tab.attribute(css(".bar .reserving"), "style") else "").contains("flex-grow: 0")
}

test "the report gives the number held and the number more, and each team's share" {
  (held, machines, revenue, benefits) = each(
    (1, "1 | 3 | $336.00 | $120.00 | $456.00", "$364.80", "$91.20"),
    (4, "4 | 0 | $336.00 | $120.00 | $456.00", "$364.80", "$91.20"),
    (5, "5 | 0 | $420.00 | $60.00 | $480.00", "$384.00", "$96.00"),
    (8, "8 | 0 | $672.00 | $0.00 | $672.00", "$537.60", "$134.40"),
  )

  tab = open_report(batch_and_portal(0))
  times = rows(tab, "times")
  expect tab.texts(css(".machines th")) == ["Size", "Reserve", "Reservations", "On demand", "Cost"]
  expect rows(tab, "machines")[1] == "4-core | 4 | $336.00 | $120.00 | $456.00"
  expect rows(tab, "teams") == ["Revenue |  | 1 | $364.80", "Benefits |  | 1 | $91.20"]

  show_size(tab, "4-core")
  hold(tab, "{held}")
  tab.click("Costs and start times")
  expect tab.texts(css(".machines th"))[..3] == ["Size", "Held", "Reserve more"]
  expect rows(tab, "machines")[..2]
    == ["2-core | 0 | 0 | $0.00 | $0.00 | $0.00", "4-core | {machines}"]
  expect rows(tab, "teams") == ["Revenue |  | 1 | {revenue}", "Benefits |  | 1 | {benefits}"]
  expect rows(tab, "times") == times and times.size == 4
}

test "buying what the example recommends, and then removing a system, leaves three spare" {
  tab = open_tab("/")
  tab.click("Costs and start times")
  before = shares(tab)
  if each(false, true) {
    older = write_plan(example_plan()).replace(`,"held":[0,0,0,0]`, "")
    expect not older.contains("held")
    tab.click("Start your own")
    open_file(tab, older)
  }

  expect tab.is_visible("Start your own")
  for (size, count) in [("2-core", 0), ("4-core", 3), ("8-core", 0), ("16-core", 2)] {
    show_size(tab, size)
    expect tab.value("Already held") == "0"
    hold(tab, "{count}")
  }

  expect tab.texts(css(".size .badge")).all(badge => badge == "Reserve 0 more")
  tab.click("Costs and start times")
  expect total(tab) == "$561.03" and shares(tab) == before

  tab.click("Paint the hours")
  tab.click("Remove")
  show_size(tab, "4-core")
  expect total(tab) == "$464.61"
  expect advised(tab)[1] == "3 held machines are spare, and add $48.02 to the week's cost."
  tab.click("Costs and start times")
  after = shares(tab).map(cents_in)
  for at, share in [14_375, 24_348, 2212, 5525] { expect (after[at] - share).abs() <= 5 }
}

test "the report's tables add up when a held size is never on, whoever there is to pay" {
  cases: List<(Plan, List<Text>, Int, Text)> = [
    (
      batch_and_portal(0),
      ["Revenue $470.16", "Benefits $117.55"],
      0,
      "are shared by the painted systems'",
    ),
    (
      plan_of([sample(1), sample(2, team: "Roads")]),
      ["Tax $65.85", "Roads $65.86"],
      0,
      "are shared equally",
    ),
    (Plan(), [], 2, "have nobody to pay"),
  ]

  (plan, shares_paid, no_payer_lines, note) = cases[each(0..3)]
  tab = open_reservations(plan, size: "16-core")
  hold(tab, "2")
  tab.click("Costs and start times")
  expect shares(tab) == shares_paid and tab.has_text(css(".teams hgroup"), note)
  expect rows(tab, "machines")[3] == "16-core | 2 | 0 | $131.71 | $0.00 | $131.71"
  expect tab.texts(css(".no-payer span")) == List.filled(no_payer_lines, "$131.71")
  expect tab.texts(css(".total span")) == List.filled(3, total(tab))
}
