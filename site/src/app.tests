import test_tabs { css, open_tab }
import ./driving {
  add_system, cents_in, drawn, open_with, pick_need, rows, shares, total, use_pattern,
}
import ./rules/reserve { Price }
import ./rules/samples { department, every_hour, four_cores, plan_of, sample, small_plan }
import ./rules/system { Details, MachineSize, Machines }

with test_tabs

test "a first visit opens with the example" { expect open_tab("/").count(css(".system")) == 8 }

test "the example in README.md runs as it's shown" {
  tab = open_tab("/")
  tab.click("Start your own")
  add_system(tab, "Database", "Platform")
  add_system(tab, "Portal", "Benefits")
  use_pattern(tab, "Office hours, 08:00 to 18:00")
  pick_need(tab, "Database")
  expect total(tab) == "$49.44"

  tab.click("Reserve machines")
  expect tab.texts(css(".size .badge")) == List.filled(4, "Reserve 0")
  tab.click("Costs and start times")
  expect shares(tab) == ["Platform $10.08", "Benefits $39.36"]
  expect rows(tab, "times") == [
    "07:30 | Mon–Fri | Database | Start small | 1 × 4-core | 07:45",
    "07:45 | Mon–Fri | Portal | Start full | 4 × 4-core | 08:00",
    "18:00 | Mon–Fri | Portal | Switch off |  | ",
    "18:00 | Mon–Fri | Database | Switch off |  | ",
  ]
}

test "the summary and the board have the figures that were worked out by hand" {
  tab = open_with(small_plan())

  // The 4-core machines cost 21 × $0.192. The 2-core ones cost 168 × $0.0605 + 10.75 × $0.096,
  // which is $11.20, and is shared 10.75 to 168. Without the reservation, they'd cost $17.16.
  expect tab.texts(css(".figures")) == ["10.5 h · $4.03", "10.75 h · $0.67", "168 h · $10.53"]
  expect tab.texts(css(".summary .amount")) == ["$15.23", "$5.96", "$172.35", "$193.54"]
  expect tab.texts(css(".summary .note"))[..2] == ["$791.96 for 52 weeks", "1 machine reserved"]
  for (part, cents) in [("paid", 1523), ("reserving", 596), ("scheduling", 17_235)] {
    expect (tab.attribute(css(".bar .{part}"), "style") else "").contains("flex-grow: {cents}")
  }
}

test "the cost and the two savings add up, even if the schedule loses money" {
  var system = sample(1, [(every_hour, :small)])
  system.details.small = Machines { count: 8, size: :four_core }
  tab = open_with(plan_of([system]))

  // At full size it has two 4-core machines.
  expect tab.texts(css(".summary .amount")) == ["$162.62", "$95.43", "−$193.54", "$64.51"]
}

test "the summary's figures add up for any department" (seed: u32, price: Price) {
  var plan = department(seed, 4)
  plan.set_price(MachineSize.all[seed % 4], price)
  cents = open_with(plan).texts(css(".summary .amount")).map(cents_in)
  expect cents[..3].sum() == cents[3]
}

test "the board draws painted, supporting and startup time" {
  tab = open_with(small_plan())
  expect drawn(tab, ".system:nth-of-type(1)")
    == ["starting lower 34+2", "painted lower 36+40", "starting upper 34+2", "painted upper 36+40"]
  expect drawn(tab, ".system:nth-of-type(2)") == ["starting lower 33+1", "supporting lower 34+42"]
  expect drawn(tab, ".system:nth-of-type(3)") == ["painted lower 0+672"]
}

test "the most machines at the highest price are priced exactly" {
  var plan = plan_of(List.filled_by(12, id => sample(id, [(every_hour, :full)])))
  for system in copy plan.systems {
    expect plan.save_form(system, Details { ..system.details, full: four_cores(999) }) == :saved
  }

  // That's 12 × 999 × 168 hours at $999.9999.
  plan.set_price(:four_core, Price { on_demand: 1000, reserved: 999.9999 })
  expect total(open_with(plan)) == "$2,013,983,798.60"
}

test "random use never breaks the page" {
  set_time_limit(120s)
  tab = open_with(small_plan())
  tab.click(each("Paint the hours", "Reserve machines", "Costs and start times"))
  tab.run_random_steps(80)
}
