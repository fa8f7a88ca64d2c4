import ./budget { Budget }
import ./causes { causes_by_the_rule }
import ./example { example_plan }
import ./plan { Plan }
import ./reserve { Price }
import ./samples {
  Sketch, at_a_dollar, database_and_users, department, from_sketches, plan_of, recharging,
}
import ./split { expect_within_a_cent }
import ./system { MachineSize, Machines }
import ./timetable { timetable }
import ./week { Area, painted }

test "the causes share each quarter hour that they have in common" {
  budget = Budget(at_a_dollar(database_and_users((8, 18), (16, 22))))
  expect budget.recharges == [
    Recharge { from: 0, to: 1, slots: 40, sole_slots: 32, cents: 900 },
    Recharge { from: 0, to: 2, slots: 24, sole_slots: 16, cents: 500 },
  ]
  expect budget.own_cents == [1400, 1000, 600] and budget.teams.values() == [0, 1900, 1100]
}

test "full machines of the same size stay with the team, while small ones start beside them" {
  var systems = database_and_users((10, 11), none)
  systems[0].details.small.count = 3
  systems[0].details.startup_minutes = 60
  systems[0].week = painted(systems[0].week, Area.of((0, 0), (9, 9)), :full)

  // One full machine is on from 08:00 to 10:00, and three small ones from 09:00 to 11:00.
  budget = Budget(at_a_dollar(systems))
  expect budget.recharges == [Recharge { from: 0, to: 1, slots: 8, sole_slots: 8, cents: 600 }]
  expect budget.net_cents == [200, 700, 0]
}

test "a cause has its recharge even if the machines are free" {
  var plan = plan_of(database_and_users((8, 9), none))
  plan.set_price(:two_core, Price { on_demand: 0, reserved: 0 })
  expect Budget(plan).recharges == [Recharge { from: 0, to: 1, slots: 4, sole_slots: 4, cents: 0 }]
}

test "the example's Platform systems recharge" {
  budget = Budget(example_plan())
  expect budget.cents == 56_103 and budget.recharges.size == 10
  for at, share in [28_897, 20_650, 1982, 4574] {
    expect (budget.teams.values()[at] - share).abs() <= 5
  }
}

// The plain model takes the causes from a schedule for each pair, and adds up exact fractions.
fn expect_the_rules(plan: Plan) {
  budget = Budget(plan)
  systems = plan.systems
  var net = copy budget.own_cents
  for from, system in systems {
    made = budget.recharges.filter(recharge => recharge.from == from)
    if system.details.support_payer == :own_team {
      expect made.is_empty()
      continue
    }

    causes = causes_by_the_rule(systems, from)
    expect made.map(it => (Int(it.to), it.slots, it.sole_slots))
      == List
        .filled_by(
          systems.size,
          to => (to, causes.count(all => all.has(to)), causes.count(all => all == [Size(to)])),
        )
        .filter(row => row.1 > 0)

    pool = budget.pool(system.details.small.size)
    var uses = List<Use>()
    for slot, on in pool.uses[from] {
      supporting = if causes[slot].is_empty() { 0 } else { system.details.small.count }
      if supporting > 0 {
        uses.push(Use { machines: supporting, payers: causes[slot] })
      }

      uses.push(Use { machines: on - supporting, payers: [from] })
    }

    var parts = systems.map(_ => 0)
    parts[from] = pool.shares[from]
    for recharge in made {
      parts[from] -= recharge.cents
      parts[recharge.to] += recharge.cents
      net[from] -= recharge.cents
      net[recharge.to] += recharge.cents
    }

    expect_within_a_cent(parts, pool.shares[from], uses)
    if system.week.all(level => level == :off) { expect budget.net_cents[from] == 0 }
  }

  expect budget.net_cents == net

  // Only money has moved.
  unmoved = Budget(recharging(plan, _ => false))
  expect budget.timelines == unmoved.timelines and timetable(budget) == timetable(unmoved)
  expect budget.pools == unmoved.pools and budget.cents == unmoved.cents
  expect budget.own_cents == unmoved.net_cents
}

test "the recharges are those of a plain model" (sketches: List<Sketch>, price: Price) {
  var plan = plan_of(from_sketches(sketches))
  for size in MachineSize.all { plan.set_price(size, price) }

  expect_the_rules(plan)
}

test "so are those of 8 systems, listed in any order" (seed: u32) {
  set_time_limit(120s)
  expect_the_rules(recharging(department(seed, 8), system => (system.id + seed) % 4 > 0))
}

test "so are the example's" { expect_the_rules(example_plan()) }
