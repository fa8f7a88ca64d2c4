import ./money { Dollars, Rate }
import ./reserve { Held, Price }
import ./samples { Few, Sketch, every_hour, from_sketches, plan_of, sample }
import ./system { Details }
import ./timetable { timetable }
import ./week { Area, Hour }

test "a team pays for its own system's supporting and startup hours" {
  budget = Budget(plan_of([
    sample(1, [(Area.of((0, 0), (9, 18)), :full)], needs: [2], startup: 30),
    sample(2, startup: 15, team: "Platform"),
  ]))

  // That's 10.5 hours of two machines at $0.192, and 10.75 hours of one at $0.096.
  expect budget.teams.map((team, cents) => "{team} {cents}") == ["Tax 403", "Platform 103"]
  expect (budget.cents, budget.unreserved_cents(), budget.always_on_cents()) == (506, 506, 12_902)
}

test "a system keeps its machines until those of another size have started" {
  budget = Budget(plan_of([
    sample(1, [(Area.of((0, 0), (9, 16)), :full)], startup: 60),
    sample(2, [(every_hour, :full)], needs: [1]),
  ]))

  // System 1 is needed all day, on one 2-core machine, or from 09:00 to 17:00 on two 4-core ones.
  hours = [7, 8, 9, 15, 16, 17]
  expect hours.map(hour => budget.pool(:four_core).uses[0][hour * 4]) == [0, 2, 2, 2, 2, 0]
  expect hours.map(hour => budget.pool(:two_core).uses[0][hour * 4]) == [1, 1, 0, 0, 1, 1]
}

test "a day system and a night system share one reservation" {
  budget = Budget(plan_of([
    sample(1, [(Area.of((0, 6), (0, 9)), :small)]),
    sample(2, [(Area.of((0, 6), (10, 23)), :small)], team: "Roads"),
  ]))

  // 168 hours at $0.0605 are shared 10 to 14.
  expect budget.pools.map(pool => pool.reserved) == [1, 0, 0, 0]
  expect budget.teams.values() == [423, 593]
  expect (budget.cents, budget.unreserved_cents()) == (1016, 1613)
}

test "cents that don't divide evenly still add up" {
  budget =
    Budget(plan_of([1, 2, 3].map(id => sample(id, [(every_hour, :small)], team: "Team {id}"))))
  expect budget.teams.values() == [1016, 1016, 1017] and budget.cents == 3049
}

expect Budget(Plan()).cents == 0

test "what's held is billed in full and shared out, and leaves the schedule alone" (
  sketches: List<Sketch>,
  price: Price,
  held: (Held, Few, Few, Held),
) {
  var plan = plan_of(from_sketches(sketches))
  for size in MachineSize.all { plan.set_price(size, price) }
  before = Budget(plan)
  counts: List<Held> = [held.0, Held(held.1), Held(held.2), held.3]
  for at, size in MachineSize.all { plan.set_held(size, counts[at]) }

  after = Budget(plan)
  expect after.timelines == before.timelines and timetable(after) == timetable(before)
  expect after.cents == before.cents + after.pools.sum(pool => pool.spare_cents())
  expect plan.systems.is_empty() or after.teams.values().sum() == after.cents
  for at, pool in after.pools {
    expect pool.cents >= counts[at] * 168 * price.reserved.units / 10_000
  }

  if plan.systems.any(system => system.is_painted()) {
    for at, system in plan.systems {
      if system.recharges() and not system.is_painted() { expect after.net_cents[at] == 0 }
    }
  }
}

test "sharing never costs a system more than going alone on demand" (
  sketches: List<Sketch>,
  price: Price,
) {
  var plan = plan_of(from_sketches(sketches))
  for size in MachineSize.all { plan.set_price(size, price) }

  for pool in Budget(plan).pools {
    for at, share in pool.shares {
      // The pool's rounding and the share's can add a cent between them.
      expect share <= to_cents(pool.uses[at].sum() * price.on_demand.units) + 1
    }
  }
}

type Millionths = Int where 0 <= it <= 1_000_000_000

fn as_typed(price: Millionths) -> Rate {
  typed = "{price / 1_000_000}.{(price % 1_000_000).zero_pad(6)}"
  Rate(Dollars.read(typed) else panic("{typed} is refused"))
}

test "any price in millionths of a dollar is taken, and billed to the nearest cent" (
  on_demand: Millionths,
  reserved: Millionths,
  busy_hours: (Hour, Hour),
) {
  // Each system has two machines, which are on from midnight to the end of one hour of each day.
  hours = [busy_hours.0, busy_hours.1]
  var plan = plan_of([0, 1].map(id => {
    sample(id, [(Area.of((0, 6), (0, hours[id])), :full)], team: "Team {id}")
  }))

  plan.set_price(:four_core, Price { on_demand: as_typed(on_demand), reserved: as_typed(reserved) })
  budget = Budget(plan)

  bills = List.filled_by(6, count => {
    7
      * List
        .filled_by(24, hour => {
          count * reserved + max(2 * hours.count(last => hour <= last) - count, 0) * on_demand
        })
        .sum()
  })

  least = bills.min() else panic("there are six")
  expect budget.pool(:four_core).reserved == bills.find(least)
  expect budget.cents == (least + 5000) / 10_000 and budget.teams.values().sum() == budget.cents
}

test "respelling a team changes nobody's share" (sketches: List<Sketch>, first: Sketch, at: Few) {
  var plan = plan_of(from_sketches([first] + sketches))
  before = Budget(plan)
  system = copy plan.systems[at % plan.systems.size]
  team = system.details.team.upper_ascii()
  expect plan.save_form(system, Details { ..system.details, team }) == :saved

  after = Budget(plan)
  expect after.teams.keys()
    == before.teams.keys().map(name => name.replace(system.details.team, team))
  expect after.teams.values() == before.teams.values() and after.own_cents == before.own_cents
}
