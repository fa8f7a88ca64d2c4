// Systems for the tests of the rules.
import random
import ./plan { Plan }
import ./reserve { Price }
import ./system { Details, MachineSize, Machines, Payer, StartupMinutes, System }
import ./week { Area, Day, Hour, Level, all_week, painted }

// It has one 2-core machine when it's small, and two 4-core ones when it's full.
pub fn sample(
  id: Int,
  strokes: [(Area, Level)] = [],
  needs: [Int] = [],
  startup: StartupMinutes = 0,
  team: Str = "Tax",
) -> System {
  var week = all_week(:off)
  for (area, level) in strokes { week = painted(week, area, level) }
  details = Details {
    name: "System {id}",
    team,
    small: Machines { count: 1, size: :two_core },
    full: Machines { count: 2, size: :four_core },
    startup_minutes: startup,
  }

  System { id, details, needs, week }
}

pub type Few = Int where 0 <= it < 5

// What's generated for a system. There are few ids and teams, so that they often coincide.
pub data Sketch {
  strokes: List<(Area, Level)>,
  needs: List<Few>,
  startup: StartupMinutes,
  team: Few,
  small: Machines,
  full: Machines,
  payer: Payer,
}

// Each system needs only earlier ones, so there are no circles.
pub fn from_sketches(sketches: [Sketch]) -> List<System> {
  List.filled_by(min(sketches.size, 5), id => {
    sketch = sketches[id]
    needs = sketch.needs.filter(need => need < id).map(need => Int(need))
    system = sample(id, sketch.strokes, needs, sketch.startup, "Team {sketch.team}")
    System {
      ..system,
      details: Details {
        ..system.details,
        small: sketch.small,
        full: sketch.full,
        support_payer: sketch.payer,
      },
    }
  })
}

pub fn plan_of(systems: [System]) -> Plan {
  var plan = Plan()
  ids = Map.of(
    systems,
    system => (system.id, plan.add(system.details) else panic("a name is repeated")),
  )
  for system in systems {
    plan.set_week(ids[system.id], system.week)
    for need in system.needs { _ = plan.add_need(ids[system.id], ids[need]) }
  }

  plan
}

// A larger plan, whose needs run both up and down its list. It has few hours and startup times, so
// that many steps fall in the same minute, or either side of midnight.
pub fn department(seed: u32, size: Size) -> Plan {
  var dice = random.new(seed), systems = List<System>()
  hours: List<Hour> = [0, 1, 9, 10, 17, 23]
  startups: List<StartupMinutes> = [0, 0, 0, 15, 60, 240]
  for id in 0..size {
    var system = sample(id, startup: startups[dice.below(6)], team: "Team {dice.below(3)}")
    system.details.small = Machines {
      count: 1 + dice.below(3),
      size: MachineSize.all[dice.below(4)],
    }

    system.details.full = Machines {
      count: 4 + dice.below(9),
      size: MachineSize.all[dice.below(4)],
    }

    for _ in 0..dice.below(4) {
      days = (Day(dice.below(7)), Day(dice.below(7)))
      area = Area.of(days, (hours[dice.below(6)], hours[dice.below(6)]))
      system.week = painted(system.week, area, Level.all[dice.below(3)])
    }

    for _ in 0..min(id, dice.below(4)) { system.needs.push(dice.below(id)) }
    systems.push(system)
  }

  dice.shuffle(edit systems)
  plan_of(systems)
}

// The same plan, in which just the systems that `picks` recharge.
pub fn recharging(take plan: Plan, picks: fn(System) -> Bool) -> Plan {
  for system in copy plan.systems {
    support_payer = if picks(system) { Payer.causes } else { :own_team }
    expect plan.set_details(system.id, Details { ..system.details, support_payer })
  }

  plan
}

// It has one 2-core machine at both sizes, and is painted full on Monday from one hour up to
// another.
pub fn plain(id: Int, name: Str, team: Str, hours: (Hour, Int)?, needs: [Int] = []) -> System {
  var system = sample(id, needs: needs, team: team)
  system.details.name = name
  system.details.full = system.details.small
  if hours is some((from, to)) {
    system.week = painted(system.week, Area.of((0, 0), (from, Hour(to - 1))), :full)
  }

  system
}

// Database recharges, and Portal and Batch need it.
pub fn database_and_users(portal: (Hour, Int)?, batch: (Hour, Int)?) -> List<System> {
  var database = plain(1, "Database", "Platform", none)
  database.details.support_payer = :causes
  [database, plain(2, "Portal", "Benefits", portal, [1]), plain(3, "Batch", "Revenue", batch, [1])]
}

// Both 2-core prices are $1.
pub fn at_a_dollar(systems: [System]) -> Plan {
  var plan = plan_of(systems)
  plan.set_price(:two_core, Price { on_demand: 1, reserved: 1 })
  plan
}
