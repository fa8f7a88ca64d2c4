// Systems and plans for the tests of the rules and of the page.
import random
import ./plan { Plan }
import ./reserve { Held, Price }
import ./system { Details, MachineCount, MachineSize, Machines, Payer, StartupMinutes, System }
import ./week { Area, Day, Hour, Level, all_week, painted }

pub const every_hour = Area.of((0, 6), (0, 23))

// It has one 2-core machine when it's small, and two 4-core ones when it's full.
pub fn sample(
  id: Int,
  strokes: [(Area, Level)] = [],
  needs: [Int] = [],
  startup: StartupMinutes = 0,
  team: Str = "Tax",
) -> System {
  var week = all_week(:off)
  for (area, level) in strokes { week = painted(week, area, level) }
  details = Details {
    name: "System {id}",
    team,
    small: Machines { count: 1, size: :two_core },
    full: Machines { count: 2, size: :four_core },
    startup_minutes: startup,
  }

  System { id, details, needs, week }
}

pub type Few = Int where 0 <= it < 5

// What's generated for a system. There are few ids and teams, so that they often coincide.
pub data Sketch {
  strokes: List<(Area, Level)>,
  needs: List<Few>,
  startup: StartupMinutes,
  team: Few,
  small: Machines,
  full: Machines,
  payer: Payer,
}

// Each system needs only earlier ones, so there are no circles.
pub fn from_sketches(sketches: [Sketch]) -> List<System> {
  List.filled_by(min(sketches.size, 5), id => {
    sketch = sketches[id]
    needs = sketch.needs.filter(need => need < id).map(need => Int(need))
    system = sample(id, sketch.strokes, needs, sketch.startup, "Team {sketch.team}")
    System {
      ..system,
      details: Details {
        ..system.details,
        small: sketch.small,
        full: sketch.full,
        support_payer: sketch.payer,
      },
    }
  })
}

pub fn plan_of(systems: [System]) -> Plan {
  var plan = Plan()
  ids = Map.of(
    systems,
    system => (system.id, plan.add(system.details) else panic("a name is repeated")),
  )
  for system in systems {
    plan.set_week(ids[system.id], system.week)
    for need in system.needs { _ = plan.add_need(ids[system.id], ids[need]) }
  }

  plan
}

// A larger plan, whose needs run both up and down its list. It has few hours and startup times, so
// that many steps fall in the same minute, or either side of midnight.
pub fn department(seed: u32, size: Size) -> Plan {
  var dice = random.new(seed), systems = List<System>()
  hours: List<Hour> = [0, 1, 9, 10, 17, 23]
  startups: List<StartupMinutes> = [0, 0, 0, 15, 60, 240]
  for id in 0..size {
    var system = sample(id, startup: startups[dice.below(6)], team: "Team {dice.below(3)}")
    system.details.small = Machines {
      count: 1 + dice.below(3),
      size: MachineSize.all[dice.below(4)],
    }

    system.details.full = Machines {
      count: 4 + dice.below(9),
      size: MachineSize.all[dice.below(4)],
    }

    for _ in 0..dice.below(4) {
      days = (Day(dice.below(7)), Day(dice.below(7)))
      area = Area.of(days, (hours[dice.below(6)], hours[dice.below(6)]))
      system.week = painted(system.week, area, Level.all[dice.below(3)])
    }

    for _ in 0..min(id, dice.below(4)) { system.needs.push(dice.below(id)) }
    systems.push(system)
  }

  dice.shuffle(edit systems)
  plan_of(systems)
}

// The same plan, in which just the systems that `picks` recharge.
pub fn recharging(take plan: Plan, picks: fn(System) -> Bool) -> Plan {
  for system in copy plan.systems {
    support_payer = if picks(system) { Payer.causes } else { :own_team }
    expect plan.save_form(system, Details { ..system.details, support_payer }) == :saved
  }

  plan
}

// It has the same machines at both sizes, and is painted full for these hours.
pub fn plain(
  id: Int,
  name: Str,
  team: Str,
  hours: Area?,
  needs: [Int] = [],
  machines: Machines = Machines { count: 1, size: :two_core },
) -> System {
  var system = sample(id, needs: needs, team: team)
  system.details = Details { ..system.details, name, small: machines, full: machines }
  if hours is some(area) { system.week = painted(system.week, area, :full) }
  system
}

// From one hour up to another.
pub fn on_monday(hours: (Hour, Int)) -> Area { Area.of((0, 0), (hours.0, Hour(hours.1 - 1))) }

// Database recharges, and Portal and Batch need it. They run on Monday, for these hours.
pub fn database_and_users(portal: (Hour, Int)?, batch: (Hour, Int)?) -> List<System> {
  var database = plain(1, "Database", "Platform", none)
  database.details.support_payer = :causes
  [
    database,
    plain(2, "Portal", "Benefits", portal.map(on_monday), [1]),
    plain(3, "Batch", "Revenue", batch.map(on_monday), [1]),
  ]
}

// Both 2-core prices are $1.
pub fn at_a_dollar(systems: [System]) -> Plan {
  var plan = plan_of(systems)
  plan.set_price(:two_core, Price { on_demand: 1, reserved: 1 })
  plan
}

// System 1 is at full size from 09:00 to 19:00 on Monday, and takes 30 minutes to start. It needs
// System 2, which takes 15 and isn't painted. System 3 is small all week.
pub fn small_plan() -> Plan {
  plan_of([
    sample(1, [(Area.of((0, 0), (9, 18)), :full)], needs: [2], startup: 30),
    sample(2, startup: 15, team: "Platform"),
    sample(3, [(every_hour, :small)]),
  ])
}

// Its only system has 100 2-core machines when it's full. Its small size is never on.
pub fn batch_plan(hours: Area) -> Plan {
  var batch = plain(1, "Batch", "Tax", hours, machines: Machines { count: 100, size: :two_core })
  batch.details.small = four_cores(1)
  plan_of([batch])
}

pub fn four_cores(count: MachineCount) -> Machines { Machines { count, size: :four_core } }

// A 4-core costs $1 on demand and $0.50 reserved, and this many are held.
pub fn at_half_price(systems: [System], held: Held) -> Plan {
  var plan = plan_of(systems)
  plan.set_price(:four_core, Price { on_demand: 1, reserved: 0.50 })
  plan.set_held(:four_core, held)
  plan
}

// On weekdays, Batch has four 4-core machines on all day, and Portal has two on for 12 hours.
pub fn batch_and_portal(held: Held) -> Plan {
  batch = plain(1, "Batch", "Revenue", Area.of((0, 4), (0, 23)), machines: four_cores(4))
  portal = plain(2, "Portal", "Benefits", Area.of((0, 4), (8, 19)), machines: four_cores(2))
  at_half_price([batch, portal], held)
}

// Each system has one 2-core machine on all week. They're called A, B and C.
pub fn with_teams(teams: [Str]) -> Plan {
  plan_of(List.filled_by(teams.size, at => {
    var system = sample(at, [(every_hour, :small)], team: teams[at])
    system.details.name = ["A", "B", "C"][at]
    system
  }))
}
