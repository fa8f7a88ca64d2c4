// Systems for the tests of the rules.
import random
import ./plan { Plan }
import ./system { Details, MachineSize, Machines, StartupMinutes, System }
import ./week { Area, Day, Hour, Level, all_week, painted }

// It has one 2-core machine when it's small, and two 4-core ones when it's full.
pub fn sample(
  id: Int,
  strokes: [(Area, Level)] = [],
  needs: [Int] = [],
  startup: StartupMinutes = 0,
  team: Str = "Tax",
) -> System {
  var week = all_week(:off)
  for (area, level) in strokes { week = painted(week, area, level) }
  details = Details {
    name: "System {id}",
    team,
    small: Machines { count: 1, size: :two_core },
    full: Machines { count: 2, size: :four_core },
    startup_minutes: startup,
  }

  System { id, details, needs, week }
}

pub type Few = Int where 0 <= it < 5

// What's generated for a system. There are few ids and teams, so that they often coincide.
pub data Sketch {
  strokes: List<(Area, Level)>,
  needs: List<Few>,
  startup: StartupMinutes,
  team: Few,
  small: Machines,
  full: Machines,
}

// Each system needs only earlier ones, so there are no circles.
pub fn from_sketches(sketches: [Sketch]) -> List<System> {
  List.filled_by(min(sketches.size, 5), id => {
    sketch = sketches[id]
    needs = sketch.needs.filter(need => need < id).map(need => Int(need))
    system = sample(id, sketch.strokes, needs, sketch.startup, "Team {sketch.team}")
    System {
      ..system,
      details: Details { ..system.details, small: sketch.small, full: sketch.full },
    }
  })
}

pub fn plan_of(systems: [System]) -> Plan {
  var plan = Plan()
  ids = Map.of(
    systems,
    system => (system.id, plan.add(system.details) else panic("a name is repeated")),
  )
  for system in systems {
    plan.set_week(ids[system.id], system.week)
    for need in system.needs { _ = plan.add_need(ids[system.id], ids[need]) }
  }

  plan
}

// A larger plan, whose needs run both up and down its list. It has few hours and startup times, so
// that many steps fall in the same minute, or either side of midnight.
pub fn department(seed: u32, size: Size) -> Plan {
  var dice = random.new(seed), systems = List<System>()
  hours: List<Hour> = [0, 1, 9, 10, 17, 23]
  startups: List<StartupMinutes> = [0, 0, 0, 15, 60, 240]
  for id in 0..size {
    var system = sample(id, startup: startups[dice.below(6)], team: "Team {dice.below(3)}")
    system.details.small = Machines {
      count: 1 + dice.below(3),
      size: MachineSize.all[dice.below(4)],
    }

    system.details.full = Machines {
      count: 4 + dice.below(9),
      size: MachineSize.all[dice.below(4)],
    }

    for _ in 0..dice.below(4) {
      days = (Day(dice.below(7)), Day(dice.below(7)))
      area = Area.of(days, (hours[dice.below(6)], hours[dice.below(6)]))
      system.week = painted(system.week, area, Level.all[dice.below(3)])
    }

    for _ in 0..min(id, dice.below(4)) { system.needs.push(dice.below(id)) }
    systems.push(system)
  }

  dice.shuffle(edit systems)
  plan_of(systems)
}
