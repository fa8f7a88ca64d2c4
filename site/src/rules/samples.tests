// Systems for the tests of the rules.
import ./plan { Plan }
import ./system { Details, Machines, StartupMinutes, System }
import ./week { Area, Level, all_week, painted }

// It has one 2-core machine when it's small, and two 4-core ones when it's full.
pub fn sample(
  id: Int,
  strokes: [(Area, Level)] = [],
  needs: [Int] = [],
  startup: StartupMinutes = 0,
  team: Str = "Tax",
) -> System {
  var week = all_week(:off)
  for (area, level) in strokes { week = painted(week, area, level) }
  details = Details {
    name: "System {id}",
    team,
    small: Machines { count: 1, size: :two_core },
    full: Machines { count: 2, size: :four_core },
    startup_minutes: startup,
  }

  System { id, details, needs, week }
}

pub type Few = Int where 0 <= it < 5

// What's generated for a system. There are few ids and teams, so that they often coincide.
pub data Sketch {
  strokes: List<(Area, Level)>,
  needs: List<Few>,
  startup: StartupMinutes,
  team: Few,
  small: Machines,
  full: Machines,
}

// Each system needs only earlier ones, so there are no circles.
pub fn from_sketches(sketches: [Sketch]) -> List<System> {
  List.filled_by(min(sketches.size, 5), id => {
    sketch = sketches[id]
    needs = sketch.needs.filter(need => need < id).map(need => Int(need))
    system = sample(id, sketch.strokes, needs, sketch.startup, "Team {sketch.team}")
    System {
      ..system,
      details: Details { ..system.details, small: sketch.small, full: sketch.full },
    }
  })
}

pub fn plan_of(systems: [System]) -> Plan {
  var plan = Plan()
  ids = Map.of(
    systems,
    system => (system.id, plan.add(system.details) else panic("a name is repeated")),
  )
  for system in systems {
    plan.set_week(ids[system.id], system.week)
    for need in system.needs { _ = plan.add_need(ids[system.id], ids[need]) }
  }

  plan
}
