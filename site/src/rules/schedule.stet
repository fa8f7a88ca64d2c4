// Turns painted weeks into a schedule, by adding supporting hours and startup time.
import ./slots { later, slots_in_week }
import ./system { System }
import ./week { Level }

// A level for each slot of the week.
pub type Track = List<Level> where it.size == slots_in_week

// `ready` is the level at which a system has to be up and serving. `running` is the level at which
// its machines are on and billed, which rises earlier by its startup time.
pub data Timeline { ready: Track, running: Track }

// Returns a timeline for each system, in the same order.
pub fn schedule(systems: [System]) -> List<Timeline> {
  claim result.size == systems.size
  claim meets_every_need(systems, result)
  claim every at, system in systems { serves_painted_hours(system, result[at]) }
  claim every at, system in systems { finishes_each_start(system, result[at]) }

  // Nothing is on, or any bigger, without a reason.
  claim every at, system in systems {
    is_ready_only_when_wanted(system, result[at], systems, result)
      and starts_no_sooner_than_it_must(system, result[at])
  }

  // Each round carries the hours one step further down the chains of needs.
  var timelines = systems.map(system => timeline_for(system, List.filled(slots_in_week, false)))
  loop {
    invariant timelines.size == systems.size

    next = systems.map(system => timeline_for(system, needed_slots(system.id, systems, timelines)))
    if next == timelines { return timelines }
    timelines = next
  }
}

// Whenever a system is on, even just starting, all that it needs is on and has finished starting.
pub spec fn meets_every_need(systems: [System], timelines: [Timeline]) -> Bool {
  every user, user_system in systems {
    every needed, needed_system in systems {
      every slot in 0..slots_in_week {
        if user_system.needs.has(needed_system.id) and timelines[user].running[slot] != :off {
          has_started(needed_system, timelines[needed].running, slot, :small)
        }
      }
    }
  }
}

// Every painted hour is served at its size, from its first minute.
pub spec fn serves_painted_hours(system: System, own: Timeline) -> Bool {
  every slot in 0..slots_in_week {
    has_started(system, own.running, slot, system.week[slot / 4])
  }
}

// Once a system starts or grows, it stays so until its startup time is over.
pub spec fn finishes_each_start(system: System, own: Timeline) -> Bool {
  every slot in 0..slots_in_week { finishes_a_start_at(system, own.running, slot) }
}

spec fn finishes_a_start_at(system: System, running: Track, slot: Int) -> Bool {
  require 0 <= slot < slots_in_week

  ready_by = (slot + system.details.startup_minutes / 15) % slots_in_week
  running[(slot + slots_in_week - 1) % slots_in_week].covers(running[slot])
    or has_started(system, running, ready_by, running[slot])
}

// Whether the system is on at `level` or above, and has been for the whole of its startup time.
pub spec fn has_started(system: System, running: [Level], slot: Int, level: Level) -> Bool {
  every ago in 0..=system.details.startup_minutes / 15 {
    running[(slot + slots_in_week - ago) % slots_in_week].covers(level)
  }
}

spec fn is_needed(id: Int, slot: Int, systems: [System], timelines: [Timeline]) -> Bool {
  any user in 0..systems.size {
    systems[user].needs.has(id) and timelines[user].running[slot] != :off
  }
}

// A system is ready just as it's painted, or else at small size for another that's on.
spec fn is_ready_only_when_wanted(
  system: System,
  own: Timeline,
  systems: [System],
  all: [Timeline],
) -> Bool {
  every slot in 0..slots_in_week {
    painted = system.week[slot / 4]
    is_support = painted == :off and is_needed(system.id, slot, systems, all)
    own.ready[slot] == if is_support { Level.small } else { painted }
  }
}

// A system runs only at a level that it has to be ready at within its startup time.
spec fn starts_no_sooner_than_it_must(system: System, own: Timeline) -> Bool {
  every slot in 0..slots_in_week {
    comes_within(own.ready, slot, system.details.startup_minutes / 15, own.running[slot])
  }
}

spec fn comes_within(track: [Level], slot: Int, lead: Int, level: Level) -> Bool {
  any ahead in 0..=lead { track[(slot + ahead) % slots_in_week] == level }
}

// Says for each slot whether some system that needs this one is on.
fn needed_slots(id: Int, systems: [System], timelines: [Timeline]) -> List<Bool> {
  require timelines.size == systems.size
  claim result.size == slots_in_week
  claim every slot in 0..slots_in_week { result[slot] == is_needed(id, slot, systems, timelines) }

  var needed = List.filled(slots_in_week, false)
  for user, system in systems {
    if not system.needs.has(id) { continue }
    running = timelines[user].running
    needed = List.filled_by(slots_in_week, slot => needed[slot] or running[slot] != :off)
  }

  needed
}

fn timeline_for(system: System, needed: [Bool]) -> Timeline {
  claim every slot in 0..slots_in_week {
    has_started(system, result.running, slot, result.ready[slot])
  }

  claim starts_no_sooner_than_it_must(system, result)
  claim finishes_each_start(system, result)

  ready: Track = List.filled_by(slots_in_week, slot => {
    painted = system.painted_at(slot)
    if painted == :off and needed[slot] { Level.small } else { painted }
  })

  lead = system.startup_slots()
  running = List.filled_by(slots_in_week, slot => highest_ahead(ready, slot, lead))
  Timeline { ready, running }
}

// Returns the highest level in this slot and the `lead` that follow it.
fn highest_ahead(track: Track, slot: Int, lead: Int) -> Level {
  require 0 <= slot < slots_in_week and 0 <= lead < slots_in_week
  claim every other in 0..slots_in_week {
    if slot <= other <= slot + lead or other + slots_in_week <= slot + lead {
      result.covers(track[other])
    }
  }

  claim comes_within(track, slot, lead, result)

  var highest = track[slot]
  for ahead in 1..=lead {
    level = track[later(slot, ahead)]
    if level.covers(highest) { highest = level }
  }

  highest
}
