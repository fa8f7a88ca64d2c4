// Turns painted weeks into a schedule, by adding supporting hours and startup time.
import ./lineup { Lineup, full_includes_small }
import ./slots { later, slots_in_week }
import ./system { System }
import ./week { Level }

// Which machines are on in each slot of the week.
pub type Track = List<Lineup> where it.size == slots_in_week

pub type Levels = List<Level> where it.size == slots_in_week
pub type Marks = List<Bool> where it.size == slots_in_week

// `ready` is the level at which a system has to be up and serving. `running` has the machines that
// are on and billed, which come on earlier by its startup time.
pub data Timeline { ready: Levels, running: Track }

// Returns a timeline for each system, in the same order.
pub fn schedule(systems: [System]) -> List<Timeline> {
  claim result.size == systems.size
  claim meets_every_need(systems, result)
  claim every at, system in systems { serves_painted_hours(system, result[at]) }
  claim every at, system in systems { finishes_each_start(system, result[at]) }

  // Nothing is on, or any bigger, without a reason.
  claim every at, system in systems {
    is_ready_only_when_wanted(system, result[at], systems, result)
      and starts_no_sooner_than_it_must(system, result[at])
  }

  // Each round carries the hours one step further down the chains of needs.
  var needed = systems.map(_ => List.filled(slots_in_week, false))
  var timelines = List.filled_by(systems.size, at => timeline_for(systems[at], needed[at]))
  loop {
    invariant timelines.size == systems.size and needed.size == systems.size
    invariant every at, system in systems { is_timeline_for(system, needed[at], timelines[at]) }

    next = systems.map(system => needed_slots(system.id, systems, timelines))
    if next == needed { return timelines }
    for at, system in systems {
      if next[at] != needed[at] { timelines[at] = timeline_for(system, next[at]) }
    }

    needed = next
  }
}

// Whenever a system is on, even just starting, all that it needs is on and has finished starting.
pub spec fn meets_every_need(systems: [System], timelines: [Timeline]) -> Bool {
  every user, user_system in systems {
    every needed, needed_system in systems {
      every slot in 0..slots_in_week {
        if user_system.needs.has(needed_system.id) and timelines[user].running[slot] != :off {
          can_serve(needed_system, timelines[needed].running, slot, :small)
        }
      }
    }
  }
}

// Every painted hour is served at its size, from its first minute.
pub spec fn serves_painted_hours(system: System, own: Timeline) -> Bool {
  every slot in 0..slots_in_week { can_serve(system, own.running, slot, system.week[slot / 4]) }
}

// Once machines are started, they stay on until their startup time is over.
pub spec fn finishes_each_start(system: System, own: Timeline) -> Bool {
  every slot in 0..slots_in_week { finishes_a_start_at(system, own.running, slot) }
}

spec fn finishes_a_start_at(system: System, running: Track, slot: Int) -> Bool {
  require 0 <= slot < slots_in_week

  ready_by = (slot + system.details.startup_minutes / 15) % slots_in_week
  before = running[(slot + slots_in_week - 1) % slots_in_week]
  every level: Level {
    if running[slot].has(level, system.details) and not before.has(level, system.details) {
      has_started(system, running, ready_by, level)
    }
  }
}

spec fn can_serve(system: System, running: [Lineup], slot: Int, level: Level) -> Bool {
  has_started(system, running, slot, level) or has_started(system, running, slot, :full)
}

// Whether the machines for `level` are on, and have been for the whole of the startup time.
pub spec fn has_started(system: System, running: [Lineup], slot: Int, level: Level) -> Bool {
  every ago in 0..=system.details.startup_minutes / 15 {
    running[(slot + slots_in_week - ago) % slots_in_week].has(level, system.details)
  }
}

spec fn is_needed(id: Int, slot: Int, systems: [System], timelines: [Timeline]) -> Bool {
  any user in 0..systems.size {
    systems[user].needs.has(id) and timelines[user].running[slot] != :off
  }
}

// A system is ready just as it's painted, or else at small size for another that's on.
spec fn is_ready_only_when_wanted(
  system: System,
  own: Timeline,
  systems: [System],
  all: [Timeline],
) -> Bool {
  every slot in 0..slots_in_week {
    painted = system.week[slot / 4]
    is_support = painted == :off and is_needed(system.id, slot, systems, all)
    own.ready[slot] == if is_support { Level.small } else { painted }
  }
}

// Machines are only on for a level that's due within the startup time, and none is counted twice.
spec fn starts_no_sooner_than_it_must(system: System, own: Timeline) -> Bool {
  lead = system.details.startup_minutes / 15
  every slot, on in own.running {
    (on is :off | :full or any ahead in 0..=lead {
      needs_small_machines(system, own, (slot + ahead) % slots_in_week)
    })
      and (on is :off | :small or comes_within(own.ready, slot, lead, :full))
      and (on != :both or not full_includes_small(system.details))
  }
}

spec fn needs_small_machines(system: System, own: Timeline, slot: Int) -> Bool {
  own.ready[slot] == :small and not has_started(system, own.running, slot, :full)
}

spec fn comes_within(track: [Level], slot: Int, lead: Int, level: Level) -> Bool {
  any ahead in 0..=lead { track[(slot + ahead) % slots_in_week] == level }
}

// Says for each slot whether some system that needs this one is on.
fn needed_slots(id: Int, systems: [System], timelines: [Timeline]) -> List<Bool> {
  require timelines.size == systems.size
  claim result.size == slots_in_week
  claim every slot in 0..slots_in_week { result[slot] == is_needed(id, slot, systems, timelines) }

  var needed = List.filled(slots_in_week, false)
  for user, system in systems {
    if not system.needs.has(id) { continue }
    running = timelines[user].running
    for slot in 0..slots_in_week {
      if running[slot] != :off { needed[slot] = true }
    }
  }

  needed
}

spec fn is_timeline_for(system: System, needed: [Bool], own: Timeline) -> Bool {
  starts_no_sooner_than_it_must(system, own)
    and finishes_each_start(system, own)
    and every slot in 0..slots_in_week {
      painted = system.week[slot / 4]
      own.ready[slot] == (if painted == :off and needed[slot] { Level.small } else { painted })
        and can_serve(system, own.running, slot, own.ready[slot])
    }
}

// What the system would do if nothing needed it.
pub fn timeline_alone(system: System) -> Timeline {
  timeline_for(system, List.filled(slots_in_week, false))
}

fn timeline_for(system: System, needed: [Bool]) -> Timeline {
  claim is_timeline_for(system, needed, result)

  ready: Levels = List.filled_by(slots_in_week, slot => {
    painted = system.painted_at(slot)
    if painted == :off and needed[slot] { Level.small } else { painted }
  })

  lead = system.startup_slots()
  full = started_early(ready.map(level => level == :full), lead)

  // Full machines that stay on through a short gap can serve it, without the small ones.
  needs_small = List.filled_by(
    slots_in_week,
    slot => ready[slot] == :small and not has_been_on(full, slot, lead),
  )
  small = started_early(needs_small, lead)
  is_one_set = full_includes_small(system.details)
  running = List.filled_by(slots_in_week, slot => lineup_of(small[slot], full[slot], is_one_set))
  Timeline { ready, running }
}

table lineup_of(is_small_on: Bool, is_full_on: Bool, is_one_set: Bool) -> Lineup {
  false | false | _     => :off
  true  | false | _     => :small
  true  | true  | false => :both
  _     | true  | _     => :full
}

// Marks the slots that are wanted, and the `lead` that come before each.
fn started_early(wanted: Marks, lead: Int) -> Marks {
  require 0 <= lead < slots_in_week
  claim every slot in 0..slots_in_week {
    if wanted[slot] {
      every ago in 0..=lead { result[(slot + slots_in_week - ago) % slots_in_week] }
    }
  }

  // A run of marks begins just `lead` before a slot that's wanted.
  claim every slot in 0..slots_in_week {
    if result[slot] and not result[(slot + slots_in_week - 1) % slots_in_week] {
      wanted[(slot + lead) % slots_in_week]
    }
  }

  List.filled_by(slots_in_week, slot => is_due(wanted, slot, lead))
}

fn is_due(wanted: Marks, slot: Int, lead: Int) -> Bool {
  for ahead in 0..=lead {
    if wanted[later(slot, ahead)] { return true }
  }

  false
}

pub fn has_been_on(on: Marks, slot: Int, lead: Int) -> Bool {
  for ago in 0..=lead {
    if not on[later(slot, slots_in_week - ago)] { return false }
  }

  true
}
