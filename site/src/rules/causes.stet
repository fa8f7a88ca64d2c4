// Which systems keep another's small machines on. The rule asks what the schedule would be with
// just two systems painted. That's too slow to work out for every pair during a stroke, so this
// adds up startup times along the chains of needs, which gives the same answer.
import ./needs { all_needs, are_all_needs }
import ./schedule { Marks, Timeline, has_been_on, timeline_alone }
import ./slots { slots_in_week }
import ./split { are_positions }
import ./system { System }

// For each slot, how many pass before a marked one comes.
type Waits = List<Int> where it.size == slots_in_week

// For each slot, the positions of the systems that cause it. It has none unless it's supporting
// time.
pub type Causes = List<List<Size>> where it.size == slots_in_week

// Marks the slots in which the small machines are on, and would be off if nothing needed them.
pub fn supporting_time(system: System, timeline: Timeline) -> Marks {
  alone = timeline_alone(system)
  List.filled_by(slots_in_week, slot => {
    timeline.running[slot].has(:small, system.details)
      and not alone.running[slot].has(:small, system.details)
  })
}

// What's worked out once for a plan, and then serves for each system that recharges. `order` has
// each position after those of all that it needs.
pub type Tracer {
  pub readonly systems: List<System>,
  needs: List<Set<Int>>,
  until_painted: List<Waits>,
  order: List<Size>,
}
  claim @systems.all_distinct(system => system.id) and @needs.size == @systems.size
  claim every at, system in @systems { are_all_needs(@systems, system.id, @needs[at]) }

pub fn Tracer.new(take systems: List<System>) -> Tracer {
  proved require systems.all_distinct(system => system.id)
  claim result.systems == systems

  needs = systems.map(system => all_needs(systems, system.id))
  until_painted = systems.map(system => {
    waits_for(List.filled_by(slots_in_week, slot => system.painted_at(slot) != :off))
  })

  order = List.filled_by(systems.size, at => Size(at)).sorted_by(at => needs[at].size)
  Tracer { systems, needs, until_painted, order }
}

// The system at `user` is painted, and needs the one at `at`, directly or through others.
pub spec fn can_cause(systems: [System], user: Int, at: Int) -> Bool {
  0 <= user < systems.size
    and 0 <= at < systems.size
    and systems[user].week.any(level => level != :off)
    and any below: Set<Int> {
      are_all_needs(systems, systems[user].id, below) and below.has(systems[at].id)
    }
}

// `timeline` is that of the system at position `at`.
pub fn Tracer.causes(self, at: Size, timeline: Timeline) -> Causes {
  claim every users in result {
    are_positions(users, @systems.size) and every user in users { can_cause(@systems, user, at) }
  }

  system = @systems[at]
  var causes: Causes = List.filled(slots_in_week, List<Size>())
  if not @needs.any(needs => needs.has(system.id)) { return causes }

  startup = system.startup_slots()
  supporting = supporting_time(system, timeline)
  full: Marks = timeline.running.map(on => on.has(:full, system.details))
  is_full_ready: Marks = List.filled_by(slots_in_week, slot => has_been_on(full, slot, startup))
  leads = @leads_on(system.id)
  for user, other in @systems {
    invariant every users in causes {
      are_positions(users, user) and every each in users { can_cause(@systems, each, at) }
    }

    if not @needs[user].has(system.id) or not other.is_painted() { continue }
    lead = leads[other.id]
    until_painted = @until_painted[user]

    // It goes backward from early next week, since Sunday's last slots may be a start for Monday.
    var until_wanted = startup
    prove can_cause(@systems, user, at)
    for time in reverse 0..slots_in_week + startup {
      invariant every index, users in causes {
        are_positions(users, if index >= time { user + 1 } else { user })
          and every each in users { can_cause(@systems, each, at) }
      }

      slot = time % slots_in_week

      // Full machines that have started serve a need, without the small ones.
      is_wanted = until_painted[slot] <= lead and not is_full_ready[slot]
      until_wanted = if is_wanted { 0 } else { until_wanted + 1 }
      if time == slot and supporting[slot] and until_wanted <= startup { causes[slot].push(user) }
    }
  }

  causes
}

// For each system that relies on this one, by id: how many slots before its painted hours it needs
// this one ready. That's the startup time of the slowest chain between them, its own included.
fn Tracer.leads_on(self, id: Int) -> Map<Int, Int> {
  var leads = Map<Int, Int>()
  leads[id] = 0
  for at in @order {
    user = @systems[at]
    slowest = user.needs.filter_map(need => leads.get(need)).max() else continue
    leads[user.id] = slowest + user.startup_slots()
  }

  leads
}

// The week repeats, so the next mark may be in the next one. With no marks, each wait is over a
// week.
fn waits_for(marks: Marks) -> Waits {
  var waits: Waits = List.filled(slots_in_week, 0)
  var wait: Int = marks.find(true) else slots_in_week
  for slot in reverse 0..slots_in_week {
    wait = if marks[slot] { 0 } else { wait + 1 }
    waits[slot] = wait
  }

  waits
}
