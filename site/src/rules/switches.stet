// Each change of machines in the schedule, in the order in which to make them.
import ./budget { Budget }
import ./lineup { Lineup }
import ./needs { all_needs, a_user_has_more_needs }
import ./plan { Plan }
import ./schedule { Track }
import ./slots { slots_in_day, slots_in_week }
import ./system { System }
import ./week { Day }

const all_days: List<Day> = [0, 1, 2, 3, 4, 5, 6]

// A slot of the day.
pub type Time = Int where 0 <= it < slots_in_day

// The system at position `at` changes its machines at `time`, on each of `days`.
pub data Switch { at: Size, time: Time, from: Lineup, to: Lineup, days: List<Day> }

// A time of -1 is the last slot of the day before.
pub fn lineup_at(running: Track, day: Day, time: Int) -> Lineup {
  require -1 <= time < slots_in_day
  claim result == if day == 0 and time == -1 { running[671] } else { running[day * 96 + time] }

  running[(day * slots_in_day + time + slots_in_week) % slots_in_week]
}

pub fn switches(budget: Budget) -> List<Switch> {
  claim are_switches_of(budget, result)

  depths = depths_of(budget.plan)
  var found = unsorted(budget)
  found.sort_by(
    switch => (switch.time, if switch.to == :off { -depths[switch.at] } else { depths[switch.at] })
  )
  found
}

// The list has just the schedule's changes, each of them once, and in order.
pub spec fn are_switches_of(budget: Budget, list: [Switch]) -> Bool {
  (every switch in list { is_scheduled(budget, switch) })
    and (every at, timeline in budget.timelines { has_every_change(list, at, timeline.running) })
    and has_no_repeat(list)
    and is_in_order(budget.plan.systems, list)
}

spec fn is_scheduled(budget: Budget, switch: Switch) -> Bool {
  switch.at < budget.timelines.size and is_change_in(budget.timelines[switch.at].running, switch)
}

spec fn is_change_in(running: Track, switch: Switch) -> Bool {
  switch.from != switch.to
    and switch.days.size > 0
    and (every at in 1..switch.days.size { switch.days[at - 1] < switch.days[at] })
    and every day: Day {
      switch.days.has(day)
        == (lineup_at(running, day, switch.time - 1) == switch.from
          and lineup_at(running, day, switch.time) == switch.to)
    }
}

pub spec fn Switch.is_for(self, at: Int, day: Day, time: Int) -> Bool {
  @at == at and @time == time and @days.has(day)
}

spec fn has_every_change(list: [Switch], at: Int, running: Track) -> Bool {
  every time: Time { has_changes_at(list, at, running, time) }
}

spec fn has_changes_at(list: [Switch], at: Int, running: Track, time: Time) -> Bool {
  every day: Day {
    lineup_at(running, day, time - 1) == lineup_at(running, day, time)
      or any switch in list { switch.is_for(at, day, time) }
  }
}

spec fn has_no_repeat(list: [Switch]) -> Bool {
  list.all_distinct(switch => (switch.at, switch.time, switch.from, switch.to))
}

spec fn is_in_order(systems: [System], list: [Switch]) -> Bool {
  every later in 0..list.size {
    every earlier in 0..later { may_come_before(systems, list[earlier], list[later]) }
  }
}

// Within one minute, a system starts after all that it needs, and stops before them.
spec fn may_come_before(systems: [System], first: Switch, second: Switch) -> Bool {
  if first.time != second.time { return first.time < second.time }
  if first.to == :off {
    second.to != :off or not systems[second.at].needs.has(systems[first.at].id)
  } else {
    second.to != :off and not systems[first.at].needs.has(systems[second.at].id)
  }
}

fn depths_of(plan: Plan) -> List<Size> {
  claim result.size == plan.systems.size and every depth in result { depth > 0 }
  claim every user, system in plan.systems {
    every needed, other in plan.systems {
      if system.needs.has(other.id) { result[user] > result[needed] }
    }
  }

  below = plan.systems.map(system => all_needs(plan.systems, system.id))
  prove every user, system in plan.systems {
    every needed, other in plan.systems {
      if system.needs.has(other.id) { below[user].size > below[needed].size }
    }
  } by {
    a_user_has_more_needs(plan.systems, system.id, below[user], other.id, below[needed])
  }

  below.map(ids => ids.size + 1)
}

fn unsorted(budget: Budget) -> List<Switch> {
  claim every switch in result { is_scheduled(budget, switch) }
  claim every at, timeline in budget.timelines { has_every_change(result, at, timeline.running) }
  claim has_no_repeat(result)

  var found = List<Switch>()
  for at, timeline in budget.timelines {
    invariant every switch in found { switch.at < at and is_scheduled(budget, switch) }
    invariant every done in 0..at {
      has_every_change(found, done, budget.timelines[done].running)
    }

    found.append(switches_of(at, timeline.running))
  }

  found
}

fn switches_of(at: Size, running: Track) -> List<Switch> {
  claim every switch in result { switch.at == at and is_change_in(running, switch) }
  claim has_every_change(result, at, running) and has_no_repeat(result)

  var found = List<Switch>()
  for time in 0..slots_in_day {
    invariant every switch in found {
      switch.at == at and switch.time < time and is_change_in(running, switch)
    }

    invariant every done in 0..time { has_changes_at(found, at, running, done) }

    found.append(switches_at(at, running, time))
  }

  found
}

fn switches_at(at: Size, running: Track, time: Time) -> List<Switch> {
  claim every switch in result {
    switch.at == at and switch.time == time and is_change_in(running, switch)
  }

  claim has_changes_at(result, at, running, time) and has_no_repeat(result)

  var found = List<Switch>()
  for day in 0..7 {
    invariant every switch in found {
      switch.at == at and switch.time == time and is_change_in(running, switch)
    }

    invariant every done in 0..day {
      lineup_at(running, done, time - 1) == lineup_at(running, done, time)
        or any switch in found { switch.is_for(at, done, time) }
    }

    (from, to) = (lineup_at(running, day, time - 1), lineup_at(running, day, time))
    if from == to or found.any(switch => switch.days.has(day)) { continue }
    found.push(switch_for(at, running, time, day))
  }

  found
}

// Returns the switch that's made on `day`, with all the days on which it's the same.
fn switch_for(at: Size, running: Track, time: Time, day: Day) -> Switch {
  proved require lineup_at(running, day, time - 1) != lineup_at(running, day, time)
  claim result.is_for(at, day, time) and is_change_in(running, result)

  (from, to) = (lineup_at(running, day, time - 1), lineup_at(running, day, time))
  days = all_days.filter(
    each => lineup_at(running, each, time - 1) == from and lineup_at(running, each, time) == to
  )
  Switch { at, time, from, to, days }
}
