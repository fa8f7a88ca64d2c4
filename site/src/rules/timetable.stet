// When to start, resize and stop each system.
import fields
import ./budget { Budget }
import ./needs { all_needs }
import ./schedule { Track }
import ./slots { later, slots_in_day, slots_in_week, time_of_day }
import ./system { System }
import ./week { Day, Level, short_day_name }

// One thing to do, at the same time on each of `days`. Stopping has no `machines`, and `ready_by`
// is only for starting and growing.
pub data Step {
  id: Text,
  time: Text,
  days: List<Day>,
  system: Text,
  action: Text,
  level: Level,
  machines: Text,
  ready_by: Text,
}

pub Step is fields.Fields

// Returns the steps by time of day. Those at the same time are in an order that's safe to follow: a
// system starts after all that it needs, and stops before them.
pub fn timetable(budget: Budget) -> List<Step> {
  var ranked = List<(Int, Step)>()
  for at, system in budget.plan.systems {
    // A system always needs more others in all than any one of those does.
    depth = all_needs(budget.plan.systems, system.id).size + 1
    for step in steps_of(system, budget.timelines[at].running) {
      ranked.push((if step.level == :off { -depth } else { depth }, step))
    }
  }

  ranked.sort_by(((rank, step)) => (step.time[..], rank))
  ranked.map(((_, step)) => step)
}

data Switch { slot_of_day: Int, from: Level, to: Level }

fn steps_of(system: System, running: Track) -> List<Step> {
  var switches = Map<Switch, List<Day>>()
  for slot, to in running {
    from = running[later(slot, slots_in_week - 1)]
    if from == to { continue }
    switch = Switch { slot_of_day: slot % slots_in_day, from, to }
    switches.get_or_insert(switch, []).push(slot / slots_in_day)
  }

  switches.map((switch, days) => step_for(system, switch, days))
}

fn step_for(system: System, switch: Switch, days: [Day]) -> Step {
  ready = later(switch.slot_of_day, system.startup_slots())
  Step {
    id: "{system.id} {days[0]} {switch.slot_of_day}",
    time: time_of_day(switch.slot_of_day),
    days,
    system: system.details.name,
    action: action_for(switch.from, switch.to),
    level: switch.to,
    machines: system.details.machines_at(switch.to)?.label() else "",
    ready_by: if switch.to.covers(switch.from) { time_of_day(ready) } else { "" },
  }
}

table action_for(from: Level, to: Level) -> Str {
  _    | :off   => "Switch off"
  :off | :small => "Start small"
  :off | :full  => "Start full"
  _    | :small => "Shrink to small"
  _    | :full  => "Grow to full"
}

// Returns the names of the systems that stay at this level all week, and so have no steps.
pub fn never_switched(budget: Budget, level: Level) -> List<Text> {
  names_where(budget, running => running.all(each => each == level))
}

// Returns the names of the systems that are still on from the day before.
pub fn on_before(budget: Budget, day: Day) -> List<Text> {
  slot = later(day * slots_in_day, slots_in_week - 1)
  names_where(budget, running => running[slot] != :off)
}

fn names_where(budget: Budget, is_wanted: fn(Track) -> Bool) -> List<Text> {
  var names = List<Text>()
  for at, system in budget.plan.systems {
    if is_wanted(budget.timelines[at].running) { names.push(system.details.name) }
  }

  names
}

pub fn describe_days(days: [Day]) -> Text {
  if days.size == 7 { return "Every day" }
  if days.size > 2 and days[days.size - 1] - days[0] == days.size - 1 {
    return "{short_day_name(days[0])}–{short_day_name(days[days.size - 1])}"
  }

  days.map(short_day_name).join(", ")
}
