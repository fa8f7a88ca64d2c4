// When to start, resize and stop each system.
import fields
import ./budget { Budget }
import ./lineup { Lineup }
import ./slots { is_clock_time, slots_in_day, time_of_day }
import ./switches { Switch, lineup_at, switches }
import ./system { Details, System }
import ./week { Day, Level, short_day_name }

// One thing to do, at the same time on each of `days`. `machines` has all that the system has on
// afterward, and `ready_by` is only for a step that starts some.
pub data Step {
  id: Text,
  time: Text,
  days: List<Day>,
  system: Text,
  action: Text,
  lineup: Lineup,
  machines: Text,
  ready_by: Text,
}

pub Step is fields.Fields

// Returns a step for each of the schedule's switches, in their order.
pub fn timetable(budget: Budget) -> List<Step> {
  claim result.size == switches(budget).size
  claim every index, switch in switches(budget) {
    result[index].describes(switch, budget.plan.systems[switch.at].details)
  }

  switches(budget).map(switch => step_for(budget.plan.systems[switch.at], switch))
}

// What each column has to say.
spec fn Step.describes(self, switch: Switch, details: Details) -> Bool {
  both = "{details.small.label()} + {details.full.label()}"
  (action, machines) = match (switch.from, switch.to) {
    (_, :off) => ("Switch off", Text(""))
    (:off, :small) => ("Start small", details.small.label())
    (:off, :full) => ("Start full", details.full.label())
    (:off, :both) => ("Start both", both)
    (:small, :both) => ("Start full too", both)
    (_, :both) => ("Start small too", both)
    (:both, :small) => ("Keep only small", details.small.label())
    (:both, :full) => ("Keep only full", details.full.label())
    (_, :small) => ("Shrink to small", details.small.label())
    (_, :full) => ("Grow to full", details.full.label())
  }

  @days == switch.days
    and @system == details.name
    and @lineup == switch.to
    and @action == action
    and @machines == machines
    and is_clock_time(@time, switch.time * 15)
    and if (any level: Level {
      switch.to.has(level, details) and not switch.from.has(level, details)
    }) {
      is_ready_time(@ready_by, switch.time * 15 + details.startup_minutes)
    } else {
      @ready_by == ""
    }
}

// `minutes` count from the midnight that begins the step's day.
spec fn is_ready_time(shown: Str, minutes: Int) -> Bool {
  any clock: Text {
    is_clock_time(clock, minutes)
      and shown == if minutes < 24 * 60 { clock } else { "{clock}, next day" }
  }
}

fn ready_time(slot: Int) -> Text {
  claim if slot >= 0 { is_ready_time(result, slot * 15) }

  clock = time_of_day(slot)
  if slot < slots_in_day { clock } else { "{clock}, next day" }
}

fn step_for(system: System, switch: Switch) -> Step {
  proved require switch.from != switch.to
  claim result.describes(switch, system.details)

  ready = switch.time + system.startup_slots()
  starts_machines = Level.all.any(
    level => switch.to.has(level, system.details) and not switch.from.has(level, system.details)
  )
  Step {
    id: "{system.id} {switch.days[0]} {switch.time}",
    time: time_of_day(switch.time),
    days: switch.days,
    system: system.details.name,
    action: action_for(switch.from, switch.to),
    lineup: switch.to,
    machines: switch.to.machines(system.details),
    ready_by: if starts_machines { ready_time(ready) } else { "" },
  }
}

table action_for(from: Lineup, to: Lineup) -> Str {
  _      | :off   => "Switch off"
  :off   | :small => "Start small"
  :off   | :full  => "Start full"
  :off   | :both  => "Start both"
  :small | :both  => "Start full too"
  _      | :both  => "Start small too"
  :both  | :small => "Keep only small"
  :both  | :full  => "Keep only full"
  _      | :small => "Shrink to small"
  _      | :full  => "Grow to full"
}

// Returns the names of the systems that keep this lineup all week, and so have no steps.
pub fn never_switched(budget: Budget, lineup: Lineup) -> List<Text> {
  claim every name: Text {
    result.has(name) == any at, system in budget.plan.systems {
      system.details.name == name and every on in budget.timelines[at].running { on == lineup }
    }
  }

  var names = List<Text>()
  for at, system in budget.plan.systems {
    if budget.timelines[at].running.all(on => on == lineup) { names.push(system.details.name) }
  }

  names
}

// Lists the name and the machines of each system that's still on from the day before.
pub fn on_before(budget: Budget, day: Day) -> List<(Text, Text)> {
  claim every line: (Text, Text) {
    result.has(line) == any at, system in budget.plan.systems {
      on = lineup_at(budget.timelines[at].running, day, -1)
      on != :off and line == (Text(system.details.name), on.machines(system.details))
    }
  }

  var lines = List<(Text, Text)>()
  for at, system in budget.plan.systems {
    on = lineup_at(budget.timelines[at].running, day, -1)
    if on != :off {
      lines.push((Text(system.details.name), on.machines(system.details)))
    }
  }

  lines
}

pub fn describe_days(days: [Day]) -> Text {
  if days.size == 7 { return "Every day" }
  if days.size > 2 and days[days.size - 1] - days[0] == days.size - 1 {
    return "{short_day_name(days[0])}–{short_day_name(days[days.size - 1])}"
  }

  days.map(short_day_name).join(", ")
}
