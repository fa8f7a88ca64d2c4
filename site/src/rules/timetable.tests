import ./samples { Sketch, from_sketches, plan_of, sample }
import ./week { Area }

expect describe_days([0, 1, 2, 3, 4, 5, 6]) == "Every day"
expect describe_days([1, 2, 3]) == "Tue–Thu"
expect describe_days([0, 1, 3]) == "Mon, Tue, Thu"
expect describe_days([5, 6]) == "Sat, Sun"

fn lines(systems: [System]) -> List<Text> {
  timetable(Budget(plan_of(systems)))
    .map(step => "{describe_days(step.days)} {step.time} {step.system}: {step.action}")
}

test "at the same minute, what's needed starts first and stops last" {
  expect lines([sample(1, [(Area.of((0, 4), (9, 9)), :full)], needs: [2]), sample(2)]) == [
    "Mon–Fri 09:00 System 2: Start small",
    "Mon–Fri 09:00 System 1: Start full",
    "Mon–Fri 10:00 System 1: Switch off",
    "Mon–Fri 10:00 System 2: Switch off",
  ]
}

test "a run carries on from Sunday into Monday" {
  strokes = [(Area.of((0, 0), (0, 3)), Level.small), (Area.of((0, 0), (1, 1)), Level.full)]
  expect lines([sample(1, strokes, startup: 15)]) == [
    "Mon 00:45 System 1: Grow to full",
    "Mon 02:00 System 1: Shrink to small",
    "Mon 04:00 System 1: Switch off",
    "Sun 23:45 System 1: Start small",
  ]
}

test "following the steps gives the schedule, and never leaves a need off" (
  sketches: List<Sketch>,
) {
  budget = Budget(plan_of(from_sketches(sketches).reversed()))
  systems = budget.plan.systems
  steps = timetable(budget)
  var levels = budget.timelines.map(timeline => timeline.running[slots_in_week - 1])
  for slot in 0..slots_in_week {
    time = time_of_day(slot)
    for step in steps {
      if step.time != time or not step.days.has(slot / slots_in_day) { continue }
      levels[
        systems.find_where(system => system.details.name == step.system) else panic("it's listed")
      ] = step.level
      for at, system in systems {
        // plan_of numbers the systems from 1.
        expect levels[at] == :off or system.needs.all(need => levels[need - 1] != :off)
      }
    }

    expect levels == budget.timelines.map(timeline => timeline.running[slot])
  }
}
