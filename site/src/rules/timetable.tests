import ./plan { Plan }
import ./samples { Sketch, department, every_hour, from_sketches, plan_of, sample }
import ./system { MachineSize, Machines, StartupMinutes }
import ./week { Area }

expect describe_days([0, 1, 2, 3, 4, 5, 6]) == "Every day"
expect describe_days([1, 2, 3]) == "Tue–Thu"
expect describe_days([0, 1, 3]) == "Mon, Tue, Thu"
expect describe_days([5, 6]) == "Sat, Sun"

fn read_days(printed: Str) -> List<Int> {
  if printed == "Every day" { return [0, 1, 2, 3, 4, 5, 6] }
  names = ["Mon", "Tue", "Wed", "Thu", "Fri", "Sat", "Sun"]
  var days = List<Int>()
  for part in printed.split_text(", ") {
    (first, last) = part.cut_text("–")
    from = names.find(first) else panic("it isn't a day")
    to = names.find(last else first) else panic("it isn't a day")
    for day in from..=to { days.push(day) }
  }

  days
}

test "every choice of days reads back from its description" {
  week: List<Day> = [0, 1, 2, 3, 4, 5, 6]
  for choice in 1..128 {
    days = week.filter(day => (choice >> day) % 2 == 1)
    expect read_days(describe_days(days)) == days.map(day => Int(day))
  }
}

fn read_minutes(printed: Str) -> Int? {
  (hours, some(minutes)) = printed.cut(':') else return none
  60 * (try hours.to_int()) + (try minutes.to_int())
}

fn read_ready_by(printed: Str) -> Int? {
  clock = printed.strip_suffix(", next day") else return read_minutes(printed)
  1440 + (try read_minutes(clock))
}

test "every time reads back" {
  for slot in 0..672 { expect read_minutes(time_of_day(slot)) == slot * 15 % 1440 }
}

fn lines(systems: [System]) -> List<Text> {
  timetable(Budget(plan_of(systems)))
    .map(step => "{describe_days(step.days)} {step.time} {step.system}: {step.action}")
}

test "at the same minute, what's needed starts first and stops last" {
  expect lines([sample(1, [(Area.of((0, 4), (9, 9)), :full)], needs: [2]), sample(2)]) == [
    "Mon–Fri 09:00 System 2: Start small",
    "Mon–Fri 09:00 System 1: Start full",
    "Mon–Fri 10:00 System 1: Switch off",
    "Mon–Fri 10:00 System 2: Switch off",
  ]
}

test "a run carries on from Sunday into Monday" {
  strokes = [(Area.of((0, 0), (0, 3)), Level.small), (Area.of((0, 0), (1, 1)), Level.full)]
  var system = sample(1, strokes, startup: 15)
  system.details.small.size = system.details.full.size
  expect lines([system]) == [
    "Mon 00:45 System 1: Grow to full",
    "Mon 02:00 System 1: Shrink to small",
    "Mon 04:00 System 1: Switch off",
    "Sun 23:45 System 1: Start small",
  ]
}

test "a start that's over at midnight or later is ready the next day" {
  (hour, ready_by) = each((23, "23:00"), (0, "00:00, next day"), (1, "01:00, next day"))
  system = sample(1, [(Area.of((0, 6), (hour, hour)), :small)], startup: 120)
  steps = timetable(Budget(plan_of([system])))
  expect steps.map(step => step.ready_by).sorted() == ["", ready_by]
}

test "machines of one size are only stopped once those of the other have started" {
  strokes = [(every_hour, Level.small), (Area.of((0, 0), (9, 16)), Level.full)]
  expect lines([sample(1, strokes, startup: 60)]) == [
    "Mon 08:00 System 1: Start full too",
    "Mon 09:00 System 1: Keep only full",
    "Mon 16:00 System 1: Start small too",
    "Mon 17:00 System 1: Keep only small",
  ]
}

// What a person would leave a system with, or none if they couldn't take the step.
table obeyed(action: Str, lineup: Lineup) -> Lineup? {
  "Start small"     | :off            => :small
  "Start full"      | :off            => :full
  "Grow to full"    | :small          => :full
  "Shrink to small" | :full           => :small
  "Start full too"  | :small          => :both
  "Start small too" | :full           => :both
  "Keep only small" | :both           => :small
  "Keep only full"  | :both           => :full
  "Switch off"      | :small or :full => :off
  _                 | _               => none
}

fn sets_in(lineup: Lineup, details: Details) -> List<Machines> {
  match lineup {
    :off => []
    :small => [details.small]
    :full => [details.full]
    :both => [details.small, details.full]
  }
}

fn written(sets: [Machines]) -> Text {
  sets.map(set => "{set.count} × {[2, 4, 8, 16][Int(set.size)]}-core").join(" + ")
}

fn has_more(after: [Machines], before: [Machines]) -> Bool {
  MachineSize.all.any(size => {
    after.filter(set => set.size == size).sum(set => Int(set.count))
      > before.filter(set => set.size == size).sum(set => Int(set.count))
  })
}

// Goes through the week as a person would, by the text in each column.
fn follow_the_steps(plan: Plan) {
  budget = Budget(plan)
  systems = plan.systems
  steps = timetable(budget)
  expect Set.of(steps.map(step => step.id)).size == steps.size

  var lineups = budget.timelines.map(timeline => timeline.running[671])

  // The minute of the week at which each system's latest start was said to be over.
  var ready_at = systems.map(_ => 0)
  for day in 0..7 {
    still_on = systems.filter(system => lineups[system.id - 1] != :off)
    expect on_before(budget, day).map(((name, machines)) => "{name} ({machines})")
      == still_on.map(system => {
        "{system.details.name} ({written(sets_in(lineups[system.id - 1], system.details))})"
      })

    todays = steps.filter(step => read_days(describe_days(step.days)).has(day))
    var done = 0
    for minute in 0..1440 by 15 {
      while todays.get(done) is some(step) and read_minutes(step.time) == minute {
        done += 1
        at = systems.find_where(it => it.details.name == step.system) else panic("it's listed")
        details = systems[at].details
        before = lineups[at]
        after = obeyed(step.action, before) else panic("the step can't be taken")
        lineups[at] = after
        expect step.lineup == after and step.machines == written(sets_in(after, details))

        if step.action == "Grow to full"
            or has_more(sets_in(after, details), sets_in(before, details)) {
          expect read_ready_by(step.ready_by) == minute + details.startup_minutes
        } else {
          expect step.ready_by == ""
        }

        now = day * 1440 + minute
        if before == :off { ready_at[at] = now + details.startup_minutes }
        for user, system in systems {
          // plan_of numbers the systems from 1.
          expect lineups[user] == :off
            or system.needs.all(need => lineups[need - 1] != :off and ready_at[need - 1] <= now)
        }
      }

      expect lineups == budget.timelines.map(timeline => timeline.running[day * 96 + minute / 15])
    }

    expect done == todays.size
  }

  for lineup in Lineup.all {
    steady = systems.filter(system => {
      lineups[system.id - 1] == lineup and steps.all(step => step.system != system.details.name)
    })

    expect never_switched(budget, lineup) == steady.map(system => "{system.details.name}")
  }
}

test "following the steps gives the schedule, and never leaves a need off" (
  sketches: List<Sketch>,
) {
  follow_the_steps(plan_of(from_sketches(sketches).reversed()))
}

test "so does following those of 6 to 25 systems, listed in any order" (seed: u32) {
  follow_the_steps(department(seed, 6 + seed % 20))
}

test "so does following those of 60 systems" { follow_the_steps(department(each(1, 2, 3), 60)) }

test "a chain of 60 systems starts from its far end, in one minute or over most of a week" {
  startup: StartupMinutes = each(0, 15, 150)
  chain = List.filled_by(60, id => {
    level = if id == 0 { Level.full } else { :off }
    needs: List<Int> = if id < 59 { [id + 1] } else { [] }
    sample(id, [(Area.of((0, 0), (9, 9)), level)], needs, startup)
  })

  follow_the_steps(plan_of(chain))
}
