// What comes of following the printed steps. It's all proof, so none of it runs.
import ./budget { Budget }
import ./lineup { Lineup }
import ./schedule { has_started }
import ./switches { Switch, Time, are_switches_of, lineup_at }
import ./week { Day, Level }

// What a system has on, once those of the first `count` switches that are for `day` have been made.
spec fn lineup_after(budget: Budget, list: [Switch], day: Day, count: Int, at: Int) -> Lineup {
  require count <= list.size and 0 <= at < budget.timelines.size

  if count <= 0 { return lineup_at(budget.timelines[at].running, day, -1) }
  last = list[count - 1]
  if last.at == at and last.days.has(day) { return last.to }
  lineup_after(budget, list, day, count - 1, at)
}

// Once the switches up to any time have been made, each system is as the schedule has it.
pub proof fn gives_the_schedule(
  budget: Budget,
  list: [Switch],
  day: Day,
  count: Size,
  at: Size,
  time: Time,
) {
  require are_switches_of(budget, list) and at < budget.timelines.size and count <= list.size
  require every index, switch in list { (index < count) == (switch.time <= time) }
  claim lineup_after(budget, list, day, count, at) == budget.timelines[at].running[day * 96 + time]

  lineup_partway(budget, list, day, count, at, time)
}

// Even between two switches in the same minute, no system is on while one that it needs is off.
pub proof fn never_leaves_a_need_off(
  budget: Budget,
  list: [Switch],
  day: Day,
  count: Size,
  user: Size,
  needed: Size,
) {
  require are_switches_of(budget, list) and count <= list.size
  require user < budget.plan.systems.size and needed < budget.plan.systems.size
  require budget.plan.systems[user].needs.has(budget.plan.systems[needed].id)
  claim lineup_after(budget, list, day, count, user) == :off
    or lineup_after(budget, list, day, count, needed) != :off

  time = if count == 0 { 0 } else { list[count - 1].time }
  lineup_partway(budget, list, day, count, user, time)
  lineup_partway(budget, list, day, count, needed, time)
  schedule_has_need_on(budget, day, time - 1, user, needed)
  schedule_has_need_on(budget, day, time, user, needed)
}

// By the time under "Ready by", the machines that a step starts have had all their startup time.
pub proof fn is_ready_when_promised(budget: Budget, list: [Switch], switch: Switch, day: Day) {
  require are_switches_of(budget, list) and list.has(switch) and switch.days.has(day)

  spec system = budget.plan.systems[switch.at]
  spec ready_by = (day * 96 + switch.time + system.details.startup_minutes / 15) % 672
  claim every level: Level {
    if switch.to.has(level, system.details) and not switch.from.has(level, system.details) {
      has_started(system, budget.timelines[switch.at].running, ready_by, level)
    }
  }
}

proof fn schedule_has_need_on(budget: Budget, day: Day, time: Int, user: Size, needed: Size) {
  require -1 <= time < 96 and user < budget.plan.systems.size and needed < budget.plan.systems.size
  require budget.plan.systems[user].needs.has(budget.plan.systems[needed].id)
  claim lineup_at(budget.timelines[user].running, day, time) == :off
    or lineup_at(budget.timelines[needed].running, day, time) != :off
}

// Partway through the switches for some time, a system has its new lineup if its own has been
// made, and otherwise its old one.
proof fn lineup_partway(
  budget: Budget,
  list: [Switch],
  day: Day,
  count: Size,
  at: Size,
  time: Time,
) {
  require are_switches_of(budget, list) and at < budget.timelines.size and count <= list.size
  require every index, switch in list {
    if index < count { switch.time <= time } else { switch.time >= time }
  }

  decreases count + time

  spec is_made = any index in 0..count { list[index].is_for(at, day, time) }
  claim lineup_after(budget, list, day, count, at)
    == lineup_at(budget.timelines[at].running, day, if is_made { time } else { time - 1 })

  if count > 0 and list[count - 1].time == time {
    lineup_partway(budget, list, day, count - 1, at, time)
  } else if time > 0 {
    lineup_partway(budget, list, day, count, at, time - 1)
  }
}
