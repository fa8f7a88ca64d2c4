// What comes of following the printed steps. It's all proof, so none of it runs.
import ./budget { Budget }
import ./schedule { has_started }
import ./switches { Switch, Time, are_switches_of, level_at }
import ./week { Day, Level }

// A system's level, once someone has gone down the first `count` switches and made those for `day`.
spec fn level_after(budget: Budget, list: [Switch], day: Day, count: Int, at: Int) -> Level {
  require count <= list.size and 0 <= at < budget.timelines.size

  if count <= 0 { return level_at(budget.timelines[at].running, day, -1) }
  last = list[count - 1]
  if last.at == at and last.days.has(day) { return last.to }
  level_after(budget, list, day, count - 1, at)
}

// Once the switches up to any time have been made, each system is as the schedule has it.
pub proof fn gives_the_schedule(
  budget: Budget,
  list: [Switch],
  day: Day,
  count: Size,
  at: Size,
  time: Time,
) {
  require are_switches_of(budget, list) and at < budget.timelines.size and count <= list.size
  require every index, switch in list { (index < count) == (switch.time <= time) }
  claim level_after(budget, list, day, count, at) == budget.timelines[at].running[day * 96 + time]

  level_partway(budget, list, day, count, at, time)
}

// Even between two switches in the same minute, no system is on while one that it needs is off.
pub proof fn never_leaves_a_need_off(
  budget: Budget,
  list: [Switch],
  day: Day,
  count: Size,
  user: Size,
  needed: Size,
) {
  require are_switches_of(budget, list) and count <= list.size
  require user < budget.plan.systems.size and needed < budget.plan.systems.size
  require budget.plan.systems[user].needs.has(budget.plan.systems[needed].id)
  claim level_after(budget, list, day, count, user) == :off
    or level_after(budget, list, day, count, needed) != :off

  time = if count == 0 { 0 } else { list[count - 1].time }
  level_partway(budget, list, day, count, user, time)
  level_partway(budget, list, day, count, needed, time)
  schedule_has_need_on(budget, day, time - 1, user, needed)
  schedule_has_need_on(budget, day, time, user, needed)
}

// By the time under "Ready by", a system has been on at its new size for all of its startup time.
pub proof fn is_ready_when_promised(budget: Budget, list: [Switch], switch: Switch, day: Day) {
  require are_switches_of(budget, list) and list.has(switch) and switch.days.has(day)
  require switch.from == :off or switch.to == :full

  spec system = budget.plan.systems[switch.at]
  spec ready_by = (day * 96 + switch.time + system.details.startup_minutes / 15) % 672
  claim has_started(system, budget.timelines[switch.at].running, ready_by, switch.to)
}

proof fn schedule_has_need_on(budget: Budget, day: Day, time: Int, user: Size, needed: Size) {
  require -1 <= time < 96 and user < budget.plan.systems.size and needed < budget.plan.systems.size
  require budget.plan.systems[user].needs.has(budget.plan.systems[needed].id)
  claim level_at(budget.timelines[user].running, day, time) == :off
    or level_at(budget.timelines[needed].running, day, time) != :off
}

// Partway through the switches for some time, a system has its new level if its own has been made,
// and otherwise its old one.
proof fn level_partway(
  budget: Budget,
  list: [Switch],
  day: Day,
  count: Size,
  at: Size,
  time: Time,
) {
  require are_switches_of(budget, list) and at < budget.timelines.size and count <= list.size
  require every index, switch in list {
    if index < count { switch.time <= time } else { switch.time >= time }
  }

  decreases count + time

  spec is_made = any index in 0..count { list[index].is_for(at, day, time) }
  claim level_after(budget, list, day, count, at)
    == level_at(budget.timelines[at].running, day, if is_made { time } else { time - 1 })

  if count > 0 and list[count - 1].time == time {
    level_partway(budget, list, day, count - 1, at, time)
  } else if time > 0 {
    level_partway(budget, list, day, count, at, time - 1)
  }
}
