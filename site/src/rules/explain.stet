// Says in words what a system is doing in some hour, for whom, and who pays.
import ./budget { Budget }
import ./causes { Tracer }
import ./reasons { reason_at }
import ./slots { slots_in_hour, time_of_day }
import ./week { Cell, day_names }
import ./wording { in_a_list, set_apart }

pub fn explain_hour(budget: Budget, at: Size, cell: Cell) -> Text {
  first = cell.hour_of_week() * slots_in_hour
  causes = Tracer(budget.plan.systems).causes(at, budget.timelines[at])
  var text = day_names[cell.day], previous = ""
  for slot in first..first + slots_in_hour {
    state = explain_slot(budget, at, slot) + explain_payer(budget, at, slot, causes[slot])
    if state != previous { text.add(" {time_of_day(slot)}: {state}.") }
    previous = state
  }

  text
}

fn explain_slot(budget: Budget, at: Size, slot: Int) -> Text {
  system = budget.plan.systems[at]
  timeline = budget.timelines[at]
  match (system.painted_at(slot), timeline.ready[slot], timeline.running[slot]) {
    (_, _, :off) => "off"
    (_, :off, _) => "starting up"
    (_, :small, :full | :both) => "growing to full size"
    (_, :full, :both) => "on at full size, and starting its small machines"
    (:off, _, _) => "on at small size for {users_on(budget, system.id, slot).join(" and ")}"
    (level, _, _) => "on at {level.name} size, as painted"
  }
}

fn explain_payer(budget: Budget, at: Size, slot: Int, causes: [Size]) -> Text {
  system = budget.plan.systems[at]
  timeline = budget.timelines[at]
  if system.recharges() and not causes.is_empty() {
    what = if timeline.running[slot] == :both { "with its small machines " } else { "" }
    names = causes.map(cause => Text(budget.plan.systems[cause].details.name))
    return ", {what}recharged to {in_a_list(names)}"
  }

  // A slot that has no causes is still drawn as supporting, if it's needed as it starts for itself.
  if causes.is_empty() and reason_at(system, timeline, slot, :small) != :supporting { return "" }
  ", paid for by its own team, {set_apart(system.details.team)}"
}

fn users_on(budget: Budget, id: Int, slot: Int) -> List<Text> {
  var names = List<Text>()
  for at, user in budget.plan.systems {
    if user.needs.has(id) and budget.timelines[at].running[slot] != :off {
      names.push(set_apart(user.details.name))
    }
  }

  names
}
