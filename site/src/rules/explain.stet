// Says in words what a system is doing in some hour, and for whom.
import ./budget { Budget }
import ./slots { slots_in_hour, time_of_day }
import ./week { Cell, day_names }

pub fn explain_hour(budget: Budget, at: Size, cell: Cell) -> Text {
  first = cell.hour_of_week() * slots_in_hour
  var text = day_names[cell.day], previous = ""
  for slot in first..first + slots_in_hour {
    state = explain_slot(budget, at, slot)
    if state != previous { text.add(" {time_of_day(slot)}: {state}.") }
    previous = state
  }

  text
}

fn explain_slot(budget: Budget, at: Size, slot: Int) -> Text {
  system = budget.plan.systems[at]
  timeline = budget.timelines[at]
  match (system.painted_at(slot), timeline.ready[slot], timeline.running[slot]) {
    (_, _, :off) => "off"
    (_, :off, _) => "starting up"
    (_, :small, :full | :both) => "growing to full size"
    (_, :full, :both) => "on at full size, and starting its small machines"
    (:off, _, _) => "on at small size for {users_on(budget, system.id, slot).join(" and ")}"
    (level, _, _) => "on at {level.name} size, as painted"
  }
}

fn users_on(budget: Budget, id: Int, slot: Int) -> List<Text> {
  var names = List<Text>()
  for at, user in budget.plan.systems {
    if user.needs.has(id) and budget.timelines[at].running[slot] != :off {
      names.push(user.details.name)
    }
  }

  names
}
