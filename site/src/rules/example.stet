// A made-up department, which a first visit opens with.
import ./plan { Plan }
import ./system { Details, MachineCount, MachineSize, Machines, Name, StartupMinutes }
import ./week { Area, Hour, Level, Pattern, Week, all_week, painted }

type Setup = (MachineCount, MachineSize)

table Example | title: Name          | team: Name  | small: Setup       | full: Setup        | startup: StartupMinutes {
  portal      | "Claims portal test" | "Benefits"  | (2, :four_core)    | (8, :four_core)    | 30
  payments    | "Payment run test"   | "Benefits"  | (1, :eight_core)   | (6, :eight_core)   | 15
  filing      | "Tax filing test"    | "Revenue"   | (2, :four_core)    | (5, :eight_core)   | 30
  reports     | "Audit reports"      | "Revenue"   | (2, :eight_core)   | (3, :sixteen_core) | 30
  training    | "Permit training"    | "Licensing" | (2, :two_core)     | (10, :two_core)    | 15
  sign_in     | "Citizen sign-in"    | "Platform"  | (3, :two_core)     | (6, :two_core)     | 15
  queue       | "Message queue"      | "Platform"  | (3, :four_core)    | (5, :four_core)    | 15
  records     | "Records database"   | "Platform"  | (2, :sixteen_core) | (4, :sixteen_core) | 45
}

const needs: List<(Example, Example)> = [
  (:portal, :sign_in), (:portal, :queue), (:payments, :queue), (:filing, :sign_in),
  (:reports, :records), (:training, :sign_in), (:sign_in, :records), (:queue, :records),
]

fn on_weekdays(week: Week, hours: (Hour, Hour), level: Level) -> Week {
  painted(week, Area.of((0, 4), hours), level)
}

fn Example.week(self) -> Week {
  off = all_week(:off)
  match self {
    :portal => on_weekdays(painted(off, Area.of((0, 5), (7, 21)), :small), (9, 16), :full)
    :payments => on_weekdays(off, (1, 4), :full)
    :filing | :sign_in => Pattern.office.week()
    :reports => on_weekdays(on_weekdays(off, (13, 18), :small), (19, 22), :full)
    :training => painted(off, Area.of((1, 3), (10, 14)), :full)
    :queue | :records => off
  }
}

fn Example.details(self) -> Details {
  Details {
    name: @title,
    team: @team,
    small: Machines { count: @small.0, size: @small.1 },
    full: Machines { count: @full.0, size: @full.1 },
    startup_minutes: @startup,
    support_payer: if @team == "Platform" { :causes } else { :own_team },
  }
}

pub fn example_plan() -> Plan {
  var plan = Plan()
  var ids = List<Int>()
  for example in Example.all {
    id = plan.add(example.details()) else panic("the examples have different names")
    plan.set_week(id, example.week())
    ids.push(id)
  }

  for (user, needed) in needs { _ = plan.add_need(ids[Int(user)], ids[Int(needed)]) }

  plan
}
