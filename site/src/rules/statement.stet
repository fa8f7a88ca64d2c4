// The rows of the report's tables of costs.
import fields
import ./budget { Budget }
import ./reasons { slots_on }
import ./slots { slots_in_hour, slots_in_week }
import ./system { MachineSize }

pub data TeamCost { team: Text, systems: Int, cents: Int }
pub TeamCost is fields.Fields

pub fn team_costs(budget: Budget) -> List<TeamCost> {
  claim result.sum(row => row.cents) == budget.cents

  budget.teams.map((team, cents) => {
    TeamCost { team, systems: budget.plan.systems.count(it => it.details.team == team), cents }
  })
}

pub data SizeCost {
  size: Text,
  reserved: Int,
  reserved_cents: Int,
  on_demand_cents: Int,
  cents: Int,
}

pub SizeCost is fields.Fields

pub fn size_costs(budget: Budget) -> List<SizeCost> {
  MachineSize.all.map(size => {
    pool = budget.pool(size)
    SizeCost {
      size: size.label,
      reserved: pool.reserved,
      reserved_cents: pool.reserved_cents(),
      on_demand_cents: pool.cents - pool.reserved_cents(),
      cents: pool.cents,
    }
  })
}

// The added slots are those in which a system is on only to support another, or to start up.
pub data SystemCost {
  id: Int,
  name: Text,
  team: Text,
  painted_slots: Int,
  added_slots: Int,
  off_slots: Int,
  cents: Int,
}

pub SystemCost is fields.Fields

pub fn system_costs(budget: Budget) -> List<SystemCost> {
  List.filled_by(budget.plan.systems.size, at => {
    system = budget.plan.systems[at]
    on = slots_on(budget.timelines[at])
    painted_slots = system.week.count(level => level != :off) * slots_in_hour
    SystemCost {
      id: system.id,
      name: system.details.name,
      team: system.details.team,
      painted_slots,
      added_slots: on - painted_slots,
      off_slots: slots_in_week - on,
      cents: budget.system_cents[at],
    }
  })
}
