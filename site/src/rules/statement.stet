// The rows of the report's tables of costs.
import fields
import ./between_teams { crossing, crossing_cents, share_in_parts }
import ./budget { Budget, by_team, owed_by }
import ./lineup { Lineup }
import ./money { Rate }
import ./plan { sample_prices }
import ./pool { invoice_cents, is_cheapest }
import ./reasons { slots_on }
import ./reserve { Price }
import ./slots { slots_in_hour, slots_in_week }
import ./system { MachineSize }
import ./week { Level }

// `net_cents` is the team's share. Other teams charge it `charged_cents`, and it charges them
// `passed_on_cents`.
pub data TeamCost {
  team: Text,
  systems: Int,
  own_cents: Int,
  charged_cents: Int,
  passed_on_cents: Int,
  net_cents: Int,
}

pub TeamCost is fields.Fields

pub fn team_costs(budget: Budget) -> List<TeamCost> {
  claim result.sum(row => row.net_cents) + budget.no_payer_cents == budget.cents

  // Each team that has a system has one row, with what its own systems cost after recharges.
  spec systems = budget.plan.systems
  claim result.all_distinct(row => row.team)
  claim every system in systems { result.any(row => row.team == system.details.team) }
  claim every row in result {
    row.net_cents == owed_by(row.team, systems, budget.net_cents, systems.size)
      and row.systems == systems.count(it => it.details.team == row.team)
      and row.systems > 0
      and row.net_cents >= 0
  }

  // The columns add up to the share, though those for charges leave out any within the team.
  claim every row in result {
    row.own_cents == owed_by(row.team, systems, budget.own_cents, systems.size)
      and row.charged_cents == crossing(budget.recharges, systems, row.team, :inward)
      and row.passed_on_cents == crossing(budget.recharges, systems, row.team, :outward)
      and row.net_cents == row.own_cents + row.charged_cents - row.passed_on_cents
  }

  own = by_team(budget.plan.systems, budget.own_cents)
  rows = budget.teams.map((team, net_cents) => TeamCost {
    team,
    systems: budget.plan.systems.count(it => it.details.team == team),
    own_cents: own[team],
    charged_cents: crossing_cents(budget, team, :inward),
    passed_on_cents: crossing_cents(budget, team, :outward),
    net_cents,
  })

  prove every system in systems { budget.teams.has(system.details.team) }
  prove budget.net_cents.all(each => each >= 0)
  prove every row in rows {
    row.net_cents == row.own_cents + row.charged_cents - row.passed_on_cents
  } by {
    share_in_parts(budget, row.team)
  }

  rows
}

// The row at the foot of the teams' table.
pub fn team_totals(rows: [TeamCost]) -> TeamCost {
  TeamCost {
    team: "Total for a week",
    systems: rows.sum(row => row.systems),
    own_cents: rows.sum(row => row.own_cents),
    charged_cents: rows.sum(row => row.charged_cents),
    passed_on_cents: rows.sum(row => row.passed_on_cents),
    net_cents: rows.sum(row => row.net_cents),
  }
}

// The system `from` charges `to`.
pub data RechargeRow {
  id: Text,
  from: Text,
  from_team: Text,
  to: Text,
  to_team: Text,
  slots: Int,
  sole_slots: Int,
  cents: Int,
}

pub RechargeRow is fields.Fields

pub fn recharge_rows(budget: Budget) -> List<RechargeRow> {
  claim result.size == budget.recharges.size
  claim every at, recharge in budget.recharges {
    (row, systems) = (result[at], budget.plan.systems)
    (row.from, row.from_team)
        == (systems[recharge.from].details.name, systems[recharge.from].details.team)
      and (row.to, row.to_team)
        == (systems[recharge.to].details.name, systems[recharge.to].details.team)
      and (row.slots, row.sole_slots, row.cents)
        == (recharge.slots, recharge.sole_slots, recharge.cents)
  }

  budget.recharges.map(recharge => {
    (from, to) = (budget.plan.systems[recharge.from], budget.plan.systems[recharge.to])
    RechargeRow {
      id: "{from.id} {to.id}",
      from: from.details.name,
      from_team: from.details.team,
      to: to.details.name,
      to_team: to.details.team,
      slots: recharge.slots,
      sole_slots: recharge.sole_slots,
      cents: recharge.cents,
    }
  })
}

// `more` are to be reserved on top of those `held`, and `reserved_cents` pays for both.
pub data SizeCost {
  size: Text,
  held: Int,
  more: Int,
  reserved_cents: Int,
  on_demand_cents: Int,
  cents: Int,
}

pub SizeCost is fields.Fields

pub fn size_costs(budget: Budget) -> List<SizeCost> {
  claim result.size == MachineSize.all.size and result.sum(row => row.cents) == budget.cents
  claim every at, row in result {
    demand = budget.pools[at].demand
    price = budget.plan.prices[at]
    row.size == MachineSize.all[at].label
      and row.held == budget.plan.held[at]
      and is_cheapest(row.held + row.more, row.held, demand, price)
      and is_bill_for(row, demand, price)
  }

  // Nobody is told to buy a machine that would never be on, given those that they already have.
  claim every at, row in result {
    row.more == 0 or budget.pools[at].demand.any(on => on >= budget.plan.held[at] + row.more)
  }

  MachineSize.all.map(size => {
    pool = budget.pool(size)
    SizeCost {
      size: size.label,
      held: pool.held,
      more: pool.more(),
      reserved_cents: pool.reserved_cents(),
      on_demand_cents: pool.cents - pool.reserved_cents(),
      cents: pool.cents,
    }
  })
}

// The row has the cost of those held and those that it says to reserve, in two parts that add up.
spec fn is_bill_for(row: SizeCost, demand: [Size], price: Price) -> Bool {
  row.cents == invoice_cents(demand, price, row.held + row.more)
    and row.reserved_cents == ((row.held + row.more) * 168 * price.reserved.units + 5000) / 10_000
    and row.reserved_cents + row.on_demand_cents == row.cents
    and row.on_demand_cents >= 0
}

// A rate is marked if it's the same as its sample, and a machine of its size is ever on or held.
pub data SizeRates {
  size: Text,
  on_demand: Rate,
  reserved: Rate,
  marks_on_demand: Bool,
  marks_reserved: Bool,
}

pub SizeRates is fields.Fields

pub fn size_rates(budget: Budget) -> List<SizeRates> {
  claim result.size == MachineSize.all.size
  claim every at, row in result {
    (price, sample) = (budget.plan.prices[at], sample_prices[at])
    is_used = budget.pools[at].demand.any(on => on > 0) or budget.plan.held[at] > 0
    row.size == MachineSize.all[at].label
      and row.on_demand == price.on_demand
      and row.reserved == price.reserved
      and row.marks_on_demand == (is_used and price.on_demand == sample.on_demand)
      and row.marks_reserved == (is_used and price.reserved == sample.reserved)
  }

  MachineSize.all.map(size => {
    pool = budget.pool(size)
    sample = sample_prices[Int(size)]
    is_billed = pool.peak() > 0 or pool.held > 0
    SizeRates {
      size: size.label,
      on_demand: pool.price.on_demand,
      reserved: pool.price.reserved,
      marks_on_demand: is_billed and pool.price.on_demand == sample.on_demand,
      marks_reserved: is_billed and pool.price.reserved == sample.reserved,
    }
  })
}

// Whether the report has to warn about the week's cost.
pub fn rests_on_samples(budget: Budget) -> Bool {
  claim result == any at, pool in budget.pools {
    (pool.demand.any(on => on > 0) or budget.plan.held[at] > 0)
      and shares_a_rate(budget.plan.prices[at], sample_prices[at])
  }

  // Without the warning, not a cent comes from a size that still has a made-up price.
  claim result or every at, pool in budget.pools {
    pool.cents == 0 or not shares_a_rate(budget.plan.prices[at], sample_prices[at])
  }

  size_rates(budget).any(row => row.marks_on_demand or row.marks_reserved)
}

spec fn shares_a_rate(a: Price, b: Price) -> Bool {
  a.on_demand == b.on_demand or a.reserved == b.reserved
}

// The added slots are those in which a system is on only to support another, or to start up.
pub data SystemCost {
  id: Int,
  name: Text,
  team: Text,
  painted_slots: Int,
  added_slots: Int,
  off_slots: Int,
  own_cents: Int,
  net_cents: Int,
}

pub SystemCost is fields.Fields

pub fn system_costs(budget: Budget) -> List<SystemCost> {
  claim result.size == budget.plan.systems.size
  claim result.sum(row => row.own_cents) + budget.no_payer_cents == budget.cents
  claim every at, row in result {
    system = budget.plan.systems[at]
    row.id == system.id
      and row.name == system.details.name
      and row.team == system.details.team
      and row.own_cents == budget.pools.sum(pool => pool.shares[at]) + budget.unused_shares[at]
      and row.net_cents == budget.net_cents[at]
  }

  claim result.sum(row => row.net_cents) + budget.no_payer_cents == budget.cents

  // The three kinds of hours make up the week.
  claim every at, row in result {
    row.painted_slots == 4 * budget.plan.systems[at].week.count(level => level != :off)
      and row.off_slots == budget.timelines[at].running.count(level => level == :off)
      and row.painted_slots + row.added_slots + row.off_slots == 168 * 4
      and row.added_slots >= 0
  }

  prove every at, system in budget.plan.systems {
    4 * system.week.count(level => level != :off)
      <= budget.timelines[at].running.count(level => level != :off)
  } by {
    painted_slots_are_on(system.week, budget.timelines[at].running)
  }

  List.filled_by(budget.plan.systems.size, at => {
    system = budget.plan.systems[at]
    on = slots_on(budget.timelines[at])
    painted_slots = system.week.count(level => level != :off) * slots_in_hour
    SystemCost {
      id: system.id,
      name: system.details.name,
      team: system.details.team,
      painted_slots,
      added_slots: on - painted_slots,
      off_slots: slots_in_week - on,
      own_cents: budget.own_cents[at],
      net_cents: budget.net_cents[at],
    }
  })
}

proof fn painted_slots_are_on(hours: [Level], slots: [Lineup]) {
  require slots.size == 4 * hours.size
  require every slot, on in slots { on != :off or hours[slot / 4] == :off }
  claim 4 * hours.count(level => level != :off) <= slots.count(level => level != :off)

  if hours.size > 0 { painted_slots_are_on(hours[1..], slots[4..]) }
}
