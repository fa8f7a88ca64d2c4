// The recharges that cross from one team to another. Those within a team leave its share alone.
import ./budget { Budget, owed_by }
import ./recharge { Recharge, charged_to, passed_on_by }
import ./system { System }

// Other teams charge a team what crosses inward, and it charges them what crosses outward.
pub type Direction = inward | outward

pub fn crossing_cents(budget: Budget, team: Str, direction: Direction) -> Int {
  claim result == crossing(budget.recharges, budget.plan.systems, team, direction)

  is_inward = direction == :inward
  budget.recharges.sum(recharge => {
    is_from_team = budget.plan.systems[recharge.from].details.team == team
    is_to_team = budget.plan.systems[recharge.to].details.team == team
    if is_from_team != is_to_team and is_to_team == is_inward { recharge.cents } else { 0 }
  })
}

pub spec fn crossing(
  recharges: [Recharge],
  systems: [System],
  team: Str,
  direction: Direction,
) -> Int {
  recharges.sum(it => {
    (inside, outside) = match direction {
      :inward => (it.to, it.from)
      :outward => (it.from, it.to)
    }

    if is_in(team, systems, inside) and not is_in(team, systems, outside) { it.cents } else { 0 }
  })
}

spec fn is_in(team: Str, systems: [System], at: Int) -> Bool {
  0 <= at < systems.size and systems[at].details.team == team
}

// A team's share is its own cost, plus what crosses inward, less what crosses outward.
pub proof fn share_in_parts(budget: Budget, team: Str) {
  spec systems = budget.plan.systems
  claim owed_by(team, systems, budget.net_cents, systems.size)
    == owed_by(team, systems, budget.own_cents, systems.size)
      + crossing(budget.recharges, systems, team, :inward)
      - crossing(budget.recharges, systems, team, :outward)

  costs_move(budget, team, systems.size)
  inner_recharges_cancel(team, systems, budget.recharges)
}

// What recharges add to the cost of a team's systems, among the first `count`.
spec fn moved_to(team: Str, systems: [System], recharges: [Recharge], count: Int) -> Int {
  recharges.sum(it => {
    (if it.to < count and is_in(team, systems, it.to) { it.cents } else { 0 })
      - if it.from < count and is_in(team, systems, it.from) { it.cents } else { 0 }
  })
}

proof fn costs_move(budget: Budget, team: Str, count: Size) {
  spec systems = budget.plan.systems

  require count <= systems.size

  claim owed_by(team, systems, budget.net_cents, count)
    == owed_by(team, systems, budget.own_cents, count)
      + moved_to(team, systems, budget.recharges, count)

  if count > 0 {
    costs_move(budget, team, count - 1)
    one_more_system(team, systems, budget.recharges, count - 1)
  }
}

proof fn one_more_system(team: Str, systems: [System], recharges: [Recharge], at: Size) {
  claim moved_to(team, systems, recharges, at + 1) - moved_to(team, systems, recharges, at)
    == if is_in(team, systems, at) {
      charged_to(recharges, at) - passed_on_by(recharges, at)
    } else {
      0
    }

  if recharges.size > 0 { one_more_system(team, systems, recharges[1..], at) }
}

proof fn inner_recharges_cancel(team: Str, systems: [System], recharges: [Recharge]) {
  claim moved_to(team, systems, recharges, systems.size)
    == crossing(recharges, systems, team, :inward) - crossing(recharges, systems, team, :outward)

  if recharges.size > 0 { inner_recharges_cancel(team, systems, recharges[1..]) }
}
