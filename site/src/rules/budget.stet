// What a plan costs for a week, and who pays.
import ./lineup { Lineup }
import ./money { to_cents }
import ./plan { Plan }
import ./pool { Demand, Pool }
import ./recharge {
  Recharge, after_recharges, all_recharges, charged_to, is_warranted, passed_on_by,
}
import ./schedule {
  Timeline, finishes_each_start, meets_every_need, schedule, serves_painted_hours,
}
import ./slots { slots_in_week }
import ./system { MachineSize, System }
import ./unused { share_unused }

// `timelines` has an item for each system, and `pools` one for each machine size. The amounts have
// these names wherever they appear:
// - `own_cents` is a cost before recharges, and `net_cents` is that cost after them.
// - `unused_shares` are the systems' parts of the bills for held sizes that none of them runs on.
// - `no_payer_cents` is what held machines cost while the plan has no system to pay for them.
// `teams` has each team's net cost, in the order in which the plan first names them, and `cents` is
// the week's cost.
pub type Budget {
  pub readonly plan: Plan,
  pub readonly timelines: List<Timeline>,
  pub readonly pools: List<Pool>,
  pub readonly unused_shares: List<Int>,
  pub readonly own_cents: List<Int>,
  pub readonly recharges: List<Recharge>,
  pub readonly net_cents: List<Int>,
  pub readonly teams: Map<Text, Int>,
  pub readonly no_payer_cents: Int,
  pub readonly cents: Int,
}
  claim @timelines.size == @plan.systems.size and meets_every_need(@plan.systems, @timelines)
  claim every at, system in @plan.systems { serves_painted_hours(system, @timelines[at]) }
  claim every at, system in @plan.systems { finishes_each_start(system, @timelines[at]) }
  claim @pools.size == MachineSize.all.size
  claim every index, size in MachineSize.all { is_pool_for(size, @pools[index], @plan, @timelines) }
  // A system pays its share of each size's bill, and of any for held sizes that no system uses.
  claim every pool in @pools { pool.shares.size == @plan.systems.size }
  claim @own_cents.size == @plan.systems.size and @unused_shares.size == @plan.systems.size
  claim every at, cents in @own_cents {
    cents == @pools.sum(pool => pool.shares[at]) + @unused_shares[at]
  }
  claim @unused_shares.all(share => share >= 0)
  claim @pools.any(pool => pool.unused_cents > 0) or @unused_shares.all(share => share == 0)
  claim @cents == @pools.sum(pool => pool.cents)
  claim @cents == @own_cents.sum() + @no_payer_cents
  claim @no_payer_cents == 0 or (@plan.systems.is_empty() and @plan.holds_any())
  // Every cent that's passed on is charged to one system.
  claim @net_cents.size == @plan.systems.size and @cents == @net_cents.sum() + @no_payer_cents
  claim every at, cents in @net_cents {
    cents == @own_cents[at] + charged_to(@recharges, at) - passed_on_by(@recharges, at)
  }
  claim every recharge in @recharges { is_warranted(recharge, @plan.systems) }
  // No system passes on more than its own cost, so none is paid to run.
  claim every at, cents in @own_cents { passed_on_by(@recharges, at) <= cents }
  claim @net_cents.all(cents => cents >= 0)
  claim @cents == @teams.values().sum() + @no_payer_cents
  // A team pays what its own systems cost after recharges, and nothing else.
  claim every team: Text {
    @teams.has(team) == @plan.systems.any(it => it.details.team == team)
  }
  claim every team: Text {
    (@teams.get(team) else 0) == owed_by(team, @plan.systems, @net_cents, @net_cents.size)
  }

// What a team's systems cost, among the first `count`.
pub spec fn owed_by(team: Str, systems: [System], cents: [Int], count: Int) -> Int {
  require count <= systems.size and count <= cents.size
  claim if cents.all(each => each >= 0) { result >= 0 }

  if count <= 0 { return 0 }
  own = if systems[count - 1].details.team == team { cents[count - 1] } else { 0 }
  owed_by(team, systems, cents, count - 1) + own
}

pub fn Budget.new(plan: Plan) -> Budget {
  claim result.plan == plan and result.timelines == schedule(plan.systems)

  timelines = schedule(plan.systems)
  pools = MachineSize.all.map(size => pool_for(size, plan, timelines))
  unused_shares = share_unused(plan.systems, pools)
  own_cents = by_system(pools, unused_shares)
  recharges = all_recharges(plan.systems, timelines, pools)
  proof each_share_is_within_the_cost(pools, unused_shares, own_cents)
  net_cents = after_recharges(own_cents, recharges)
  prove every at, own in own_cents { passed_on_by(recharges, at) <= own }
  prove every at in 0..net_cents.size { charged_to(recharges, at) >= 0 and net_cents[at] >= 0 }
  teams = by_team(plan.systems, net_cents)
  cents = pools.sum(pool => pool.cents)
  prove if plan.systems.is_empty() {
    every at, pool in pools { pool.cents == 0 or plan.held[at] > 0 }
  }

  no_payer_cents = if plan.systems.is_empty() { cents } else { 0 }
  Budget {
    plan,
    timelines,
    pools,
    unused_shares,
    own_cents,
    recharges,
    net_cents,
    teams,
    no_payer_cents,
    cents,
  }
}

// So a system that passes on its share of one size's bill passes on no more than its own cost.
proof fn each_share_is_within_the_cost(pools: [Pool], unused_shares: [Int], own_cents: [Int]) {
  require pools.size == 4 and unused_shares.size == own_cents.size
  require unused_shares.all(share => share >= 0)
  require every pool in pools { pool.shares.size == own_cents.size }
  require every at, cents in own_cents {
    cents == pools.sum(pool => pool.shares[at]) + unused_shares[at]
  }

  claim every at, cents in own_cents {
    every pool in pools { pool.shares[at] <= cents }
  }
}

fn pool_for(size: MachineSize, plan: Plan, timelines: [Timeline]) -> Pool {
  require timelines.size == plan.systems.size
  claim is_pool_for(size, result, plan, timelines)

  uses = List.filled_by(timelines.size, at => use_of(size, plan.systems[at], timelines[at]))
  Pool(uses, plan.price(size), held: plan.held[Int(size)])
}

// The pool has this size's price and number held, and just the machines of this size that the
// schedule has on.
spec fn is_pool_for(size: MachineSize, pool: Pool, plan: Plan, timelines: [Timeline]) -> Bool {
  pool.price == plan.prices[Int(size)]
    and pool.held == plan.held[Int(size)]
    and pool.uses.size == plan.systems.size
    and every at, system in plan.systems {
      every slot in 0..slots_in_week {
        on = timelines[at].running[slot]
        small = if system.details.small.size == size { system.details.small.count } else { 0 }
        full = if system.details.full.size == size { system.details.full.count } else { 0 }
        pool.uses[at][slot] == match on {
          :off => 0
          :small => small
          :full => full
          :both => small + full
        }
      }
    }
}

pub fn Budget.pool(self, size: MachineSize) -> read Pool { @pools[Int(size)] }

// What others charge the system at this position.
pub fn Budget.charged_cents(self, at: Size) -> Int {
  claim result == charged_to(@recharges, at)

  @recharges.sum(recharge => if recharge.to == at { recharge.cents } else { 0 })
}

// What the system at this position charges others.
pub fn Budget.passed_on_cents(self, at: Size) -> Int {
  claim result == passed_on_by(@recharges, at)

  @recharges.sum(recharge => if recharge.from == at { recharge.cents } else { 0 })
}

// What the same schedule would cost with nothing reserved.
pub fn Budget.unreserved_cents(self) -> Int { @pools.sum(pool => pool.cents_with(0)) }

// What it would cost to leave every system on at full size, with nothing reserved.
pub fn Budget.always_on_cents(self) -> Int {
  MachineSize.all.sum(size => {
    machines = @plan.systems.sum(system => Lineup.full.count_of(size, system.details))
    to_cents(i128(machines) * slots_in_week * @plan.price(size).on_demand.units)
  })
}

fn use_of(size: MachineSize, system: System, timeline: Timeline) -> Demand {
  timeline.running.map(on => on.count_of(size, system.details))
}

fn by_system(pools: [Pool], unused_shares: [Int]) -> List<Int> {
  proved require every pool in pools { pool.shares.size == unused_shares.size }
  claim result.size == unused_shares.size
  claim result.sum() == pools.sum(pool => pool.cents - pool.unused_cents) + unused_shares.sum()
  claim every at, share in unused_shares {
    result[at] == pools.sum(pool => pool.shares[at]) + share
  }

  var cents: List<Int> = unused_shares
  for done, pool in pools {
    invariant cents.sum()
      == pools[..done].sum(each => each.cents - each.unused_cents) + unused_shares.sum()

    for at, share in pool.shares { cents[at] += share }
  }

  cents
}

// Adds up the systems' costs for each team. They may be from before recharges or after them.
pub fn by_team(systems: [System], costs: [Int]) -> Map<Text, Int> {
  require systems.size == costs.size
  claim result.values().sum() == costs.sum()
  claim every team: Text {
    result.has(team) == systems.any(it => it.details.team == team)
  }

  claim every team: Text {
    (result.get(team) else 0) == owed_by(team, systems, costs, costs.size)
  }

  var teams = Map<Text, Int>()
  for at, cost in costs {
    invariant every team: Text {
      (teams.get(team) else 0) == owed_by(team, systems, costs, at)
    }

    teams.get_or_insert(systems[at].details.team, 0) += cost
  }

  teams
}
