// What each system that recharges passes on to those that cause its supporting time.
import ./causes { Causes, Tracer, can_cause }
import ./pool { Pool }
import ./schedule { Timeline }
import ./split { Use, are_positions, is_fair_part, pays, split_bill, tally }
import ./system { System }

// The system at position `from` charges the one at `to`. That's a cause of `slots` of its
// supporting time, and the only cause of `sole_slots` of them.
pub data Recharge { from: Size, to: Size, slots: Int, sole_slots: Int, cents: Int }

// Only a system that recharges does so, and only to another that's painted and relies on it.
pub spec fn is_warranted(recharge: Recharge, systems: [System]) -> Bool {
  can_cause(systems, recharge.to, recharge.from)
    and recharge.from != recharge.to
    and systems[recharge.from].details.support_payer == :causes
    and recharge.slots > 0
    and recharge.cents >= 0
}

// Returns one for each system that recharges and each of its causes, in the plan's order.
pub fn all_recharges(systems: [System], timelines: [Timeline], pools: [Pool]) -> List<Recharge> {
  proved require systems.all_distinct(system => system.id) and pools.size == 4
  proved require every pool in pools { pool.shares.size == systems.size }
  claim every recharge in result { is_warranted(recharge, systems) }

  // A system passes on no more than its own share of its small size's bill, and so never a
  // recharge.
  claim every at, system in systems {
    passed_on_by(result, at) <= pools[Int(system.details.small.size)].shares[at]
  }

  var found = List<Recharge>()
  if not systems.any(system => system.recharges()) { return found }
  tracer = Tracer(systems)
  for from, system in systems {
    invariant every recharge in found { is_warranted(recharge, systems) and recharge.from < from }
    invariant every at in 0..from {
      passed_on_by(found, at) <= pools[Int(systems[at].details.small.size)].shares[at]
    }

    if not system.recharges() { continue }
    small = system.details.small
    pool = pools[Int(small.size)]
    uses = uses_of(from, tracer.causes(from, timelines[from]), small.count, pool.uses[from].sum())
    found.append(recharges_by(from, Size(pool.shares[from]), uses, systems.size))
  }

  found
}

// Its causes pay for the small machines in each slot of supporting time. The system itself pays for
// the rest of what it `used` of their size, which can include full machines in those same slots.
fn uses_of(own: Size, causes: Causes, small_count: Size, used: Int) -> List<Use> {
  claim result.sum(use => use.machines) == used
  claim every use in result {
    use.payers.size > 0 and (use.payers == [own] or causes.has(use.payers))
  }

  var uses = causes
    .filter(payers => not payers.is_empty())
    .map(payers => Use { machines: small_count, payers })
  uses.push(Use { machines: Size(used - uses.sum(use => use.machines)), payers: [own] })
  uses
}

fn recharges_by(from: Size, bill: Size, uses: [Use], count: Size) -> List<Recharge> {
  proved require from < count and (bill == 0 or uses.sum(use => use.machines) > 0)
  proved require every use in uses { use.payers.size > 0 and are_positions(use.payers, count) }
  claim every recharge in result {
    recharge.from == from
      and recharge.to != from
      and recharge.slots > 0
      and uses.any(use => pays(recharge.to, use))
      and recharge.cents >= 0
      and is_fair_part(recharge.cents, recharge.to, bill, uses)
  }

  spec kept = bill - result.sum(recharge => recharge.cents)
  claim kept >= 0 and is_fair_part(kept, from, bill, uses)

  cents = split_bill(bill, uses, count)
  slots = tally(uses, count, _ => 1)
  sole_slots = tally(uses, count, use => if use.payers.size == 1 { 1 } else { 0 })

  var found = List<Recharge>()
  for to in 0..count {
    invariant found.sum(recharge => recharge.cents)
      == cents[..to].sum() - if from < to { cents[from] } else { 0 }

    if to != from and slots[to] > 0 {
      found.push(Recharge {
        from,
        to,
        slots: slots[to],
        sole_slots: sole_slots[to],
        cents: cents[to],
      })
    }
  }

  found
}

pub spec fn charged_to(recharges: [Recharge], at: Int) -> Int {
  recharges.sum(recharge => if recharge.to == at { recharge.cents } else { 0 })
}

pub spec fn passed_on_by(recharges: [Recharge], at: Int) -> Int {
  recharges.sum(recharge => if recharge.from == at { recharge.cents } else { 0 })
}

// Returns each system's cost after recharges.
pub fn after_recharges(own_cents: [Int], recharges: [Recharge]) -> List<Int> {
  claim result.size == own_cents.size and result.sum() == own_cents.sum()
  claim every at, cents in result {
    cents == own_cents[at] + charged_to(recharges, at) - passed_on_by(recharges, at)
  }

  var cents: List<Int> = own_cents
  for recharge in recharges {
    cents[recharge.from] -= recharge.cents
    cents[recharge.to] += recharge.cents
  }

  cents
}
