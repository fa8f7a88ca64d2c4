// What each system that recharges passes on to those that cause its supporting time.
import ./causes { Causes, Tracer }
import ./pool { Pool }
import ./schedule { Timeline }
import ./split { Use, split_bill, tally }
import ./system { System }

// The system at position `from` charges the one at `to`. That's a cause of `slots` of its
// supporting time, and the only cause of `sole_slots` of them.
pub data Recharge { from: Size, to: Size, slots: Int, sole_slots: Int, cents: Int }

// Returns one for each system that recharges and each of its causes, in the plan's order.
pub fn all_recharges(systems: [System], timelines: [Timeline], pools: [Pool]) -> List<Recharge> {
  var found = List<Recharge>()
  if not systems.any(system => system.recharges()) { return found }
  tracer = Tracer(systems)
  for from, system in systems {
    if not system.recharges() { continue }
    small = system.details.small
    pool = pools[Int(small.size)]
    uses = uses_of(from, tracer.causes(from, timelines[from]), small.count, pool.uses[from].sum())
    found.append(recharges_by(from, Size(pool.shares[from]), uses, systems.size))
  }

  found
}

// Its causes pay for the small machines in each slot of supporting time. The system itself pays for
// the rest of what it `used` of their size, which can include full machines in those same slots.
fn uses_of(own: Size, causes: Causes, small_count: Size, used: Int) -> List<Use> {
  var uses = causes
    .filter(payers => not payers.is_empty())
    .map(payers => Use { machines: small_count, payers })
  uses.push(Use { machines: Size(used - uses.sum(use => use.machines)), payers: [own] })
  uses
}

fn recharges_by(from: Size, bill: Size, uses: [Use], count: Size) -> List<Recharge> {
  cents = split_bill(bill, uses, count)
  slots = tally(uses, count, _ => 1)
  sole_slots = tally(uses, count, use => if use.payers.size == 1 { 1 } else { 0 })

  var found = List<Recharge>()
  for to in 0..count {
    if to != from and slots[to] > 0 {
      found.push(Recharge {
        from,
        to,
        slots: slots[to],
        sole_slots: sole_slots[to],
        cents: cents[to],
      })
    }
  }

  found
}

pub fn charged_to(recharges: [Recharge], at: Int) -> Int {
  recharges.sum(recharge => if recharge.to == at { recharge.cents } else { 0 })
}

pub fn passed_on_by(recharges: [Recharge], at: Int) -> Int {
  recharges.sum(recharge => if recharge.from == at { recharge.cents } else { 0 })
}

// Returns each system's cost after recharges.
pub fn after_recharges(own_cents: [Int], recharges: [Recharge]) -> List<Int> {
  var cents: List<Int> = own_cents
  for recharge in recharges {
    cents[recharge.from] -= recharge.cents
    cents[recharge.to] += recharge.cents
  }

  cents
}
