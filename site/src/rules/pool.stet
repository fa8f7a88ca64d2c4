// All the machines of one size. Reservations are shared, so a pool is priced as a whole.
import ./money { to_cents }
import ./reserve { Price, best_count, cost, invoice, invoice_in_two_parts }
import ./shares { share_out }
import ./slots { slots_in_week }

// How many machines are on in each slot of the week.
pub type Demand = List<Size> where it.size == slots_in_week

// `uses` and `shares` have an item for each system.
pub type Pool {
  pub readonly price: Price,
  pub readonly uses: List<Demand>,
  pub readonly demand: Demand,
  pub readonly reserved: Size,
  pub readonly cents: Int,
  pub readonly shares: List<Int>,
}
  claim every slot, on in @demand { on == @uses.sum(use => use[slot]) }
  claim @cents == invoice_cents(@demand, @price, @reserved)
  claim every other: Size { @cents <= invoice_cents(@demand, @price, other) }
  // That's so before rounding too, and a tie goes to the smaller number.
  claim every other: Size {
    invoice(@demand, @price, @reserved) <= invoice(@demand, @price, other)
  }
  claim every fewer in 0..@reserved {
    invoice(@demand, @price, @reserved) < invoice(@demand, @price, fewer)
  }
  claim @shares.size == @uses.size and @shares.sum() == @cents
  // No system is paid to run, or pays for a size that it never uses.
  claim every at, share in @shares { share >= 0 and (@uses[at].sum() > 0 or share == 0) }
  // The bill is split by machine-hours, to within a cent.
  claim every at, share in @shares {
    is_part_of(@cents, share, @uses[at].sum(), @uses.sum(use => use.sum()))
  }

// Whether `share` is less than a cent from `bill` × `used` ÷ `used_by_all`.
pub spec fn is_part_of(bill: Int, share: Int, used: Int, used_by_all: Int) -> Bool {
  if used == 0 {
    share == 0
  } else {
    -used_by_all < share * used_by_all - bill * used < used_by_all
  }
}

// No system pays over a cent more than one that used at least as many machine-hours.
pub proof fn using_less_costs_no_more(pool: Pool, light: Size, heavy: Size) {
  require light < pool.uses.size and heavy < pool.uses.size
  require pool.uses[light].sum() <= pool.uses[heavy].sum()
  claim pool.shares[light] <= pool.shares[heavy] + 1
}

pub spec fn invoice_cents(demand: [Size], price: Price, reserved: Int) -> Int {
  (invoice(demand, price, reserved) + 20_000) / 40_000
}

pub fn Pool.new(take uses: List<Demand>, price: Price) -> Pool {
  claim result.uses == uses and result.price == price

  demand = stacked(uses)
  reserved = best_count(demand, price)
  cents = to_cents(cost(demand, price, reserved))
  weights = uses.map(use => Size(use.sum()))
  prove if weights.sum() <= 0 { invoice(demand, price, 0) == 0 } by {
    if weights.sum() <= 0 { unused_pool_is_free(uses, weights, demand, price) }
  }

  Pool { price, uses, demand, reserved, cents, shares: share_out(cents, weights) }
}

// So there's never a bill with nobody to share it among.
proof fn unused_pool_is_free(uses: [Demand], weights: [Size], demand: Demand, price: Price) {
  require weights.size == uses.size and weights.sum() <= 0
  require every at, use in uses { weights[at] == use.sum() }
  require every slot, on in demand { on == uses.sum(use => use[slot]) }
  claim invoice(demand, price, 0) == 0

  all_are_zero(weights)
}

proof fn all_are_zero(counts: [Size]) {
  require counts.sum() <= 0
  claim counts.all(count => count == 0)

  if counts.size > 0 { all_are_zero(counts[1..]) }
}

pub fn stacked(uses: [Demand]) -> Demand {
  List.filled_by(slots_in_week, slot => Size(uses.sum(use => use[slot])))
}

// Returns what the week would cost with some other number of reservations.
pub fn Pool.cents_with(self, reserved: Size) -> Int {
  claim result >= @cents

  to_cents(cost(@demand, @price, reserved))
}

// The part of the cost that pays for the reservations.
pub fn Pool.reserved_cents(self) -> Int {
  claim result <= @cents

  proof invoice_in_two_parts(@demand, @price, @reserved)
  to_cents(i128(@reserved) * slots_in_week * @price.reserved.units)
}

pub fn Pool.peak(self) -> Size { @demand.max() else 0 }
