// All the machines of one size. Reservations are shared, so a pool is priced as a whole.
import ./money { to_cents }
import ./reserve { Held, Price, best_count, cost, invoice, invoice_in_two_parts }
import ./shares { share_out }
import ./slots { slots_in_week }

// How many machines are on in each slot of the week.
pub type Demand = List<Size> where it.size == slots_in_week

// `uses` and `shares` have an item for each system. `reserved` counts the machines that are `held`,
// and `ideal` is what it would be if none were. `unused_cents` is the whole bill if no system runs
// on this size, and otherwise 0. unused.stet shares that out.
pub type Pool {
  pub readonly price: Price,
  pub readonly uses: List<Demand>,
  pub readonly demand: Demand,
  pub readonly held: Held,
  pub readonly ideal: Size,
  pub readonly reserved: Size,
  pub readonly cents: Int,
  pub readonly shares: List<Int>,
  pub readonly unused_cents: Int,
}
  claim every slot, on in @demand { on == @uses.sum(use => use[slot]) }
  claim @cents == invoice_cents(@demand, @price, @reserved)
  claim @reserved == max(@held, @ideal)
  claim @ideal == 0 or @demand.any(on => on >= @ideal)
  claim every other: Size {
    other < @held or @cents <= invoice_cents(@demand, @price, other)
  }
  // That's so before rounding too, and a tie goes to the smaller number.
  claim is_cheapest(@reserved, @held, @demand, @price)
  claim is_cheapest(@ideal, 0, @demand, @price)
  // The shares cover the bill, unless machines are held that no system uses.
  claim @shares.size == @uses.size and @shares.sum() + @unused_cents == @cents
  claim @unused_cents == if @uses.sum(use => use.sum()) > 0 { 0 } else { @cents }
  claim @unused_cents >= 0 and (@held > 0 or @unused_cents == 0)
  // No system is paid to run, or has a share of a size that it never uses.
  claim every at, share in @shares { share >= 0 and (@uses[at].sum() > 0 or share == 0) }
  // The bill is split by machine-hours, to within a cent.
  claim every at, share in @shares {
    is_part_of(@cents, share, @uses[at].sum(), @uses.sum(use => use.sum()))
  }

// Of the totals that include those held, no other costs less, and no smaller one costs the same.
pub spec fn is_cheapest(reserved: Int, held: Int, demand: [Size], price: Price) -> Bool {
  bill = invoice(demand, price, reserved)
  reserved >= held
    and (every other: Size { other < held or bill <= invoice(demand, price, other) })
    and (every fewer in held..reserved { bill < invoice(demand, price, fewer) })
}

// Whether `share` is less than a cent from `bill` × `used` ÷ `used_by_all`.
pub spec fn is_part_of(bill: Int, share: Int, used: Int, used_by_all: Int) -> Bool {
  if used == 0 {
    share == 0
  } else {
    -used_by_all < share * used_by_all - bill * used < used_by_all
  }
}

// No system pays over a cent more than one that used at least as many machine-hours.
pub proof fn using_less_costs_no_more(pool: Pool, light: Size, heavy: Size) {
  require light < pool.uses.size and heavy < pool.uses.size
  require pool.uses[light].sum() <= pool.uses[heavy].sum()
  claim pool.shares[light] <= pool.shares[heavy] + 1
}

pub spec fn invoice_cents(demand: [Size], price: Price, reserved: Int) -> Int {
  (invoice(demand, price, reserved) + 20_000) / 40_000
}

pub fn Pool.new(take uses: List<Demand>, price: Price, held: Held = 0) -> Pool {
  claim result.uses == uses and result.price == price and result.held == held

  demand = stacked(uses)
  ideal = best_count(demand, price)
  reserved = max(ideal, Size(held))
  cents = to_cents(cost(demand, price, reserved))
  weights = uses.map(use => Size(use.sum()))
  prove if weights.sum() <= 0 { invoice(demand, price, 0) == 0 } by {
    if weights.sum() <= 0 { unused_pool_is_free(uses, weights, demand, price) }
  }

  prove weights.sum() == uses.sum(use => use.sum())
  unused_cents = if weights.sum() > 0 { 0 } else { cents }
  shares = share_out(cents - unused_cents, weights)
  Pool { price, uses, demand, held, ideal, reserved, cents, shares, unused_cents }
}

// So only held machines can leave a bill with no machine-hours to share it by.
proof fn unused_pool_is_free(uses: [Demand], weights: [Size], demand: Demand, price: Price) {
  require weights.size == uses.size and weights.sum() <= 0
  require every at, use in uses { weights[at] == use.sum() }
  require every slot, on in demand { on == uses.sum(use => use[slot]) }
  claim invoice(demand, price, 0) == 0

  all_are_zero(weights)
}

proof fn all_are_zero(counts: [Size]) {
  require counts.sum() <= 0
  claim counts.all(count => count == 0)

  if counts.size > 0 { all_are_zero(counts[1..]) }
}

pub fn stacked(uses: [Demand]) -> Demand {
  List.filled_by(slots_in_week, slot => Size(uses.sum(use => use[slot])))
}

// Returns what the week would cost with some other number of reservations.
pub fn Pool.cents_with(self, reserved: Size) -> Int {
  claim result == invoice_cents(@demand, @price, reserved)
  claim reserved < @held or result >= @cents

  to_cents(cost(@demand, @price, reserved))
}

// How many to buy, on top of those that are held.
pub fn Pool.more(self) -> Size { @reserved - @held }

// The held machines beyond what would otherwise be reserved.
pub fn Pool.spare(self) -> Size {
  claim result == max(@held - @ideal, 0)

  // Nobody is told to buy more while some are spare.
  claim result == 0 or @more() == 0

  @reserved - @ideal
}

// What the spare machines add to the week's cost.
pub fn Pool.spare_cents(self) -> Int {
  claim result == @cents - invoice_cents(@demand, @price, @ideal)
  claim result >= 0 and (@spare() > 0 or result == 0)

  @cents - @cents_with(@ideal)
}

// The part of the cost that pays for the reservations.
pub fn Pool.reserved_cents(self) -> Int {
  claim result <= @cents

  proof invoice_in_two_parts(@demand, @price, @reserved)
  to_cents(i128(@reserved) * slots_in_week * @price.reserved.units)
}

pub fn Pool.peak(self) -> Size { @demand.max() else 0 }
