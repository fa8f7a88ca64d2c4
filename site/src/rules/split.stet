// Spreads one system's bill evenly over its machine-hours, and splits each slot equally among those
// who pay for it.
//
// The exact parts are fractions whose common denominator outgrows an i128, once some tens of
// systems share slots. So each part is overestimated, in specks of a cent. The specks are so small
// that rounding the estimates still ends less than a cent from the exact parts.
import ./pool { is_part_of }

// A slot in which `machines` are on. `payers` has the positions of the systems that pay for it.
pub data Use { machines: Size, payers: List<Size> }

// It has some of the first `count` positions, each of them once.
pub spec fn are_positions(payers: [Size], count: Int) -> Bool {
  payers.size <= count and payers.all(payer => payer < count) and payers.all_distinct(it => it)
}

// Returns what each of `count` systems pays, in whole cents.
pub fn split_bill(cents: Size, uses: [Use], count: Size) -> List<Int> {
  proved require cents == 0 or uses.sum(use => use.machines) > 0
  proved require every use in uses { use.payers.size > 0 and are_positions(use.payers, count) }
  claim result.size == count and result.sum() == cents and result.all(part => part >= 0)
  claim every at, part in result { is_fair_part(part, at, cents, uses) }
  claim every at, part in result { part == 0 or uses.any(use => pays(at, use)) }

  if cents == 0 { return List.filled(count, 0) }
  used = uses.sum(use => use.machines)

  // An estimate is over by less than a speck for each slot.
  specks_in_cent = uses.size * count
  bill = i128(cents) * specks_in_cent
  estimates = tally(uses, count, use => specks_for(use, bill, used))
  prove uses.size > 0 and count > 0
  prove estimates.sum() == all_estimates(uses, bill, used)
  prove every at, estimate in estimates {
    estimate == estimate_of(at, uses, bill, used) and estimate >= 0
  }

  proof estimates_add_up(uses, bill, used, count)
  proof total_is_close(estimates.sum(), cents, used, uses.size, count)
  parts = rounded(cents, estimates, uses.size)
  prove every at, part in parts { is_fair_part(part, at, cents, uses) } by {
    rounding_is_fair(part, at, cents, uses, bill, used, specks_in_cent)
  }

  parts
}

// Whether `part` is less than a cent from exactly what the system at `at` owes of the bill. To
// count in whole numbers, each machine's slot is cut into any number of `pieces` that its payers
// can share.
pub spec fn is_fair_part(part: Int, at: Int, bill: Int, uses: [Use]) -> Bool {
  every pieces: Int {
    if can_be_cut(uses, pieces) {
      is_part_of(bill, part, pieces_of(at, uses, pieces), uses.sum(use => use.machines) * pieces)
    }
  }
}

spec fn can_be_cut(uses: [Use], pieces: Int) -> Bool {
  pieces > 0 and every use in uses { use.payers.size > 0 and pieces % use.payers.size == 0 }
}

spec fn pieces_of(at: Int, uses: [Use], pieces: Int) -> Int {
  uses.sum(use => if pays(at, use) { use.machines * (pieces / use.payers.size) } else { 0 })
}

pub spec fn pays(at: Int, use: Use) -> Bool { use.payers.any(payer => payer == at) }

// Adds up an amount for each of `count` systems, over the slots that it pays for.
pub fn tally(uses: [Use], count: Size, amount_for: pure fn(Use) -> Int) -> List<Int> {
  proved require every use in uses { are_positions(use.payers, count) }
  claim result.size == count
  claim result.sum() == uses.sum(use => amount_for(use) * use.payers.size)
  claim every at, total in result {
    total == uses.sum(use => if pays(at, use) { amount_for(use) } else { 0 })
  }

  var totals = List.filled(count, 0)
  for use in uses { add_to_each(edit totals, use.payers, amount_for(use)) }

  totals
}

fn add_to_each(edit totals: List<Int>, payers: [Size], amount: Int) {
  proved require are_positions(payers, totals.size)
  claim totals.size == (old totals).size
  claim totals.sum() == (old totals).sum() + amount * payers.size
  claim every at, total in old totals {
    totals[at] == total + if payers.any(payer => payer == at) { amount } else { 0 }
  }

  for payer in payers { totals[payer] += amount }
}

// What each payer owes for this slot, rounded up. `bill` is in specks, and is for `used` slots.
fn specks_for(use: Use, bill: i128, used: Int) -> Int {
  require bill >= 0 and used > 0 and use.payers.size > 0
  claim result == estimate_for(use, bill, used)

  shared_by = i128(used) * use.payers.size
  Int((bill * use.machines + shared_by - 1) / shared_by)
}

// Rounds each part down to whole cents, and gives the odd cents to those that lost the most by it.
// A cent has `margin` specks for each part, so one that's rounded up had lost at least that many.
fn rounded(cents: Int, parts: [Int], margin: Int) -> List<Int> {
  spec cent = margin * parts.size
  proved require margin > 0 and parts.size > 0 and parts.all(part => part >= 0)
  proved require cents * cent <= parts.sum() < (cents + 1) * cent
  claim result.size == parts.size and result.sum() == cents
  claim every at, part in parts {
    result[at] >= 0 and -cent < result[at] * cent - part <= cent - margin
  }

  specks_in_cent = margin * parts.size
  var whole = parts.map(part => part / specks_in_cent)
  var lost = parts.map(part => part % specks_in_cent)
  proof split_in_two(parts, whole, lost, cent)
  for given in whole.sum()..cents {
    invariant whole.size == parts.size and lost.size == parts.size and whole.sum() == given
    invariant lost.sum() >= (cents - given) * cent
    invariant every at, part in parts {
      whole[at] >= 0
        and 0 <= lost[at] < cent
        and (whole[at] * cent + lost[at] == part
          or (lost[at] == 0 and 0 < whole[at] * cent - part <= cent - margin))
    }

    at = position_of_most(lost)
    prove lost[at] >= margin
    whole[at] += 1
    lost[at] = 0
  }

  whole
}

// A tie goes to the first.
fn position_of_most(amounts: [Int]) -> Size {
  proved require amounts.size > 0
  claim result < amounts.size and amounts.sum() <= amounts[result] * amounts.size

  var most: Size = 0
  for at, amount in amounts {
    invariant most < amounts.size and every earlier in 0..at { amounts[earlier] <= amounts[most] }

    if amount > amounts[most] { most = at }
  }

  proof at_most(amounts, amounts[most])
  most
}

proof fn at_most(amounts: [Int], most: Int) {
  require amounts.all(amount => amount <= most)
  claim amounts.sum() <= most * amounts.size

  if amounts.size > 0 { at_most(amounts[1..], most) }
}

proof fn split_in_two(parts: [Int], whole: [Int], lost: [Int], cent: Int) {
  require whole.size == parts.size and lost.size == parts.size
  require every at, part in parts { whole[at] * cent + lost[at] == part }
  claim whole.sum() * cent + lost.sum() == parts.sum()

  if parts.size > 0 { split_in_two(parts[1..], whole[1..], lost[1..], cent) }
}

spec fn estimate_for(use: Use, bill: Int, used: Int) -> Int {
  require bill >= 0 and used > 0 and use.payers.size > 0
  claim result >= 0
  claim 0 <= result * used * use.payers.size - bill * use.machines < used * use.payers.size

  shared_by = used * use.payers.size
  (bill * use.machines + shared_by - 1) / shared_by
}

spec fn machines_in(uses: [Use]) -> Int { uses.sum(use => use.machines) }

spec fn all_estimates(uses: [Use], bill: Int, used: Int) -> Int {
  uses.sum(use => estimate_for(use, bill, used) * use.payers.size)
}

// Together, the estimates are over by less than a speck for each slot and system.
proof fn estimates_add_up(uses: [Use], bill: Int, used: Int, count: Int) {
  require bill >= 0 and used > 0 and every use in uses { 0 < use.payers.size <= count }
  claim is_over(
    all_estimates(uses, bill, used),
    used,
    bill,
    machines_in(uses),
    uses.size,
    used * count,
  )

  [first, ..] = uses else return
  rest = uses[1..]
  own = estimate_for(first, bill, used) * first.payers.size
  estimates_add_up(rest, bill, used, count)
  prove used * first.payers.size <= used * count
  prove is_over(own, used, bill, first.machines, 1, used * count)
  errors_add_up(
    own,
    all_estimates(rest, bill, used),
    used,
    bill,
    first.machines,
    machines_in(rest),
    rest.size,
    used * count,
  )
  prove all_estimates(uses, bill, used) == own + all_estimates(rest, bill, used)
  prove machines_in(uses) == first.machines + machines_in(rest)
}

// Whether `estimate` × `all` is over `bill` × `own`, by less than `error` for each of some slots.
spec fn is_over(estimate: Int, all: Int, bill: Int, own: Int, slots: Int, error: Int) -> Bool {
  0 <= estimate * all - bill * own <= slots * (error - 1)
}

proof fn errors_add_up(
  one: Int,
  rest: Int,
  all: Int,
  bill: Int,
  own: Int,
  others: Int,
  slots: Int,
  error: Int,
) {
  require is_over(one, all, bill, own, 1, error) and is_over(rest, all, bill, others, slots, error)
  claim is_over(one + rest, all, bill, own + others, slots + 1, error)
}

proof fn total_is_close(total: Int, cents: Int, used: Int, slots: Int, count: Int) {
  require used > 0
    and slots > 0
    and is_over(total, used, cents * (slots * count), used, slots, used * count)
  claim cents * (slots * count) <= total < (cents + 1) * (slots * count)

  prove 0 <= (total - cents * (slots * count)) * used < slots * count * used
}

spec fn estimate_of(at: Int, uses: [Use], bill: Int, used: Int) -> Int {
  uses.sum(use => if pays(at, use) { estimate_for(use, bill, used) } else { 0 })
}

// One system's estimate is over by less than a speck for each slot.
proof fn estimate_is_close(at: Int, uses: [Use], bill: Int, used: Int, pieces: Int) {
  require bill >= 0 and used > 0 and can_be_cut(uses, pieces)

  spec all = used * pieces
  claim is_over(
    estimate_of(at, uses, bill, used),
    all,
    bill,
    pieces_of(at, uses, pieces),
    uses.size,
    all,
  )

  [first, ..] = uses else return
  rest = uses[1..]
  specks = if pays(at, first) { estimate_for(first, bill, used) } else { 0 }
  own = if pays(at, first) { first.machines * (pieces / first.payers.size) } else { 0 }
  estimate_is_close(at, rest, bill, used, pieces)
  prove is_over(specks, all, bill, own, 1, all) by {
    if pays(at, first) {
      slot_is_close(specks, bill, first.machines, used, first.payers.size, pieces)
    }
  }

  errors_add_up(
    specks,
    estimate_of(at, rest, bill, used),
    all,
    bill,
    own,
    pieces_of(at, rest, pieces),
    rest.size,
    all,
  )
  prove estimate_of(at, uses, bill, used) == specks + estimate_of(at, rest, bill, used)
  prove pieces_of(at, uses, pieces) == own + pieces_of(at, rest, pieces)
}

proof fn slot_is_close(specks: Int, bill: Int, machines: Int, used: Int, payers: Int, pieces: Int) {
  require pieces > 0 and payers > 0 and pieces % payers == 0
  require 0 <= specks * used * payers - bill * machines < used * payers
  claim is_over(specks, used * pieces, bill, machines * (pieces / payers), 1, used * pieces)

  each = pieces / payers
  prove each > 0 and pieces == payers * each
  prove 0 <= (specks * used * payers - bill * machines) * each < used * payers * each
}

proof fn rounding_is_fair(
  part: Int,
  at: Int,
  cents: Size,
  uses: [Use],
  bill: Int,
  used: Int,
  cent: Int,
) {
  spec estimate = estimate_of(at, uses, bill, used)

  require used > 0 and used == machines_in(uses) and cent > 0 and bill == cents * cent and part >= 0
  require -cent < part * cent - estimate <= cent - uses.size

  claim is_fair_part(part, at, cents, uses)

  prove every pieces: Int {
    if can_be_cut(uses, pieces) {
      is_part_of(cents, part, pieces_of(at, uses, pieces), used * pieces)
    }
  } by {
    if can_be_cut(uses, pieces) {
      estimate_is_close(at, uses, bill, used, pieces)
      errors_stay_under_a_cent(
        part,
        estimate,
        cents,
        pieces_of(at, uses, pieces),
        used * pieces,
        cent,
        uses.size,
      )
    }
  }
}

proof fn errors_stay_under_a_cent(
  part: Int,
  estimate: Int,
  cents: Int,
  own: Int,
  all: Int,
  cent: Int,
  margin: Int,
) {
  require all > 0 and cent > 0 and margin > 0 and part >= 0
  require is_over(estimate, all, cents * cent, own, margin, all)
  require -cent < part * cent - estimate <= cent - margin
  claim is_part_of(cents, part, own, all)

  prove -cent * all < (part * cent - estimate) * all <= (cent - margin) * all
  prove -all * cent < (part * all - cents * own) * cent < all * cent
}
