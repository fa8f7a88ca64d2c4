// Spreads one system's bill evenly over its machine-hours, and splits each slot equally among those
// who pay for it.
//
// The exact parts are fractions whose common denominator outgrows an i128, once some tens of
// systems share slots. So each part is overestimated, in specks of a cent. The specks are so small
// that rounding the estimates still ends less than a cent from the exact parts.
import ./estimates {
  all_estimates, estimate_for, estimate_of, estimates_add_up, rounding_is_fair, total_is_close,
}
import ./pool { is_part_of }

// A slot in which `machines` are on. `payers` has the positions of the systems that pay for it.
pub data Use { machines: Size, payers: List<Size> }

// It has some of the first `count` positions, each of them once.
pub spec fn are_positions(payers: [Size], count: Int) -> Bool {
  payers.size <= count and payers.all(payer => payer < count) and payers.all_distinct(it => it)
}

// Returns what each of `count` systems pays, in whole cents.
pub fn split_bill(cents: Size, uses: [Use], count: Size) -> List<Int> {
  proved require cents == 0 or uses.sum(use => use.machines) > 0
  proved require every use in uses { use.payers.size > 0 and are_positions(use.payers, count) }
  claim result.size == count and result.sum() == cents and result.all(part => part >= 0)
  claim every at, part in result { is_fair_part(part, at, cents, uses) }
  claim every at, part in result { part == 0 or uses.any(use => pays(at, use)) }

  if cents == 0 { return List.filled(count, 0) }
  used = uses.sum(use => use.machines)

  // An estimate is over by less than a speck for each slot.
  specks_in_cent = uses.size * count
  bill = i128(cents) * specks_in_cent
  estimates = tally(uses, count, use => specks_for(use, bill, used))
  prove uses.size > 0 and count > 0
  prove estimates.sum() == all_estimates(uses, bill, used)
  prove every at, estimate in estimates {
    estimate == estimate_of(at, uses, bill, used) and estimate >= 0
  }

  proof estimates_add_up(uses, bill, used, count)
  proof total_is_close(estimates.sum(), cents, used, uses.size, count)
  parts = rounded(cents, estimates, uses.size)
  prove every at, part in parts { is_fair_part(part, at, cents, uses) } by {
    rounding_is_fair(part, at, cents, uses, bill, used, specks_in_cent)
  }

  parts
}

// Whether `part` is less than a cent from exactly what the system at `at` owes of the bill. To
// count in whole numbers, each machine's slot is cut into any number of `pieces` that its payers
// can share.
pub spec fn is_fair_part(part: Int, at: Int, bill: Int, uses: [Use]) -> Bool {
  every pieces: Int {
    if can_be_cut(uses, pieces) {
      is_part_of(bill, part, pieces_of(at, uses, pieces), uses.sum(use => use.machines) * pieces)
    }
  }
}

pub spec fn can_be_cut(uses: [Use], pieces: Int) -> Bool {
  pieces > 0 and every use in uses { use.payers.size > 0 and pieces % use.payers.size == 0 }
}

pub spec fn pieces_of(at: Int, uses: [Use], pieces: Int) -> Int {
  uses.sum(use => if pays(at, use) { use.machines * (pieces / use.payers.size) } else { 0 })
}

pub spec fn pays(at: Int, use: Use) -> Bool { use.payers.any(payer => payer == at) }

// Adds up an amount for each of `count` systems, over the slots that it pays for.
pub fn tally(uses: [Use], count: Size, amount_for: pure fn(Use) -> Int) -> List<Int> {
  proved require every use in uses { are_positions(use.payers, count) }
  claim result.size == count
  claim result.sum() == uses.sum(use => amount_for(use) * use.payers.size)
  claim every at, total in result {
    total == uses.sum(use => if pays(at, use) { amount_for(use) } else { 0 })
  }

  var totals = List.filled(count, 0)
  for use in uses { add_to_each(edit totals, use.payers, amount_for(use)) }

  totals
}

fn add_to_each(edit totals: List<Int>, payers: [Size], amount: Int) {
  proved require are_positions(payers, totals.size)
  claim totals.size == (old totals).size
  claim totals.sum() == (old totals).sum() + amount * payers.size
  claim every at, total in old totals {
    totals[at] == total + if payers.any(payer => payer == at) { amount } else { 0 }
  }

  for payer in payers { totals[payer] += amount }
}

// What each payer owes for this slot, rounded up. `bill` is in specks, and is for `used` slots.
fn specks_for(use: Use, bill: i128, used: Int) -> Int {
  require bill >= 0 and used > 0 and use.payers.size > 0
  claim result == estimate_for(use, bill, used)

  shared_by = i128(used) * use.payers.size
  Int((bill * use.machines + shared_by - 1) / shared_by)
}

// Rounds each part down to whole cents, and gives the odd cents to those that lost the most by it.
// A cent has `margin` specks for each part, so one that's rounded up had lost at least that many.
fn rounded(cents: Int, parts: [Int], margin: Int) -> List<Int> {
  spec cent = margin * parts.size
  proved require margin > 0 and parts.size > 0 and parts.all(part => part >= 0)
  proved require cents * cent <= parts.sum() < (cents + 1) * cent
  claim result.size == parts.size and result.sum() == cents
  claim every at, part in parts {
    result[at] >= 0 and -cent < result[at] * cent - part <= cent - margin
  }

  specks_in_cent = margin * parts.size
  var whole = parts.map(part => part / specks_in_cent)
  var lost = parts.map(part => part % specks_in_cent)
  proof split_in_two(parts, whole, lost, cent)
  for given in whole.sum()..cents {
    invariant whole.size == parts.size and lost.size == parts.size and whole.sum() == given
    invariant lost.sum() >= (cents - given) * cent
    invariant every at, part in parts {
      whole[at] >= 0
        and 0 <= lost[at] < cent
        and (whole[at] * cent + lost[at] == part
          or (lost[at] == 0 and 0 < whole[at] * cent - part <= cent - margin))
    }

    at = position_of_most(lost)
    prove lost[at] >= margin
    whole[at] += 1
    lost[at] = 0
  }

  whole
}

// A tie goes to the first.
fn position_of_most(amounts: [Int]) -> Size {
  proved require amounts.size > 0
  claim result < amounts.size and amounts.sum() <= amounts[result] * amounts.size

  var most: Size = 0
  for at, amount in amounts {
    if amount > amounts[most] { most = at }
  }

  most
}

proof fn split_in_two(parts: [Int], whole: [Int], lost: [Int], cent: Int) {
  require whole.size == parts.size and lost.size == parts.size
  require every at, part in parts { whole[at] * cent + lost[at] == part }
  claim whole.sum() * cent + lost.sum() == parts.sum()

  if parts.size > 0 { split_in_two(parts[1..], whole[1..], lost[1..], cent) }
}
