// Spreads one system's bill evenly over its machine-hours, and splits each slot equally among those
// who pay for it.
//
// The exact parts are fractions whose common denominator outgrows any integer type, once some tens
// of systems share slots. So each part is overestimated, in specks of a cent. The specks are so
// small that rounding the estimates still ends less than a cent from the exact parts.

// A slot in which `machines` are on. `payers` has the positions of the systems that pay for it.
pub data Use { machines: Size, payers: List<Size> }

// Returns what each of `count` systems pays, in whole cents.
pub fn split_bill(cents: Size, uses: [Use], count: Size) -> List<Int> {
  require cents == 0 or uses.sum(use => use.machines) > 0
  require uses.all(use => use.payers.size > 0)

  if cents == 0 { return List.filled(count, 0) }

  used = uses.sum(use => use.machines)

  // An estimate is over by less than a speck for each slot.
  specks_in_cent = uses.size * count
  estimates = tally(uses, count, use => {
    shared_by = i128(used) * use.payers.size
    Int((i128(cents) * specks_in_cent * use.machines + shared_by - 1) / shared_by)
  })

  rounded(cents, estimates, specks_in_cent)
}

// Adds up an amount for each of `count` systems, over the slots that it pays for.
pub fn tally(uses: [Use], count: Size, amount_for: fn(Use) -> Int) -> List<Int> {
  var totals = List.filled(count, 0)
  for use in uses {
    amount = amount_for(use)
    for payer in use.payers { totals[payer] += amount }
  }

  totals
}

// Rounds each part down to whole cents, and gives the odd cents to those that lost the most by it.
fn rounded(cents: Int, parts: [Int], specks_in_cent: Int) -> List<Int> {
  var whole = parts.map(part => part / specks_in_cent)
  var lost = parts.map(part => part % specks_in_cent)
  for _ in whole.sum()..cents {
    at = position_of_most(lost)
    whole[at] += 1
    lost[at] = 0
  }

  whole
}

// A tie goes to the first.
fn position_of_most(amounts: [Int]) -> Size {
  var most: Size = 0
  for at, amount in amounts {
    if amount > amounts[most] { most = at }
  }

  most
}
