// Why split.stet's estimates are close enough to round. It's all proof, so none of it runs.
import ./pool { is_part_of }
import ./split { Use, can_be_cut, is_fair_part, pays, pieces_of }

// What each payer owes for one slot, rounded up to a whole speck.
pub spec fn estimate_for(use: Use, bill: Int, used: Int) -> Int {
  require bill >= 0 and used > 0 and use.payers.size > 0
  claim result >= 0
  claim 0 <= result * used * use.payers.size - bill * use.machines < used * use.payers.size

  shared_by = used * use.payers.size
  (bill * use.machines + shared_by - 1) / shared_by
}

spec fn machines_in(uses: [Use]) -> Int { uses.sum(use => use.machines) }

pub spec fn all_estimates(uses: [Use], bill: Int, used: Int) -> Int {
  uses.sum(use => estimate_for(use, bill, used) * use.payers.size)
}

// Together, the estimates are over by less than a speck for each slot and system.
pub proof fn estimates_add_up(uses: [Use], bill: Int, used: Int, count: Int) {
  require bill >= 0 and used > 0 and every use in uses { 0 < use.payers.size <= count }
  claim is_over(
    all_estimates(uses, bill, used),
    used,
    bill,
    machines_in(uses),
    uses.size,
    used * count,
  )

  [first, ..] = uses else return
  rest = uses[1..]
  estimates_add_up(rest, bill, used, count)
  prove used * first.payers.size <= used * count
}

// Whether `estimate` × `all` is over `bill` × `own`, by less than `error` for each of some slots.
spec fn is_over(estimate: Int, all: Int, bill: Int, own: Int, slots: Int, error: Int) -> Bool {
  0 <= estimate * all - bill * own <= slots * (error - 1)
}

proof fn errors_add_up(
  one: Int,
  rest: Int,
  all: Int,
  bill: Int,
  own: Int,
  others: Int,
  slots: Int,
  error: Int,
) {
  require is_over(one, all, bill, own, 1, error) and is_over(rest, all, bill, others, slots, error)
  claim is_over(one + rest, all, bill, own + others, slots + 1, error)
}

pub proof fn total_is_close(total: Int, cents: Int, used: Int, slots: Int, count: Int) {
  require used > 0
    and slots > 0
    and is_over(total, used, cents * (slots * count), used, slots, used * count)
  claim cents * (slots * count) <= total < (cents + 1) * (slots * count)
}

pub spec fn estimate_of(at: Int, uses: [Use], bill: Int, used: Int) -> Int {
  uses.sum(use => if pays(at, use) { estimate_for(use, bill, used) } else { 0 })
}

// One system's estimate is over by less than a speck for each slot.
proof fn estimate_is_close(at: Int, uses: [Use], bill: Int, used: Int, pieces: Int) {
  require bill >= 0 and used > 0 and can_be_cut(uses, pieces)

  spec all = used * pieces
  claim is_over(
    estimate_of(at, uses, bill, used),
    all,
    bill,
    pieces_of(at, uses, pieces),
    uses.size,
    all,
  )

  [first, ..] = uses else return
  rest = uses[1..]
  specks = if pays(at, first) { estimate_for(first, bill, used) } else { 0 }
  own = if pays(at, first) { first.machines * (pieces / first.payers.size) } else { 0 }
  estimate_is_close(at, rest, bill, used, pieces)
  prove is_over(specks, all, bill, own, 1, all) by {
    if pays(at, first) {
      slot_is_close(specks, bill, first.machines, used, first.payers.size, pieces)
    }
  }

  errors_add_up(
    specks,
    estimate_of(at, rest, bill, used),
    all,
    bill,
    own,
    pieces_of(at, rest, pieces),
    rest.size,
    all,
  )
}

proof fn slot_is_close(specks: Int, bill: Int, machines: Int, used: Int, payers: Int, pieces: Int) {
  require pieces > 0 and payers > 0 and pieces % payers == 0
  require 0 <= specks * used * payers - bill * machines < used * payers
  claim is_over(specks, used * pieces, bill, machines * (pieces / payers), 1, used * pieces)
}

pub proof fn rounding_is_fair(
  part: Int,
  at: Int,
  cents: Size,
  uses: [Use],
  bill: Int,
  used: Int,
  cent: Int,
) {
  spec estimate = estimate_of(at, uses, bill, used)

  require used > 0 and used == machines_in(uses) and cent > 0 and bill == cents * cent and part >= 0
  require -cent < part * cent - estimate <= cent - uses.size

  claim is_fair_part(part, at, cents, uses)

  prove every pieces: Int {
    if can_be_cut(uses, pieces) {
      is_part_of(cents, part, pieces_of(at, uses, pieces), used * pieces)
    }
  } by {
    if can_be_cut(uses, pieces) {
      estimate_is_close(at, uses, bill, used, pieces)
      errors_stay_under_a_cent(
        part,
        estimate,
        cents,
        pieces_of(at, uses, pieces),
        used * pieces,
        cent,
        uses.size,
      )
    }
  }
}

proof fn errors_stay_under_a_cent(
  part: Int,
  estimate: Int,
  cents: Int,
  own: Int,
  all: Int,
  cent: Int,
  margin: Int,
) {
  require all > 0 and cent > 0 and margin > 0 and part >= 0
  require is_over(estimate, all, cents * cent, own, margin, all)
  require -cent < part * cent - estimate <= cent - margin
  claim is_part_of(cents, part, own, all)
}
