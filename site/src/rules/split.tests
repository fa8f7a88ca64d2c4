import big { Integer }
import random

fn paid_by(payers: [Size], machines: Size = 1) -> Use { Use { machines, payers } }

expect split_bill(100, [paid_by([0, 1, 2])], 4) == [34, 33, 33, 0]
expect split_bill(0, [paid_by([0], machines: 0)], 2) == [0, 0]

test "a bill is spread by machine-hours, and then split equally" {
  uses = [paid_by([0], machines: 4), paid_by([1, 2]), paid_by([2]), paid_by([3], machines: 0)]
  expect split_bill(600, uses, 4) == [400, 50, 150, 0]
}

test "the week is added up before it's rounded" {
  expect split_bill(672, List.filled(672, paid_by([0, 1, 2])), 3) == [224, 224, 224]
}

// Whether each part is less than a cent from the exact one, which is worked out in big integers.
pub fn expect_within_a_cent(parts: [Int], cents: Int, uses: [Use]) {
  var common = Integer.from_int(1)
  for size in Set.of(uses.map(use => use.payers.size)) { common = common.mul_int(size) }

  var weights = parts.map(_ => Integer.from_int(0))
  for use in uses {
    division = common.div_rem_floor(Integer.from_int(use.payers.size)) else panic("somebody pays")
    for payer in use.payers {
      weights[payer] = weights[payer].add(division.quotient.mul_int(use.machines))
    }
  }

  whole = common.mul_int(max(uses.sum(use => use.machines), 1))
  expect parts.sum() == cents
  for at, part in parts {
    expect whole.mul_int(part).sub(weights[at].mul_int(cents)).abs().compare(whole) < 0
  }
}

test "each part is within a cent, however many share each slot" (seed: u32, cents: u32) {
  var dice = random.new(seed)
  count = Size(1 + dice.below(100))
  uses = List.filled_by(1 + dice.below(672), _ => {
    first = dice.below(count)
    paid_by(
      List.filled_by(1 + dice.below(count), at => Size((first + at) % count)),
      machines: 1 + dice.below(999),
    )
  })

  expect_within_a_cent(split_bill(cents, uses, count), cents, uses)
}

test "the dearest system's bill is split among 200, in every number of ways" {
  cents = 2 * 999 * 168 * 100_000
  uses = List.filled_by(672, slot => {
    paid_by(List.filled_by(1 + slot % 200, at => Size(at)), machines: 2 * 999)
  })

  expect_within_a_cent(split_bill(cents, uses, 200), cents, uses)
}
