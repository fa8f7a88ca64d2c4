// Shares a bill in proportion to `weights`, in whole cents. It rounds the running total, and not
// each share, so no cent is lost.
pub fn share_out(cents: Int, weights: [Size]) -> List<Int> {
  spec whole = weights.sum()
  require cents >= 0
  proved require cents == 0 or whole > 0
  claim result.size == weights.size and result.sum() == cents

  // Each share is less than a cent from the exact one, and whoever used nothing pays nothing.
  claim every at, share in result {
    share >= 0
      and if weights[at] == 0 {
        share == 0
      } else {
        -whole < share * whole - cents * weights[at] < whole
      }
  }

  if cents == 0 { return List.filled(weights.size, 0) }
  total_weight = weights.sum()
  var shares = List<Int>(), left_over = 0
  for at, weight in weights {
    invariant 0 <= left_over < total_weight
    invariant shares.sum() * total_weight + left_over == cents * weights[..at].sum()

    owed = i128(cents) * weight + left_over
    shares.push(Int(owed / total_weight))
    left_over = Int(owed % total_weight)
  }

  shares
}

expect share_out(100, [1, 1, 1]) == [33, 33, 34]
expect share_out(1, [0, 5, 5, 0]) == [0, 0, 1, 0]
expect share_out(0, [0, 0]) == [0, 0]

test "any bill that an Int can hold is shared out" (less: Size, others: List<u32>) {
  cents = each(Int(less), Int.max_value() - less)
  weights = others.map(weight => Size(weight)) + [Size(1)]
  expect share_out(cents, weights).sum() == cents
}
