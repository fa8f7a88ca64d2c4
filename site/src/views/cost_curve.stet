// What the week would cost with each number of reservations, as bars that can be tried.
import ../rules/money { in_dollars }
import ../rules/pool { Pool }

const most_bars = 13

pub view CostCurve(pool: Pool, tried: Size, on.try_count: Size) {
  live counts = counts_to_show(pool)
  live tallest = max(@counts.map(count => pool.cents_with(count)).max() else 0, 1)

  <div class="curve" role="group" aria-label="Cost for each number of reservations">
    for count in @counts {
      cents = pool.cents_with(count)
      <button
        class="plain"
        class.best={count == pool.reserved}
        aria-label="Try {count}, for {in_dollars(cents)}"
        aria-pressed={count == tried}
        on.click={on.try_count(count)}
      >
        <small>{in_dollars(cents)}</small>
        <span class="column" style.height="{F64(cents) * 5.0 / F64(@tallest)}rem"></span>
        <b>{count}</b>
      </button>
    }
  </div>
  <p class="verdict muted" role="status">{verdict(pool, tried)}</p>
}

// Past the peak, each reservation only adds cost. A large pool shows the counts around its best.
// Those that are held can't be given back, so no count is below theirs.
fn counts_to_show(pool: Pool) -> List<Size> {
  end = min(
    max(pool.peak(), pool.held) + 2,
    max(pool.reserved + most_bars / 2 + 1, pool.held + most_bars),
  )
  start = max(end - most_bars, pool.held)
  List.filled_by(end - start, at => Size(start + at))
}

fn verdict(pool: Pool, tried: Size) -> Text {
  if tried == pool.reserved {
    number = if pool.held > 0 { "number of further reservations" } else { "number" }
    return "No other {number} costs less. Pick a bar to compare it."
  }

  extra = pool.cents_with(tried) - pool.cents
  difference = if extra == 0 { "the same" } else { "{in_dollars(extra)} more a week" }
  if pool.held > 0 {
    return "Reserving {tried - pool.held} more, for {tried} in all, would cost {difference}, so the budget keeps {pool.reserved} in all."
  }

  "Reserving {tried} would cost {difference}, so the budget keeps {pool.reserved}."
}
