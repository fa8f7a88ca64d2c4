// Who pays for held machines of a size that no system runs on. Such a bill has no machine-hours of
// its own to be split by, and the teams' shares still have to add up to the total.
import ./pool { Pool }
import ./shares { share_out }
import ./system { System }

// Returns each system's part of those bills.
pub fn share_unused(systems: [System], pools: [Pool]) -> List<Int> {
  spec bill = pools.sum(pool => pool.unused_cents)
  claim result.size == systems.size and (systems.is_empty() or result.sum() == bill)
  claim result.all(share => share >= 0 and (bill > 0 or share == 0))

  cents = pools.sum(pool => pool.unused_cents)
  if cents == 0 or systems.is_empty() { return List.filled(systems.size, 0) }

  // An unpainted system that recharges is meant to keep nothing, so the painted ones pay.
  weights = List.filled_by(systems.size, at => {
    if systems[at].is_painted() { Size(pools.sum(pool => pool.uses[at].sum())) } else { 0 }
  })

  share_out(cents, if weights.sum() > 0 { weights } else { List.filled(systems.size, Size(1)) })
}

pub fn describe_unused(systems: [System]) -> Text {
  who = if systems.any(system => system.is_painted()) {
    "are shared by the painted systems' machine-hours of all sizes"
  } else if systems.is_empty() {
    "have nobody to pay for them until there's a system"
  } else {
    "are shared equally by all the systems, while none is painted"
  }

  "Held machines of a size that's never on {who}."
}
