import ./budget { Budget }
import ./plan { Plan }
import ./reserve { Price }
import ./samples { at_a_dollar, database_and_users }

// No system runs on a 16-core, and the one that's held costs $84.00 a week.
fn with_one_unused(take plan: Plan) -> Budget {
  plan.set_price(:sixteen_core, Price { on_demand: 1, reserved: 0.50 })
  plan.set_held(:sixteen_core, 1)
  Budget(plan)
}

test "the painted systems pay for an unused size, by their machine-hours of all sizes" {
  // Portal has one machine for 10 hours, and Batch has five of another size for 6.
  var systems = database_and_users((8, 18), (16, 22))
  (systems[2].details.full.count, systems[2].details.full.size) = (5, :four_core)
  budget = with_one_unused(at_a_dollar(systems))
  expect budget.unused_shares == [0, 2100, 6300] and budget.no_payer_cents == 0
  expect budget.recharges == Budget(at_a_dollar(systems)).recharges
  expect budget.teams.values() == [0, 1900 + 2100, 1076 + 6300] and budget.cents == 11_376
}

test "a system that recharges keeps its part, even if its small size is the unused one" {
  var systems = database_and_users((8, 18), none)
  systems[1].details.support_payer = :causes
  systems[1].details.small.size = :sixteen_core
  expect with_one_unused(at_a_dollar(systems)).net_cents == [0, 1000 + 1000 + 8400, 0]
}

test "if nothing is painted, all the systems share it equally" {
  expect with_one_unused(at_a_dollar(database_and_users(none, none))).teams.values()
    == [2800, 2800, 2800]
}

test "with no systems, it's still in the week's cost" {
  budget = with_one_unused(Plan())
  expect (budget.cents, budget.no_payer_cents) == (8400, 8400)
}
