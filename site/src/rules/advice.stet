// Says in words why a pool's number of reservations is the right one.
import ./pool { Pool }
import ./reserve { busy_slots }
import ./slots { in_hours, slots_in_week }

pub fn advice(pool: Pool) -> Text {
  price = pool.price
  if pool.peak() == 0 { return "No system runs on this size." }
  if price.reserved >= price.on_demand {
    return "At these prices, a reservation never saves anything."
  }

  break_even = slots_in_week * price.reserved.units / price.on_demand.units
  rule = "A reservation pays if its machine is busy for more than {in_hours(break_even)} of the week's 168 hours."
  next = "machine {pool.reserved + 1} would be busy for {busy_hours(pool, pool.reserved + 1)}"
  if pool.reserved == 0 { return "{rule} Here {next}." }
  "{rule} Machine {pool.reserved} is busy for {busy_hours(pool, pool.reserved)}, but {next}."
}

fn busy_hours(pool: Pool, machine: Int) -> Text { in_hours(busy_slots(pool.demand, machine)) }
