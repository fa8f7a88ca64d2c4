// Says in words why a pool's number of reservations is the right one.
import ./money { in_dollars }
import ./pool { Pool }
import ./reserve { busy_slots }
import ./slots { in_hours, slots_in_week }

pub fn advice(pool: Pool) -> Text {
  price = pool.price
  if pool.peak() == 0 { return "No system runs on this size." }
  if price.reserved >= price.on_demand {
    return "At these prices, a reservation never saves anything."
  }

  break_even = slots_in_week * price.reserved.units / price.on_demand.units
  rule = "A reservation pays if its machine is busy for more than {in_hours(break_even)} of the week's 168 hours."
  next = "machine {pool.ideal + 1} would be busy for {busy_hours(pool, pool.ideal + 1)}"
  if pool.ideal == 0 { return "{rule} Here {next}." }
  "{rule} Machine {pool.ideal} is busy for {busy_hours(pool, pool.ideal)}, but {next}."
}

pub fn describe_spare(pool: Pool) -> Text {
  cost = "{in_dollars(pool.spare_cents())} to the week's cost"
  match pool.spare() {
    0 => "No held machine is spare."
    1 => "1 held machine is spare, and adds {cost}."
    else => "{pool.spare()} held machines are spare, and add {cost}."
  }
}

fn busy_hours(pool: Pool, machine: Int) -> Text { in_hours(busy_slots(pool.demand, machine)) }
