// How many machines of one size to reserve. `demand` has the number that are on in each slot.
import json { Json }
import ./money { Dollars, Rate, in_plain_digits }

// What a machine costs for an hour. A reserved one is billed even while it's off.
pub data Price { on_demand: Rate, reserved: Rate }

pub Price is Json {
  version = 2
  fn upgrade(take old: PriceV1) -> Price {
    claim result.on_demand.units == old.on_demand.units * 100
    claim result.reserved.units == old.reserved.units * 100

    Price {
      on_demand: Dollars.units(old.on_demand.units * 100),
      reserved: Dollars.units(old.reserved.units * 100),
    }
  }
}

// Earlier releases saved four decimals.
type DollarsV1 = Decimal(4)
type RateV1 = DollarsV1 where 0 <= it <= 1000, "must be from 0 to 1,000"
data PriceV1 { on_demand: RateV1, reserved: RateV1 }
pub PriceV1 is Json

// How many reservations of one size have already been bought.
pub type Held = Int where 0 <= it <= 9999, "must be a whole number from 0 to 9,999"

// Reads a number in any language's digits. It may have a comma for thousands, as 9,999 does.
pub fn read_held(typed: Str, decimal_mark: Str) -> Held? {
  var number = in_plain_digits(typed, decimal_mark)
  if number.bytes is ['1'..='9', ',', _, _, _] { number = "{number[..1]}{number[2..]}" }
  Held.of(try number.bytes.parse_digits(10))
}

// What the provider charges, slot by slot, in ticks.
pub spec fn invoice(demand: [Size], price: Price, reserved: Int) -> Int {
  demand.sum(on => reserved * price.reserved.units + max(on - reserved, 0) * price.on_demand.units)
}

// Returns the cost of the week, in ticks.
pub fn cost(demand: [Size], price: Price, reserved: Size) -> i128 {
  claim result == invoice(demand, price, reserved) and result >= 0

  overflow = demand.sum(on => max(on - reserved, 0))
  i128(reserved) * demand.size * price.reserved.units + i128(overflow) * price.on_demand.units
}

// Returns the number of slots in which at least `machines` are on.
pub fn busy_slots(demand: [Size], machines: Int) -> Int { demand.count(on => on >= machines) }

// Each machine is busy for no longer than the one before it. So once one doesn't pay for its
// reservation, no later one can.
pub fn best_count(demand: [Size], price: Price) -> Size {
  claim every other: Size {
    invoice(demand, price, result) <= invoice(demand, price, other)
  }

  // A tie goes to the smaller commitment, and no machine is reserved that would never be on.
  claim every fewer in 0..result {
    invoice(demand, price, result) < invoice(demand, price, fewer)
  }

  claim result == 0 or demand.any(on => on >= result)

  // So if more than this are already held, it's cheapest to add none.
  claim every held: Size {
    every other: Size {
      if result <= held <= other {
        invoice(demand, price, held) <= invoice(demand, price, other)
      }
    }
  }

  reservation = demand.size * price.reserved.units
  var count: Size = 0
  while busy_slots(demand, count + 1) * price.on_demand.units > reservation {
    invariant count == 0 or demand.count(on => on >= count) * price.on_demand.units > reservation

    count += 1
  }

  prove every other: Size {
    if other >= count {
      invoice(demand, price, count) <= invoice(demand, price, other)
    }
  } by {
    if other >= count { saving_is_bounded(demand, price, count, other) }
  }

  prove every fewer in 0..count {
    invoice(demand, price, count) < invoice(demand, price, fewer)
  } by {
    saving_is_bounded(demand, price, fewer, count)
  }

  prove every held: Size {
    every other: Size {
      if count <= held <= other {
        invoice(demand, price, held) <= invoice(demand, price, other)
      }
    }
  } by {
    if count <= held <= other {
      saving_is_bounded(demand, price, held, other)
      later_machines_save_less(demand, price, count + 1, held + 1)
    }
  }

  count
}

pub proof fn invoice_in_two_parts(demand: [Size], price: Price, reserved: Int) {
  claim invoice(demand, price, reserved)
    == reserved * demand.size * price.reserved.units
      + demand.sum(on => max(on - reserved, 0)) * price.on_demand.units

  if demand.size > 0 { invoice_in_two_parts(demand[1..], price, reserved) }
}

// What's saved by reserving the machine with this number, which may be negative.
spec fn saving(demand: [Size], price: Price, machine: Int) -> Int {
  demand.count(on => on >= machine) * price.on_demand.units - demand.size * price.reserved.units
}

// Of the machines that are added between two counts, the first saves most and the last saves least.
proof fn saving_is_bounded(demand: [Size], price: Price, low: Int, high: Int) {
  require low <= high

  spec saved = invoice(demand, price, low) - invoice(demand, price, high)
  claim (high - low) * saving(demand, price, high) <= saved
  claim saved <= (high - low) * saving(demand, price, low + 1)

  // Each invoice is its reservations plus its overflow.
  invoice_in_two_parts(demand, price, low)

  // With both of them split in that way, only the change in the overflow is left to bound.
  invoice_in_two_parts(demand, price, high)
  overflow_is_bounded(demand, low, high)
}

proof fn later_machines_save_less(demand: [Size], price: Price, earlier: Int, later: Int) {
  require earlier <= later
  claim saving(demand, price, later) <= saving(demand, price, earlier)
}

proof fn overflow_is_bounded(demand: [Size], low: Int, high: Int) {
  require low <= high

  spec covered = demand.sum(on => max(on - low, 0)) - demand.sum(on => max(on - high, 0))
  claim (high - low) * demand.count(on => on >= high) <= covered
  claim covered <= (high - low) * demand.count(on => on >= low + 1)

  if demand.size > 0 { overflow_is_bounded(demand[1..], low, high) }
}
