const half_price = Price { on_demand: 0.10, reserved: 0.05 }

test "a reservation is billed in every slot, and only the overflow on demand" {
  demand: List<Size> = [0, 1, 3, 3]
  expect List.filled_by(5, count => cost(demand, half_price, count))
    == [700_000, 600_000, 600_000, 600_000, 800_000]
}

test "a tie goes to fewer reservations" { expect best_count([0, 1, 3, 3], half_price) == 1 }

test "a machine that's busy for longer than the break-even is reserved" {
  expect best_count([0, 2, 2, 9], half_price) == 2
}

test "odd prices and empty weeks" {
  expect best_count([4, 4], Price { on_demand: 0.10, reserved: 0.20 }) == 0
  expect best_count([0, 7], Price { on_demand: 0.10, reserved: 0 }) == 7
  expect best_count([0, 7], Price { on_demand: 0, reserved: 0 }) == 0
  expect best_count([], half_price) == 0
}

test "it finds what trying every count does" (machines: List<u8>, price: Price) {
  demand = machines.map(on => Size(on))
  costs = List.filled_by(257, count => cost(demand, price, count))
  expect costs.find(costs.min() else 0) == best_count(demand, price)
}

test "a number held is read with or without its comma" (held: Held) {
  expect read_held(" {held} ", each(".", ",")) == held
  expect read_held(held.with_commas(), ".") == held
}

test "nothing but a whole number from 0 to 9,999 is read as the number held" {
  entry =
    each("-1", "−1", "2.5", "2,5", "10000", "10,000", "two", "", "1e3", "1.000", "0,005", "1,,00")
  expect read_held(entry, each(".", ",")) is none
}

// Where decimals follow a comma, this could be 1 or 1,000.
expect read_held("1,000", ",") is none
expect read_held("١٢", ".") == Held(12)
