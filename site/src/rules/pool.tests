import ./samples { Few }

const half_price = Price { on_demand: 1, reserved: 0.50 }

fn on_for(hours: Int, machines: Size) -> Demand {
  List.filled_by(672, slot => if slot < hours * 4 { machines } else { 0 })
}

test "a bill is split by machine-hours, and not by hours or by machines" {
  // One machine is on for 12 hours, and four are on for one. That's 16 hours at $1.
  uses: List<Demand> = [
    List.filled_by(672, slot => if slot < 48 { 1 } else { 0 }),
    List.filled_by(672, slot => if slot < 4 { 4 } else { 0 }),
  ]
  expect Pool(uses, Price { on_demand: 1, reserved: 1 }).shares == [1200, 400]
}

test "a very large bill is shared out exactly" {
  uses: List<Demand> = List.filled(820, List.filled(672, 999))
  shares = Pool(uses, Price { on_demand: 1000, reserved: 1000 }).shares
  expect shares == List.filled(820, 999 * 168 * 100_000)
}

test "a bill with more ticks than an Int can hold is priced exactly" {
  machines = 20_000 * 999
  pool = Pool([List.filled(672, Size(machines))], Price { on_demand: 1000, reserved: 1000 })
  expect pool.cents == machines * 168 * 100_000 and pool.cents_with(Size(machines)) == pool.cents
}

test "held machines are topped up to the best number, and any beyond it are spare" {
  (held, more, spare, spare_cents, cents) = each(
    (0, 4, 0, 0, 45_600),
    (1, 3, 0, 0, 45_600),
    (4, 0, 0, 0, 45_600),
    (5, 0, 1, 2400, 48_000),
    (8, 0, 4, 21_600, 67_200),
  )

  pool = Pool([on_for(120, 4), on_for(60, 2)], half_price, held: Held(held))
  expect pool.more() == more and pool.spare() == spare and pool.spare_cents() == spare_cents
  expect pool.cents == cents and pool.shares == [cents * 4 / 5, cents / 5]
}

test "held machines that no system uses are still billed" {
  pool = Pool([on_for(0, 0)], half_price, held: 2)
  expect (pool.cents, pool.unused_cents, pool.spare_cents()) == (16_800, 16_800, 16_800)
  expect pool.shares == [0]
}

// The plain model bills hour by hour, in millionths of a dollar, and tries every number.
test "it finds what trying every further number does" (
  systems: List<(Few, u8)>,
  price: Price,
  few: Few,
  many: Held,
) {
  held: Held = each(Held(few), many)
  running = systems[..min(systems.size, 3)]
  demand =
    List.filled_by(168, hour => running.sum(((on, hours)) => if hour < hours { on } else { 0 }))
  bills = [0, Int(held)].map(owned => {
    List.filled_by(14, more => {
      (owned + more) * 168 * price.reserved.units
        + demand.sum(on => max(on - owned - more, 0)) * price.on_demand.units
    })
  })

  (otherwise, least) =
    (bills[0].min() else panic("there are 14"), bills[1].min() else panic("there are 14"))
  pool = Pool(running.map(((on, hours)) => on_for(hours, Size(on))), price, held: held)
  expect pool.more() == bills[1].find(least) and pool.cents == (least + 5000) / 10_000
  expect pool.spare() == max(held - (bills[0].find(otherwise) else panic("it's the least")), 0)
  expect pool.spare_cents() == pool.cents - (otherwise + 5000) / 10_000
}
