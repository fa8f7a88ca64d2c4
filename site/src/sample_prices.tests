import test_tabs { BrowserTab, css }
import ./driving { open_with, rows, set_price, total }
import ./rules/plan { Plan }
import ./rules/reserve { Price }
import ./rules/samples { batch_plan, plan_of, sample }
import ./rules/system { MachineSize, Machines }
import ./rules/week { Area }

with test_tabs

const sample_warning =
  "This rests on prices that are the same as the sample. The samples are made up."

fn warns_of_samples(tab: BrowserTab) -> Bool { tab.has_text(css(".summary .paid"), sample_warning) }

// Whether the Reserve screen marks the price on demand, and the reserved one.
fn marked_fields(tab: BrowserTab) -> List<Bool> {
  [1, 2].map(at => tab.has_text(css(".prices > :nth-child({at})"), "same as the sample"))
}

// Returns the report's prices and whether it warns, which have to be the same on paper.
fn reported(tab: BrowserTab) -> (List<Text>, Bool) {
  tab.click("Costs and start times")
  expect tab.is_visible("Hourly prices")
  on_screen = (rows(tab, "rates"), warns_of_samples(tab))
  tab.set_printing(true)
  expect (rows(tab, "rates"), warns_of_samples(tab)) == on_screen
  tab.set_printing(false)
  tab.click("Reserve machines")
  on_screen
}

test "each sample price is marked, and the cost has a warning, until it's replaced" {
  tab = open_with(batch_plan(Area.of((0, 4), (8, 17))))
  unused: List<Text> = [
    "4-core | $0.1920 | $0.1210",
    "8-core | $0.3840 | $0.2150",
    "16-core | $0.7680 | $0.3920",
  ]
  expect reported(tab)
    == (["2-core | same as the sample $0.0960 | same as the sample $0.0605"] + unused, true)
  expect marked_fields(tab) == [true, true]

  set_price(tab, "On demand", "0.067006")
  expect tab.is_visible("Reserve 0 × 2-core") and total(tab) == "$335.03"
  expect marked_fields(tab) == [false, true]
  expect reported(tab) == (["2-core | $0.067006 | same as the sample $0.0605"] + unused, true)

  set_price(tab, "Reserved", "0.042214")
  expect total(tab) == "$335.03" and marked_fields(tab) == [false, false]
  expect reported(tab) == (["2-core | $0.067006 | $0.042214"] + unused, false)
}

test "a held size's sample prices are marked, even if it's never on" {
  var plan = batch_plan(Area.of((0, 4), (8, 17)))
  plan.set_price(:two_core, Price { on_demand: 1, reserved: 1 })
  expect not reported(open_with(plan)).1
  plan.set_held(:eight_core, 1)
  (lines, warns) = reported(open_with(plan))
  expect warns
  expect lines[1..] == [
    "4-core | $0.1920 | $0.1210",
    "8-core | same as the sample $0.3840 | same as the sample $0.2150",
    "16-core | $0.7680 | $0.3920",
  ]
}

// One hour is painted on a 2-core machine. The other sizes are only on to support that.
fn using_every_size() -> Plan {
  plan_of(MachineSize.all.map(size => {
    var system = if size == :two_core {
      sample(0, [(Area.of((6, 6), (23, 23)), :small)], needs: [1, 2, 3])
    } else {
      sample(Int(size))
    }

    system.details.small = Machines { count: 1, size }
    system
  }))
}

test "whichever one price is left as its sample, just that one is marked" {
  set_time_limit(120s)
  left = MachineSize.all[each(0..4)]
  is_reserved = each(false, true)

  // The rest are as near to a sample as they can be, or are the size's other sample.
  var plan = using_every_size()
  for size in MachineSize.all {
    usual = Plan().price(size)
    plan.set_price(size, Price {
      on_demand: if size == left and not is_reserved { usual.on_demand } else { usual.reserved },
      reserved: if size == left and is_reserved {
        usual.reserved
      } else {
        usual.reserved + 0.000001
      },
    })
  }

  tab = open_with(plan)
  (lines, warns) = reported(tab)
  expect warns
  for at, size in MachineSize.all {
    marks = [size == left and not is_reserved, size == left and is_reserved]
    expect lines[at].split('|').list()[1..].map(cell => cell.contains("sample")) == marks
    tab.click(css(".size b", text: size.label))
    expect marked_fields(tab) == marks
  }
}
