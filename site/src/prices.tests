// Entering prices, and the marks on those that are still samples.
import test_tabs { BrowserTab, css, open_blank_tab, open_tab }
import ./driving {
  open_file, open_reservations, open_with, rows, send_to_colleague, set_price, total,
}
import ./rules/plan { Plan, write_plan }
import ./rules/reserve { Price }
import ./rules/samples { batch_plan, every_hour, plan_of, sample, small_plan }
import ./rules/system { MachineSize, Machines }
import ./rules/week { Area }

with test_tabs

const price_refusal = "That price wasn't changed. Enter a number from 0 to 1,000 with up to six decimals, such as 0.067006."

fn entries(tab: BrowserTab) -> List<Text> {
  [tab.value("On demand, $ an hour"), tab.value("Reserved, $ an hour")]
}

test "prices with six decimals are used exactly, also after a reload and in another browser" {
  tab = open_reservations(batch_plan(every_hour))
  set_price(tab, "On demand", "0.067006")
  set_price(tab, "Reserved", "0.042214")
  expect tab.is_visible("Reserve 100 × 2-core") and total(tab) == "$709.20"

  tab.reload()
  other = send_to_colleague(tab)
  for page in [tab, other] {
    page.click("Reserve machines")
    expect page.is_visible("Reserve 100 × 2-core") and total(page) == "$709.20"
    expect entries(page) == ["0.067006", "0.042214"]
  }
}

test "a new price changes the advice, for that size alone" {
  tab = open_reservations(small_plan())
  expect tab.count(css(".prices .badge")) == 2
  set_price(tab, "Reserved", "0.005")
  expect tab.count(css(".prices .badge")) == 1 and tab.count(css(".prices > small")) == 1
  expect tab.is_visible("Reserve 2 × 2-core") and total(tab) == "$5.71"
  set_price(tab, "On demand", "0")
  expect tab.count(css(".prices small")) == 0
  expect tab.is_visible("Reserve 0 × 2-core") and total(tab) == "$4.03"
  expect tab.is_visible("At these prices, a reservation never saves anything.")
}

test "a millionth of a dollar can decide how many to reserve" {
  tab = open_reservations(batch_plan(Area.of((0, 6), (8, 19))))
  set_price(tab, "On demand", "0.100002")
  set_price(tab, "Reserved", "0.050001")
  expect tab.is_visible("Reserve 0 × 2-core") and total(tab) == "$840.02"
  set_price(tab, "Reserved", "0.05")
  expect tab.is_visible("Reserve 100 × 2-core") and total(tab) == "$840.00"
}

test "a plan that was saved with four decimals opens with the same prices and cost" {
  (systems, _) = write_plan(batch_plan(every_hour)).cut_text(`"prices"`)
  prices = List.filled(4, `{"on_demand":999.9999,"reserved":0.0423}`).join(",")
  older = systems + `"prices":[` + prices + `]}`
  tab = open_tab("/")
  if each(true, false) { tab.store(:local, "plan", older) } else { open_file(tab, older) }
  expect not tab.screen().contains("names")
  tab.reload()
  tab.click("Reserve machines")
  expect tab.is_visible("Reserve 100 × 2-core") and total(tab) == "$710.64"
  expect entries(tab) == ["999.9999", "0.0423"]
}

test "any other entry keeps the old price, and is told what a price can be" {
  tab = open_reservations(batch_plan(every_hour))
  set_price(tab, "On demand", "0.067006")
  set_price(tab, "Reserved", "0.042214")
  expect not tab.is_visible(price_refusal)
  set_price(tab, each("On demand", "Reserved"), each("0.0670061", "-1", "1000.000001", "cheap", ""))
  expect tab.is_visible(price_refusal)
  expect entries(tab) == ["0.067006", "0.042214"] and total(tab) == "$709.20"
}

test "what isn't a price is turned down" {
  tab = open_reservations(small_plan())
  for entry in ["-1", "cheap", "", "1001"] {
    set_price(tab, "Reserved", entry)
    expect total(tab) == "$15.23" and tab.value("Reserved, $ an hour") == "0.0605"
  }
}

test "the message is still there if a click on another screen ends the entry" {
  tab = open_reservations(batch_plan(every_hour))
  tab.type("Reserved, $ an hour", "cheap")
  tab.click("Costs and start times")
  expect tab.is_visible(price_refusal) and total(tab) == "$1,016.40"
}

test "a price can be typed in the digits and the decimal mark of the person's language" {
  (language, entry) =
    each(("en", " .5 "), ("de", "0,5"), ("de", "0.5"), ("ar-EG", "٠٫٥"), ("ja", "０.５"))
  tab = open_blank_tab()
  tab.set_language(language)
  tab.store(:local, "plan", write_plan(batch_plan(every_hour)))
  tab.visit("/")
  tab.click("Reserve machines")
  set_price(tab, "On demand", "1")
  set_price(tab, "Reserved", entry)
  expect total(tab) == "$8,400.00" and entries(tab) == ["1.0000", "0.5000"]
}

const sample_warning =
  "This rests on prices that are the same as the sample. The samples are made up."

fn warns_of_samples(tab: BrowserTab) -> Bool { tab.has_text(css(".summary .paid"), sample_warning) }

// Whether the Reserve screen marks the price on demand, and the reserved one.
fn marked_fields(tab: BrowserTab) -> List<Bool> {
  [1, 2].map(at => tab.has_text(css(".prices > :nth-child({at})"), "same as the sample"))
}

// Returns the report's prices and whether it warns, which have to be the same on paper.
fn reported(tab: BrowserTab) -> (List<Text>, Bool) {
  tab.click("Costs and start times")
  expect tab.is_visible("Hourly prices")
  on_screen = (rows(tab, "rates"), warns_of_samples(tab))
  tab.set_printing(true)
  expect (rows(tab, "rates"), warns_of_samples(tab)) == on_screen
  tab.set_printing(false)
  tab.click("Reserve machines")
  on_screen
}

test "each sample price is marked, and the cost has a warning, until it's replaced" {
  tab = open_with(batch_plan(Area.of((0, 4), (8, 17))))
  unused: List<Text> = [
    "4-core | $0.1920 | $0.1210",
    "8-core | $0.3840 | $0.2150",
    "16-core | $0.7680 | $0.3920",
  ]
  expect reported(tab)
    == (["2-core | same as the sample $0.0960 | same as the sample $0.0605"] + unused, true)
  expect marked_fields(tab) == [true, true]

  set_price(tab, "On demand", "0.067006")
  expect tab.is_visible("Reserve 0 × 2-core") and total(tab) == "$335.03"
  expect marked_fields(tab) == [false, true]
  expect reported(tab) == (["2-core | $0.067006 | same as the sample $0.0605"] + unused, true)

  set_price(tab, "Reserved", "0.042214")
  expect total(tab) == "$335.03" and marked_fields(tab) == [false, false]
  expect reported(tab) == (["2-core | $0.067006 | $0.042214"] + unused, false)
}

test "a held size's sample prices are marked, even if it's never on" {
  var plan = batch_plan(Area.of((0, 4), (8, 17)))
  plan.set_price(:two_core, Price { on_demand: 1, reserved: 1 })
  expect not reported(open_with(plan)).1
  plan.set_held(:eight_core, 1)
  (lines, warns) = reported(open_with(plan))
  expect warns
  expect lines[1..] == [
    "4-core | $0.1920 | $0.1210",
    "8-core | same as the sample $0.3840 | same as the sample $0.2150",
    "16-core | $0.7680 | $0.3920",
  ]
}

// One hour is painted on a 2-core machine. The other sizes are only on to support that.
fn using_every_size() -> Plan {
  plan_of(MachineSize.all.map(size => {
    var system = if size == :two_core {
      sample(0, [(Area.of((6, 6), (23, 23)), :small)], needs: [1, 2, 3])
    } else {
      sample(Int(size))
    }

    system.details.small = Machines { count: 1, size }
    system
  }))
}

test "whichever one price is left as its sample, just that one is marked" {
  set_time_limit(120s)
  left = MachineSize.all[each(0..4)]
  is_reserved = each(false, true)

  // The rest are as near to a sample as they can be, or are the size's other sample.
  var plan = using_every_size()
  for size in MachineSize.all {
    usual = Plan().price(size)
    plan.set_price(size, Price {
      on_demand: if size == left and not is_reserved { usual.on_demand } else { usual.reserved },
      reserved: if size == left and is_reserved {
        usual.reserved
      } else {
        usual.reserved + 0.000001
      },
    })
  }

  tab = open_with(plan)
  (lines, warns) = reported(tab)
  expect warns
  for at, size in MachineSize.all {
    marks = [size == left and not is_reserved, size == left and is_reserved]
    expect lines[at].split('|').list()[1..].map(cell => cell.contains("sample")) == marks
    tab.click(css(".size b", text: size.label))
    expect marked_fields(tab) == marks
  }
}
