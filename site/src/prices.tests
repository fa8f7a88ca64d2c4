import test_tabs { BrowserTab, open_blank_tab, open_tab }
import ./driving { open_file, open_reservations, send_to_colleague, set_price, total }
import ./rules/plan { write_plan }
import ./rules/samples { batch_plan, every_hour }
import ./rules/week { Area }

with test_tabs

const price_refusal = "That price wasn't changed. Enter a number from 0 to 1,000 with up to six decimals, such as 0.067006."

fn entries(tab: BrowserTab) -> List<Text> {
  [tab.value("On demand, $ an hour"), tab.value("Reserved, $ an hour")]
}

test "prices with six decimals are used exactly, also after a reload and in another browser" {
  tab = open_reservations(batch_plan(every_hour))
  set_price(tab, "On demand", "0.067006")
  set_price(tab, "Reserved", "0.042214")
  expect tab.is_visible("Reserve 100 × 2-core") and total(tab) == "$709.20"

  tab.reload()
  other = send_to_colleague(tab)
  for page in [tab, other] {
    page.click("Reserve machines")
    expect page.is_visible("Reserve 100 × 2-core") and total(page) == "$709.20"
    expect entries(page) == ["0.067006", "0.042214"]
  }
}

test "a millionth of a dollar can decide how many to reserve" {
  tab = open_reservations(batch_plan(Area.of((0, 6), (8, 19))))
  set_price(tab, "On demand", "0.100002")
  set_price(tab, "Reserved", "0.050001")
  expect tab.is_visible("Reserve 0 × 2-core") and total(tab) == "$840.02"
  set_price(tab, "Reserved", "0.05")
  expect tab.is_visible("Reserve 100 × 2-core") and total(tab) == "$840.00"
}

test "a plan that was saved with four decimals opens with the same prices and cost" {
  (systems, _) = write_plan(batch_plan(every_hour)).cut_text(`"prices"`)
  prices = List.filled(4, `{"on_demand":999.9999,"reserved":0.0423}`).join(",")
  older = systems + `"prices":[` + prices + `]}`
  tab = open_tab("/")
  if each(true, false) { tab.store(:local, "plan", older) } else { open_file(tab, older) }
  expect not tab.screen().contains("names")
  tab.reload()
  tab.click("Reserve machines")
  expect tab.is_visible("Reserve 100 × 2-core") and total(tab) == "$710.64"
  expect entries(tab) == ["999.9999", "0.0423"]
}

test "any other entry keeps the old price, and is told what a price can be" {
  tab = open_reservations(batch_plan(every_hour))
  set_price(tab, "On demand", "0.067006")
  set_price(tab, "Reserved", "0.042214")
  expect not tab.is_visible(price_refusal)
  set_price(tab, each("On demand", "Reserved"), each("0.0670061", "-1", "1000.000001", "cheap", ""))
  expect tab.is_visible(price_refusal)
  expect entries(tab) == ["0.067006", "0.042214"] and total(tab) == "$709.20"
}

test "the message is still there if a click on another screen ends the entry" {
  tab = open_reservations(batch_plan(every_hour))
  tab.type("Reserved, $ an hour", "cheap")
  tab.click("Costs and start times")
  expect tab.is_visible(price_refusal) and total(tab) == "$1,016.40"
}

test "a price can be typed in the digits and the decimal mark of the person's language" {
  (language, entry) =
    each(("en", " .5 "), ("de", "0,5"), ("de", "0.5"), ("ar-EG", "٠٫٥"), ("ja", "０.５"))
  tab = open_blank_tab()
  tab.set_language(language)
  tab.store(:local, "plan", write_plan(batch_plan(every_hour)))
  tab.visit("/")
  tab.click("Reserve machines")
  set_price(tab, "On demand", "1")
  set_price(tab, "Reserved", entry)
  expect total(tab) == "$8,400.00" and entries(tab) == ["1.0000", "0.5000"]
}
