import test_tabs { BrowserTab, css, open_tab }
import ./driving { pick, total }

with test_tabs

const from_warning = "Download the saved text"
const from_menu = "Download the unreadable plan"

fn is_warned(tab: BrowserTab) -> Bool { tab.screen().contains("couldn't be read") }

fn downloaded(tab: BrowserTab) -> List<Text> { tab.downloads().map(file => file.text()) }

// The downloads that the Plan menu has.
fn offered(tab: BrowserTab) -> List<Text> {
  tab.click("Plan")
  items = tab.texts(css("[role=menuitem]"))
  tab.press("escape")
  items.filter(item => item.starts_with("Download"))
}

test "an unreadable plan is downloaded from the warning, and from the menu once it's set aside" {
  tab = open_tab("/")
  expect offered(tab).is_empty()
  tab.store(:local, "plan", "damaged")
  tab.reload()
  expect is_warned(tab) and offered(tab).is_empty()
  tab.click(from_warning)
  expect downloaded(tab) == ["damaged"]

  pick(tab, "Load the example")
  expect not is_warned(tab) and offered(tab) == [from_menu]
  tab.reload()
  expect not is_warned(tab) and total(tab) == "$561.03"
  pick(tab, from_menu)
  expect downloaded(tab) == ["damaged", "damaged"]
}

test "loading the example sets an unreadable plan aside" {
  tab = open_tab("/")
  tab.store(:local, "plan", "damaged")
  tab.reload()
  pick(tab, "Load the example")
  expect not is_warned(tab) and tab.stored(:local, "plan.unread") == "damaged"
}
