// A saved plan that can't be read, and getting its text back.
import test_tabs { BrowserTab, css, open_tab }
import ./driving { open_file, pick, total, use_pattern }
import ./rules/example { example_plan }
import ./rules/plan { write_plan }
import ./rules/samples { small_plan }

with test_tabs

const from_warning = "Download the saved text"
const from_menu = "Download the unreadable plan"

fn warns_of_damage(tab: BrowserTab) -> Bool { tab.screen().contains("couldn't be read") }

fn downloaded(tab: BrowserTab) -> List<Text> { tab.downloads().map(file => file.text()) }

// The downloads that the Plan menu has.
fn offered(tab: BrowserTab) -> List<Text> {
  tab.click("Plan")
  items = tab.texts(css("[role=menuitem]"))
  tab.press("escape")
  items.filter(item => item.starts_with("Download"))
}

test "a saved plan with a circle is reported" {
  tab = open_tab("/")
  tab.store(:local, "plan", write_plan(small_plan()).replace(`"needs":[]`, `"needs":[1]`))
  tab.reload()
  expect tab.has_text(css(".alert"), "couldn't be read")
}

test "a saved plan that's damaged is reported, and isn't erased" {
  tab = open_tab("/")
  tab.store(:local, "plan", "damaged")
  tab.reload()
  expect tab.has_text(css(".alert"), "couldn't be read")
  pick(tab, "Start an empty plan")
  expect tab.stored(:local, "plan.unread") == "damaged"
}

test "an unreadable plan is downloaded from the warning, and from the menu once it's set aside" {
  tab = open_tab("/")
  expect offered(tab).is_empty()
  tab.store(:local, "plan", "damaged")
  tab.reload()
  expect warns_of_damage(tab) and offered(tab).is_empty()
  tab.click(from_warning)
  expect downloaded(tab) == ["damaged"]

  pick(tab, "Load the example")
  expect not warns_of_damage(tab) and offered(tab) == [from_menu]
  tab.reload()
  expect not warns_of_damage(tab) and total(tab) == "$561.03"
  pick(tab, from_menu)
  expect downloaded(tab) == ["damaged", "damaged"]
}

test "loading the example sets an unreadable plan aside" {
  tab = open_tab("/")
  tab.store(:local, "plan", "damaged")
  tab.reload()
  pick(tab, "Load the example")
  expect not warns_of_damage(tab) and tab.stored(:local, "plan.unread") == "damaged"
  expect tab.is_visible("Loaded the example. The Plan menu has the unreadable one.")
  expect tab.is_disabled("Undo")
}

test "however the warning is left, every text that was ever unreadable can be had, byte for byte" {
  set_time_limit(120s)
  texts: List<Text> = [
    "\u{feff} \{\"systems\":[\r\n\té💾\n",
    "",
    write_plan(small_plan()).replace(`"needs":[]`, `"needs":[1]`),
  ]

  way_out = each("Load the example", "Start an empty plan", "Open a file…", "Remove")
  is_reloaded = each(true, false)
  tab = open_tab("/")
  for text in texts {
    tab.store(:local, "plan", text)
    if is_reloaded { tab.reload() }
    tab.click(from_warning)
    match way_out {
      "Open a file…" => open_file(tab, write_plan(example_plan()))
      "Remove" => tab.click(way_out)
      else => pick(tab, way_out)
    }

    expect not warns_of_damage(tab)
  }

  if is_reloaded { tab.reload() }
  for item in offered(tab) { pick(tab, item) }
  expect tab.downloads().map(file => file.body) == (texts + texts).map(text => text.into_bytes())
}

test "a text that there's no room to set aside stays where it is, with its warning" {
  tab = open_tab("/")
  tab.store(:local, "plan", "damaged")
  tab.set_storage_full(true)
  pick(tab, "Load the example")
  expect tab.is_visible("Your changes couldn't be saved on this device.")
  expect total(tab) == "$561.03" and offered(tab).is_empty()
  tab.click(from_warning)

  tab.set_storage_full(false)
  pick(tab, "Load the example")
  pick(tab, from_menu)
  expect not warns_of_damage(tab) and downloaded(tab) == ["damaged", "damaged"]
}

test "the menu has what another tab has set aside, oldest first" {
  tab = open_tab("/")
  expect offered(tab).is_empty()
  for (key, text) in [("unread", "first"), ("unread.2", "second"), ("unread.10", "tenth")] {
    tab.store(:local, "plan.{key}", text, is_heard: false)
  }

  for number in 1..=3 { pick(tab, "Download unreadable plan {number}") }
  expect downloaded(tab) == ["first", "second", "tenth"]
}

const unreadable = "The plan that's saved in this browser couldn't be read, so this is"

fn warning(tab: BrowserTab) -> List<Text> { tab.texts(css(".notice .alert")) }

test "a tab whose saved text is damaged keeps its plan, and only calls it the example after a reload" {
  tab = open_tab("/")
  tab.click("Remove")
  tab.store(:local, "plan", "oops")
  expect total(tab) == "$416.59"
  expect warning(tab) == ["{unreadable} the plan that this tab already had. {from_warning}"]
  tab.click(from_warning)
  expect downloaded(tab) == ["oops"]

  tab.reload()
  expect total(tab) == "$561.03" and warning(tab) == ["{unreadable} the example. {from_warning}"]
}

type Event = damage | reload | remove | other_tab_saves | fill_storage | free_storage
type Events = List<Event> where it.size <= 6

test "whatever has happened, the page calls a plan the example just if it is" (events: Events) {
  set_time_limit(120s)
  tab = open_tab("/")
  for event in events + [Event.damage] {
    match event {
      :damage => tab.store(:local, "plan", "oops")
      :reload => tab.reload()
      :remove => if tab.count(css(".editor")) > 0 { tab.press_in("Remove", "enter") }
      :other_tab_saves => tab.store(:local, "plan", write_plan(small_plan()))
      :fill_storage | :free_storage => tab.set_storage_full(event == :fill_storage)
    }

    notice = tab.texts(css(".notice")).join("")
    is_called_so = notice.contains("this is the example") or notice.contains("are made up")
    expect is_called_so == (total(tab) == "$561.03")
  }
}

test "there's a warning just while the plan that's shown isn't the one that's saved" {
  tab = open_tab("/")
  own = write_plan(small_plan())
  texts = [own, own.replace("System 2", "system 1"), own.replace("Platform", "TAX"), "damaged"]
  tab.store(:local, "plan", texts[each(0..4)])
  if each(false, true) { use_pattern(tab, "Always off") } else { tab.reload() }
  pick(tab, "Save as a file")
  is_as_saved = tab.stored(:local, "plan") == tab.downloads()[0].text()
  expect tab.count(css(".notice .alert")) == if is_as_saved { 0 } else { 1 }
}
