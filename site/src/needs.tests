import test_tabs { BrowserTab, css, open_tab }
import ./driving { open_with, pick_need, saved, total }
import ./rules/plan { read_plan }
import ./rules/samples { small_plan }

with test_tabs

test "a need keeps a system on, and so all that it needs in turn" {
  tab = open_with(small_plan())
  tab.click("System 3")
  pick_need(tab, "System 1")
  expect tab.texts(css(".figures")).all(figures => figures.starts_with("168 h"))
  tab.click("Undo")
  expect total(tab) == "$15.23" and tab.count(css(".chip")) == 0
}

test "a system that's no longer needed is switched off" {
  tab = open_with(small_plan())
  tab.click(css(".chip-remove"))
  expect tab.texts(css(".figures"))[1] == "0 h · $0.00"
}

test "picking or dropping one need leaves the others alone" {
  tab = open_with(small_plan())
  tab.click("System 3")
  pick_need(tab, "System 2")
  pick_need(tab, "System 1")
  expect saved_needs(tab) == ["2", "", "2 1"]
  tab.click(css(".chip-remove[aria-label*='System 2']"))
  expect saved_needs(tab) == ["2", "", "1"]
}

fn saved_needs(tab: BrowserTab) -> List<Text> {
  plan = read_plan(saved(tab))?.plan else panic("the saved plan opens")
  plan.systems.map(system => system.needs.map(need => "{need}").join(" "))
}

test "Backspace in the empty field drops the last need, and Undo brings it back" {
  tab = open_tab("/")
  tab.click("Needs running")
  tab.press("backspace")
  expect tab.texts(css(".chip")) == ["Citizen sign-in ×"] and total(tab) == "$509.31"
  tab.click("Undo")
  expect tab.texts(css(".chip")) == ["Citizen sign-in ×", "Message queue ×"]
    and total(tab) == "$561.03"
}

test "a circle is refused, with the reason" {
  tab = open_with(small_plan())
  tab.click(css(".system:nth-of-type(2)"))
  pick_need(tab, "System 1")
  expect tab.is_visible("System 1 already relies on System 2, so neither could start first.")
  expect total(tab) == "$15.23" and tab.count(css(".chip")) == 0
}

test "a system links to those that need it" {
  tab = open_with(small_plan())
  tab.click(css(".system:nth-of-type(2)"))
  expect tab.texts(css(".users button")) == ["System 1"]
  tab.click("Open System 1")
  expect tab.texts(css(".editor h2")) == ["System 1"]
}

test "after a pick, the list offers every other system again" {
  tab = open_with(small_plan())
  tab.click("System 3")
  pick_need(tab, "System 1")
  tab.click("Needs running")
  expect tab.texts(css("[role=option]")) == ["System 2"]
}
