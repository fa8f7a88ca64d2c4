import test_tabs { css, open_tab }
import ./driving { drawn, open_with, small_plan }

with test_tabs

test "a first visit opens with the example" { expect open_tab("/").count(css(".system")) == 8 }

test "the summary and the board have the figures that were worked out by hand" {
  tab = open_with(small_plan())

  // The 4-core machines cost 21 × $0.192. The 2-core ones cost 168 × $0.0605 + 10.75 × $0.096,
  // which is $11.20, and is shared 10.75 to 168. Without the reservation, they'd cost $17.16.
  expect tab.texts(css(".figures")) == ["10.5 h · $4.03", "10.75 h · $0.67", "168 h · $10.53"]
  expect tab.texts(css(".summary .amount")) == ["$15.23", "$5.96", "$172.35", "$193.54"]
  expect tab.texts(css(".summary .note"))[..2] == ["$791.96 for 52 weeks", "1 machine reserved"]
  for (part, cents) in [("paid", 1523), ("reserving", 596), ("scheduling", 17_235)] {
    expect (tab.attribute(css(".bar .{part}"), "style") else "").contains("flex-grow: {cents}")
  }
}

test "the board draws painted, supporting and startup time" {
  tab = open_with(small_plan())
  expect drawn(tab, ".system:nth-of-type(1)")
    == ["starting lower 34+2", "painted lower 36+40", "starting upper 34+2", "painted upper 36+40"]
  expect drawn(tab, ".system:nth-of-type(2)") == ["starting lower 33+1", "supporting lower 34+42"]
  expect drawn(tab, ".system:nth-of-type(3)") == ["painted lower 0+672"]
}
