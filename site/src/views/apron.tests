import test_tabs { BrowserTab, css, open_tab }
import ../playing { finish }

with test_tabs

fn style_of(tab: BrowserTab, selector: Str) -> Text {
  tab.attribute(css(selector), "style") else ""
}

// Stand 3 is centered on 500, and stand 5 on 900. A loader is 66 to the right of that on the road,
// and 45 at an aircraft.
test "a vehicle is drawn where it is, with the way that it still has to go" {
  tab = open_tab("/")
  tab.click("Send Loader 2 to AU 317")
  for x in [966, 766] {
    expect style_of(tab, "[data-unit=loader_2]").contains("translate: {x}px")
    expect tab.attribute(css(".route path"), "d") == "M{x} 67H545V100"
    tab.click("+1 min")
  }

  expect style_of(tab, "[data-unit=loader_2].serving").contains("translate: 545px")
  expect tab.count(css(".route")) == 0
}

test "only the aircraft that are on their stands are drawn, with the crews that they still need" {
  tab = open_tab("/")
  expect tab.count(css(".parked:not(.away)")) == 2
  for _ in 0..12 { tab.click("+1 min") }
  expect tab.count(css(".parked:not(.away)")) == 3
  expect tab.texts(css(".crew:not(.away)")) == ["CATER", "CLEAN", "CATER", "CLEAN", "CATER"]
}

test "an empty stand says when its aircraft really left" {
  tab = open_tab("/")
  finish(tab)
  expect tab.texts(css(".away-note"))
    == ["06:35", "06:57", "06:42", "06:44", "07:10", "07:12"].map(time => "left at {time}")
}

test "an empty stand counts down to its aircraft" {
  tab = open_tab("/")
  for _ in 0..6 { tab.click("+1 min") }
  expect tab.texts(css(".away-code")) == ["TN 881", "MR 140", "TN 925"]
  expect tab.texts(css(".away-note"))
    == ["arrives in 8 min", "arrives in 26 min", "arrives in 20 min"]
}
