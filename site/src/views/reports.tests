import test_tabs { css, open_tab, role, wait }
import ../playing { send }

with test_tabs

test "the vehicle plan shows a drive, a wait, the work and a breakdown" {
  tab = open_tab("/")
  send(tab, "Loader 2", "KV 562")
  tab.click("Tug 2")
  tab.click("Break it for 10 min")
  tab.click("Vehicle plan")
  tips = [1, 2, 3].map(
    n => tab.attribute(css("[data-row='Loader 2'] .bar:nth-child({n})"), "data-tip") else ""
  )
  expect tips == [
    "06:00–06:01: Driving to KV 562",
    "06:01–06:06: Standing by for KV 562",
    "06:06–06:13: Unloading KV 562",
  ]
  expect tab.attribute(css(".lane .look-costly"), "data-tip") == "06:00–06:10: Broken down"
}

test "choosing a flight brings its trace back" {
  tab = open_tab("/")
  tab.click("Departures")
  tab.click("Trace AU 317")
  expect tab.has_text(css(".trace h3"), "AU 317 to Athens")
}

test "the keyboard can read the vehicle plan, bar by bar" {
  tab = open_tab("/")
  tab.click("Vehicle plan")
  for _ in 0..3 {
    if tab.count(css(".chart :focus")) == 0 { tab.press("tab") }
  }

  expect tab.count(css(".chart :focus")) == 1
  for expected in ["06:00–06:01: Driving to KV 204", "06:01–06:10: Unloading KV 204"] {
    wait(1s)
    expect tab.texts(role(:tooltip)) == [expected]
    tab.press("right")
  }
}
