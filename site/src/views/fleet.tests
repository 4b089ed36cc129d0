import test_tabs { css, open_tab }
import ../playing { send, step_without_asking }

with test_tabs

test "the equipment list, the card and the vehicle plan agree as a tug drives, stands by and works" {
  tab = open_tab("/")
  tab.click("Send all")
  send(tab, "Tug 1", "KV 204")
  for (time, in_the_list, on_the_card) in [
    ("06:00", "Driving to KV 204, 2 min", "T1 is 2 min away"),
    ("06:02", "Standing by for KV 204", "T1 standing by"),
    ("06:30", "Pushback KV 204, 5 min", "T1 · 5 min left"),
  ] {
    step_without_asking(tab, time)
    expect tab.texts(css("#duty-tug_1")) == [in_the_list]
    expect tab.texts(css("#flight-1 li:last-child .doing")) == [on_the_card]
  }

  tab.click("Vehicle plan")
  tips = [1, 2, 3].map(
    n => tab.attribute(css("[data-row='Tug 1'] .bar:nth-child({n})"), "data-tip") else ""
  )
  expect tips == [
    "06:00–06:02: Driving to KV 204",
    "06:02–06:30: Standing by for KV 204",
    "06:30–06:35: Pushback KV 204",
  ]
}
