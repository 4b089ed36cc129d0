import test_tabs { css, open_tab, wait }
import ../playing { finish, open_at, redirect_a_fueler_by_hand, step_to }

with test_tabs

fn numbers(texts: [Text]) -> List<Int> {
  texts.map(text => text.cut(' ').0.to_int() else panic("{text} doesn't begin with a number"))
}

test "the debrief's causes add up to the delay, and so do each flight's" {
  tab = open_at(:evening, 0)
  finish(tab)
  expect tab.texts(css(".debrief h2, .debrief p"))[..3]
    == ["You matched the console", "63 min of delay", "1 of 6 flights left on time."]
  expect numbers(tab.texts(css(".shares b"))).sum() == 63

  flights = [
    ("TN 740", 9), ("KV 918", 0), ("MR 055", 18), ("AU 821", 12), ("KV 476", 14), ("TN 392", 10),
  ]
  for (code, delay) in flights {
    tab.click("Trace {code}")
    expect numbers(tab.texts(css(".waits .cost"))).sum() == delay
    expect numbers(tab.texts(css(".total .cost"))) == [delay]
  }
}

test "one redirect beats the console, and the shift can be worked again" {
  tab = open_tab("/")
  redirect_a_fueler_by_hand(tab)
  finish(tab)
  expect tab.texts(css(".debrief h2")) == ["You beat the console by 4 min"]
  expect tab.is_disabled("Tug 1") and tab.is_disabled("+1 min")
  tab.click("Work it again")
  wait(5s)
  expect tab.texts(css(".clock")) == ["06:00"] and tab.count(css(".moves li")) == 4
}

test "each cause's bar is drawn to scale" {
  tab = open_tab("/")
  finish(tab)
  minutes = numbers(tab.texts(css(".shares b")))
  expect minutes.sum() == 11 and minutes[0] > minutes[1]
  style = tab.attribute(css(".shares li:nth-child(2) .share"), "style") else ""
  expect style.contains("width: {100 * minutes[1] / minutes[0]}%")
}

test "a slow start loses to the console, and no vehicle can be picked once the shift is over" {
  set_time_limit(120s)
  tab = open_tab("/")
  step_to(tab, "06:05")
  tab.click("Send without asking")
  while not tab.is_visible("Shift over") { tab.click("+1 min") }
  expect tab.texts(css(".debrief h2, .debrief p"))[..3]
    == ["The console does 35 min better", "46 min of delay", "0 of 6 flights left on time."]
  expect tab.texts(css(".shares li :is(span:first-child, b)"))
    == ["Driving over", "19", "Equipment busy", "16", "Breakdowns", "11"]
  tab.press("1")
  expect tab.count(css(".fleet [aria-pressed=false]")) == 6
}
