import test_tabs { css, open_tab, wait }
import ./playing { change_shift, finish, step_to }

with test_tabs

test "undo takes back the last move, goes back to its minute and stops the clock" {
  tab = open_tab("/")
  expect tab.is_disabled("Undo")
  tab.click("Send all")
  tab.click("Play")
  wait(5s)
  tab.click("Tug 1")
  tab.click("Undo")
  wait(5s)
  expect tab.texts(css(".clock")) == ["06:00"] and tab.is_visible("Paused")
  expect tab.texts(css(".moves b")) == ["Fueling AU 317"]
}

test "a wait can be tried again, and redirecting a fueler then saves what the console said" {
  set_time_limit(120s)
  tab = open_tab("/")
  finish(tab)
  tab.click("Trace KV 562")
  tab.click("Try again from 06:21")
  tab.click("Go back")
  expect tab.texts(css(".clock")) == ["06:21"]
  tab.click("Fueler 2")
  expect tab.texts(css("#effect-3")) == ["saves 4 min"]
  tab.click("Send Fueler 2 to KV 562")
  finish(tab)
  expect tab.texts(css(".outlook"))
    == ["On time", "3 min late", "On time", "On time", "On time", "4 min late"]
}

test "declining to go back changes nothing" {
  tab = open_tab("/")
  for _ in 0..3 { tab.click("+1 min") }
  tab.click("Trace KV 204")
  tab.click(css(".waits li:first-child button"))
  tab.press("escape")
  expect tab.texts(css(".clock")) == ["06:03"]
}

test "advice that was put off is asked about again after starting over" {
  tab = open_tab("/")
  tab.click("Not now")
  change_shift(tab, :morning)
  tab.click("Play")
  expect tab.is_visible("Waiting for you")
}

test "another shift keeps the switch and the speed, and sends nothing until the clock goes on" {
  tab = open_tab("/")
  for control in ["Send without asking", "3×"] { tab.click(control) }
  change_shift(tab, :midday)
  expect tab.texts(css(".shift-name, .state, .clock")) == ["Midday crush", "Paused", "12:15"]
  expect tab.is_checked("Send without asking")
  expect tab.texts(css(".segmented [aria-pressed=true]")) == ["3×"]
  expect tab.count(css(".moves li")) == 4 and tab.count(css(".fleet .free")) == 6
  tab.click("+1 min")
  expect tab.texts(css(".clock, #duty-loader_1")) == ["12:16", "Unloading KV 330, 7 min"]
  expect tab.count(css(".moves li")) == 0 and tab.count(css(".fleet .free")) == 2
}

test "Undo keeps the open report and the traced flight, and a fresh start traces the latest" {
  tab = open_tab("/")
  tab.click("Send all")
  step_to(tab, "06:03")
  for control in ["Trace AU 317", "Departures", "Undo"] { tab.click(control) }
  expect tab.texts(css("[role=tab][aria-selected=true]")) == ["Departures"]
  tab.click("Delay trace")
  expect tab.texts(css(".trace h3")) == ["AU 317 to Athens should leave at 06:42"]
  change_shift(tab, :morning)
  expect tab.texts(css(".trace h3")) == ["TN 925 to Naples should leave at 07:12"]
}
