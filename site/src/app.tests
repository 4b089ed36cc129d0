import test_tabs { css, open_tab, wait }
import ./board { board_cell }
import ./playing { play_without_asking }

with test_tabs

test "the example in README.md runs as shown" {
  set_time_limit(120s)
  tab = open_tab("/")
  expect tab.texts(css(".shift-name, .score div:last-child, .clock"))
    == ["Morning wave", "To beat 11 min", "06:00"]

  play_without_asking(tab)
  wait(3s)
  expect tab.texts(css(".toast span")) == ["Fueler 1 is broken for 12 min."]
  for (time, saving, move) in [
    ("06:17", "saves 4 min", "Move Fueler 2 from fueling AU 317 to fueling KV 562."),
    ("06:25", "saves 3 min", "Move Loader 1 from loading AU 317 to unloading TN 881."),
  ] {
    expect tab.texts(css(".clock, .suggestion :is(.saving, p)")) == [time, saving, move]
    tab.click("Redirect")
    wait(20s)
  }

  expect tab.texts(css(".clock, .debrief :is(h2, .result)"))
    == ["07:10", "You beat the console by 7 min", "4 min of delay"]
  tab.click("Departures")
  expect board_cell(tab, "AU 317", "Delay, min") == "2"
  expect board_cell(tab, "AU 317", "Reasons") == "Equipment busy 1, Driving over 1"
}

test "no run of clicks, keys and reloads makes the page panic" {
  set_time_limit(120s)
  tab = open_tab("/")
  tab.run_random_steps(120)
}
