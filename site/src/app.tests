import test_tabs { css, open_tab, wait }

with test_tabs

test "the clock runs at the chosen speed until it's paused" {
  tab = open_tab("/")
  tab.click("Send without asking")
  tab.click("Play")
  wait(3100ms)
  expect tab.texts(css(".clock")) == ["06:02"]
  tab.click("Pause")
  wait(10s)
  tab.click("10×")
  tab.click("Play")
  wait(1550ms)
  expect tab.texts(css(".clock")) == ["06:12"]
}

test "stepping a minute stops the clock" {
  tab = open_tab("/")
  tab.click("Send all")
  tab.click("Play")
  tab.click("+1 min")
  wait(10s)
  expect tab.texts(css(".clock")) == ["06:01"] and tab.is_visible("Play")
}

test "an empty stand counts down to its aircraft" {
  tab = open_tab("/")
  for _ in 0..6 { tab.click("+1 min") }
  expect tab.texts(css(".away-code")) == ["TN 881", "MR 140", "TN 925"]
  expect tab.texts(css(".away-note"))
    == ["arrives in 8 min", "arrives in 26 min", "arrives in 20 min"]
}

test "nothing spills sideways, from a phone to a wide screen" {
  set_time_limit(120s)
  tab = open_tab("/")
  tab.click("Change shift")
  tab.click("Start Evening storm")
  for width in [360, 700, 1000, 1280, 1440] {
    tab.resize(width, 800)
    expect not tab.overflows_horizontally(css("html"))
    expect not tab.overflows_horizontally(css("#flight-2"))
  }
}

test "no run of clicks, keys and reloads makes the page panic" {
  set_time_limit(120s)
  tab = open_tab("/")
  tab.run_random_steps(120)
}
