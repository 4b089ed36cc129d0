import test_tabs { css, open_tab, wait }

with test_tabs

// AU 317 is due out at minute 46. Its bags and its fuel each take 24 minutes, and its pushback 6.
test "the first moves are listed with the least spare time first" {
  tab = open_tab("/")
  expect tab.texts(css(".moves .unit-tag")) == ["L1", "F1", "L2", "F2"]
  expect tab.texts(css(".moves b"))
    == ["Unloading KV 204", "Fueling KV 204", "Unloading AU 317", "Fueling AU 317"]
  expect tab.texts(css(".moves small")) == [
    "+10 spare · 1 min drive",
    "+13 spare · 1 min drive",
    "+16 spare · 2 min drive",
    "+16 spare · 2 min drive",
  ]
}

test "a vehicle that's sent drives to the stand, and only then starts work" {
  tab = open_tab("/")
  tab.click("Send Loader 2 to AU 317")
  expect tab.texts(css(".moves .unit-tag")) == ["L1", "F1", "F2"]
  for expected in ["L2 is 2 min away", "L2 is 1 min away", "L2 · 11 min left", "L2 · 10 min left"] {
    expect tab.texts(css("#flight-3 .doing"))[0] == expected
    tab.click("+1 min")
  }
}

test "the clock waits for each decision, and goes on once it's made" {
  tab = open_tab("/")
  tab.click("Play")
  wait(10s)
  expect tab.texts(css(".clock")) == ["06:00"] and tab.is_visible("Waiting for you")
  tab.click("Send all")
  wait(60s)

  // Loader 1 drove for a minute, and unloaded for nine.
  expect tab.texts(css(".clock")) == ["06:10"]
  expect tab.texts(css(".moves b")) == ["Loading KV 204"]
}

test "advice that's put off lets the clock run until there's something new" {
  tab = open_tab("/")
  tab.click("Play")
  tab.click("Not now")
  wait(3100ms)
  expect tab.texts(css(".clock")) == ["06:02"] and tab.count(css(".moves li")) == 4
  wait(60s)
  expect tab.is_visible("Waiting for you")
}

test "the console can work a whole shift by itself" {
  tab = open_tab("/")
  tab.click("Send without asking")
  tab.click("10×")
  tab.click("Play")
  wait(20s)
  expect tab.is_visible("Shift over") and tab.is_disabled("Play")
  expect tab.texts(css(".outlook"))
    == ["2 min late", "4 min late", "On time", "7 min late", "1 min late", "8 min late"]
}
