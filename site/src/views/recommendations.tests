import test_tabs { BrowserTab, css, open_tab, wait }
import ../playing { finish, open_at }

with test_tabs

// AU 317 is due out at minute 46. Its bags and its fuel each take 24 minutes, and its pushback 6.
test "the first moves are listed with the least spare time first" {
  tab = open_tab("/")
  expect tab.texts(css(".moves .unit-tag")) == ["L1", "F1", "L2", "F2"]
  expect tab.texts(css(".moves b"))
    == ["Unloading KV 204", "Fueling KV 204", "Unloading AU 317", "Fueling AU 317"]
  expect tab.texts(css(".moves small")) == [
    "+10 spare · 1 min drive",
    "+13 spare · 1 min drive",
    "+16 spare · 2 min drive",
    "+16 spare · 2 min drive",
  ]
}

test "a vehicle that's sent drives to the stand, and only then starts work" {
  tab = open_tab("/")
  tab.click("Send Loader 2 to AU 317")
  expect tab.texts(css(".moves .unit-tag")) == ["L1", "F1", "F2"]
  for expected in ["L2 is 2 min away", "L2 is 1 min away", "L2 · 11 min left", "L2 · 10 min left"] {
    expect tab.texts(css("#flight-3 .doing"))[0] == expected
    tab.click("+1 min")
  }
}

test "the clock waits for each decision, and goes on once it's made" {
  tab = open_tab("/")
  tab.click("Play")
  wait(10s)
  expect tab.texts(css(".clock")) == ["06:00"] and tab.is_visible("Waiting for you")
  tab.click("Send all")
  wait(60s)

  // Loader 1 drove for a minute, and unloaded for nine.
  expect tab.texts(css(".clock")) == ["06:10"]
  expect tab.texts(css(".moves b")) == ["Loading KV 204"]
}

test "advice that's put off lets the clock run until there's something new" {
  tab = open_tab("/")
  tab.click("Play")
  tab.click("Not now")
  wait(3100ms)
  expect tab.texts(css(".clock")) == ["06:02"] and tab.count(css(".moves li")) == 4
  wait(60s)
  expect tab.is_visible("Waiting for you")
}

test "the console can work a whole shift by itself, if its suggestions are put off" {
  tab = open_tab("/")
  finish(tab)
  expect tab.is_visible("Shift over") and tab.is_disabled("Play")
  expect tab.texts(css(".outlook"))
    == ["On time", "3 min late", "On time", "4 min late", "On time", "4 min late"]
}

fn moves(tab: BrowserTab) -> List<Text> { tab.texts(css(".moves :is(.unit-tag, b, small)")) }

test "a tug is recommended ahead, until a breakdown stops the fueling" {
  tab = open_at(:morning, 15)
  expect tab.texts(css(".clock")) == ["06:15"] and moves(tab) == []
  tab.click("+1 min")
  expect moves(tab) == ["T1", "Pushback KV 204", "+9 spare · 2 min drive · ready in 5 min"]
  tab.click("+1 min")
  expect moves(tab) == [] and tab.texts(css("#flight-1 .outlook")) == ["Est. 1 min late"]
}

test "a tug that was sent ahead keeps its job through the breakdown" {
  tab = open_at(:morning, 16)
  tab.click("Send Tug 1 to KV 204")
  tab.click("+1 min")
  expect tab.texts(css("#duty-tug_1")) == ["Driving to KV 204, 1 min"]
  expect tab.texts(css("#flight-1 .outlook")) == ["Est. on time"]
}

test "a freed loader goes ahead to the unloading with the least spare time" {
  tab = open_at(:evening, 16)
  expect tab.texts(css(":is(#flight-1, #flight-3, #flight-6) li:first-child .spare"))
    == ["+1", "+2", "+17"]
  expect moves(tab) == ["L2", "Unloading TN 740", "+1 spare · 4 min drive · ready in 2 min"]
}

test "a ready task is listed before one that's coming up with less spare time" {
  tab = open_at(:evening, 27)
  expect tab.texts(css(".clock")) == ["18:57"]
  expect moves(tab)[..3] == ["F2", "Fueling TN 740", "−5 spare · 4 min drive"]
  expect moves(tab)[3..] == ["T2", "Pushback KV 476", "−14 spare · 1 min drive · ready in 1 min"]
}

test "a move ahead that was put off is asked about again when its task is ready" {
  tab = open_at(:morning, 61)
  tab.click("Play")
  wait(60s)
  expect tab.texts(css(".state, .clock")) == ["Waiting for you", "07:02"]
  expect moves(tab) == ["T2", "Pushback TN 925", "−4 spare · 4 min drive · ready in 5 min"]
  expect tab.texts(css("#flight-6 .outlook")) == ["Est. 4 min late"]
  tab.click("Not now")
  wait(60s)
  expect tab.texts(css(".state, .clock")) == ["Waiting for you", "07:07"]
  expect moves(tab) == ["T2", "Pushback TN 925", "−4 spare · 4 min drive"]
  expect tab.texts(css("#flight-6 .outlook")) == ["Est. 8 min late"]
}

test "of two vehicles that are equally near, the one that's higher in the list is recommended" {
  tab = open_at(:midday, 0)
  for _ in 0..61 {
    for key in ["a", "n"] { tab.press(key) }
  }

  expect tab.texts(css(".clock, #duty-tug_1, #duty-tug_2"))
    == ["13:16", "Free at stand 5", "Free at stand 5"]
  expect moves(tab) == ["T1", "Pushback MR 718", "−10 spare · 3 min drive · ready in 5 min"]
}
