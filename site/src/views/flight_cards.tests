import test_tabs { css, open_tab }

with test_tabs

// KV 204 is due out at minute 35. Its bags take 9 + 11 minutes, its cabin 12 + 8, its fuel 17 and
// its pushback 5.
test "a card shows each task's spare time and what it's waiting for" {
  tab = open_tab("/")
  expect tab.texts(css("#flight-1 .spare")) == ["+10", "+10", "+10", "+10", "+13", "+10"]
  expect tab.texts(css("#flight-1 .doing")) == [
    "needs a belt loader",
    "after unloading",
    "12 min left",
    "waits for the door",
    "needs a fuel truck",
    "after all the rest",
  ]
  expect tab.texts(css("#flight-1 .due")) == ["06:35"]
}

test "spare time runs out for the tasks that are kept waiting, and for no others" {
  tab = open_tab("/")
  for _ in 0..12 { tab.click("+1 min") }
  expect tab.texts(css("#flight-1 .spare")) == ["−2", "−2", "", "+10", "+1", "−2"]
  expect tab.texts(css("#flight-1 .tone-late.spare")).size == 3
  expect tab.texts(css("#flight-1 .done b")) == ["Cleaning"]
  expect tab.texts(css("#flight-1 .done .doing")) == ["done at 06:12"]
}

test "each card marks the task that decides its departure" {
  tab = open_tab("/")
  expect tab.texts(css(".deciding b")) == List<Text>.filled(6, "Unloading")
}

test "the mark moves to a task that's kept waiting" {
  tab = open_tab("/")
  tab.click("Send Loader 1 to KV 204")
  for _ in 0..4 { tab.click("+1 min") }
  expect tab.texts(css("#flight-1 .deciding b")) == ["Unloading"]
  tab.click("+1 min")
  expect tab.texts(css("#flight-1 .deciding b")) == ["Fueling"]
}

test "a row fills as its task is worked on" {
  tab = open_tab("/")
  for _ in 0..3 { tab.click("+1 min") }
  expect (tab.attribute(css("#flight-1 li:nth-child(3)"), "style") else "").contains(" 25%")
}

test "late cleaners say when they're due, and the caterers don't wait for them" {
  tab = open_tab("/")
  tab.click("Change shift")
  tab.click("Start Midday crush")
  for _ in 0..21 { tab.click("+1 min") }
  expect tab.texts(css("#flight-4 .doing"))[2..4] == ["crew due 13:04", "5 min left"]
}
