import test_tabs { css, open_tab }

with test_tabs

// KV 204 is due out at minute 35. Its bags take 9 + 11 minutes, its cabin 12 + 8, its fuel 17 and
// its pushback 5.
test "a card shows each task's spare time and what it's waiting for" {
  tab = open_tab("/")
  expect tab.texts(css("#flight-1 .spare")) == ["+10", "+10", "+10", "+10", "+13", "+10"]
  expect tab.texts(css("#flight-1 .doing")) == [
    "needs a belt loader",
    "after unloading",
    "12 min left",
    "waits for the door",
    "needs a fuel truck",
    "after all the rest",
  ]
  expect tab.texts(css("#flight-1 .due")) == ["06:35"]
}

test "spare time runs out for the tasks that are kept waiting, and for no others" {
  tab = open_tab("/")
  for _ in 0..12 { tab.click("+1 min") }
  expect tab.texts(css("#flight-1 .spare")) == ["−2", "−2", "", "+10", "+1", "−2"]
  expect tab.texts(css("#flight-1 .tone-late.spare")).size == 3
  expect tab.texts(css("#flight-1 .done b")) == ["Cleaning"]
  expect tab.texts(css("#flight-1 .done .doing")) == ["done at 06:12"]
}

test "each card marks the task that decides its departure" {
  tab = open_tab("/")
  expect tab.texts(css(".deciding b")) == List<Text>.filled(6, "Unloading")
}
