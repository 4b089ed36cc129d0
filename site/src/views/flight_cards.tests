import test_tabs { BrowserTab, css, open_tab }
import ../board { board_cell }
import ../playing { open_at, send, step_to, step_without_asking }

with test_tabs

// KV 204 is due out at minute 35. Its bags take 9 + 11 minutes, its cabin 12 + 8, its fuel 17 and
// its pushback 5.
test "a card shows each task's spare time and what it's waiting for" {
  tab = open_tab("/")
  expect tab.texts(css("#flight-1 .spare")) == ["+10", "+10", "+10", "+10", "+13", "+10"]
  expect tab.texts(css("#flight-1 .doing")) == [
    "needs a belt loader",
    "after unloading",
    "12 min left",
    "waits for the door",
    "needs a fuel truck",
    "after all the rest",
  ]
  expect tab.texts(css("#flight-1 .due")) == ["06:35"]
}

test "spare time runs out for the tasks that are kept waiting, and for no others" {
  tab = open_tab("/")
  for _ in 0..12 { tab.click("+1 min") }
  expect tab.texts(css("#flight-1 .spare")) == ["−2", "−2", "", "+10", "+1", "−2"]
  expect tab.texts(css("#flight-1 .tone-late.spare")).size == 3
  expect tab.texts(css("#flight-1 .done b")) == ["Cleaning"]
  expect tab.texts(css("#flight-1 .done .doing")) == ["done at 06:12"]
}

// KV 562, at stand 4, will have to wait for a fuel truck.
test "each card marks the task that decides its departure" {
  tab = open_tab("/")
  expect tab.texts(css(".deciding b"))
    == ["Unloading", "Unloading", "Unloading", "Fueling", "Unloading", "Unloading"]
}

// The loading will end at 06:21. The fueling takes 17 minutes, after a minute's drive.
test "the mark moves to a task that's kept waiting" {
  tab = open_tab("/")
  tab.click("Send Loader 1 to KV 204")
  for _ in 0..3 { tab.click("+1 min") }
  expect tab.texts(css("#flight-1 .deciding b")) == ["Unloading"]
  tab.click("+1 min")
  expect tab.texts(css("#flight-1 .deciding b")) == ["Fueling"]
}

// A card's estimate, and then its marked task with that task's spare time.
fn verdict(tab: BrowserTab, stand: Int) -> List<Text> {
  tab.texts(css("#flight-{stand} :is(.outlook, .deciding b, .deciding .spare)"))
}

fn decided_by(tab: BrowserTab, code: Str) -> Text {
  tab.click("Departures")
  board_cell(tab, code, "Decided by")
}

test "a breakdown moves the mark at once, even to a task with more spare time" {
  tab = open_tab("/")
  step_without_asking(tab, "06:16")
  expect verdict(tab, 1) == ["Est. on time", "Loading", "+9"]
  step_to(tab, "06:17")
  expect verdict(tab, 1) == ["Est. on time", "Fueling", "+12"]
  expect verdict(tab, 4) == ["Est. 4 min late", "Fueling", "+6"]
  expect tab.texts(css("#flight-4 li:first-child :is(b, .spare)")) == ["Unloading", "+5"]
  expect decided_by(tab, "KV 204") == "Fueling" and decided_by(tab, "KV 562") == "Fueling"
}

test "a redirect moves the marks of both flights before the clock goes on" {
  tab = open_tab("/")
  step_without_asking(tab, "06:17")
  send(tab, "Fueler 2", "KV 204")
  expect tab.texts(css(".clock")) == ["06:17"]
  expect verdict(tab, 1) == ["Est. on time", "Loading", "+9"]
  expect verdict(tab, 3) == ["Est. on time", "Fueling", "+14"]
  expect tab.texts(css("#flight-3 li:nth-child(2) :is(b, .spare)")) == ["Loading", "+10"]
}

test "the pushback is marked while it waits and works, and nothing is once the flight has left" {
  // The tug isn't sent at 06:16, so the pushback waits a minute for it at 06:30.
  tab = open_at(:morning, 16)
  tab.click("+1 min")
  tab.click("Send without asking")
  for time in ["06:30", "06:35"] {
    step_to(tab, time)
    expect tab.texts(css("#flight-1 .deciding b")) == ["Pushback"]
  }

  step_to(tab, "06:36")
  expect verdict(tab, 1) == ["1 min late"] and decided_by(tab, "KV 204") == "Has left"
}

test "the mark follows the trace on a flight that's already late" {
  tab = open_at(:evening, 0)
  step_without_asking(tab, "18:40")
  expect verdict(tab, 5) == ["Est. 2 min late", "Loading", "−2"]
  step_to(tab, "18:41")
  expect verdict(tab, 5) == ["Est. 14 min late", "Fueling", "+2"]
}

// At 18:45 in Shift 219, TN 715's loading and its fueling are both expected to end at 19:11.
test "the mark follows the trace when two tasks end together" {
  tab = open_at(:numbered(219), 45)
  expect verdict(tab, 6) == ["Est. 11 min late", "Loading", "+4"]
  expect tab.texts(css("#flight-6 li:nth-child(5) :is(b, .spare)")) == ["Fueling", "−2"]
}

// TN 106 is due in at 12:35, and its chain begins with a wait for a loader.
test "before an aircraft is due in, the first task of its chain is marked" {
  tab = open_at(:midday, 0)
  expect verdict(tab, 4) == ["Est. 9 min late", "Unloading", "+21"]
  expect tab.texts(css("#flight-4 li:nth-child(3) :is(b, .spare)")) == ["Cleaning", "−1"]
}

test "the help says how a task with more spare time can decide" {
  tab = open_tab("/")
  tab.click("How it works")
  expect tab.has_text(css(".help"), "A task with more spare time than another can decide, when")
}

test "a row fills as its task is worked on" {
  tab = open_tab("/")
  for _ in 0..3 { tab.click("+1 min") }
  expect (tab.attribute(css("#flight-1 li:nth-child(3)"), "style") else "").contains(" 25%")
}

test "late cleaners say when they're due, and the caterers don't wait for them" {
  tab = open_at(:midday, 0)
  for _ in 0..21 { tab.click("+1 min") }
  expect tab.texts(css("#flight-4 .doing"))[2..4] == ["crew due 13:04", "5 min left"]
}
