import test_tabs { BrowserTab, css, open_tab, wait }
import ./playing { open_at, open_shift, play_without_asking, saved_by, send, step_without_asking }
import ./rules/helpers { followed_to }
import ./rules/ramp { Ramp }
import ./rules/scenario { ScenarioId, scenario }
import ./rules/shift { Order, replay }
import ./rules/suggestion { suggest }

with test_tabs

test "the clock runs at the chosen speed until it's paused" {
  tab = open_tab("/")
  tab.click("Send without asking")
  tab.click("Play")
  wait(3100ms)
  expect tab.texts(css(".clock")) == ["06:02"]
  tab.click("Pause")
  wait(10s)
  tab.click("10×")
  tab.click("Play")
  wait(1550ms)
  expect tab.texts(css(".clock")) == ["06:12"]
}

test "stepping a minute stops the clock" {
  tab = open_tab("/")
  tab.click("Send all")
  tab.click("Play")
  tab.click("+1 min")
  wait(10s)
  expect tab.texts(css(".clock")) == ["06:01"] and tab.is_visible("Play")
}

// Whether the clock runs, the time, and what the suggestion saves if there is one.
fn clock_status(tab: BrowserTab) -> List<Text> {
  tab.texts(css(".state, .clock, .suggestion .saving"))
}

test "the clock waits for a suggestion though it sends without asking, and goes on once it's taken" {
  tab = open_at(:evening, 0)
  play_without_asking(tab)
  wait(20s)
  expect clock_status(tab) == ["Waiting for you", "18:41", "saves 9 min"]
  expect tab.texts(css(".score dd"))[0] == "47 min"
  tab.click("Redirect")
  wait(200ms)
  expect clock_status(tab) == ["Running", "18:42"]
}

test "a suggestion that's put off stays on show, and the clock next waits for another" {
  tab = open_at(:morning, 0)
  play_without_asking(tab)
  wait(20s)
  expect clock_status(tab) == ["Waiting for you", "06:17", "saves 4 min"]
  tab.click("Not now")
  wait(150ms * 6 + 50ms)
  expect clock_status(tab) == ["Running", "06:23", "saves 3 min"] and tab.is_disabled("Not now")
  wait(150ms)
  expect clock_status(tab) == ["Running", "06:24"]
  wait(20s)
  expect clock_status(tab) == ["Waiting for you", "06:25", "saves 3 min"]
  expect tab.texts(css("#suggested-move"))
    == ["Move Loader 1 from loading AU 317 to unloading TN 881."]
}

test "a suggestion that was put off can still be taken" {
  tab = open_at(:morning, 0)
  play_without_asking(tab)
  wait(20s)
  tab.click("Not now")
  wait(150ms * 3 + 50ms)
  tab.click("Redirect")
  expect tab.texts(css(".clock, #duty-fueler_2")) == ["06:20", "Driving to KV 562, 1 min"]
}

test "a suggestion stays put off through an order that leaves it, and not if it goes and comes back" {
  tab = open_at(:morning, 0)
  play_without_asking(tab)
  wait(20s)
  tab.click("Not now")
  send(tab, "Tug 2", "KV 562")
  expect clock_status(tab) == ["Running", "06:17", "saves 4 min"]
  tab.click("Redirect")
  send(tab, "Fueler 2", "AU 317")
  wait(20s)
  expect clock_status(tab) == ["Waiting for you", "06:17", "saves 4 min"]
}

test "a recommendation stays put off if it's back within the minute, and not if it's back later" {
  (pause, state, time) = each((0s, "Running", "06:00"), (1600ms, "Waiting for you", "06:01"))
  tab = open_tab("/")
  for control in ["Not now", "Play", "Send Loader 1 to KV 204"] { tab.click(control) }
  wait(pause)
  for control in ["Loader 1", "Call it off"] { tab.click(control) }
  expect tab.is_visible("Send Loader 1 to KV 204") and clock_status(tab) == [state, time]
}

// At 12:36 and for the next six minutes, it's Loader 1 to TN 106. At 12:43 it's to AU 609.
test "the clock waits again when the same vehicle is suggested for another task" {
  tab = open_at(:midday, 0)
  play_without_asking(tab)
  wait(20s)
  expect clock_status(tab) == ["Waiting for you", "12:36", "saves 22 min"]
  tab.click("Not now")
  wait(20s)
  expect clock_status(tab) == ["Waiting for you", "12:43", "saves 27 min"]
}

test "Not now puts off a suggestion along with the recommendations, until an undo" {
  tab = open_at(:morning, 21)
  tab.click("Play")
  tab.click("Not now")
  expect clock_status(tab) == ["Running", "06:21", "saves 4 min"]
    and tab.count(css(".moves li")) > 0
  tab.click("Redirect")
  tab.click("Undo")
  tab.click("Send all")
  tab.click("Play")
  expect clock_status(tab) == ["Waiting for you", "06:21", "saves 4 min"]
}

// At 18:54 Fueler 1 is freed, and there's only a suggestion once it has been sent on.
test "the clock waits for a suggestion that comes of sending what an order left recommended" {
  tab = open_at(:evening, 24)
  tab.click("Send without asking")
  tab.click("Fueler 1")
  tab.click("Call it off")
  tab.click("Play")
  expect clock_status(tab) == ["Running", "18:54"]
  wait(20s)
  expect clock_status(tab) == ["Waiting for you", "18:54", "saves 12 min"]
}

test "+1 min stops for a suggestion that comes of its own sending, and the next press goes on" {
  tab = open_at(:evening, 0)
  step_without_asking(tab, "18:54")
  tab.click("Fueler 1")
  tab.click("Call it off")
  expect clock_status(tab) == ["Paused", "18:54"]
  tab.click("+1 min")
  expect clock_status(tab) == ["Paused", "18:54", "saves 12 min"]
  expect tab.texts(css("#suggested-move"))
    == ["Move Fueler 1 from fueling KV 476 to fueling TN 740."]
  tab.click("+1 min")
  expect clock_status(tab) == ["Paused", "18:55", "saves 8 min"]
}

test "the key for +1 min stops too, for a suggestion that an undo took away" {
  tab = open_at(:midday, 0)
  step_without_asking(tab, "12:43")
  tab.click("Undo")
  expect tab.is_visible("Send Loader 1 to AU 452") and clock_status(tab) == ["Paused", "12:43"]
  tab.press("n")
  expect clock_status(tab) == ["Paused", "12:43", "saves 27 min"]
  expect tab.texts(css("#suggested-move"))
    == ["Move Loader 1 from loading AU 452 to loading AU 609."]
  tab.press("n")
  expect tab.texts(css(".clock")) == ["12:44"]
}

test "+1 min doesn't stop for a suggestion that was already on show" {
  tab = open_at(:morning, 0)
  step_without_asking(tab, "06:21")
  tab.click("Undo")
  expect tab.is_visible("Send Loader 1 to AU 317")
  expect tab.has_text(css("#suggested-move"), "Move Fueler 2")
  tab.click("+1 min")
  expect tab.texts(css(".clock")) == ["06:22"]
}

test "a picked vehicle is put down when Send all brings a suggestion, which it would hide" {
  tab = open_at(:evening, 24)
  for key in ["6", "a"] { tab.press(key) }
  expect clock_status(tab) == ["Paused", "18:54", "saves 12 min"]
  tab.press("n")
  expect tab.texts(css(".clock")) == ["18:55"]
}

test "a vehicle stays picked when Send all brings no new suggestion" {
  tab = open_at(:morning, each(0, 21))
  for key in ["6", "a"] { tab.press(key) }
  expect tab.is_visible("Redirect Tug 2")
}

// The shift's delay if each suggestion is taken as it appears, and how many there were.
fn taking_each(id: ScenarioId) -> (Text, Int) {
  tab = open_at(id, 0)
  play_without_asking(tab)
  wait(20s)
  var taken = 0
  while tab.is_visible("Waiting for you") {
    tab.click("Redirect")
    taken += 1
    wait(20s)
  }

  (tab.texts(css(".result b"))[0], taken)
}

test "taking each suggestion beats the console" {
  set_time_limit(120s)
  (id, delay, taken) = each((ScenarioId.morning, "4", 2), (:midday, "31", 2), (:evening, "52", 1))
  expect taking_each(id) == ("{delay}", taken)
}

// The suggestion that's on show, without the task that its vehicle would leave.
fn on_show(tab: BrowserTab) -> List<Text> {
  tab.texts(css("#suggested-move")).map(line => {
    "{line.cut_text(" from ").0} to {line.cut_text(" to ").1 else ""}"
  })
}

fn suggested_at(ramp: Ramp) -> Text? {
  redirect = (try suggest(ramp)).redirect
  code = ramp.turn(redirect.to.stand).flight.code
  "Move {redirect.unit.label} to {redirect.to.task.label.lower_ascii()} {code}."
}

type Control = step | play | send_all | pick | not_now | undo

fn work(tab: BrowserTab, control: Control) {
  match control {
    :step => tab.press("n")
    :play => {
      tab.press("p")
      wait(1600ms)
      tab.press("p")
    }
    :send_all => tab.press("a")
    :pick => tab.press("6")
    :not_now => if tab.is_visible("Not now") and tab.is_enabled("Not now") { tab.click("Not now") }
    :undo => tab.press("u")
  }
}

// Minutes at which sending what's recommended brings a suggestion, leaves one, or changes one.
table Moment | id: ScenarioId | minute: Int {
  brings     | :evening       | 24
  leaves     | :morning       | 21
  changes    | :numbered(3)   | 31
}

test "whatever is pressed, the clock leaves no suggestion unseen, and +1 min only stops for a new one" {
  set_time_limit(10m)
  (moment, sends_itself) = (each(Moment.all), each(true, false))
  start = followed_to(moment.id, moment.minute)
  tab = open_shift(moment.id, start)
  if sends_itself {
    tab.click("Send without asking")
    while saved_by(tab).orders != start.orders { tab.click("Undo") }
  }

  var seen = List<Text>(), last_shown = List<Text>()
  for control in [each(Control.all), each(Control.all), :step] {
    minute = saved_by(tab).minute
    seen += on_show(tab)

    // Picking a vehicle hides the panel, which doesn't make its suggestion new.
    if tab.is_visible("Recommended moves") { last_shown = on_show(tab) }
    work(tab, control)
    after = saved_by(tab)
    if after.minute > minute {
      expect after.minute == minute + 1
      passed = replay(scenario(after.id), after.orders, minute).ramp
      if suggested_at(passed) is some(suggestion) { expect seen.has(suggestion) }
    } else if control == :step {
      expect sends_itself and not on_show(tab).is_empty() and on_show(tab) != last_shown
    }

    if after.minute != minute { seen.clear() }
  }
}
