import test_tabs { BrowserTab, css, open_tab }
import ../playing { finish, open_at, open_shift, step_to }
import ../rules/helpers { Step, worked }
import ../rules/scenario { ScenarioId }

with test_tabs

// Morning wave at 06:17, when Tug 1 wasn't sent ahead to KV 204 the minute before.
fn open_without_the_tug() -> BrowserTab {
  tab = open_at(:morning, 16)
  tab.click("+1 min")
  tab
}

// KV 204 has 35 minutes for 17 of fueling and 5 of pushback, so 13 are spare. Fueler 1 came after a
// minute, and broke down at 06:17 for 12, with one minute's fueling left. The tug was 2 stands
// away when that minute began.
test "a delay is traced to a breakdown and a drive, and the minutes add up" {
  tab = open_without_the_tug()
  finish(tab)
  tab.click("Trace KV 204")
  expect tab.texts(css(".trace h3")) == ["KV 204 to Oslo left at 06:36"]
  expect tab.texts(css(".waits b"))
    == ["Fueler 1 driving over", "Fueler 1 broken down", "Tug 1 driving over"]
  expect tab.texts(css(".waits small")) == [
    "06:00 · Fueling waited 1 min, 1 of it spare",
    "06:17 · Fueling waited 12 min, 12 of it spare",
    "06:30 · Pushback waited 1 min",
  ]
  expect tab.texts(css(".waits .cost")) == ["0 min", "0 min", "1 min"]
  expect tab.texts(css(".total .cost")) == ["1 min"]
}

test "a wait that has begun says how much of it has passed" {
  tab = open_tab("/")
  tab.click("Send without asking")
  tab.click("Trace KV 204")
  for (time, line) in [
    ("06:17", "06:17 · Fueling will wait 12 min, 12 of it spare"),
    ("06:18", "06:17 · Fueling has waited 1 of 12 min, 12 of it spare"),
    ("06:22", "06:17 · Fueling has waited 5 of 12 min, 12 of it spare"),
    ("06:28", "06:17 · Fueling has waited 11 of 12 min, 12 of it spare"),
    ("06:29", "06:17 · Fueling waited 12 min, 12 of it spare"),
  ] {
    step_to(tab, time)
    expect tab.texts(css(".waits small"))[1] == line
  }

  step_to(tab, "06:31")
  tab.click("Trace TN 881")
  expect tab.texts(css(".waits li:last-child :is(small, .cost)"))
    == ["06:30 · Unloading has waited 1 of 2 min", "2 min"]
}

// Reads a wait's line as the coordinator would: the minutes that have passed, and those to come.
fn understood(line: Str) -> (Int?, Int?) {
  match line.words().list()[3..] {
    ["will", "wait", all, ..] => (0, all.to_int())
    ["waited", all, ..] => (all.to_int(), 0)
    ["has", "waited", some_of, "of", all, ..] => {
      (some(passed), some(length)) = (some_of.to_int(), all.to_int()) else return (none, none)
      expect 0 < passed < length
      (passed, length - passed)
    }
    else => (none, none)
  }
}

test "at any point in any shift, each wait tells the minutes that have passed from those to come" (
  id: ScenarioId,
  steps: List<Step>,
  stand: Stand,
) {
  set_time_limit(10m)
  expected = worked(id, steps)
  tab = open_shift(id, expected)
  tab.click("Trace {expected.ramp.turn(stand).flight.code}")
  waits = trace.trace(expected.timeline(), stand).links.filter(link => link.cause is not none)
  lines = tab.texts(css(".waits small"))
  for at, link in waits {
    passed = expected.past.count(ramp => link.from <= ramp.now < link.to)
    expect understood(lines[at]) == (some(passed), some(link.length() - passed))
  }
}

// The chart covers the 37 minutes from 06:00.
test "the chart draws each wait where it happened" {
  set_time_limit(120s)
  tab = open_without_the_tug()
  finish(tab)
  tab.click("Trace KV 204")
  expect tab.attribute(css(".lane .look-costly"), "data-tip")
    == "06:30–06:31: Tug 1 driving over, 1 min"
  expect tab.attribute(css("[data-row=Catering] .bar"), "data-tip")
    == "06:12–06:20: Catering, 8 min"
  expect tab.count(css("[data-row=Fueling] .look-work")) == 2

  plot = tab.bounding_box(css(".plot"))
  costly = tab.bounding_box(css(".lane .look-costly"))
  due = tab.bounding_box(css(".due-line"))
  minute = plot.width / 37.0
  expect [costly.x - plot.x, costly.width, due.x - plot.x].map(x => (x / minute).round())
    == [30.0, 1.0, 35.0]
}

test "the latest flight is traced at first, with the flights that have its vehicles" {
  tab = open_tab("/")
  expect tab.texts(css(".trace h3")) == ["TN 925 to Naples should leave at 07:12"]
  expect tab.texts(css(".waits b"))[0].starts_with("Both belt loaders busy with AU 317, KV 562")
  expect tab.texts(css(".total")) == ["Expected delay 4 min"]
}

test "a vehicle that's left idle is blamed" {
  tab = open_tab("/")
  for _ in 0..14 { tab.click("+1 min") }
  tab.click("Trace KV 204")
  expect tab.texts(css(".waits b"))[0] == "Loader 1 free, but not sent"
  expect tab.texts(css(".waits .cost"))[0] == "4 min"
}

// KV 476 has 19 minutes for 7 of unloading, 9 of loading and 5 of pushback.
test "a timetable that's too tight is listed as a cause" {
  tab = open_at(:evening, 0)
  tab.click("Trace KV 476")
  expect tab.texts(css(".waits li:last-child :is(b, .cost)")) == ["Timetable too tight", "2 min"]
}

// KV 562 is due in at 06:06, and its chart has a tick at 06:10.
test "the chart marks the present" {
  set_time_limit(120s)
  tab = open_tab("/")
  tab.click("Trace KV 562")
  for _ in 0..10 { tab.click("+1 min") }
  expect tab.texts(css(".tick"))[0] == "06:10"
  expect tab.bounding_box(css(".future")).x == tab.bounding_box(css(".tick:first-child")).x
}
