import test_tabs { BrowserTab, css, open_tab, wait }
import ./playing {
  change_shift, open_at, open_shift, play_without_asking, step_to, step_without_asking,
}
import ./rules/helpers { followed_to }
import ./rules/scenario { ScenarioId, scenario }
import ./rules/shift { Shift, replay }

with test_tabs

const fueler_is_broken = "Fueler 1 is broken for 12 min."

fn warnings(tab: BrowserTab) -> List<Text> { tab.texts(css(".toast span")) }

test "a breakdown is announced as it happens" {
  tab = open_tab("/")
  for _ in 0..16 { tab.click("+1 min") }
  expect tab.count(css(".toast")) == 0
  tab.click("+1 min")
  expect tab.has_text(css(".toast"), fueler_is_broken)
}

test "a warning replaces those of earlier minutes, and the radio keeps them all" {
  tab = open_at(:evening, 0)
  play_without_asking(tab)
  wait(150ms * 11 + 50ms)
  expect tab.texts(css(".clock")) == ["18:41"]
  expect warnings(tab) == ["Fueler 2 is broken for 16 min."]
  expect tab.texts(css(".radio .trouble")) == [
    "18:41 Fueler 2 is broken for 16 min.",
    "18:38 MR 055 will arrive 9 min late.",
    "18:33 TN 740 will arrive 12 min late.",
  ]
}

// Shift 6 has a surprise at minute 18, and two at minute 19. No time passes between these steps, so
// no warning runs out.
test "at every minute, the warnings are all those of the last minute that brought any" {
  set_time_limit(120s)
  id = each(ScenarioId.morning, :midday, :evening, :numbered(6))
  start = scenario(id)
  tab = open_at(id, 0)
  for minute in 1..=start.surprises[start.surprises.size - 1].at {
    tab.press("n")
    trouble = tab.texts(css(".radio .trouble"))
    expect trouble.size == start.surprises.count(surprise => surprise.at <= minute)
    latest = trouble.filter(line => line[..5] == trouble[0][..5]).map(line => "{line[6..]}")
    expect warnings(tab) == latest
  }
}

test "a warning outlasts a pause, and goes after four seconds" {
  tab = open_tab("/")
  play_without_asking(tab)
  wait(150ms * 17 + 50ms)
  tab.click("Pause")
  wait(3800ms)
  expect warnings(tab) == [fueler_is_broken]
  wait(300ms)
  expect tab.count(css(".toast")) == 0
}

test "starting another shift takes down a warning" {
  tab = open_tab("/")
  step_without_asking(tab, "06:17")
  expect warnings(tab) == [fueler_is_broken]
  change_shift(tab, :midday)
  expect warnings(tab) == []
}

test "going back takes down a warning" {
  tab = open_tab("/")
  step_without_asking(tab, "06:17")
  expect warnings(tab) == [fueler_is_broken]
  for control in ["Trace KV 562", "Try again from 06:01", "Go back"] { tab.click(control) }
  expect tab.texts(css(".clock")) == ["06:01"] and warnings(tab) == []
}

test "Undo takes down a warning, and the surprise warns once more when it comes again" {
  tab = open_tab("/")
  step_without_asking(tab, "06:17")
  expect warnings(tab) == [fueler_is_broken]
  tab.click("Undo")
  expect tab.texts(css(".clock")) == ["06:16"] and warnings(tab) == []
  tab.click("+1 min")
  expect warnings(tab) == [fueler_is_broken]
}

// `waited` is a flight that has had to wait by then, so there's a minute to go back to.
table Trouble  | id: ScenarioId | minute: Int | waited: Str {
  breakdown    | :morning       | 17          | "KV 562"
  late_arrival | :evening       | 8           | "KV 476"
  two_at_once  | :numbered(6)   | 19          | "AU 274"
  relief       | :morning       | 180         | "KV 562"
}

// The page in the minute that brings this trouble, with a move to undo, and failing to save.
fn open_trouble(trouble: Trouble) -> BrowserTab {
  orders = followed_to(trouble.id, 1).orders
  tab = open_shift(trouble.id, replay(scenario(trouble.id), orders, trouble.minute - 1))
  tab.set_storage_full(true)
  tab.press("n")
  tab
}

// Presses, and whether they leave the shift where it was.
fn things_to_do(trouble: Trouble) -> List<(List<Text>, Bool)> {
  try_again = css(".waits li:first-child button")
  anytime: List<(List<Text>, Bool)> = [
    (["Undo"], false),
    (["Change shift", "Start Morning wave"], false),
    (["Change shift", "Start Evening storm"], false),
    (["Change shift", "Start"], false),
    (["Change shift", "Close"], true),
    (["Trace {trouble.waited}", try_again, "Go back"], false),
    (["Trace {trouble.waited}", try_again, "Cancel"], true),
  ]

  if trouble == :relief { return anytime + [(["Work it again"], false)] }
  anytime + [(["Tug 2", "Break it for 10 min"], true)]
}

test "any warning goes at once when its shift is left or wound back, and stays if it isn't" {
  set_time_limit(120s)
  trouble = each(Trouble.all)
  (presses, stays) = each(things_to_do(trouble))
  tab = open_trouble(trouble)
  before = warnings(tab)
  expect not before.is_empty()
  for control in presses { tab.click(control) }
  expect warnings(tab) == if stays { before } else { [] }
  expect tab.is_visible("Your changes couldn't be saved on this device.")
}

test "a warning shows just its words and a way to dismiss it" {
  set_time_limit(120s)
  tab = open_at(:evening, 0)
  for _ in 0..3 { tab.press("n") }
  expect tab.bounding_boxes(css(".toast *")).size == 2
  tab.click("Dismiss")
  expect tab.count(css(".toast")) == 0
}

test "the coordinator is told when the relief takes over" {
  tab = open_shift(:morning, replay(scenario(:morning), [], 179))
  expect tab.texts(css(".clock")) == ["08:59"]
  tab.click("+1 min")
  expect tab.has_text(css(".toast"), "The relief finishes the shift.")
    and tab.is_visible("Shift over")
  expect tab.texts(css(".radio li")).has("09:00 Time's up. The relief finishes the shift.")
}

test "a vehicle that's broken by hand is on the radio and in the list, but brings no warning" {
  tab = open_tab("/")
  step_to(tab, "06:02")
  tab.click("Tug 2")
  tab.click("Break it for 10 min")
  expect tab.texts(css(".radio li"))[0] == "06:02 Tug 2 is broken for 10 min."
  expect tab.texts(css("#duty-tug_2")) == ["Broken, back in 10 min"] and warnings(tab) == []
  step_to(tab, "06:12")
  expect tab.texts(css(".radio li"))[0] == "06:12 Tug 2 is repaired."
  expect tab.texts(css("#duty-tug_2")) == ["Free at stand 4"] and warnings(tab) == []
}
