import test_tabs { BrowserTab, css, open_tab }
import ../playing { open_at, step_without_asking }

with test_tabs

fn suggested(tab: BrowserTab) -> List<Text> { tab.texts(css(".suggestion :is(p, .saving, li)")) }

const at_1841: List<Text> = [
  "saves 9 min",
  "Move Fueler 1 from fueling KV 918 to fueling KV 476.",
  "KV 918 0 → 1 min late",
  "MR 055 5 → 7 min late",
  "KV 476 14 → 2 min late",
]

fn estimates(tab: BrowserTab) -> List<Text> { tab.texts(css(".outlook")) }

test "taking a suggestion changes just the estimates that it listed, and Undo takes it back" {
  tab = open_at(:evening, 0)
  step_without_asking(tab, "18:41")
  expect suggested(tab) == at_1841 and tab.texts(css(".score dd"))[0] == "47 min"
  before = estimates(tab)
  expect [before[1], before[2], before[4]]
    == ["Est. on time", "Est. 5 min late", "Est. 14 min late"]

  tab.click("Redirect")
  expect estimates(tab)
    == [before[0], "Est. 1 min late", "Est. 7 min late", before[3], "Est. 2 min late", before[5]]
  expect suggested(tab) == [] and tab.texts(css(".score dd"))[0] == "38 min"
  expect tab.texts(css("#duty-fueler_1")) == ["Driving to KV 476, 3 min"]

  tab.click("Undo")
  expect suggested(tab) == at_1841 and tab.texts(css(".score dd"))[0] == "47 min"
  expect estimates(tab) == before and tab.texts(css(".clock")) == ["18:41"]
}

test "the saving is the figure that picking the vehicle shows" {
  tab = open_at(:morning, 17)
  expect suggested(tab) == [
    "saves 4 min",
    "Move Fueler 2 from fueling AU 317 to fueling KV 562.",
    "KV 562 4 → 0 min late",
  ]
  tab.click("Fueler 2")
  expect tab.texts(css("#effect-3")) == ["saves 4 min"]
}

test "Send all leaves a suggestion alone, which is shown apart from the recommendations" {
  tab = open_at(:morning, 21)
  expect tab.count(css(".moves li")) > 0 and tab.count(css(".moves .suggestion")) == 0
  shown = suggested(tab)
  expect shown[..2] == ["saves 4 min", "Move Fueler 2 from fueling AU 317 to fueling KV 562."]
  tab.click("Send all")
  expect tab.count(css(".moves li")) == 0 and suggested(tab) == shown
  expect tab.texts(css("#duty-fueler_2")) == ["Fueling AU 317, 5 min"]
}

test "the panel says that there's nothing to do only when it has no move and no suggestion" {
  nothing = "There's nothing to do right now."
  tab = open_at(:morning, 15)
  expect tab.is_visible(nothing)
  tab.click("+1 min")
  expect not tab.is_visible(nothing) and suggested(tab) == []
  tab.click("Send all")
  expect tab.is_visible(nothing)
  tab.click("+1 min")
  expect not tab.is_visible(nothing) and tab.count(css(".moves li")) == 0
  tab.click("Redirect")
  expect tab.is_visible(nothing)
}

test "the help tells of sending ahead and of suggestions" {
  tab = open_tab("/")
  tab.click("How it works")
  expect tab.has_text(css(".help"), "known to be ready within 5 minutes")
  expect tab.has_text(css(".help"), "the clock waits for Redirect or Not now")
}
