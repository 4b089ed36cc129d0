import test_tabs { BrowserTab, css, open_tab }
import ../board { board_by_flight, board_cell, board_column, board_headings }
import ../playing { open_at, step_to, step_without_asking }
import ../rules/scenario { ScenarioId }

with test_tabs

// The board as this minute begins, when every earlier recommendation has been followed.
fn open_board(id: ScenarioId, minute: Int) -> BrowserTab {
  tab = open_at(id, minute)
  tab.click("Departures")
  tab
}

fn reasons_for(tab: BrowserTab, code: Str) -> Text { board_cell(tab, code, "Reasons") }

test "the departure board is in the order that flights are due out" {
  tab = open_board(:morning, 0)
  expect board_column(tab, "Flight") == ["KV 204", "KV 562", "AU 317", "TN 881", "TN 925", "MR 140"]
  expect board_headings(tab).map(heading => (heading, board_cell(tab, "TN 881", heading))) == [
    ("Flight", "TN 881"),
    ("To", "Porto"),
    ("Stand", "2"),
    ("Arrives", "06:14"),
    ("Due out", "06:54"),
    ("Leaves", "06:57"),
    ("Decided by", "Unloading"),
    ("Delay, min", "3"),
    ("Reasons", "Driving over 2, Equipment busy 1"),
  ]
}

test "a heading sorts the board by its column, and a second press turns that round" {
  tab = open_board(:morning, 0)
  for _ in 0..2 { tab.click("Delay, min") }
  expect board_column(tab, "Flight")[..2] == ["TN 925", "TN 881"]
  tab.click("Stand")
  expect board_column(tab, "Flight") == ["KV 204", "TN 881", "AU 317", "KV 562", "MR 140", "TN 925"]
}

// TN 925 also waits 14 minutes for busy loaders, which cost it nothing.
test "the last column gives the reasons for each estimate, and is empty for a flight on time" {
  tab = open_tab("/")
  tab.click("Departures")
  expect board_headings(tab).last() == "Reasons"
  expect board_by_flight(tab, "Reasons") == [
    ("KV 204", ""),
    ("KV 562", ""),
    ("AU 317", ""),
    ("TN 881", "Driving over 2, Equipment busy 1"),
    ("TN 925", "Driving over 4"),
    ("MR 140", ""),
  ]
}

test "the reasons are worked out afresh after a minute, an order and Undo" {
  tab = open_board(:morning, 15)
  step_without_asking(tab, "06:16")
  expect reasons_for(tab, "KV 562") == ""
  step_to(tab, "06:17")
  expect reasons_for(tab, "KV 562") == "Breakdowns 3, Driving over 1"
  tab.click("Redirect")
  expect reasons_for(tab, "KV 562") == ""
  tab.click("Undo")
  expect reasons_for(tab, "KV 562") == "Breakdowns 3, Driving over 1"
}

// TN 106 has two waits of each kind, and AU 609's 5 is a loader's 4 and a tug's 1.
test "waits of one kind count together, whatever their task or vehicle" {
  tab = open_board(:midday, 120)
  expect tab.is_visible("Work it again")
  expect board_by_flight(tab, "Reasons") == [
    ("KV 330", ""),
    ("AU 452", "Driving over 4"),
    ("AU 609", "Driving over 5, Equipment busy 3"),
    ("MR 718", "Equipment busy 7, Driving over 3"),
    ("TN 106", "Equipment busy 13, Driving over 4"),
    ("MR 273", "Equipment busy 10, Driving over 6"),
  ]
}

test "a tight timetable is a reason, and busy equipment comes first in a tie" {
  tab = open_board(:evening, 0)
  expect reasons_for(tab, "KV 476") == "Tight timetable 2"
  expect reasons_for(tab, "TN 392") == "Equipment busy 5, Driving over 5"
}

test "an idle vehicle moves up as it costs more, and isn't a reason while there's time to spare" {
  tab = open_board(:evening, 0)
  step_to(tab, "18:31")
  expect reasons_for(tab, "KV 476") == "Tight timetable 2, Left idle 1"
  expect reasons_for(tab, "KV 918") == ""
  step_to(tab, "18:32")
  expect reasons_for(tab, "KV 476") == "Left idle 2, Tight timetable 2"
  expect reasons_for(tab, "KV 918") == ""
}

// MR 055 leaves 18 minutes late, and busy equipment is blamed for 3 of them.
test "a third kind isn't named, but the cell still adds up to the delay" {
  tab = open_board(:evening, 120)
  expect reasons_for(tab, "MR 055") == "Breakdowns 10, Driving over 5, other 3"
}

test "a remainder of one minute is given too" {
  tab = open_board(:evening, 11)
  tab.click("Send all")
  expect tab.texts(css(".clock, #flight-3 .outlook")) == ["18:41", "Est. 5 min late"]
  expect reasons_for(tab, "MR 055") == "Driving over 2, Breakdowns 2, other 1"
}

fn minutes_in(cell: Str) -> Int {
  cell.replace(",", "").words().list().filter_map(it => it.to_int()).sum()
}

test "at every minute of a shift, each flight's reasons add up to the delay beside them" {
  set_time_limit(120s)
  tab = open_board(each(ScenarioId.morning, :midday, :evening), 0)
  tab.click("Send without asking")
  while not tab.is_visible("Shift over") {
    tab.press("n")
    delays = board_column(tab, "Delay, min")
    expect board_column(tab, "Reasons").map(cell => "{minutes_in(cell)}") == delays
  }
}

test "the help explains the column" {
  tab = open_tab("/")
  tab.click("How it works")
  expect tab.has_text(css(".help"), "the Reasons column names the two costliest kinds of cause")
}
