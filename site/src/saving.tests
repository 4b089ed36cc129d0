import test_tabs { BrowserTab, css, open_blank_tab, open_tab, wait }
import ./playing {
  change_shift, finish, play_without_asking, put_off_until_over, redirect_a_fueler_by_hand, send,
}

with test_tabs

test "a reload comes back to the same minute of the same shift" {
  tab = open_tab("/")
  change_shift(tab, :midday)
  tab.click("Send all")
  for _ in 0..8 { tab.click("+1 min") }
  send(tab, "Tug 2", "AU 452")
  tab.reload()
  expect tab.texts(css(".clock")) == ["12:23"]
  expect tab.texts(css(".duty"))[5] == "Driving to AU 452, 3 min"
}

test "a reload comes back paused, at 1×, and asking before it sends" {
  tab = open_tab("/")
  play_without_asking(tab)
  wait(500ms)
  tab.reload()
  wait(5s)
  expect tab.texts(css(".state, .clock")) == ["Paused", "06:03"]
  expect tab.texts(css(".segmented [aria-pressed=true]")) == ["1×"]
  expect not tab.is_checked("Send without asking")
}

test "saved text that makes no sense gives a fresh shift" {
  tab = open_tab("/")
  tab.store(:local, "ramp-progress", `{"id": "midday", "orders": [7], "minute": 5}`)
  tab.reload()
  expect tab.texts(css(".clock")) == ["06:00"] and tab.count(css(".moves li")) == 4
}

test "the best result is kept, and a worse one doesn't replace it" {
  set_time_limit(120s)
  tab = open_tab("/")
  redirect_a_fueler_by_hand(tab)
  finish(tab)
  tab.click("Work it again")
  finish(tab)
  expect tab.is_visible("3 of 6 flights left on time. Your best is 7 min.")
  tab.reload()
  tab.click("Another shift")
  expect tab.texts(css(".to-beat"))
    == ["11 min to beat · your best 7", "55 min to beat", "63 min to beat"]
}

test "two tabs each keep to their own shift" {
  (first, second) = (open_tab("/"), open_tab("/"))
  first.click("Send all")
  first.click("Play")
  change_shift(second, :evening)
  second.click("Send all")
  second.click("Play")
  wait(4600ms)
  expect first.texts(css(".clock")) == ["06:03"] and second.texts(css(".clock")) == ["18:33"]
}

test "a tab that's reloaded keeps its shift, though another tab has changed since" {
  first = open_tab("/")
  first.click("Send all")
  for _ in 0..5 { first.click("+1 min") }
  second = open_tab("/")
  change_shift(second, :evening)
  first.reload()
  expect first.texts(css(".shift-name, .clock")) == ["Morning wave", "06:05"]
}

type Side = left | right
type Change = send_all | step | undo | reload

fn shift_on_show(tab: BrowserTab) -> List<Text> { tab.texts(css(".shift-name, .clock, .duty")) }

// A run in which each change, in either tab, is followed by every other.
fn every_pair_of_changes() -> List<(Side, Change)> {
  changes = Side.all.flat_map(side => Change.all.map(change => (side, change)))
  changes.flat_map(first => changes.flat_map(second => [first, second]))
}

test "no reload changes a tab that has been worked in, and a new tab opens the latest change" {
  set_time_limit(5m)
  tabs = [open_tab("/"), open_tab("/")]
  tabs[0].press("n")
  change_shift(tabs[1], :evening)
  var latest = shift_on_show(tabs[1])
  for (side, change) in every_pair_of_changes() {
    tab = tabs[Int(side)]
    before = shift_on_show(tab)
    match change {
      :send_all => tab.press("a")
      :step => tab.press("n")
      :undo => tab.press("u")
      :reload => {
        tab.reload()
        expect shift_on_show(tab) == before
      }
    }

    if shift_on_show(tab) != before { latest = shift_on_show(tab) }
    if change == :reload {
      newcomer = open_tab("/")
      expect shift_on_show(newcomer) == latest
      newcomer.close()
    }
  }
}

test "a tab that goes back to the very first minute keeps that too" {
  first = open_tab("/")
  first.press("n")
  second = open_tab("/")
  change_shift(second, :morning)
  first.press("n")
  second.reload()
  expect second.texts(css(".clock")) == ["06:00"]
}

test "two tabs that finish together both keep their results" {
  set_time_limit(120s)
  (first, second) = (open_tab("/"), open_tab("/"))
  change_shift(second, :midday)
  for tab in [first, second] { play_without_asking(tab) }
  put_off_until_over([first, second])
  first.click("Another shift")
  expect first.texts(css(".to-beat"))
    == ["11 min to beat · your best 11", "55 min to beat · your best 55", "63 min to beat"]
}

fn open_saved(shift: Str, results: Str) -> BrowserTab {
  tab = open_blank_tab()
  tab.store(:local, "ramp-progress", shift)
  tab.store(:local, "ramp-bests", results)
  tab.visit("/")
  tab
}

// The console gave these orders before it looked ahead, so the tug only set out at 06:30.
const orders_of_old: List<Text> = [
  `{"at":0,"command":{"send":["loader_1",0]}}`,
  `{"at":0,"command":{"send":["fueler_1",0]}}`,
  `{"at":10,"command":{"send":["loader_1",0]}}`,
  `{"at":29,"command":{"send":["fueler_1",0]}}`,
  `{"at":30,"command":{"send":["tug_1",0]}}`,
]

test "a shift that was saved before the console looked ahead opens with its orders as they were" {
  saved = `{"id":"morning","minute":37,"orders":[` + orders_of_old.join(",") + "]}"
  tab = open_saved(saved, `[{"id":"morning","delay":20}]`)
  expect tab.texts(css(".clock, #flight-1 .outlook")) == ["06:37", "2 min late"]
  expect tab.stored(:local, "ramp-progress") == saved
  tab.click("Change shift")
  expect tab.texts(css(".to-beat"))[0] == "11 min to beat · your best 20"
}

test "a best result stays, though the relief now finishes the saved shift with less delay" {
  tab = open_saved(`{"id":"morning","orders":[],"minute":256}`, `[{"id":"morning","delay":1082}]`)
  expect tab.texts(css(".result b")) == ["1072"]
  tab.click("Another shift")
  expect tab.texts(css(".to-beat"))[0] == "11 min to beat · your best 1082"
}
