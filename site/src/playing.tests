// Steps that several page tests take.
import json
import test_tabs { BrowserTab, css, open_blank_tab, wait }
import ./rules/scenario { ScenarioId }
import ./rules/shift { Shift }

// Lets the console work the rest of the shift, and takes none of its suggestions.
pub fn finish(tab: BrowserTab) {
  if not tab.is_checked("Send without asking") { tab.click("Send without asking") }
  tab.click("10×")
  tab.click("Play")
  put_off_until_over([tab])
}

pub fn put_off_until_over(tabs: [BrowserTab]) {
  loop {
    wait(20s)
    waiting = tabs.filter(tab => tab.is_visible("Waiting for you"))
    if waiting.is_empty() { return }
    for tab in waiting { tab.click("Not now") }
  }
}

// Goes on a minute at a time until the clock shows this time.
pub fn step_to(tab: BrowserTab, time: Str) {
  while tab.texts(css(".clock"))[0] < time { tab.click("+1 min") }
  expect tab.texts(css(".clock")) == [time]
}

// In Morning wave, this saves 4 of the console's 11 minutes.
pub fn redirect_a_fueler_by_hand(tab: BrowserTab) {
  tab.click("Send without asking")
  step_to(tab, "06:17")
  tab.click("Fueler 2")
  tab.click("Send Fueler 2 to KV 562")
}

// Opens the page on a shift that has been worked this far.
pub fn open_shift(id: ScenarioId, saved: Shift) -> BrowserTab {
  tab = open_blank_tab()
  load_shift(tab, id, saved)
  tab
}

// The same, in a tab that hasn't been worked in.
pub fn load_shift(tab: BrowserTab, id: ScenarioId, saved: Shift) {
  fields = `"id": ` + json.encode(id) + `, "orders": ` + json.encode(saved.orders)
  tab.store(:local, "ramp-progress", "\{{fields}, \"minute\": {saved.ramp.now}}")
  tab.visit("/")
}
