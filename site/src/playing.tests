// The ways in which page tests open a shift, and the steps that several of them take in it.
import json { Json }
import test_tabs { BrowserTab, css, open_blank_tab, wait }
import ./rules/helpers { followed_to }
import ./rules/scenario { ScenarioId, scenario }
import ./rules/shift { Order, Shift }

// Opens the page as this minute begins, when every earlier recommendation has been followed.
pub fn open_at(id: ScenarioId, minute: Int) -> BrowserTab {
  open_shift(id, followed_to(id, minute))
}

// Opens the page on a shift that has been worked this far.
pub fn open_shift(id: ScenarioId, shift: Shift) -> BrowserTab {
  tab = open_blank_tab()
  load_shift(tab, id, shift)
  tab
}

// The same, in a tab that hasn't been worked in.
pub fn load_shift(tab: BrowserTab, id: ScenarioId, shift: Shift) {
  saved = Saved { id, orders: shift.orders, minute: shift.ramp.now }
  tab.store(:local, "ramp-progress", json.encode(saved))
  tab.visit("/")
}

// A shift as the page keeps it in the browser.
pub data Saved { id: ScenarioId, orders: List<Order>, minute: Int }
pub Saved is Json

pub fn saved_by(tab: BrowserTab) -> Saved {
  json.decode<Saved>(tab.stored(:local, "ramp-progress") else panic("nothing is saved"))
}

// Starts a shift from the chooser, for a test of what happens when the shift changes.
pub fn change_shift(tab: BrowserTab, id: ScenarioId) {
  tab.click("Change shift")
  if id is :numbered(number) {
    tab.type("Or any shift from 1 to 9999", "{number}")
    tab.click("Start")
  } else {
    tab.click("Start {scenario(id).title}")
  }
}

// Goes on a minute at a time until the clock shows this time.
pub fn step_to(tab: BrowserTab, time: Str) {
  while tab.texts(css(".clock"))[0] < time { tab.click("+1 min") }
  expect tab.texts(css(".clock")) == [time]
}

pub fn step_without_asking(tab: BrowserTab, time: Str) {
  stop_asking(tab)
  step_to(tab, time)
}

// Sets the clock going at 10×, which takes 150 ms for each minute.
pub fn play_without_asking(tab: BrowserTab) {
  stop_asking(tab)
  tab.click("10×")
  tab.click("Play")
}

fn stop_asking(tab: BrowserTab) {
  if not tab.is_checked("Send without asking") { tab.click("Send without asking") }
}

// Lets the console work the rest of the shift, and takes none of its suggestions.
pub fn finish(tab: BrowserTab) {
  play_without_asking(tab)
  put_off_until_over([tab])
}

pub fn put_off_until_over(tabs: [BrowserTab]) {
  loop {
    wait(20s)
    waiting = tabs.filter(tab => tab.is_visible("Waiting for you"))
    if waiting.is_empty() { return }
    for tab in waiting { tab.click("Not now") }
  }
}

// Picks a vehicle, and sends it to this flight.
pub fn send(tab: BrowserTab, unit: Str, code: Str) {
  tab.click(unit)
  tab.click("Send {unit} to {code}")
}

// In Morning wave, this saves 4 of the console's 11 minutes.
pub fn redirect_a_fueler_by_hand(tab: BrowserTab) {
  step_without_asking(tab, "06:17")
  send(tab, "Fueler 2", "KV 562")
}
