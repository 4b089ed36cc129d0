// That the page fits the screen, with touch and without.
import test_tabs { BoundingBox, BrowserTab, css, open_blank_tab }
import ./playing { finish }

with test_tabs

const screen_height = 750
const phone_widths: List<Int> = [320, 344, 360, 375, 389, 390, 393, 402, 412, 440]

fn open_screen(width: Int, has_touch: Bool) -> BrowserTab {
  tab = open_blank_tab()
  if has_touch { tab.add_touch_screen() }
  tab.resize(width, screen_height)
  tab.visit("/")
  tab
}

fn is_on_screen(box: BoundingBox, width: Int) -> Bool {
  0.0 <= box.x
    and box.x + box.width <= F64(width)
    and 0.0 <= box.y
    and box.y + box.height <= F64(screen_height)
}

// The phones on which the page scrolls sideways, or cuts off Undo.
fn phones_too_narrow(tab: BrowserTab) -> List<Int> {
  phone_widths.filter(width => {
    tab.resize(width, screen_height)
    tab.overflows_horizontally(css("html")) or not is_on_screen(tab.bounding_box("Undo"), width)
  })
}

test "each shift's first screen fits a phone" {
  set_time_limit(120s)
  tab = open_screen(390, each(true, false))
  for title in ["Morning wave", "Midday crush", "Evening storm"] {
    tab.click("Change shift")
    tab.click("Start {title}")
    expect phones_too_narrow(tab) == []
  }

  tab.click("Change shift")
  tab.type("Or any shift from 1 to 9999", "9999")
  tab.click("Start")
  expect tab.texts(css(".shift-name")) == ["Shift 9999"] and phones_too_narrow(tab) == []
}

test "the page fits a phone while the clock waits, and at the end with Departures open" {
  set_time_limit(120s)
  tab = open_screen(440, each(true, false))
  tab.click("Play")
  expect tab.is_visible("Waiting for you") and phones_too_narrow(tab) == []
  finish(tab)
  tab.click("Departures")
  expect tab.is_visible("Shift over") and phones_too_narrow(tab) == []
}

// A phone lays out a page that's too wide in a window that's larger than its screen, which moves
// the warning off the bottom. A page test's window keeps its size, so the width is checked here
// too.
test "a touch phone shows all of a warning, and keeps the clock and Play as it scrolls" {
  set_time_limit(120s)
  tab = open_screen(390, true)
  for _ in 0..17 {
    for key in ["a", "n"] { tab.press(key) }
  }

  expect tab.texts(css(".toast span")) == ["Fueler 1 is broken for 12 min."]
  expect not tab.overflows_horizontally(css("html"))
  expect is_on_screen(tab.bounding_box(css(".toast")), 390)
  tab.scroll_by(css(".desk"), 0.0, 900.0)
  expect is_on_screen(tab.bounding_box(css("#flight-1")), 390)
  for target in [css(".clock"), "Play"] { expect is_on_screen(tab.bounding_box(target), 390) }
}
