// That the page fits the screen, with touch and without.
import test_tabs { BoundingBox, BrowserTab, css, open_blank_tab }
import ./playing { change_shift, finish, load_shift }
import ./rules/helpers { followed_to }
import ./rules/scenario { ScenarioId, scenario }
import ./rules/shift { replay }
import ./tracing { Report }

with test_tabs

const screen_height = 750
const phone_widths: List<Int> = [320, 344, 360, 375, 389, 390, 393, 402, 412, 440]

fn open_screen(width: Int, has_touch: Bool) -> BrowserTab {
  tab = open_blank_tab()
  if has_touch { tab.add_touch_screen() }
  tab.resize(width, screen_height)
  tab.visit("/")
  tab
}

fn is_on_screen(box: BoundingBox, width: Int) -> Bool {
  0.0 <= box.x
    and box.x + box.width <= F64(width)
    and 0.0 <= box.y
    and box.y + box.height <= F64(screen_height)
}

// The phones on which the page scrolls sideways, or cuts off Undo.
fn phones_too_narrow(tab: BrowserTab) -> List<Int> {
  phone_widths.filter(width => {
    tab.resize(width, screen_height)
    tab.overflows_horizontally(css("html")) or not is_on_screen(tab.bounding_box("Undo"), width)
  })
}

test "each shift's first screen fits a phone" {
  set_time_limit(120s)
  tab = open_screen(390, each(true, false))
  for id in [ScenarioId.morning, :midday, :evening, :numbered(9999)] {
    change_shift(tab, id)
    expect phones_too_narrow(tab) == []
  }

  expect tab.texts(css(".shift-name")) == ["Shift 9999"]
}

test "the page fits a phone while the clock waits, and at the end with Departures open" {
  set_time_limit(120s)
  tab = open_screen(440, each(true, false))
  tab.click("Play")
  expect tab.is_visible("Waiting for you") and phones_too_narrow(tab) == []
  tab.click("Pause")
  finish(tab)
  tab.click("Departures")
  expect tab.is_visible("Shift over") and phones_too_narrow(tab) == []
}

// A phone lays out a page that's too wide in a window that's larger than its screen, which moves
// the warning off the bottom. A page test's window keeps its size, so the width is checked here
// too.
test "a touch phone shows all of a warning, and keeps the clock and Play as it scrolls" {
  set_time_limit(120s)
  tab = open_screen(390, true)
  for _ in 0..17 {
    for key in ["a", "n"] { tab.press(key) }
  }

  expect tab.texts(css(".toast span")) == ["Fueler 1 is broken for 12 min."]
  expect not tab.overflows_horizontally(css("html"))
  expect is_on_screen(tab.bounding_box(css(".toast")), 390)
  tab.scroll_by(css(".desk"), 0.0, 900.0)
  expect is_on_screen(tab.bounding_box(css("#flight-1")), 390)
  for target in [css(".clock"), "Play"] { expect is_on_screen(tab.bounding_box(target), 390) }
}

// The phones, and both sides of each width at which the layout changes, since it's tightest there.
fn many_widths() -> List<Int> {
  edges: List<Int> = [359, 439, 520, 640, 700, 860, 939, 999, 1200, 1259, 1400]
  phone_widths + [330, 368, 384, 428, 480, 768, 1024, 1920] + edges.flat_map(it => [it, it + 1])
}

// The times at which the top bar is fullest, or the warnings take the most room.
type Occasion = first_screen | waiting | two_warnings | relieved | unsaved

fn open_occasion(occasion: Occasion, has_touch: Bool) -> BrowserTab {
  tab = open_screen(1280, has_touch)
  match occasion {
    :first_screen => {}
    :waiting => {
      // Nothing has been sent, so the delay has four digits.
      load_shift(tab, :evening, replay(scenario(:evening), [], 179))
      tab.click("Play")
    }
    :two_warnings => {
      load_shift(tab, :numbered(6), followed_to(:numbered(6), 18))
      tab.press("n")
      expect tab.count(css(".toast")) == 2
    }
    :relieved => {
      load_shift(tab, :midday, replay(scenario(:midday), [], 179))
      tab.press("n")
      expect tab.count(css(".toast")) == 1
    }
    :unsaved => {
      load_shift(tab, :morning, followed_to(:morning, 16))
      tab.set_storage_full(true)
      tab.press("n")
      expect tab.count(css(".toast, #notices")) == 2
    }
  }

  tab
}

const bar = ".console > header"

test "at any width, the top bar and the warnings are all on the screen, and nothing overlaps" {
  set_time_limit(5m)
  tab = open_occasion(each(Occasion.all), each(true, false))
  for width in many_widths() {
    tab.resize(width, screen_height)

    // At these widths only a screen reader has the heading.
    heading = if 640 < width <= 1200 { "" } else { "h1, " }
    parts = "{bar} :is({heading}img, button, .score div, .state, .clock), .toast, #notices"
    expect not tab.overflows_horizontally(css("html, {parts}"))
    boxes = tab.bounding_boxes(css(parts))
    for at, box in boxes {
      expect is_on_screen(box, width) and not boxes[..at].any(other => other.overlaps(box))
    }
  }
}

test "at any width, a touch screen's buttons in the top bar are large enough for a finger" {
  set_time_limit(120s)
  tab = open_screen(1280, true)
  for width in many_widths() {
    tab.resize(width, screen_height)
    buttons = tab.bounding_boxes(css("{bar} button"))
    expect buttons.map(it => it.height) == [44.0, 44.0, 44.0, 44.0, 38.0, 38.0, 38.0, 44.0]
    expect buttons.all(it => it.width >= 30.0)
  }
}

test "at any width, the clock and its controls stay in view as the page scrolls" {
  set_time_limit(120s)
  tab = open_screen(320, each(true, false))
  tab.scroll_by(css(".desk"), 0.0, 9000.0)
  expect tab.bounding_box(css("html")).y < -750.0
  for width in many_widths() {
    tab.resize(width, screen_height)
    controls = tab.bounding_boxes(css(".controls :is(.clock, button)"))
    expect controls.all(it => is_on_screen(it, width))
  }
}

fn expect_no_spill(tab: BrowserTab) {
  for width in [320, 360, 521, 641, 861, 1000, 1260] {
    tab.resize(width, screen_height)
    expect not tab.overflows_horizontally(css("html, dialog"))
  }
}

test "no panel, report or dialog makes the page scroll sideways" {
  set_time_limit(5m)
  tab = open_screen(320, each(true, false))
  id = each(ScenarioId.morning, :midday, :evening)
  for minute in [21, 120] {
    load_shift(tab, id, followed_to(id, minute))
    for report in Report.all {
      tab.click(report.label)
      expect_no_spill(tab)
    }
  }

  tab.click("Work it again")
  for control in ["Loader 1", "Change shift", "How it works"] {
    tab.click(control)
    expect_no_spill(tab)
    tab.press("escape")
  }
}
