// That the page fits the screen, with touch and without. No other test resizes the window.
import test_tabs { BoundingBox, BrowserTab, css, open_blank_tab }
import ./board { board_cell }
import ./playing { change_shift, finish, load_shift, open_at, open_shift }
import ./rules/helpers { Step, followed_to, worked }
import ./rules/scenario { ScenarioId, scenario }
import ./rules/shift { replay }
import ./tracing { Report }

with test_tabs

const screen_height = 750
const phone_widths: List<Int> = [320, 344, 360, 375, 389, 390, 393, 402, 412, 440]

// Widths at which the panels have the least room, and some common screens.
const panel_widths: List<Int> = [320, 360, 521, 641, 700, 861, 1000, 1260, 1280, 1440]

// The phones, and both sides of each width at which the layout changes, since the top bar is
// tightest there.
fn bar_widths() -> List<Int> {
  edges: List<Int> = [359, 439, 520, 640, 700, 860, 939, 999, 1200, 1259, 1400]
  phone_widths + [330, 368, 384, 428, 480, 768, 1024, 1920] + edges.flat_map(it => [it, it + 1])
}

fn open_screen(width: Int, has_touch: Bool) -> BrowserTab {
  tab = open_blank_tab()
  if has_touch { tab.add_touch_screen() }
  tab.resize(width, screen_height)
  tab.visit("/")
  tab
}

fn is_on_screen(box: BoundingBox, width: Int) -> Bool {
  0.0 <= box.x
    and box.x + box.width <= F64(width)
    and 0.0 <= box.y
    and box.y + box.height <= F64(screen_height)
}

// The phones on which the page scrolls sideways, or cuts off Undo.
fn phones_too_narrow(tab: BrowserTab) -> List<Int> {
  phone_widths.filter(width => {
    tab.resize(width, screen_height)
    tab.overflows_horizontally(css("html")) or not is_on_screen(tab.bounding_box("Undo"), width)
  })
}

test "each shift's first screen fits a phone" {
  set_time_limit(120s)
  tab = open_screen(390, each(true, false))
  for id in [ScenarioId.morning, :midday, :evening, :numbered(9999)] {
    change_shift(tab, id)
    expect phones_too_narrow(tab) == []
  }

  expect tab.texts(css(".shift-name")) == ["Shift 9999"]
}

test "the page fits a phone while the clock waits, and at the end with Departures open" {
  set_time_limit(120s)
  tab = open_screen(440, each(true, false))
  tab.click("Play")
  expect tab.is_visible("Waiting for you") and phones_too_narrow(tab) == []
  tab.click("Pause")
  finish(tab)
  tab.click("Departures")
  expect tab.is_visible("Shift over") and phones_too_narrow(tab) == []
}

// A phone lays out a page that's too wide in a window that's larger than its screen, which moves
// the warning off the bottom. A page test's window keeps its size, so the width is checked here
// too.
test "a touch phone shows all of a warning, and keeps the clock and Play as it scrolls" {
  set_time_limit(120s)
  tab = open_screen(390, true)
  for _ in 0..17 {
    for key in ["a", "n"] { tab.press(key) }
  }

  expect tab.texts(css(".toast span")) == ["Fueler 1 is broken for 12 min."]
  expect not tab.overflows_horizontally(css("html"))
  expect is_on_screen(tab.bounding_box(css(".toast")), 390)
  tab.scroll_by(css(".desk"), 0.0, 900.0)
  expect is_on_screen(tab.bounding_box(css("#flight-1")), 390)
  for target in [css(".clock"), "Play"] { expect is_on_screen(tab.bounding_box(target), 390) }
}

// The times at which the top bar is fullest, or the warnings take the most room.
type Occasion = first_screen | waiting | two_warnings | relieved | unsaved

fn open_occasion(occasion: Occasion, has_touch: Bool) -> BrowserTab {
  tab = open_screen(1280, has_touch)
  match occasion {
    :first_screen => {}
    :waiting => {
      // Nothing has been sent, so the delay has four digits.
      load_shift(tab, :evening, replay(scenario(:evening), [], 179))
      tab.click("Play")
    }
    :two_warnings => {
      load_shift(tab, :numbered(6), followed_to(:numbered(6), 18))
      tab.press("n")
      expect tab.count(css(".toast")) == 2
    }
    :relieved => {
      load_shift(tab, :midday, replay(scenario(:midday), [], 179))
      tab.press("n")
      expect tab.count(css(".toast")) == 1
    }
    :unsaved => {
      load_shift(tab, :morning, followed_to(:morning, 16))
      tab.set_storage_full(true)
      tab.press("n")
      expect tab.count(css(".toast, #notices")) == 2
    }
  }

  tab
}

const bar = ".console > header"

test "at any width, the top bar and the warnings are all on the screen, and nothing overlaps" {
  set_time_limit(5m)
  tab = open_occasion(each(Occasion.all), each(true, false))
  for width in bar_widths() {
    tab.resize(width, screen_height)

    // At these widths only a screen reader has the heading.
    heading = if 640 < width <= 1200 { "" } else { "h1, " }
    parts = "{bar} :is({heading}img, button, .score div, .state, .clock), .toast, #notices"
    expect not tab.overflows_horizontally(css("html, {parts}"))
    boxes = tab.bounding_boxes(css(parts))
    for at, box in boxes {
      expect is_on_screen(box, width) and not boxes[..at].any(other => other.overlaps(box))
    }
  }
}

test "at any width, a touch screen's buttons in the top bar are large enough for a finger" {
  set_time_limit(120s)
  tab = open_screen(1280, true)
  for width in bar_widths() {
    tab.resize(width, screen_height)
    buttons = tab.bounding_boxes(css("{bar} button"))
    expect buttons.map(it => it.height) == [44.0, 44.0, 44.0, 44.0, 38.0, 38.0, 38.0, 44.0]
    expect buttons.all(it => it.width >= 30.0)
  }
}

test "at any width, the clock and its controls stay in view as the page scrolls" {
  set_time_limit(120s)
  tab = open_screen(320, each(true, false))
  tab.scroll_by(css(".desk"), 0.0, 9000.0)
  expect tab.bounding_box(css("html")).y < -750.0
  for width in bar_widths() {
    tab.resize(width, screen_height)
    controls = tab.bounding_boxes(css(".controls :is(.clock, button)"))
    expect controls.all(it => is_on_screen(it, width))
  }
}

fn expect_no_spill(tab: BrowserTab, selector: Str) {
  for width in panel_widths {
    tab.resize(width, screen_height)
    expect not tab.overflows_horizontally(css(selector))
  }
}

test "no panel, report or dialog makes the page scroll sideways" {
  set_time_limit(5m)
  tab = open_screen(320, each(true, false))
  id = each(ScenarioId.morning, :midday, :evening)
  for minute in [21, 120] {
    load_shift(tab, id, followed_to(id, minute))
    for report in Report.all {
      tab.click(report.label)
      expect_no_spill(tab, "html, dialog")
    }
  }

  tab.click("Work it again")
  for control in ["Loader 1", "Change shift", "How it works"] {
    tab.click(control)
    expect_no_spill(tab, "html, dialog")
    tab.press("escape")
  }
}

test "nothing spills out of a flight's card, from a phone to a wide screen" {
  set_time_limit(120s)
  tab = open_at(:evening, 0)
  expect_no_spill(tab, "html")
  expect_no_spill(tab, "#flight-2")
}

// Both tugs stand by at flights that are left alone, while KV 476 is made ready and waits for one.
fn open_long_reasons() -> BrowserTab {
  start: List<Step> = [
    :give(:send(:tug_1, 0)),
    :give(:send(:tug_2, 1)),
    :give(:send(:fueler_1, 4)),
    :give(:send(:loader_1, 4)),
    :pass(10),
    :give(:send(:loader_1, 4)),
  ]
  hour = List.filled(4, Step.pass(15))

  // Tug 2 breaks down in the first hour, and has to be sent again.
  tab = open_shift(:evening, worked(:evening, start + hour + [:give(:send(:tug_2, 1))] + hour))
  tab.click("Departures")
  tab
}

test "long reasons stay on one line at 1440 px, and never make the page scroll sideways" {
  set_time_limit(120s)
  tab = open_long_reasons()
  expect board_cell(tab, "KV 476", "Reasons") == "Equipment busy 129, Breakdowns 15, other 8"
  tab.resize(1440, screen_height)
  expect not tab.overflows_horizontally(css(".board, .board td"))
  expect tab.bounding_boxes(css("tbody tr")).all(row => row.height < 36.0)
  expect_no_spill(tab, "html")
}

test "a suggestion and the recommendations all fit in the panel, from a phone to a wide screen" {
  set_time_limit(120s)
  tab = open_at(:morning, 21)
  for width in panel_widths {
    tab.resize(width, screen_height)
    expect not tab.overflows_horizontally(css("html"))
    parts = tab.bounding_boxes(css(".moves li, .suggestion, .answers, .automatic, .fleet h2"))
    expect parts.size == 6
    for at, part in parts {
      expect parts[..at].all(earlier => not earlier.overlaps(part))
    }
  }
}

test "on a phone the panel is only as tall as what's in it, and on a wide screen it keeps its height" {
  set_time_limit(120s)
  tab = open_at(:morning, 15)
  tab.resize(1280, screen_height)
  expect tab.bounding_box(css(".desk")).height == 392.0
  tab.resize(390, screen_height)
  expect tab.bounding_box(css(".desk")).height < 240.0
}

test "a picked vehicle's choices and the debrief keep the panel's height, even on a phone" {
  set_time_limit(120s)
  tab = open_at(:morning, each(0, 120))
  tab.press("1")
  expect tab.count(css(".options, .debrief")) == 1
  for width in [390, 1280] {
    tab.resize(width, screen_height)
    expect tab.bounding_box(css(".desk")).height == 392.0
  }
}
