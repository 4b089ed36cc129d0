import test_tabs { BrowserTab, css, open_tab, role, wait }
import ./tracing { Report }

with test_tabs

test "a shift can be worked from the keyboard" {
  tab = open_tab("/")
  for key in ["a", "n", "n", "5"] { tab.press(key) }
  expect tab.texts(css(".clock")) == ["06:02"] and tab.is_visible("Redirect Tug 1")
  tab.press("escape")
  expect not tab.is_visible("Redirect Tug 1")
  tab.press("p")
  wait(1600ms)
  expect tab.texts(css(".clock")) == ["06:03"]
  tab.press("u")
  expect tab.texts(css(".clock")) == ["06:00"]
}

test "the help stops the clock, and keeps the keys to itself" {
  tab = open_tab("/")
  for key in ["a", "p", "?", "n"] { tab.press(key) }
  wait(5s)
  expect tab.is_visible("Beating the console") and tab.texts(css(".clock")) == ["06:00"]
}

test "the undo key takes back one move, however long it's held" {
  tab = open_tab("/")
  for key in ["a", "n", "n"] { tab.press(key) }
  hold(tab, "u", 5)
  expect tab.texts(css(".moves b")) == ["Fueling AU 317"]
}

test "a held key acts once, except that the clock goes on a minute for each repeat" {
  set_time_limit(120s)
  for at, command in commands {
    held = open_tab("/", browser: "held {at}")
    pressed = open_tab("/", browser: "pressed {at}")
    for tab in [held, pressed] {
      for key in ["a", "n"] { tab.press(key) }
    }

    hold(held, command.keys, 1)
    for _ in 0..if command.id == :step { 2 } else { 1 } { pressed.press(command.keys) }
    panels = css(".controls, aside, dialog")
    expect held.texts(panels) == pressed.texts(panels)
  }
}

fn hold(tab: BrowserTab, key: Str, repeats: Int) {
  tab.key_down(key)
  for _ in 0..repeats { tab.key_repeat(key) }
  tab.key_up(key)
}

// Goes round the page by Tab, and along from each tooltip by the right arrow.
fn count_tooltips_reached(tab: BrowserTab) -> Int {
  var reached = 0
  tab.focus("Change shift")
  loop {
    tab.press("tab")
    if tab.is_focused("Change shift") { return reached }
    while tab.count(css("[data-tip]:focus")) == 1 {
      wait(1s)
      expect tab.texts(role(:tooltip)) == [tab.attribute(css(":focus"), "data-tip") else ""]
      reached += 1
      place = tab.bounding_box(css(":focus"))
      tab.press("right")
      if tab.bounding_box(css(":focus")) == place { break }
    }
  }
}

test "the keyboard can show every tooltip that the mouse can" {
  set_time_limit(120s)
  tab = open_tab("/")
  for key in ["a", "n", "n"] { tab.press(key) }
  tab.click("Trace KV 204")
  for report in Report.all {
    tab.click(report.label)
    expect count_tooltips_reached(tab) == tab.count(css("[data-tip]"))
  }
}
