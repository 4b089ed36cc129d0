import test_tabs { BrowserTab, css, open_tab }
import ./rules/vehicle { Unit }

with test_tabs

fn expect_shown(tab: BrowserTab, expected: Shift) {
  expect tab.texts(css(".clock")) == [words.time_of_day(6 * 60, expected.ramp.now)]
  expect tab.texts(css(".duty")) == Unit.all.map(unit => words.duty(expected.ramp, unit))
}

// The claims end at Shift, so this checks that the page asks it for just what the coordinator did.
test "the page keeps step with the rules through a whole shift, with every kind of order and reloads" {
  set_time_limit(120s)
  tab = open_tab("/")
  var expected = Shift(scenario(:morning))
  while not expected.ramp.is_over() {
    match expected.ramp.now {
      3 => {
        tab.click("Tug 2")
        tab.click("Send Tug 2 to KV 204")
        expected.give(:send(:tug_2, 0))
      }
      5 => {
        tab.click("Loader 2")
        tab.click("Break it for 10 min")
        expected.give(:report_fault(:loader_2))
      }
      8 => {
        tab.click("Tug 2")
        tab.click("Call it off")
        expected.give(:release(:tug_2))
      }
      9 | 40 => tab.reload()
      else => if not advice.recommend(expected.ramp).is_empty() {
        tab.click("Send all")
        expected.follow_advice()
      }
    }

    expect_shown(tab, expected)
    tab.click("+1 min")
    expected.tick()
    expect_shown(tab, expected)
  }

  expect tab.texts(css(".result b")) == ["{expected.ramp.total_delay()}"]
}
