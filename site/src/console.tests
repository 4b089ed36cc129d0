import test_tabs { BrowserTab, css, open_tab }
import ./board { board_by_flight }
import ./playing { open_shift, send }
import ./rules/helpers { Step, worked }
import ./rules/vehicle { Stand, Unit }

with test_tabs

fn expect_shown(tab: BrowserTab, expected: Shift) {
  expect tab.texts(css(".clock")) == [words.time_of_day(6 * 60, expected.ramp.now)]
  expect tab.texts(css(".duty")) == Unit.all.map(unit => words.duty(expected.ramp, unit))
}

// The claims end at Shift, so this checks that the page asks it for just what the coordinator did.
test "the page keeps step with the rules through a whole shift, with every kind of order and reloads" {
  set_time_limit(120s)
  tab = open_tab("/")
  var expected = Shift(scenario(:morning))
  while not expected.ramp.is_over() {
    match expected.ramp.now {
      3 => {
        send(tab, "Tug 2", "KV 204")
        expected.give(:send(:tug_2, 0))
      }
      5 => {
        tab.click("Loader 2")
        tab.click("Break it for 10 min")
        expected.give(:report_fault(:loader_2))
      }
      8 => {
        tab.click("Tug 2")
        tab.click("Call it off")
        expected.give(:release(:tug_2))
      }
      9 | 40 => tab.reload()
      else => if not advice.recommend(expected.ramp).is_empty() {
        tab.click("Send all")
        expected.follow_advice()
      }
    }

    expect_shown(tab, expected)
    tab.click("+1 min")
    expected.tick()
    expect_shown(tab, expected)
  }

  expect tab.texts(css(".result b")) == ["{expected.ramp.total_delay()}"]
}

// The tasks that a flight's chain has in the coming minute, or in its first if that's later.
fn on_the_chain(expected: Shift, stand: Stand) -> List<Text> {
  minute = max(expected.ramp.now, expected.ramp.turn(stand).flight.due_in)
  links = trace.trace(expected.timeline(), stand).links
  links.filter(link => link.from <= minute < link.to).map(link => link.task.label)
}

fn expect_marks(tab: BrowserTab, expected: Shift) {
  board = board_by_flight(tab, "Decided by")
  expect tab.count(css(".deciding.done")) == 0
  for stand in stands {
    turn = expected.ramp.turn(stand)
    marked = tab.texts(css("#flight-{stand + 1} .deciding b"))
    expect marked == on_the_chain(expected, stand)
    expect marked.size == if turn.departed_at is none { 1 } else { 0 }
    expect board.has((turn.flight.code, marked.first() else "Has left"))
  }
}

test "at any point in any shift, the cards and the board name the task that's on each trace" (
  id: ScenarioId,
  steps: List<Step>,
) {
  set_time_limit(10m)
  var expected = worked(id, steps)
  tab = open_shift(id, expected)
  tab.click("Departures")
  expect_marks(tab, expected)
  tab.press("n")
  expected.tick()
  expect_marks(tab, expected)
}
