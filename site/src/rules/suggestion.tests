import ./forecast { effect_of }
import ./helpers { Step, followed_to, worked }
import ./scenario { ScenarioId, scenario }
import ./shift { Shift, on_autopilot }
import ./tasks { Task }

// The ramp at this minute, once that minute's recommendations have been followed too.
fn ramp_after_sending(id: ScenarioId, minute: Int) -> Ramp {
  var shift = followed_to(id, minute)
  shift.follow_advice()
  shift.ramp
}

fn stand_of(ramp: Ramp, code: Str) -> Stand {
  stands.first_where(stand => ramp.turn(stand).flight.code == code) else panic("no such flight")
}

fn summary(ramp: Ramp) -> (Unit, Stand, Int)? {
  suggest(ramp).map(found => (found.redirect.unit, found.redirect.to.stand, found.saving))
}

test "a suggestion says what it saves, and who pays" {
  expect suggest(ramp_after_sending(:evening, 11)) == Suggestion {
    redirect: Redirect {
      unit: :fueler_1,
      from: Job { stand: 1, task: :fuel },
      to: Job { stand: 4, task: :fuel },
    },
    saving: 9,
    changes: [
      Change { stand: 1, before: 0, after: 1 },
      Change { stand: 2, before: 5, after: 7 },
      Change { stand: 4, before: 14, after: 2 },
    ],
  }
}

test "a saving of 3 minutes is suggested, and one of 2 isn't" {
  expect summary(ramp_after_sending(:morning, 23)) == some((:fueler_2, 3, 3))
  later = ramp_after_sending(:morning, 24)
  expect effect_of(later, :fueler_2, 3) == -2 and suggest(later) is none
}

fn ramp_by_the_clock(id: ScenarioId, hour: Int, minute: Int) -> Ramp {
  ramp_after_sending(id, hour * 60 + minute - scenario(id).starts_at)
}

test "a tie goes to the vehicle that's higher in the list" {
  ramp = ramp_by_the_clock(:numbered(5), 8, 57)
  stand = stand_of(ramp, "TN 783")
  expect effect_of(ramp, :fueler_2, stand) == -6
  expect summary(ramp) == some((:fueler_1, stand, 6))
}

test "and then to the lower stand" {
  ramp = ramp_by_the_clock(:numbered(3), 11, 8)
  expect effect_of(ramp, :fueler_1, stand_of(ramp, "TN 445")) == -3
  expect summary(ramp) == some((:fueler_1, stand_of(ramp, "KV 200"), 3))
}

// The delay to beat, and then the delay and the number of redirects if every suggestion is taken.
fn taking_every_suggestion(id: ScenarioId) -> (Int, Int, Int) {
  var shift = Shift(scenario(id)), taken = 0
  while not shift.ramp.is_over() {
    shift.follow_advice()
    if suggest(shift.ramp) is some(found) {
      shift.give(:send(found.redirect.unit, found.redirect.to.stand))
      taken += 1
    } else {
      shift.tick()
    }
  }

  (on_autopilot(scenario(id)).ramp.total_delay(), shift.ramp.total_delay(), taken)
}

test taking_every_suggestion {
  :morning => (11, 4, 2)
  :midday  => (55, 31, 2)
  :evening => (63, 52, 1)
}

// The rule under "Suggestions" in README.md, by picking every vehicle in turn.
fn summary_by_the_model(ramp: Ramp) -> (Unit, Stand, Int)? {
  var best: (Unit, Stand, Int)? = none, to_exceed = 2
  for unit in Unit.all {
    kind = Unit.all.filter(other => other.equipment == unit.equipment)
    if ramp.vehicle(unit).duty is not :sent(_) { continue }
    if kind.any(other => ramp.vehicle(other).duty == :free) { continue }
    for stand in stands {
      is_ready = Task.all.any(task => {
        task.equipment == unit.equipment and ramp.turn(stand).is_ready(task, ramp.now)
      })

      if not is_ready or kind.any(other => ramp.is_sent(other, stand)) { continue }
      saving = -effect_of(ramp, unit, stand)
      if saving > to_exceed { (best, to_exceed) = (some((unit, stand, saving)), saving) }
    }
  }

  best
}

fn estimates(shift: Shift) -> List<Int> {
  timeline = shift.timeline()
  stands.map(stand => timeline[timeline.size - 1].turn(stand).delay())
}

test "at any point in any shift, the suggestion is a plain model's, and does just what it says" (
  id: ScenarioId,
  steps: List<Step>,
  is_followed: Bool,
) {
  set_time_limit(120s)
  var shift = worked(id, steps)
  if is_followed { shift.follow_advice() }
  expect summary(shift.ramp) == summary_by_the_model(shift.ramp)

  found = suggest(shift.ramp) else return
  Redirect { unit, from, to } = found.redirect
  expect shift.ramp.unit_on(from.stand, from.task) == unit
  before = estimates(shift)
  shift.give(:send(unit, to.stand))
  after = estimates(shift)
  expect shift.ramp.unit_on(to.stand, to.task) == unit
  expect before.sum() - after.sum() == found.saving
  changed = stands.filter(stand => before[stand] != after[stand])
  expect found.changes
    == changed.map(stand => Change { stand, before: before[stand], after: after[stand] })
}
