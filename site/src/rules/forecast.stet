// What will happen if every recommendation is followed from now on, and nothing else goes wrong.
// A forecast is only given a Ramp, so it can't know of the surprises that are still to come.
import ./advice { follow, recommend, were_made }
import ./course { forecast_at, with_advice }
import ./history { is_history, leads_up_to }
import ./ramp { Ramp, only_duties_differ, was_sent }
import ./vehicle { Stand, Unit }

spec fn is_advised(before: Ramp, after: Ramp) -> Bool {
  were_made(before, after, recommend(before))
}

// The ramp as this minute of a forecast begins, before any vehicle is sent.
spec fn begun_at(start: Ramp, minutes: [Ramp], at: Int) -> Ramp {
  if at == 0 { start } else { minutes[at - 1].after_minute() }
}

// The ramp at each minute from now until the last aircraft has left.
pub fn play_out(take start: Ramp) -> List<Ramp> {
  claim result.size > 0 and only_duties_differ(old start, result[0])
  claim is_history(result) and every at, ramp in result { ramp.now == (old start).now + at }
  claim every at, ramp in result { ramp.is_over() == (at == result.size - 1) }

  // Nothing goes wrong in it, and at each minute just the recommended vehicles are sent.
  claim every at in 0..result.size - 1 { is_advised(begun_at(old start, result, at), result[at]) }
  claim every at, ramp in result { forecast_at(old start, at) == some(ramp) }

  var ramp = start, minutes = List<Ramp>()
  while not ramp.is_over() {
    invariant only_duties_differ(old start, minutes.first() else ramp)

    // The minutes so far are a history, and `ramp` comes next in it.
    invariant leads_up_to(minutes, ramp) and ramp.now == (old start).now + minutes.size
    invariant ramp == begun_at(old start, minutes, minutes.size)
    invariant every at, minute in minutes { is_advised(begun_at(old start, minutes, at), minute) }
    invariant every at, minute in minutes { forecast_at(old start, at) == some(minute) }
    invariant forecast_at(old start, minutes.size) == with_advice(ramp)

    follow(edit ramp)
    next = ramp.after_minute()
    minutes.push(ramp)
    ramp = next
  }

  minutes.push(ramp)
  minutes
}

// Following the recommendations now changes no minute of the forecast, and so no estimate.
pub proof fn following_changes_no_forecast(before: Ramp, after: Ramp) {
  require recommend(before) returns _ and is_advised(before, after)
  claim play_out(after) == play_out(before)

  spec (a, b) = (play_out(before), play_out(after))
  advice.following_leaves_nothing_to_recommend(before, after)
  prove is_advised(before, a[0]) and is_advised(after, b[0])
  advice.the_moves_decide_the_ramp(before, after, a[0], recommend(before))
  advice.the_moves_decide_the_ramp(after, after, b[0], recommend(after))
  prove every at in 0..min(a.size, b.size) { a[at] == b[at] } by {
    course.forecasts_stay_together(before, after, at)
  }

  prove a[min(a.size, b.size) - 1] == b[min(a.size, b.size) - 1]
}

// The ramp as it's expected to be when the last aircraft has left.
pub fn outcome(ramp: Ramp) -> Ramp {
  minutes = play_out(ramp)
  minutes[minutes.size - 1]
}

pub fn after_sending(ramp: Ramp, unit: Unit, stand: Stand) -> Ramp {
  claim was_sent(ramp, result, unit, stand)

  var moved = ramp
  moved.send(unit, stand)
  moved
}

pub fn expected_delay(ramp: Ramp) -> Int { outcome(ramp).total_delay() }

// The minutes that a move would add to the shift's expected delay. It's negative for a saving.
pub fn effect_of(ramp: Ramp, unit: Unit, stand: Stand) -> Int {
  expected_delay(after_sending(ramp, unit, stand)) - expected_delay(ramp)
}
