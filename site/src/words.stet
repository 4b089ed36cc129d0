// How the console words its times and figures.
import ./rules/activity { activity }
import ./rules/blame { Reasons }
import ./rules/errand { Errand, errand }
import ./rules/ramp { Ramp }
import ./rules/tasks { Equipment, Task }
import ./rules/vehicle { Stand, Unit }

const minutes_a_day = 24 * 60

// `starts_at` is the shift's start, in minutes after midnight.
pub fn time_of_day(starts_at: Int, minute: Int) -> Text {
  since_midnight = (starts_at + minute) % minutes_a_day
  "{(since_midnight / 60).zero_pad(2)}:{(since_midnight % 60).zero_pad(2)}"
}

expect time_of_day(6 * 60, 65) == "07:05"
expect time_of_day(23 * 60 + 30, 31) == "00:01"

pub fn signed(minutes: Int) -> Text {
  if minutes > 0 { "+{minutes}" } else if minutes < 0 { "−{-minutes}" } else { "0" }
}

pub fn lateness(delay: Int) -> Text {
  if delay == 0 { "On time" } else { "{delay} min late" }
}

pub fn outlook(delay: Int) -> Text { "Est. {lateness(delay).lower_ascii()}" }

// `since` is the minutes since the wait began, which is negative until it does.
pub fn wait(length: Int, since: Int) -> Text {
  if since <= 0 {
    "will wait {length} min"
  } else if since < length {
    "has waited {since} of {length} min"
  } else {
    "waited {length} min"
  }
}

pub fn reasons(given: Reasons) -> Text {
  var parts = given.named.map(share => "{share.blame.label} {share.minutes}")
  if given.other > 0 { parts.push("other {given.other}") }
  parts.join(", ")
}

// What a task is doing, in a few words for its flight's card.
pub fn status(ramp: Ramp, stand: Stand, task: Task, starts_at: Int) -> Text {
  if ramp.unit_on(stand, task) is some(unit) {
    return match errand(ramp, unit, stand).phase {
      :driving(minutes) => "{unit.tag} is {minutes} min away"
      :standing_by => "{unit.tag} standing by"
      :working(minutes) => "{unit.tag} · {minutes} min left"
    }
  }

  turn = ramp.turn(stand)
  match activity(ramp, stand, task) {
    :done => "done"
    :working => "{turn.minutes_left(task)} min left"
    :waiting(:late_cleaners) => "crew due {time_of_day(starts_at, turn.flight.cleaners_at)}"
    :waiting(:late_arrival) => "takes {turn.length(task)} min"
    :waiting(_) => "needs a {task.equipment?.label else "vehicle"}"
    :behind(_) if task == :push => "after all the rest"
    :behind(_) if task == turn.second_at_door() => "waits for the door"
    :behind(earlier) => "after {earlier.label.lower_ascii()}"
  }
}

pub fn drive(minutes: Int) -> Text {
  if minutes == 0 { "at the stand" } else { "{minutes} min drive" }
}

// `minutes` is what a move adds to the expected delay.
pub fn effect(minutes: Int) -> Text {
  if minutes < 0 {
    "saves {-minutes} min"
  } else if minutes > 0 {
    "costs {minutes} min"
  } else {
    "no change"
  }
}

// What a vehicle is doing, for the list of equipment.
pub fn duty(ramp: Ramp, unit: Unit) -> Text {
  vehicle = ramp.vehicle(unit)
  match vehicle.duty {
    :free => "Free at stand {vehicle.place + 1}"
    :broken(until) => "Broken, back in {until - ramp.now} min"
    :sent(stand) => {
      Errand { task, phase } = errand(ramp, unit, stand)
      code = ramp.turn(stand).flight.code
      match phase {
        :driving(minutes) => "Driving to {code}, {minutes} min"
        :standing_by => "Standing by for {code}"
        :working(minutes) => "{task.label} {code}, {minutes} min"
      }
    }
  }
}
