// What it means for a list of ramps to be one that could really happen, a minute at a time.
// Only claims use these.
import ./ramp {
  Ramp, back_at, duty_a_minute_on, flights_go_on, only_duties_differ, vehicles_drive_on,
  work_goes_on,
}
import ./scenario { Surprise }
import ./vehicle { Stand, Unit }

// Whether `after` can be the minute after `before`. Orders and surprises may change any duty, and
// put off an aircraft that isn't here yet, but they do no work and move no vehicle.
pub spec fn is_next_minute(before: Ramp, after: Ramp) -> Bool {
  after.now == before.now + 1
    and work_goes_on(before, after)
    and flights_go_on(before, after)
    and vehicles_drive_on(before, after)
    and every stand: Stand {
      after.turn(stand).arrives_at == before.turn(stand).arrives_at
        or after.now < before.turn(stand).arrives_at < after.turn(stand).arrives_at
    }
}

pub spec fn is_history(ramps: [Ramp]) -> Bool {
  every at in 1..ramps.size { is_next_minute(ramps[at - 1], ramps[at]) }
}

// Whether `ramp` can come next after these earlier minutes.
pub spec fn leads_up_to(past: [Ramp], ramp: Ramp) -> Bool {
  is_history(past) and (past.size == 0 or is_next_minute(past[past.size - 1], ramp))
}

// Whether `after` is the minute after `before`, with no orders and just the surprises that are due.
pub spec fn is_minute_with(surprises: [Surprise], before: Ramp, after: Ramp) -> Bool {
  is_next_minute(before, after)
    and (every stand: Stand {
      after.turn(stand).arrives_at
        == before.turn(stand).arrives_at
          + if after.now < before.turn(stand).arrives_at {
            minutes_late(surprises, after.now, stand)
          } else {
            0
          }
    })
    and every unit: Unit {
      match longest_breakdown(surprises, after.now, unit) {
        0 => after.vehicle(unit).duty == duty_a_minute_on(before, after, unit)
        minutes => back_at(after, unit) == max(back_at(before, unit), after.now + minutes)
      }
    }
}

spec fn minutes_late(surprises: [Surprise], at: Int, stand: Stand) -> Int {
  claim result >= 0

  surprises.sum(surprise => match surprise.mishap {
    :late(which, minutes) if which == stand and surprise.at == at => minutes
    else => 0
  })
}

spec fn longest_breakdown(surprises: [Surprise], at: Int, unit: Unit) -> Int {
  claim result >= 0

  last = surprises.last() else return 0
  others = longest_breakdown(surprises[..surprises.size - 1], at, unit)
  match last.mishap {
    :breakdown(which, minutes) if which == unit and last.at == at => max(others, minutes)
    else => others
  }
}

pub proof fn a_flight_keeps_its_timetable(ramps: [Ramp], stand: Stand, from: Int, to: Int) {
  require is_history(ramps) and 0 <= from <= to < ramps.size
  claim ramps[to].turn(stand).flight == ramps[from].turn(stand).flight

  if to > from { a_flight_keeps_its_timetable(ramps, stand, from, to - 1) }
}

pub proof fn a_flight_that_is_still_here_leaves_later(
  ramps: [Ramp],
  stand: Stand,
  from: Int,
  to: Int,
) {
  require is_history(ramps) and 0 <= from <= to < ramps.size
  claim ramps[to].now >= ramps[from].now
  claim if ramps[from].turn(stand).departed_at is none
      and ramps[to].turn(stand).departed_at is some(left_at) {
    left_at > ramps[from].now
  }

  if to > from {
    a_flight_that_is_still_here_leaves_later(ramps, stand, from, to - 1)
  }
}

pub proof fn orders_leave_the_past_alone(past: [Ramp], before: Ramp, after: Ramp) {
  require leads_up_to(past, before) and only_duties_differ(before, after)
  claim leads_up_to(past, after)
}

pub proof fn a_minute_adds_to_the_past(past: [Ramp], before: Ramp, after: Ramp) {
  require leads_up_to(past, before) and is_next_minute(before, after)
  claim leads_up_to(past + [before], after)
}
