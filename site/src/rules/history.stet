// What it means for a list of ramps to be one that could really happen, a minute at a time.
// Only claims use these.
import ./ramp { Ramp, flights_go_on, vehicles_drive_on, work_goes_on }
import ./vehicle { Stand }

// Whether `after` can be the minute after `before`. Orders and surprises may change any duty, and
// put off an aircraft that isn't here yet, but they do no work and move no vehicle.
pub spec fn is_next_minute(before: Ramp, after: Ramp) -> Bool {
  after.now == before.now + 1
    and work_goes_on(before, after)
    and flights_go_on(before, after)
    and vehicles_drive_on(before, after)
    and every stand: Stand {
      after.turn(stand).arrives_at == before.turn(stand).arrives_at
        or after.now < before.turn(stand).arrives_at < after.turn(stand).arrives_at
    }
}

pub spec fn is_history(ramps: [Ramp]) -> Bool {
  every at in 1..ramps.size { is_next_minute(ramps[at - 1], ramps[at]) }
}

// Whether `ramp` can come next after these earlier minutes.
pub spec fn leads_up_to(past: [Ramp], ramp: Ramp) -> Bool {
  is_history(past) and (past.size == 0 or is_next_minute(past[past.size - 1], ramp))
}
