// The console's suggestion: the one redirect of a busy vehicle that would save most. Nothing in the
// rules ever takes it, since that's for the coordinator to decide.
import ./advice { Job, waiting }
import ./forecast { outcome, outcome_of_sending }
import ./ramp { Ramp }
import ./vehicle { Stand, Unit, stands }

const least_saving = 3

pub data Redirect { unit: Unit, from: Job, to: Job }

// A flight's estimate, in minutes late, without the redirect and with it.
pub data Change { key stand: Stand, before: Int, after: Int }

pub data Suggestion { redirect: Redirect, saving: Int, changes: List<Change> }

pub fn suggest(ramp: Ramp) -> Suggestion? {
  redirects = Unit.all.flat_map(unit => redirects_of(ramp, unit))
  if redirects.is_empty() { return none }
  expected = outcome(ramp)
  weighed = redirects.map(redirect => weigh(ramp, expected, redirect))

  // Of those that tie, this is the first.
  best = try weighed.min_by(it => -it.saving)
  if best.saving >= least_saving { best } else { none }
}

// Where this vehicle might be moved, in stand order, if it has a job and none of its kind is free.
fn redirects_of(ramp: Ramp, unit: Unit) -> List<Redirect> {
  :sent(stand) = ramp.vehicle(unit).duty else return []
  if not ramp.free_units(unit.equipment).is_empty() { return [] }
  task = ramp.turn(stand).next_task(unit.equipment)
    else panic("a vehicle is only sent where it has a task")
  waiting(ramp, unit.equipment, :ready).map(to => Redirect { unit, from: Job { stand, task }, to })
}

// `expected` is the outcome without the redirect.
fn weigh(ramp: Ramp, expected: Ramp, redirect: Redirect) -> Suggestion {
  moved = outcome_of_sending(ramp, redirect.unit, redirect.to.stand)
  estimates = stands.map(stand => {
    Change { stand, before: expected.turn(stand).delay(), after: moved.turn(stand).delay() }
  })

  Suggestion {
    redirect,
    saving: expected.total_delay() - moved.total_delay(),
    changes: estimates.filter(change => change.before != change.after),
  }
}
