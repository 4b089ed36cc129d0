// The console's suggestion: the one redirect of a busy vehicle that would save most. Nothing in the
// rules ever takes it, since that's for the coordinator to decide.
import ./advice { Job, is_waiting, waiting }
import ./forecast { after_sending, effect_of, outcome }
import ./ramp { Ramp, was_sent }
import ./vehicle { Stand, Unit, stands }

const least_saving = 3

pub data Redirect { unit: Unit, from: Job, to: Job }

// A flight's estimate, in minutes late, without the redirect and with it.
pub data Change { key stand: Stand, before: Int, after: Int }

pub data Suggestion { redirect: Redirect, saving: Int, changes: List<Change> }

// Whether it moves a vehicle that has a job, with none of its kind free, to a ready task of that
// kind that has no vehicle.
spec fn is_considered(ramp: Ramp, redirect: Redirect) -> Bool {
  Redirect { unit, from, to } = redirect
  ramp.is_sent(unit, from.stand)
    and ramp.turn(from.stand).next_task(unit.equipment) == from.task
    and is_waiting(ramp, to, unit.equipment, :ready)
    and every other: Unit {
      if other.equipment == unit.equipment { ramp.vehicle(other).duty != :free }
    }
}

// A tie goes to the vehicle that's higher in the list, and then to the lower stand.
spec fn comes_first(a: Redirect, b: Redirect) -> Bool {
  Int(a.unit) < Int(b.unit) or (a.unit == b.unit and a.to.stand <= b.to.stand)
}

// Whether the suggestion gives the difference between these two outcomes: the total, and just the
// flights that differ, in stand order.
spec fn tells_apart(suggestion: Suggestion, before: Ramp, after: Ramp) -> Bool {
  changes = suggestion.changes
  suggestion.saving == before.total_delay() - after.total_delay()
    and (every change in changes {
      change.before == before.turn(change.stand).delay()
        and change.after == after.turn(change.stand).delay()
        and change.before != change.after
    })
    and (every stand: Stand {
      before.turn(stand).delay() == after.turn(stand).delay()
        or any change in changes { change.stand == stand }
    })
    and every at in 1..changes.size { changes[at - 1].stand < changes[at].stand }
}

pub fn suggest(ramp: Ramp) -> Suggestion? {
  claim if result is some(found) {
    is_considered(ramp, found.redirect)
      and found.saving >= 3
      and found == weigh(ramp, outcome(ramp), found.redirect)
  }

  // No other redirect saves more, and there's only none when each saves less than 3 minutes.
  claim every other: Redirect {
    if is_considered(ramp, other) and effect_of(ramp, other.unit, other.to.stand) returns effect {
      match result {
        some(found) =>
          -effect < found.saving or (-effect == found.saving and comes_first(found.redirect, other))
        none => -effect < 3
      }
    }
  }

  redirects = considered(ramp)
  if redirects.is_empty() { return none }
  expected = outcome(ramp)
  weighed = redirects.map(redirect => weigh(ramp, expected, redirect))

  // Each saving is the figure that picking the vehicle shows.
  prove every at, it in weighed {
    it.redirect == redirects[at]
      and if effect_of(ramp, it.redirect.unit, it.redirect.to.stand) returns effect {
        it.saving == -effect
      }
  }

  // Of those that tie, this is the first.
  best = try weighed.min_by(it => -it.saving)
  if best.saving >= least_saving { best } else { none }
}

fn considered(ramp: Ramp) -> List<Redirect> {
  claim every redirect: Redirect { result.has(redirect) == is_considered(ramp, redirect) }
  claim every later in 0..result.size {
    every earlier in 0..later { comes_first(result[earlier], result[later]) }
  }

  Unit.all.flat_map(unit => redirects_of(ramp, unit))
}

// Where this vehicle might be moved, in stand order, if it has a job and none of its kind is free.
fn redirects_of(ramp: Ramp, unit: Unit) -> List<Redirect> {
  claim every redirect: Redirect {
    result.has(redirect) == (redirect.unit == unit and is_considered(ramp, redirect))
  }

  claim every later in 0..result.size {
    every earlier in 0..later { result[earlier].to.stand < result[later].to.stand }
  }

  :sent(stand) = ramp.vehicle(unit).duty else return []
  if not ramp.free_units(unit.equipment).is_empty() { return [] }
  task = ramp.turn(stand).next_task(unit.equipment)
    else panic("a vehicle is only sent where it has a task")
  waiting(ramp, unit.equipment, :ready).map(to => Redirect { unit, from: Job { stand, task }, to })
}

// `expected` is the outcome without the redirect.
fn weigh(ramp: Ramp, expected: Ramp, redirect: Redirect) -> Suggestion {
  claim result.redirect == redirect
  claim tells_apart(
    result,
    expected,
    outcome(after_sending(ramp, redirect.unit, redirect.to.stand)),
  )

  moved = outcome(after_sending(ramp, redirect.unit, redirect.to.stand))
  estimates = stands.map(stand => {
    Change { stand, before: expected.turn(stand).delay(), after: moved.turn(stand).delay() }
  })

  Suggestion {
    redirect,
    saving: expected.total_delay() - moved.total_delay(),
    changes: estimates.filter(change => change.before != change.after),
  }
}

// Taking a suggestion changes the expected delay, and each flight's estimate, by just what it said.
// It moves that vehicle to that task, and leaves every other as it was.
pub proof fn a_suggestion_does_what_it_says(before: Ramp, after: Ramp, found: Suggestion) {
  spec (unit, to) = (found.redirect.unit, found.redirect.to)

  require suggest(before) == some(found) and was_sent(before, after, unit, to.stand)

  claim tells_apart(found, outcome(before), outcome(after))
  claim found.saving == -effect_of(before, unit, to.stand)
  claim after.unit_on(to.stand, to.task) == unit
  claim every other: Unit {
    other == unit or after.vehicle(other) == before.vehicle(other)
  }

  prove after == after_sending(before, unit, to.stand)
}
