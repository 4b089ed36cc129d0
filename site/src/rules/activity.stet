// What a task is doing during one minute, and if it's waiting, why.
import ./ramp { Ramp }
import ./tasks { Equipment, Task }
import ./vehicle { Stand, Unit }

pub type Cause =
  | late_arrival
  | late_cleaners
  | driving(Unit)
  | all_busy(Equipment)
  | breakdown(Unit)
  | not_sent(Unit)

pub type Activity = done | working | behind(Task) | waiting(Cause)

// Whether this is really why the task waits. When the cleaners come later than their aircraft, it's
// they who keep the cleaning waiting.
pub spec fn is_to_blame(ramp: Ramp, stand: Stand, task: Task, cause: Cause) -> Bool {
  turn = ramp.turn(stand)
  are_cleaners_last = task == :clean and turn.flight.cleaners_at > turn.arrives_at
  match cause {
    :late_arrival => ramp.now < turn.arrives_at and not are_cleaners_last
    :late_cleaners => ramp.now < turn.flight.cleaners_at and are_cleaners_last
    :driving(unit) => turn.is_ready(task, ramp.now)
      and task.equipment == unit.equipment
      and ramp.is_sent(unit, stand)
      and ramp.vehicle(unit).place != stand
    :not_sent(unit) => lacks(ramp, stand, task, unit.equipment) and ramp.vehicle(unit).duty == :free
    :breakdown(unit) => lacks(ramp, stand, task, unit.equipment)
      and ramp.vehicle(unit).duty is :broken(_)
      and every other: Unit {
        if other.equipment == unit.equipment { ramp.vehicle(other).duty != :free }
      }
    :all_busy(equipment) => lacks(ramp, stand, task, equipment) and every unit: Unit {
      if unit.equipment == equipment { ramp.vehicle(unit).duty is :sent(_) }
    }
  }
}

// Whether the task is ready but for a vehicle of this kind, and has none on the way.
spec fn lacks(ramp: Ramp, stand: Stand, task: Task, equipment: Equipment) -> Bool {
  task.equipment == equipment and ramp.turn(stand).is_ready(task, ramp.now) and every unit: Unit {
    not (unit.equipment == equipment and ramp.is_sent(unit, stand))
  }
}

// Whether the task has its aircraft and its crew, but has to let `earlier` finish.
pub spec fn is_held_up_by(ramp: Ramp, stand: Stand, task: Task, earlier: Task) -> Bool {
  turn = ramp.turn(stand)
  ramp.now >= turn.arrives_at
    and (task != :clean or ramp.now >= turn.flight.cleaners_at)
    and turn.waits_for(task, earlier)
    and not turn.is_done(earlier)
}

pub fn activity(ramp: Ramp, stand: Stand, task: Task) -> Activity {
  // What's shown as work is just what the next minute adds to the task.
  claim (result == :working) == ramp.is_working(stand, task)

  claim (result == :done) == ramp.turn(stand).is_done(task)
  claim if result is :waiting(cause) { is_to_blame(ramp, stand, task, cause) }
  claim if result is :behind(earlier) { is_held_up_by(ramp, stand, task, earlier) }

  turn = ramp.turn(stand)
  if turn.is_done(task) { return :done }
  if ramp.now < turn.opens_at(task) {
    return :waiting(
      if turn.opens_at(task) > turn.arrives_at { :late_cleaners } else { :late_arrival }
    )
  }

  if turn.blocker(task) is some(earlier) { return :behind(earlier) }
  equipment = task.equipment else return :working
  unit = ramp.unit_for(stand, equipment) else return :waiting(shortage(ramp, equipment))
  if ramp.vehicle(unit).place == stand { :working } else { :waiting(:driving(unit)) }
}

// Why a ready task has no vehicle on the way. An idle one is blamed before a broken one.
fn shortage(ramp: Ramp, equipment: Equipment) -> Cause {
  units = Unit.all.filter(unit => unit.equipment == equipment)
  if units.first_where(unit => ramp.vehicle(unit).duty == :free) is some(idle) {
    return :not_sent(idle)
  }

  broken = units.first_where(unit => ramp.vehicle(unit).duty is :broken(_))
  if broken is some(unit) { :breakdown(unit) } else { :all_busy(equipment) }
}
