// What a task is doing during one minute, and if it's waiting, why.
import ./ramp { Ramp }
import ./tasks { Equipment, Task }
import ./vehicle { Stand, Unit }

pub type Cause =
  | late_arrival
  | late_cleaners
  | driving(Unit)
  | all_busy(Equipment)
  | breakdown(Unit)
  | not_sent(Unit)

pub type Activity = done | working | behind(Task) | waiting(Cause)

pub fn activity(ramp: Ramp, stand: Stand, task: Task) -> Activity {
  // What's shown as work is just what the next minute adds to the task.
  claim (result == :working) == ramp.is_working(stand, task)

  // A vehicle is only blamed for what it's really doing.
  claim match result {
    :waiting(:driving(unit)) => ramp.is_sent(unit, stand) and ramp.vehicle(unit).place != stand
    :waiting(:breakdown(unit)) =>
      task.equipment == unit.equipment and ramp.vehicle(unit).duty is :broken(_)
    :waiting(:not_sent(unit)) =>
      task.equipment == unit.equipment and ramp.vehicle(unit).duty == :free
    :waiting(:all_busy(equipment)) => every unit: Unit {
      if unit.equipment == equipment { ramp.vehicle(unit).duty is :sent(other) and other != stand }
    }
    else => true
  }

  turn = ramp.turn(stand)
  if turn.is_done(task) { return :done }
  if ramp.now < turn.opens_at(task) {
    return :waiting(
      if turn.opens_at(task) > turn.arrives_at { :late_cleaners } else { :late_arrival }
    )
  }

  if turn.blocker(task) is some(earlier) { return :behind(earlier) }
  equipment = task.equipment else return :working
  unit = ramp.unit_for(stand, equipment) else return :waiting(shortage(ramp, equipment))
  if ramp.vehicle(unit).place == stand { :working } else { :waiting(:driving(unit)) }
}

// Why a ready task has no vehicle on the way. An idle one is blamed before a broken one.
fn shortage(ramp: Ramp, equipment: Equipment) -> Cause {
  units = Unit.all.filter(unit => unit.equipment == equipment)
  if units.first_where(unit => ramp.vehicle(unit).duty == :free) is some(idle) {
    return :not_sent(idle)
  }

  broken = units.first_where(unit => ramp.vehicle(unit).duty is :broken(_))
  if broken is some(unit) { :breakdown(unit) } else { :all_busy(equipment) }
}
