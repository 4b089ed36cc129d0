// How far a vehicle has got with the job that it was sent to.
import ./ramp { Ramp }
import ./tasks { Task }
import ./vehicle { Stand, Unit }

pub type Phase = driving(minutes_away: Int) | standing_by | working(minutes_left: Int)

pub data Errand { task: Task, phase: Phase }

pub fn errand(ramp: Ramp, unit: Unit, stand: Stand) -> Errand {
  require ramp.is_sent(unit, stand)
  claim ramp.unit_on(stand, result.task) == unit

  // What's shown as work is just what the next minute adds to the task.
  claim (result.phase is :working(_)) == ramp.is_working(stand, result.task)
  claim (result.phase is :driving(_)) == (ramp.vehicle(unit).place != stand)

  turn = ramp.turn(stand)
  task = turn.next_task(unit.equipment) else panic("a vehicle is only sent where it has a task")
  minutes_away = ramp.vehicle(unit).drive_time(stand)
  phase: Phase = if minutes_away > 0 {
    :driving(minutes_away)
  } else if ramp.is_working(stand, task) {
    :working(turn.minutes_left(task))
  } else {
    :standing_by
  }

  Errand { task, phase }
}
