// The tasks that are coming up: those that aren't ready, but are known to be in a few minutes.
import ./ramp { Ramp }
import ./tasks { Task }
import ./turn { Turn }
import ./vehicle { Stand }

const lookahead_minutes = 5

// The minutes until a task that's coming up is ready.
pub fn ready_in(turn: Turn, now: Int, task: Task) -> Int {
  if task != :push { return turn.arrives_at - now }
  bags = max(turn.minutes_left(:unload), turn.minutes_left(:load))
  cabin = max(turn.minutes_left(:clean), turn.minutes_left(:cater))
  max(max(bags, cabin), turn.minutes_left(:fuel))
}

pub fn is_coming_up(ramp: Ramp, stand: Stand, task: Task) -> Bool {
  claim result == is_known_to_be_ready_soon(ramp, stand, task)

  turn = ramp.turn(stand)
  1 <= ready_in(turn, ramp.now, task) <= lookahead_minutes and match task {
    :unload | :fuel => true
    :push => Task.all.all(other => {
      other == :push or turn.is_done(other) or ramp.is_working(stand, other)
    })
    else => false
  }
}

// The rule under "Recommendations" in README.md, written without ready_in.
spec fn is_known_to_be_ready_soon(ramp: Ramp, stand: Stand, task: Task) -> Bool {
  turn = ramp.turn(stand)
  not turn.is_done(task) and not turn.is_ready(task, ramp.now) and match task {
    :unload | :fuel => turn.arrives_at <= ramp.now + 5
    :push => every other: Task {
      if other != :push and not turn.is_done(other) {
        ramp.is_working(stand, other) and turn.minutes_left(other) <= 5
      }
    }
    else => false
  }
}

// With no order and no surprise, a task that's coming up is ready just when it was said to be.
pub proof fn a_task_that_is_coming_up_counts_down(ramp: Ramp, stand: Stand, task: Task) {
  require is_coming_up(ramp, stand, task)

  spec minutes = ready_in(ramp.turn(stand), ramp.now, task)
  spec next = ramp.after_minute()
  claim if minutes == 1 {
    next.turn(stand).is_ready(task, next.now)
  } else {
    is_coming_up(next, stand, task) and ready_in(next.turn(stand), next.now, task) == minutes - 1
  }
}
