// The tasks that are coming up: those that aren't ready, but are known to be in a few minutes.
import ./ramp { Ramp }
import ./tasks { Task }
import ./turn { Turn }
import ./vehicle { Stand }

const lookahead_minutes = 5

// The minutes until a task that's coming up is ready.
pub fn ready_in(turn: Turn, now: Int, task: Task) -> Int {
  if task != :push { return turn.arrives_at - now }
  bags = max(turn.minutes_left(:unload), turn.minutes_left(:load))
  cabin = max(turn.minutes_left(:clean), turn.minutes_left(:cater))
  max(max(bags, cabin), turn.minutes_left(:fuel))
}

pub fn is_coming_up(ramp: Ramp, stand: Stand, task: Task) -> Bool {
  turn = ramp.turn(stand)
  1 <= ready_in(turn, ramp.now, task) <= lookahead_minutes and match task {
    :unload | :fuel => true
    :push => Task.all.all(other => {
      other == :push or turn.is_done(other) or ramp.is_working(stand, other)
    })
    else => false
  }
}
