// Spare time: how many more minutes a task can lose before its flight has to leave late.
// It supposes that no task waits for a vehicle from now on, so it counts down while one does.
import ./tasks { Equipment, Task }
import ./turn { Turn }

// The soonest that the task can be finished, which is `now` if it already is.
fn earliest_finish(turn: Turn, now: Int, task: Task) -> Int {
  if task != :push { return finish_before_pushback(turn, now, task) }
  bags = finish_before_pushback(turn, now, :load)
  cabin = finish_before_pushback(turn, now, turn.second_at_door())
  fuel = finish_before_pushback(turn, now, :fuel)
  finish_from(turn, max(bags, max(cabin, fuel)), :push)
}

fn finish_before_pushback(turn: Turn, now: Int, task: Task) -> Int {
  unblocked_at = if task == :load {
    finish_from(turn, now, :unload)
  } else if task == turn.second_at_door() {
    finish_from(turn, now, turn.first_at_door())
  } else {
    now
  }

  finish_from(turn, unblocked_at, task)
}

fn finish_from(turn: Turn, start: Int, task: Task) -> Int {
  if turn.is_done(task) { start } else { max(start, turn.opens_at(task)) + turn.minutes_left(task) }
}

// The work that can't begin until this task is finished, along the longest way to the departure.
fn work_after(turn: Turn, task: Task) -> Int {
  pushback = turn.minutes_left(:push)
  match task {
    :push => 0
    :unload => turn.minutes_left(:load) + pushback
    _ if task == turn.first_at_door() => turn.minutes_left(turn.second_at_door()) + pushback
    else => pushback
  }
}

// A ready task's spare time, from the brief: the time until the flight is due out, less the task's
// own work and that of every task which waits for it.
pub spec fn spare_when_ready(turn: Turn, now: Int, task: Task) -> Int {
  opaque

  following =
    Task.all.sum(later => if turn.waits_for(later, task) { turn.minutes_left(later) } else { 0 })
  turn.flight.due_out - now - turn.minutes_left(task) - following
}

// It's negative when the flight is bound to be that many minutes late because of this task.
pub fn spare(turn: Turn, now: Int, task: Task) -> Int {
  claim if turn.is_ready(task, now) { result == spare_when_ready(turn, now, task) }

  turn.flight.due_out - work_after(turn, task) - earliest_finish(turn, now, task)
}

// When the task would end, going by its spare time and the work of the tasks which wait for it.
spec fn implied_finish(turn: Turn, now: Int, task: Task) -> Int {
  following =
    Task.all.sum(later => if turn.waits_for(later, task) { turn.minutes_left(later) } else { 0 })
  turn.flight.due_out - following - spare(turn, now, task)
}

// Even if a task isn't ready, its spare time has it start as soon as it can: once its aircraft and
// its crew are there, and all that it waits for has ended.
pub proof fn spare_time_allows_for_what_comes_first(turn: Turn, now: Size, task: Task) {
  require not turn.is_done(task)

  spec bags = max(held_until(turn, now, :unload, task), held_until(turn, now, :load, task))
  spec cabin = max(held_until(turn, now, :clean, task), held_until(turn, now, :cater, task))
  spec unblocked_at = max(max(bags, cabin), held_until(turn, now, :fuel, task))
  claim implied_finish(turn, now, task)
    == max(unblocked_at, turn.opens_at(task)) + turn.minutes_left(task)
}

spec fn held_until(turn: Turn, now: Int, earlier: Task, task: Task) -> Int {
  if holds_up(turn, earlier, task) { implied_finish(turn, now, earlier) } else { now }
}

spec fn holds_up(turn: Turn, earlier: Task, task: Task) -> Bool {
  turn.waits_for(task, earlier) and not turn.is_done(earlier)
}

// The pushback's spare time is the flight's. A minute never adds to it, so it's no false alarm, and
// with every vehicle on hand a minute takes nothing from it, so it's no false hope.
pub proof fn the_flights_spare_time_is_exact(turn: Turn, now: Size, present: [Equipment]) {
  require turn.departed_at is none

  spec before = spare(turn, now, :push)
  spec after = spare(turn.after_minute(now, present), now + 1, :push)
  claim after <= before
  claim if every equipment: Equipment { present.has(equipment) } { after == before }
}

// A task that has time to spare can safely be kept waiting, and one that has none can't.
pub proof fn a_wait_uses_up_spare_time(turn: Turn, now: Size, present: [Equipment]) {
  require turn.departed_at is none
  require spare(turn, now, :push) >= 0

  spec is_still_on_time = spare(turn.after_minute(now, present), now + 1, :push) >= 0
  claim is_still_on_time == every task: Task {
    if turn.is_ready(task, now) and not turn.can_work(task, now, present) {
      spare(turn, now, task) > 0
    }
  }
}

// A waiting task loses a minute of spare time each minute, even when its flight is already late,
// and the flight never has more to spare than that task.
pub proof fn spare_time_counts_down(turn: Turn, now: Size, present: [Equipment], task: Task) {
  require turn.is_ready(task, now) and not turn.can_work(task, now, present)

  spec later = turn.after_minute(now, present)
  claim spare(later, now + 1, task) == spare(turn, now, task) - 1
  claim spare(later, now + 1, :push) <= spare(later, now + 1, task)
}
