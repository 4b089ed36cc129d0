// One aircraft's turnaround. Times are whole minutes from the start of the shift.
import ./tasks { Equipment, Task, needs }

pub type Minutes = Int where 1 <= it

// What the timetable says about a flight. `work` has the length of each task, in Task's order.
pub data Flight {
  code: Text,
  destination: Text,
  due_in: Int,
  due_out: Int,
  work: [Minutes; 6],
  cleaners_at: Int = 0,
}

pub type Turn {
  pub readonly flight: Flight,
  pub readonly arrives_at: Int,
  pub readonly departed_at: Int? = none,
  worked: List<Int> = [0, 0, 0, 0, 0, 0],
}
  claim @worked.size == Task.all.size
  claim every task: Task { 0 <= @worked[Int(task)] <= @flight.work[Int(task)] }
  // No task has begun unless everything that it waits for is finished.
  claim every task: Task {
    every earlier: Task {
      if @has_begun(task) and @waits_for(task, earlier) { @is_done(earlier) }
    }
  }
  // Outgoing bags never meet incoming ones, and nobody is still at work on a moving aircraft.
  claim if @has_begun(:load) { @is_done(:unload) }
  claim every task: Task {
    if @has_begun(:push) and task != :push { @is_done(task) }
  }
  // The cleaners and the caterers are never in the door together.
  claim not (@is_under_way(:clean) and @is_under_way(:cater))
  // An aircraft only leaves once all of its work is done.
  claim (@departed_at is not none) == every task: Task { @is_done(task) }
  // It never comes in before it's due, or leaves before it has come.
  claim @arrives_at >= @flight.due_in
  claim if @departed_at is some(departed_at) { departed_at > @arrives_at }

pub fn Turn.new(flight: Flight) -> Turn {
  claim result.flight == flight and result.arrives_at == flight.due_in
  claim every task: Task { result.minutes_worked(task) == 0 }

  Turn { flight, arrives_at: flight.due_in }
}

pub fn Turn.length(self, task: Task) -> Int { @flight.work[Int(task)] }
pub fn Turn.minutes_worked(self, task: Task) -> Int { @worked[Int(task)] }
pub fn Turn.minutes_left(self, task: Task) -> Int { @length(task) - @minutes_worked(task) }
pub fn Turn.has_begun(self, task: Task) -> Bool { @minutes_worked(task) > 0 }
pub fn Turn.is_done(self, task: Task) -> Bool { @minutes_worked(task) == @length(task) }
pub fn Turn.is_under_way(self, task: Task) -> Bool { @has_begun(task) and not @is_done(task) }

// Cleaning and catering share the cabin door. The cleaners go first, unless they aren't there when
// the aircraft arrives.
pub fn Turn.first_at_door(self) -> Task {
  if @flight.cleaners_at <= @arrives_at { :clean } else { :cater }
}

pub fn Turn.second_at_door(self) -> Task {
  if @first_at_door() == :clean { :cater } else { :clean }
}

// Whether `task` can't start before `earlier` is finished, as a prerequisite or to free the door.
pub fn Turn.waits_for(self, task: Task, earlier: Task) -> Bool {
  claim result == match (task, earlier) {
    (:load, :unload) => true
    (:push, _) => earlier != :push
    (:cater, :clean) => @flight.cleaners_at <= @arrives_at
    (:clean, :cater) => @flight.cleaners_at > @arrives_at
    else => false
  }

  needs(task, earlier) or (task == @second_at_door() and earlier == @first_at_door())
}

// The first minute at which the aircraft and the task's crew are both at the stand.
pub fn Turn.opens_at(self, task: Task) -> Int {
  if task == :clean { max(@arrives_at, @flight.cleaners_at) } else { @arrives_at }
}

// An unfinished task that `task` is waiting for.
pub fn Turn.blocker(self, task: Task) -> Task? {
  claim match result {
    some(earlier) => @waits_for(task, earlier) and not @is_done(earlier)
    none => every earlier: Task {
      if @waits_for(task, earlier) { @is_done(earlier) }
    }
  }

  Task.all.first_where(earlier => @waits_for(task, earlier) and not @is_done(earlier))
}

// A task is ready when it lacks nothing but, perhaps, its vehicle.
pub fn Turn.is_ready(self, task: Task, now: Int) -> Bool {
  claim result
    == (not @is_done(task) and now >= @opens_at(task) and every earlier: Task {
      if @waits_for(task, earlier) { @is_done(earlier) }
    })

  not @is_done(task) and now >= @opens_at(task) and @blocker(task) is none
}

// The task that a vehicle of this kind would do here next.
pub fn Turn.next_task(self, equipment: Equipment) -> Task? {
  claim match result {
    some(task) =>
      task.equipment == equipment and not @is_done(task) and (task != :load or @is_done(:unload))
    none => every task: Task {
      if task.equipment == equipment { @is_done(task) }
    }
  }

  Task.all.first_where(task => task.equipment == equipment and not @is_done(task))
}

// Whether the task gets worked on in the minute from `now`, with this equipment at the stand.
pub fn Turn.can_work(self, task: Task, now: Int, present: [Equipment]) -> Bool {
  @is_ready(task, now) and match task.equipment {
    some(equipment) => present.has(equipment)
    none => true
  }
}

// The turn as it is a minute after `now`.
pub fn Turn.after_minute(self, now: Int, present: [Equipment]) -> Turn {
  claim every task: Task {
    result.minutes_worked(task)
      == @minutes_worked(task) + if @can_work(task, now, present) { 1 } else { 0 }
  }

  claim result.flight == @flight and result.arrives_at == @arrives_at
  claim result.departed_at
    == if result.is_done(:push) and not @is_done(:push) { some(now + 1) } else { @departed_at }

  worked = Task.all.map(task => {
    @minutes_worked(task) + if @can_work(task, now, present) { 1 } else { 0 }
  })

  is_leaving = @can_work(:push, now, present) and @minutes_left(:push) == 1
  Turn { ..self, worked, departed_at: if is_leaving { some(now + 1) } else { @departed_at } }
}

// Puts off the arrival. It's too late for that once work has begun.
pub fn Turn.postponed(self, minutes: Minutes) -> Turn {
  claim result.flight == @flight and result.departed_at == @departed_at
  claim every task: Task { result.minutes_worked(task) == @minutes_worked(task) }
  claim result.arrives_at
    == @arrives_at + if any task: Task { @has_begun(task) } { 0 } else { minutes }

  if Task.all.any(task => @has_begun(task)) { return self }
  Turn { ..self, arrives_at: @arrives_at + minutes }
}

// How late the flight left. One that left early, or hasn't left, has no delay.
pub fn Turn.delay(self) -> Int {
  claim match @departed_at {
    some(left_at) if left_at > @flight.due_out => @flight.due_out + result == left_at
    else => result == 0
  }

  departed_at = @departed_at else return 0
  max(departed_at - @flight.due_out, 0)
}
