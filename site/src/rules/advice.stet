// The console's recommendations: each free vehicle goes to the ready task with the least spare
// time, and any that are left over go ahead to the tasks that are coming up, by the same rule.
import ./coming { is_coming_up }
import ./ramp { Ramp, only_duties_differ }
import ./spare { spare, spare_when_ready }
import ./tasks { Equipment, Task }
import ./vehicle { Stand, Unit, stands }

pub type Stage = ready | coming_up

pub data Job { stand: Stand, task: Task }
pub data Move { key unit: Unit, job: Job, stage: Stage = :ready }

pub fn Job.spare(self, ramp: Ramp) -> Int {
  claim if ramp.turn(@stand).is_ready(@task, ramp.now) {
    result == spare_when_ready(ramp.turn(@stand), ramp.now, @task)
  }

  spare(ramp.turn(@stand), ramp.now, @task)
}

fn Job.is_at(self, ramp: Ramp, stage: Stage) -> Bool {
  match stage {
    :ready => ramp.turn(@stand).is_ready(@task, ramp.now)
    :coming_up => is_coming_up(ramp, @stand, @task)
  }
}

// Whether the job is at this stage, needs this kind of vehicle, and has none on the way.
pub spec fn is_waiting(ramp: Ramp, job: Job, equipment: Equipment, stage: Stage) -> Bool {
  job.task.equipment == equipment and job.is_at(ramp, stage) and every unit: Unit {
    not (unit.equipment == equipment and ramp.is_sent(unit, job.stand))
  }
}

pub fn waiting_at(ramp: Ramp, stand: Stand, equipment: Equipment, stage: Stage) -> Job? {
  claim every task: Task {
    (result == Job { stand, task }) == is_waiting(ramp, Job { stand, task }, equipment, stage)
  }

  claim if result is some(job) { job.stand == stand }

  job = Job { stand, task: try ramp.turn(stand).next_task(equipment) }
  if job.is_at(ramp, stage) and ramp.unit_for(stand, equipment) is none { job } else { none }
}

// The jobs at this stage that are waiting for this kind of vehicle, with the least spare time
// first. A tie goes to the lower stand.
pub fn queue(ramp: Ramp, equipment: Equipment, stage: Stage) -> List<Job> {
  claim every job: Job { result.has(job) == is_waiting(ramp, job, equipment, stage) }
  claim every later in 0..result.size {
    every earlier in 0..later { result[earlier].spare(ramp) <= result[later].spare(ramp) }
  }

  claim every later in 0..result.size {
    every earlier in 0..later {
      if result[earlier].spare(ramp) == result[later].spare(ramp) {
        result[earlier].stand < result[later].stand
      }
    }
  }

  claim are_distinct(result)

  waiting = stands.filter_map(stand => waiting_at(ramp, stand, equipment, stage))
  waiting.sorted_by(job => job.spare(ramp))
}

// The most urgent job gets the nearest free vehicle, and so on down the queue.
pub fn moves_for(ramp: Ramp, equipment: Equipment, stage: Stage) -> List<Move> {
  claim every move in result {
    move.unit.equipment == equipment
      and move.stage == stage
      and ramp.vehicle(move.unit).duty == :free
      and is_waiting(ramp, move.job, equipment, stage)
  }

  // A job is only passed over for ones that have no more spare time, and when no vehicle is left.
  claim every job: Job {
    if is_waiting(ramp, job, equipment, stage) and every move in result { move.job != job } {
      (every move in result { move.job.spare(ramp) <= job.spare(ramp) }) and every unit: Unit {
        if unit.equipment == equipment and ramp.vehicle(unit).duty == :free {
          any move in result { move.unit == unit }
        }
      }
    }
  }

  // No two moves want the same vehicle, or the same job.
  claim every later in 0..result.size {
    every earlier in 0..later {
      result[earlier].unit != result[later].unit and result[earlier].job != result[later].job
    }
  }

  // The moves go down the queue, and each takes the nearest free vehicle that's left.
  claim every at, move in result { queue(ramp, equipment, stage).get(at) == move.job }
  claim every at, move in result {
    every unit: Unit {
      if unit.equipment == equipment and ramp.vehicle(unit).duty == :free {
        is_no_farther(ramp, move.unit, unit, move.job.stand)
          or any earlier in 0..at { result[earlier].unit == unit }
      }
    }
  }

  // A suggestion takes many forecasts, and at most of their minutes no vehicle of a kind is free.
  free = ramp.free_units(equipment)
  if free.is_empty() { return [] }
  jobs = queue(ramp, equipment, stage)
  units = nearest_for_each(ramp, free, jobs)
  moves = List.filled_by(units.size, at => Move { unit: units[at], job: jobs[at], stage })
  prove every at, unit in units { moves[at].unit == unit and moves[at].job == jobs[at] }
  prove every at, job in jobs {
    if every move in moves { move.job != job } { at >= units.size }
  }

  // If any job is left over, the vehicles ran out first.
  prove units.size == jobs.size or every unit in free {
    any move in moves { move.unit == unit }
  }

  moves
}

// Gives each job in turn the nearest of the vehicles that are left, until either runs out.
fn nearest_for_each(ramp: Ramp, free: [Unit], jobs: [Job]) -> List<Unit> {
  claim result.size <= jobs.size and every unit in result { free.has(unit) }
  claim result.size == jobs.size or every unit in free { result.has(unit) }
  claim are_distinct(result)
  claim every at, taken in result {
    every unit in free {
      is_no_farther(ramp, taken, unit, jobs[at].stand)
        or any earlier in 0..at { result[earlier] == unit }
    }
  }

  var chosen = List<Unit>()
  for job in jobs {
    left = free.filter(unit => not chosen.has(unit))
    nearest = left.min_by(unit => ramp.vehicle(unit).drive_time(job.stand)) else break
    chosen.push(nearest)
  }

  chosen
}

spec fn is_no_farther(ramp: Ramp, unit: Unit, other: Unit, stand: Stand) -> Bool {
  (ramp.vehicle(unit).place - stand).abs() <= (ramp.vehicle(other).place - stand).abs()
}

spec fn are_distinct<T: Equal>(items: [T]) -> Bool {
  every later in 0..items.size {
    every earlier in 0..later { items[earlier] != items[later] }
  }
}

// The moves to the jobs at one stage, with the most urgent first.
fn moves_at(ramp: Ramp, stage: Stage) -> List<Move> {
  claim every move: Move {
    result.has(move) == moves_for(ramp, move.unit.equipment, stage).has(move)
  }

  claim are_possible(ramp, result, stage) and leave_none_idle(ramp, result, stage)
  claim every at in 1..result.size { result[at - 1].job.spare(ramp) <= result[at].job.spare(ramp) }

  moves = Equipment.all.flat_map(equipment => moves_for(ramp, equipment, stage))
  moves.sorted_by(move => move.job.spare(ramp))
}

// Every recommended move. Those to the ready tasks come first, and the rest are chosen as if those
// had been made, since that takes vehicles and may put a task to work.
pub fn recommend(ramp: Ramp) -> List<Move> {
  ready = moves_at(ramp, :ready)
  var served = copy ramp
  make(edit served, ready)
  ready + moves_at(served, :coming_up)
}

// Each move pairs a free vehicle with a job that's waiting for one, and neither is in another.
pub spec fn are_possible(ramp: Ramp, moves: [Move], stage: Stage) -> Bool {
  (every move in moves {
    ramp.vehicle(move.unit).duty == :free and is_waiting(ramp, move.job, move.unit.equipment, stage)
  })
    and every later in 0..moves.size {
      every earlier in 0..later {
        moves[earlier].unit != moves[later].unit and moves[earlier].job != moves[later].job
      }
    }
}

// If a vehicle is free and has no move, every job that's waiting for its kind has one.
spec fn leave_none_idle(ramp: Ramp, moves: [Move], stage: Stage) -> Bool {
  every unit: Unit {
    every job: Job {
      if ramp.vehicle(unit).duty == :free and is_waiting(ramp, job, unit.equipment, stage) {
        any move in moves { move.unit == unit or move.job == job }
      }
    }
  }
}

// Whether `after` is `before` with just these vehicles sent, to just these tasks.
pub spec fn were_made(before: Ramp, after: Ramp, moves: [Move]) -> Bool {
  only_duties_differ(before, after)
    and (every move in moves {
      after.is_sent(move.unit, move.job.stand)
        and after.turn(move.job.stand).next_task(move.unit.equipment) == move.job.task
    })
    and every unit: Unit {
      after.vehicle(unit) == before.vehicle(unit) or any move in moves { move.unit == unit }
    }
}

pub fn follow(edit ramp: Ramp) {
  claim were_made(old ramp, ramp, recommend(old ramp))

  // No vehicle is taken off a job, and none is left idle while a task is waiting for its kind.
  claim every unit: Unit {
    (old ramp).vehicle(unit).duty == :free or ramp.vehicle(unit) == (old ramp).vehicle(unit)
  }

  claim every unit: Unit {
    every job: Job {
      every stage: Stage {
        not (ramp.vehicle(unit).duty == :free and is_waiting(ramp, job, unit.equipment, stage))
      }
    }
  }

  make(edit ramp, moves_at(ramp, :ready))
  make(edit ramp, moves_at(ramp, :coming_up))
}

fn make(edit ramp: Ramp, moves: [Move]) {
  for at, move in moves {
    invariant were_made(old ramp, ramp, moves[..at])

    ramp.send(move.unit, move.job.stand)
  }
}
