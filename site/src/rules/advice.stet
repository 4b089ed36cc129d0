// The console's recommendations: each free vehicle goes to the ready task with the least spare
// time, and any that are left over go ahead to the tasks that are coming up, by the same rule.
import ./coming { is_coming_up }
import ./ramp { Ramp, only_duties_differ }
import ./spare { spare, spare_when_ready }
import ./tasks { Equipment, Task }
import ./vehicle { Stand, Unit, stand_count }

pub type Stage = ready | coming_up

pub data Job { stand: Stand, task: Task }
pub data Move { key unit: Unit, job: Job, stage: Stage = :ready }

pub fn Job.spare(self, ramp: Ramp) -> Int {
  claim if ramp.turn(@stand).is_ready(@task, ramp.now) {
    result == spare_when_ready(ramp.turn(@stand), ramp.now, @task)
  }

  spare(ramp.turn(@stand), ramp.now, @task)
}

fn Job.is_at(self, ramp: Ramp, stage: Stage) -> Bool {
  match stage {
    :ready => ramp.turn(@stand).is_ready(@task, ramp.now)
    :coming_up => is_coming_up(ramp, @stand, @task)
  }
}

// Whether the job is at this stage, needs this kind of vehicle, and has none on the way.
pub spec fn is_waiting(ramp: Ramp, job: Job, equipment: Equipment, stage: Stage) -> Bool {
  job.task.equipment == equipment and job.is_at(ramp, stage) and every unit: Unit {
    not (unit.equipment == equipment and ramp.is_sent(unit, job.stand))
  }
}

fn waiting_at(ramp: Ramp, stand: Stand, equipment: Equipment, stage: Stage) -> Job? {
  claim every task: Task {
    (result == Job { stand, task }) == is_waiting(ramp, Job { stand, task }, equipment, stage)
  }

  claim if result is some(job) { job.stand == stand }

  job = Job { stand, task: try ramp.turn(stand).next_task(equipment) }
  if job.is_at(ramp, stage) and ramp.unit_for(stand, equipment) is none { job } else { none }
}

// The jobs at this stage that are waiting for this kind of vehicle, in stand order.
pub fn waiting(ramp: Ramp, equipment: Equipment, stage: Stage) -> List<Job> {
  claim every job: Job { result.has(job) == is_waiting(ramp, job, equipment, stage) }
  claim every later in 0..result.size {
    every earlier in 0..later { result[earlier].stand < result[later].stand }
  }

  var jobs = List<Job>()
  for stand in 0..stand_count {
    invariant every job: Job {
      jobs.has(job) == (job.stand < stand and is_waiting(ramp, job, equipment, stage))
    }

    if waiting_at(ramp, stand, equipment, stage) is some(job) { jobs.push(job) }
  }

  jobs
}

// The same jobs with the least spare time first. A tie goes to the lower stand.
pub fn queue(ramp: Ramp, equipment: Equipment, stage: Stage) -> List<Job> {
  claim every job: Job { result.has(job) == is_waiting(ramp, job, equipment, stage) }
  claim every later in 0..result.size {
    every earlier in 0..later { result[earlier].spare(ramp) <= result[later].spare(ramp) }
  }

  claim every later in 0..result.size {
    every earlier in 0..later {
      if result[earlier].spare(ramp) == result[later].spare(ramp) {
        result[earlier].stand < result[later].stand
      }
    }
  }

  claim are_distinct(result)

  waiting(ramp, equipment, stage).sorted_by(job => job.spare(ramp))
}

// The most urgent job gets the nearest free vehicle, and so on down the queue.
pub fn moves_for(ramp: Ramp, equipment: Equipment, stage: Stage) -> List<Move> {
  claim every move in result {
    move.unit.equipment == equipment
      and move.stage == stage
      and ramp.vehicle(move.unit).duty == :free
      and is_waiting(ramp, move.job, equipment, stage)
  }

  // A job is only passed over for ones that have no more spare time, and when no vehicle is left.
  claim every job: Job {
    if is_waiting(ramp, job, equipment, stage) and every move in result { move.job != job } {
      (every move in result { move.job.spare(ramp) <= job.spare(ramp) }) and every unit: Unit {
        if unit.equipment == equipment and ramp.vehicle(unit).duty == :free {
          any move in result { move.unit == unit }
        }
      }
    }
  }

  // No two moves want the same vehicle, or the same job.
  claim every later in 0..result.size {
    every earlier in 0..later {
      result[earlier].unit != result[later].unit and result[earlier].job != result[later].job
    }
  }

  // The moves go down the queue, and each takes the nearest free vehicle that's left.
  claim every at, move in result { queue(ramp, equipment, stage).get(at) == move.job }
  claim every at, move in result {
    every unit: Unit {
      if unit.equipment == equipment and ramp.vehicle(unit).duty == :free {
        is_no_farther(ramp, move.unit, unit, move.job.stand)
          or any earlier in 0..at { result[earlier].unit == unit }
      }
    }
  }

  // A suggestion takes many forecasts, and at most of their minutes no vehicle of a kind is free.
  free = ramp.free_units(equipment)
  if free.is_empty() { return [] }
  jobs = queue(ramp, equipment, stage)
  units = nearest_for_each(ramp, free, jobs)
  moves = List.filled_by(units.size, at => Move { unit: units[at], job: jobs[at], stage })
  prove every at, unit in units { moves[at].unit == unit and moves[at].job == jobs[at] }

  // If any job is left over, the vehicles ran out first.
  prove units.size == jobs.size or every unit in free {
    any move in moves { move.unit == unit }
  }

  moves
}

// Gives each job in turn the nearest of the vehicles that are left, until either runs out.
fn nearest_for_each(ramp: Ramp, free: [Unit], jobs: [Job]) -> List<Unit> {
  claim result.size <= jobs.size and every unit in result { free.has(unit) }
  claim result.size == jobs.size or every unit in free { result.has(unit) }
  claim are_distinct(result)
  claim every at, taken in result {
    every unit in free {
      is_no_farther(ramp, taken, unit, jobs[at].stand)
        or any earlier in 0..at { result[earlier] == unit }
    }
  }

  var chosen = List<Unit>()
  for job in jobs {
    left = free.filter(unit => not chosen.has(unit))
    nearest = left.min_by(unit => ramp.vehicle(unit).drive_time(job.stand)) else break
    chosen.push(nearest)
  }

  chosen
}

spec fn is_no_farther(ramp: Ramp, unit: Unit, other: Unit, stand: Stand) -> Bool {
  (ramp.vehicle(unit).place - stand).abs() <= (ramp.vehicle(other).place - stand).abs()
}

spec fn are_distinct<T: Equal>(items: [T]) -> Bool {
  every later in 0..items.size {
    every earlier in 0..later { items[earlier] != items[later] }
  }
}

// The moves to the jobs at one stage, with the most urgent first.
fn moves_at(ramp: Ramp, stage: Stage) -> List<Move> {
  claim every move: Move {
    result.has(move) == moves_for(ramp, move.unit.equipment, stage).has(move)
  }

  claim are_possible(ramp, result, stage) and leave_none_idle(ramp, result, stage)
  claim every at in 1..result.size { result[at - 1].job.spare(ramp) <= result[at].job.spare(ramp) }

  moves = Equipment.all.flat_map(equipment => moves_for(ramp, equipment, stage))
  moves.sorted_by(move => move.job.spare(ramp))
}

// Every recommended move. Those to the ready tasks come first, and the rest are chosen as if those
// had been made, since that takes vehicles and may put a task to work.
pub fn recommend(ramp: Ramp) -> List<Move> {
  claim result == moves_at(ramp, :ready) + moves_at(served(ramp), :coming_up)
  claim can_be_made(ramp, result)
  claim every move in result {
    (move.stage == :ready) == ramp.turn(move.job.stand).is_ready(move.job.task, ramp.now)
  }

  // No vehicle goes ahead while a ready task of its kind has neither a vehicle nor a move.
  claim every move in result {
    every job: Job {
      if move.stage == :coming_up and is_waiting(ramp, job, move.unit.equipment, :ready) {
        any other in result { other.job == job }
      }
    }
  }

  moves_at(ramp, :ready) + moves_at(served(ramp), :coming_up)
}

// The ramp once the moves to the ready tasks have been made.
fn served(ramp: Ramp) -> Ramp {
  claim were_made(ramp, result, moves_at(ramp, :ready))
  claim is_settled(result, :ready)

  var after = ramp
  make(edit after, moves_at(ramp, :ready))
  after
}

// No vehicle is idle while a job at this stage is waiting for its kind.
pub spec fn is_settled(ramp: Ramp, stage: Stage) -> Bool {
  every unit: Unit {
    every job: Job {
      not (ramp.vehicle(unit).duty == :free and is_waiting(ramp, job, unit.equipment, stage))
    }
  }
}

// Each move sends a free vehicle to a task that's next for its kind at that stand and has none, and
// neither is in another.
pub spec fn can_be_made(ramp: Ramp, moves: [Move]) -> Bool {
  (every move in moves {
    ramp.vehicle(move.unit).duty == :free
      and ramp.turn(move.job.stand).next_task(move.unit.equipment) == move.job.task
      and every unit: Unit {
        not (unit.equipment == move.unit.equipment and ramp.is_sent(unit, move.job.stand))
      }
  })
    and every later in 0..moves.size {
      every earlier in 0..later {
        moves[earlier].unit != moves[later].unit and moves[earlier].job != moves[later].job
      }
    }
}

// Each move pairs a free vehicle with a job that's waiting for one, and neither is in another.
pub spec fn are_possible(ramp: Ramp, moves: [Move], stage: Stage) -> Bool {
  (every move in moves {
    ramp.vehicle(move.unit).duty == :free and is_waiting(ramp, move.job, move.unit.equipment, stage)
  })
    and every later in 0..moves.size {
      every earlier in 0..later {
        moves[earlier].unit != moves[later].unit and moves[earlier].job != moves[later].job
      }
    }
}

// If a vehicle is free and has no move, every job that's waiting for its kind has one.
spec fn leave_none_idle(ramp: Ramp, moves: [Move], stage: Stage) -> Bool {
  every unit: Unit {
    every job: Job {
      if ramp.vehicle(unit).duty == :free and is_waiting(ramp, job, unit.equipment, stage) {
        any move in moves { move.unit == unit or move.job == job }
      }
    }
  }
}

// Whether `after` is `before` with just these vehicles sent, to just these tasks.
pub spec fn were_made(before: Ramp, after: Ramp, moves: [Move]) -> Bool {
  only_duties_differ(before, after)
    and (every move in moves {
      after.is_sent(move.unit, move.job.stand)
        and after.turn(move.job.stand).next_task(move.unit.equipment) == move.job.task
    })
    and every unit: Unit {
      after.vehicle(unit) == before.vehicle(unit) or any move in moves { move.unit == unit }
    }
}

pub fn follow(edit ramp: Ramp) {
  claim were_made(old ramp, ramp, recommend(old ramp))

  // No vehicle is taken off a job, and none is left idle while a task is waiting for its kind.
  claim every unit: Unit {
    (old ramp).vehicle(unit).duty == :free or ramp.vehicle(unit) == (old ramp).vehicle(unit)
  }

  claim is_settled(ramp, :ready) and is_settled(ramp, :coming_up)

  make(edit ramp, moves_at(ramp, :ready))
  spec before = ramp
  make(edit ramp, moves_at(ramp, :coming_up))
  proof sending_ahead_settles(before, ramp, moves_at(before, :coming_up))
}

// A vehicle that's sent ahead puts no task to work, so it brings no other task any nearer.
proof fn sending_ahead_settles(before: Ramp, after: Ramp, moves: [Move]) {
  require are_possible(before, moves, :coming_up) and leave_none_idle(before, moves, :coming_up)
  require were_made(before, after, moves)
  claim is_settled(after, :coming_up)

  prove every stand: Stand {
    every task: Task {
      after.is_working(stand, task) == before.is_working(stand, task)
    }
  }

  prove every job: Job {
    job.is_at(after, :coming_up) == job.is_at(before, :coming_up)
  }
}

fn make(edit ramp: Ramp, moves: [Move]) {
  proved require can_be_made(ramp, moves)
  claim were_made(old ramp, ramp, moves)

  for at, move in moves {
    invariant were_made(old ramp, ramp, moves[..at])

    ramp.send(move.unit, move.job.stand)
  }
}

// The ramp as `follow` leaves it.
pub fn followed(ramp: Ramp) -> Ramp {
  claim were_made(ramp, result, recommend(ramp))
  claim is_settled(result, :ready) and is_settled(result, :coming_up)

  var after = ramp
  follow(edit after)
  after
}

pub proof fn the_moves_decide_the_ramp(before: Ramp, a: Ramp, b: Ramp, moves: [Move]) {
  require were_made(before, a, moves) and were_made(before, b, moves)
  claim a == b
}

pub proof fn following_leaves_nothing_to_recommend(before: Ramp, after: Ramp) {
  require were_made(before, after, recommend(before))
  claim recommend(after).is_empty()

  the_moves_decide_the_ramp(before, after, followed(before), recommend(before))
  a_settled_ramp_has_no_moves(after, :ready)
  a_settled_ramp_has_no_moves(after, :coming_up)
  the_moves_decide_the_ramp(after, after, served(after), moves_at(after, :ready))
}

proof fn a_settled_ramp_has_no_moves(ramp: Ramp, stage: Stage) {
  require is_settled(ramp, stage)
  claim moves_at(ramp, stage).is_empty()

  if moves_at(ramp, stage).first() is some(move) {
    prove is_waiting(ramp, move.job, move.unit.equipment, stage)
  }
}
