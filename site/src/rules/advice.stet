// The console's recommendations: each free vehicle goes to the ready task with the least spare
// time, and any that are left over go ahead to the tasks that are coming up, by the same rule.
//
// The words that these claims use, and the lemmas that prove them, are in advice_proofs.stet.
import ./coming { is_coming_up }
import ./ramp { Ramp, only_duties_differ }
import ./spare { spare, spare_when_ready }
import ./tasks { Equipment, Task }
import ./vehicle { Stand, Unit, stand_count }

part advice_proofs

pub type Stage = ready | coming_up

pub data Job { stand: Stand, task: Task }
pub data Move { key unit: Unit, job: Job, stage: Stage = :ready }

// Every recommended move. Those to the ready tasks come first, and the rest are chosen as if those
// had been made, since that takes vehicles and may put a task to work.
pub fn recommend(ramp: Ramp) -> List<Move> {
  claim result == moves_at(ramp, :ready) + moves_at(served(ramp), :coming_up)
  claim can_be_made(ramp, result)
  claim every move in result {
    (move.stage == :ready) == ramp.turn(move.job.stand).is_ready(move.job.task, ramp.now)
  }

  // No vehicle goes ahead while a ready task of its kind has neither a vehicle nor a move.
  claim every move in result {
    every job: Job {
      if move.stage == :coming_up and is_waiting(ramp, job, move.unit.equipment, :ready) {
        any other in result { other.job == job }
      }
    }
  }

  moves_at(ramp, :ready) + moves_at(served(ramp), :coming_up)
}

// Makes every recommended move.
pub fn follow(edit ramp: Ramp) {
  claim were_made(old ramp, ramp, recommend(old ramp))

  // No vehicle is taken off a job, and none is left idle while a task is waiting for its kind.
  claim every unit: Unit {
    (old ramp).vehicle(unit).duty == :free or ramp.vehicle(unit) == (old ramp).vehicle(unit)
  }

  claim is_settled(ramp, :ready) and is_settled(ramp, :coming_up)

  make(edit ramp, moves_at(ramp, :ready))
  spec before = ramp
  make(edit ramp, moves_at(ramp, :coming_up))
  proof sending_ahead_settles(before, ramp, moves_at(before, :coming_up))
}

// The ramp once the moves to the ready tasks have been made.
fn served(ramp: Ramp) -> Ramp {
  claim were_made(ramp, result, moves_at(ramp, :ready))
  claim is_settled(result, :ready)

  var after = ramp
  make(edit after, moves_at(ramp, :ready))
  after
}

fn make(edit ramp: Ramp, moves: [Move]) {
  proved require can_be_made(ramp, moves)
  claim were_made(old ramp, ramp, moves)

  for at, move in moves {
    invariant were_made(old ramp, ramp, moves[..at])

    ramp.send(move.unit, move.job.stand)
  }
}

// The moves to the jobs at one stage, with the most urgent first.
fn moves_at(ramp: Ramp, stage: Stage) -> List<Move> {
  claim every move: Move {
    result.has(move) == moves_for(ramp, move.unit.equipment, stage).has(move)
  }

  claim can_be_made(ramp, result) and go_to_jobs_at(ramp, result, stage)
  claim leave_none_idle(ramp, result, stage)
  claim every at in 1..result.size { result[at - 1].job.spare(ramp) <= result[at].job.spare(ramp) }

  moves = Equipment.all.flat_map(equipment => moves_for(ramp, equipment, stage))
  prove can_be_made(ramp, moves) and leave_none_idle(ramp, moves, stage)
  moves.sorted_by(move => move.job.spare(ramp))
}

// The most urgent job gets the nearest free vehicle, and so on down the queue.
pub fn moves_for(ramp: Ramp, equipment: Equipment, stage: Stage) -> List<Move> {
  claim every move in result {
    move.unit.equipment == equipment
      and move.stage == stage
      and ramp.vehicle(move.unit).duty == :free
      and is_waiting(ramp, move.job, equipment, stage)
  }

  claim can_be_made(ramp, result)
  claim pass_over_only_the_least_urgent(ramp, result, equipment, stage)

  // The moves go down the queue, and each takes the nearest free vehicle that's left.
  claim every at, move in result { queue(ramp, equipment, stage).get(at) == move.job }
  claim take_the_nearest_left(ramp, result, equipment)

  // A suggestion takes many forecasts, and at most of their minutes no vehicle of a kind is free.
  free = ramp.free_units(equipment)
  if free.is_empty() { return [] }
  jobs = queue(ramp, equipment, stage)
  units = nearest_for_each(ramp, free, jobs)
  moves = List.filled_by(units.size, at => Move { unit: units[at], job: jobs[at], stage })
  prove every at, unit in units { moves[at].unit == unit and moves[at].job == jobs[at] }

  // If any job is left over, the vehicles ran out first.
  prove units.size == jobs.size or every unit in free {
    any move in moves { move.unit == unit }
  }

  moves
}

// Gives each job in turn the nearest of the vehicles that are left, until either runs out.
fn nearest_for_each(ramp: Ramp, free: [Unit], jobs: [Job]) -> List<Unit> {
  claim result.size <= jobs.size and every unit in result { free.has(unit) }
  claim result.size == jobs.size or every unit in free { result.has(unit) }
  claim are_distinct(result)
  claim every at, taken in result {
    every unit in free {
      is_no_farther(ramp, taken, unit, jobs[at].stand)
        or any earlier in 0..at { result[earlier] == unit }
    }
  }

  var chosen = List<Unit>()
  for job in jobs {
    left = free.filter(unit => not chosen.has(unit))
    nearest = left.min_by(unit => ramp.vehicle(unit).drive_time(job.stand)) else break
    chosen.push(nearest)
  }

  chosen
}

// The waiting jobs with the least spare time first. A tie goes to the lower stand.
pub fn queue(ramp: Ramp, equipment: Equipment, stage: Stage) -> List<Job> {
  claim every job: Job { result.has(job) == is_waiting(ramp, job, equipment, stage) }
  claim every later in 0..result.size {
    every earlier in 0..later { result[earlier].spare(ramp) <= result[later].spare(ramp) }
  }

  claim every later in 0..result.size {
    every earlier in 0..later {
      if result[earlier].spare(ramp) == result[later].spare(ramp) {
        result[earlier].stand < result[later].stand
      }
    }
  }

  claim are_distinct(result)

  waiting(ramp, equipment, stage).sorted_by(job => job.spare(ramp))
}

// The jobs at this stage that are waiting for this kind of vehicle, in stand order.
pub fn waiting(ramp: Ramp, equipment: Equipment, stage: Stage) -> List<Job> {
  claim every job: Job { result.has(job) == is_waiting(ramp, job, equipment, stage) }
  claim every later in 0..result.size {
    every earlier in 0..later { result[earlier].stand < result[later].stand }
  }

  var jobs = List<Job>()
  for stand in 0..stand_count {
    invariant every job: Job {
      jobs.has(job) == (job.stand < stand and is_waiting(ramp, job, equipment, stage))
    }

    if waiting_at(ramp, stand, equipment, stage) is some(job) { jobs.push(job) }
  }

  jobs
}

fn waiting_at(ramp: Ramp, stand: Stand, equipment: Equipment, stage: Stage) -> Job? {
  claim every task: Task {
    (result == Job { stand, task }) == is_waiting(ramp, Job { stand, task }, equipment, stage)
  }

  claim if result is some(job) { job.stand == stand }

  job = Job { stand, task: try ramp.turn(stand).next_task(equipment) }
  if job.is_at(ramp, stage) and ramp.unit_for(stand, equipment) is none { job } else { none }
}

fn Job.is_at(self, ramp: Ramp, stage: Stage) -> Bool {
  match stage {
    :ready => ramp.turn(@stand).is_ready(@task, ramp.now)
    :coming_up => is_coming_up(ramp, @stand, @task)
  }
}

pub fn Job.spare(self, ramp: Ramp) -> Int {
  claim if ramp.turn(@stand).is_ready(@task, ramp.now) {
    result == spare_when_ready(ramp.turn(@stand), ramp.now, @task)
  }

  spare(ramp.turn(@stand), ramp.now, @task)
}
