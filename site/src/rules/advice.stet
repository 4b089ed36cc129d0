// The console's recommendations: each free vehicle goes to the ready task with the least spare
// time.
import ./ramp { Ramp }
import ./spare { spare }
import ./tasks { Equipment, Task }
import ./vehicle { Stand, Unit, stands }

pub data Job { stand: Stand, task: Task }
pub data Move { key unit: Unit, job: Job }

pub fn Job.spare(self, ramp: Ramp) -> Int { spare(ramp.turn(@stand), ramp.now, @task) }

// Whether the job is ready, needs this kind of vehicle, and has none on the way.
spec fn is_waiting(ramp: Ramp, job: Job, equipment: Equipment) -> Bool {
  job.task.equipment == equipment
    and ramp.turn(job.stand).is_ready(job.task, ramp.now)
    and every unit: Unit {
      not (unit.equipment == equipment and ramp.is_sent(unit, job.stand))
    }
}

fn waiting_at(ramp: Ramp, stand: Stand, equipment: Equipment) -> Job? {
  claim every task: Task {
    (result == Job { stand, task }) == is_waiting(ramp, Job { stand, task }, equipment)
  }

  claim if result is some(job) { job.stand == stand }

  task = try ramp.turn(stand).next_task(equipment)
  is_unserved = ramp.unit_for(stand, equipment) is none
  if is_unserved and ramp.turn(stand).is_ready(task, ramp.now) { Job { stand, task } } else { none }
}

// The jobs that are waiting for this kind of vehicle, with the least spare time first. A tie goes
// to the lower stand.
pub fn queue(ramp: Ramp, equipment: Equipment) -> List<Job> {
  claim every job: Job { result.has(job) == is_waiting(ramp, job, equipment) }
  claim every later in 0..result.size {
    every earlier in 0..later { result[earlier].spare(ramp) <= result[later].spare(ramp) }
  }

  claim are_distinct(result)

  waiting = stands.filter_map(stand => waiting_at(ramp, stand, equipment))
  waiting.sorted_by(job => job.spare(ramp))
}

// The most urgent job gets the nearest free vehicle, and so on down the queue.
pub fn moves_for(ramp: Ramp, equipment: Equipment) -> List<Move> {
  claim every move in result {
    move.unit.equipment == equipment
      and ramp.vehicle(move.unit).duty == :free
      and is_waiting(ramp, move.job, equipment)
  }

  // A job is only passed over for ones that have no more spare time, and when no vehicle is left.
  claim every job: Job {
    if is_waiting(ramp, job, equipment) and every move in result { move.job != job } {
      (every move in result { move.job.spare(ramp) <= job.spare(ramp) }) and every unit: Unit {
        if unit.equipment == equipment and ramp.vehicle(unit).duty == :free {
          any move in result { move.unit == unit }
        }
      }
    }
  }

  // No two moves want the same vehicle, or the same job.
  claim every later in 0..result.size {
    every earlier in 0..later {
      result[earlier].unit != result[later].unit and result[earlier].job != result[later].job
    }
  }

  free = Unit.all.filter(unit => unit.equipment == equipment and ramp.vehicle(unit).duty == :free)
  jobs = queue(ramp, equipment)
  units = nearest_for_each(ramp, free, jobs)
  List.filled_by(units.size, at => Move { unit: units[at], job: jobs[at] })
}

// Gives each job in turn the nearest of the vehicles that are left, until either runs out.
fn nearest_for_each(ramp: Ramp, free: [Unit], jobs: [Job]) -> List<Unit> {
  claim result.size <= jobs.size and every unit in result { free.has(unit) }
  claim result.size == jobs.size or every unit in free { result.has(unit) }
  claim are_distinct(result)

  var chosen = List<Unit>()
  for job in jobs {
    left = free.filter(unit => not chosen.has(unit))
    nearest = left.min_by(unit => ramp.vehicle(unit).drive_time(job.stand)) else break
    chosen.push(nearest)
  }

  chosen
}

spec fn are_distinct<T: Equal>(items: [T]) -> Bool {
  every later in 0..items.size {
    every earlier in 0..later { items[earlier] != items[later] }
  }
}

// Every recommended move, with the most urgent first.
pub fn recommend(ramp: Ramp) -> List<Move> {
  claim every move: Move {
    result.has(move) == moves_for(ramp, move.unit.equipment).has(move)
  }

  moves = Equipment.all.flat_map(equipment => moves_for(ramp, equipment))
  moves.sorted_by(move => move.job.spare(ramp))
}

pub fn follow(edit ramp: Ramp) {
  for move in recommend(ramp) { ramp.send(move.unit, move.job.stand) }
}
