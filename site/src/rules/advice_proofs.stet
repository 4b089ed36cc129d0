// The words that advice.stet's claims use, and its lemmas. The page runs none of this.
part of advice

// Whether the job is at this stage, needs this kind of vehicle, and has none on the way.
pub spec fn is_waiting(ramp: Ramp, job: Job, equipment: Equipment, stage: Stage) -> Bool {
  job.task.equipment == equipment and job.is_at(ramp, stage) and every unit: Unit {
    not (unit.equipment == equipment and ramp.is_sent(unit, job.stand))
  }
}

// Each move sends a free vehicle to a task that's next for its kind at that stand and has none,
// however far that task is from being ready.
spec fn can_be_made(ramp: Ramp, moves: [Move]) -> Bool {
  share_no_vehicle_or_job(moves) and every move in moves {
    ramp.vehicle(move.unit).duty == :free
      and ramp.turn(move.job.stand).next_task(move.unit.equipment) == move.job.task
      and every unit: Unit {
        not (unit.equipment == move.unit.equipment and ramp.is_sent(unit, move.job.stand))
      }
  }
}

spec fn go_to_jobs_at(ramp: Ramp, moves: [Move], stage: Stage) -> Bool {
  every move in moves { move.job.is_at(ramp, stage) }
}

spec fn share_no_vehicle_or_job(moves: [Move]) -> Bool {
  every later in 0..moves.size {
    every earlier in 0..later {
      moves[earlier].unit != moves[later].unit and moves[earlier].job != moves[later].job
    }
  }
}

// Whether `after` is `before` with just these vehicles sent, to just these tasks.
pub spec fn were_made(before: Ramp, after: Ramp, moves: [Move]) -> Bool {
  only_duties_differ(before, after)
    and (every move in moves {
      after.is_sent(move.unit, move.job.stand)
        and after.turn(move.job.stand).next_task(move.unit.equipment) == move.job.task
    })
    and every unit: Unit {
      after.vehicle(unit) == before.vehicle(unit) or any move in moves { move.unit == unit }
    }
}

// No vehicle is idle while a job at this stage is waiting for its kind.
spec fn is_settled(ramp: Ramp, stage: Stage) -> Bool {
  every unit: Unit {
    every job: Job {
      not (ramp.vehicle(unit).duty == :free and is_waiting(ramp, job, unit.equipment, stage))
    }
  }
}

// If a vehicle is free and has no move, every job that's waiting for its kind has one.
spec fn leave_none_idle(ramp: Ramp, moves: [Move], stage: Stage) -> Bool {
  every unit: Unit {
    every job: Job {
      if ramp.vehicle(unit).duty == :free and is_waiting(ramp, job, unit.equipment, stage) {
        any move in moves { move.unit == unit or move.job == job }
      }
    }
  }
}

// A job is only passed over for ones that have no more spare time, and when no vehicle is left.
spec fn pass_over_only_the_least_urgent(
  ramp: Ramp,
  moves: [Move],
  equipment: Equipment,
  stage: Stage,
) -> Bool {
  every job: Job {
    if is_waiting(ramp, job, equipment, stage) and every move in moves { move.job != job } {
      (every move in moves { move.job.spare(ramp) <= job.spare(ramp) }) and every unit: Unit {
        if unit.equipment == equipment and ramp.vehicle(unit).duty == :free {
          any move in moves { move.unit == unit }
        }
      }
    }
  }
}

// A free vehicle that's nearer than a move's own was taken by an earlier move.
spec fn take_the_nearest_left(ramp: Ramp, moves: [Move], equipment: Equipment) -> Bool {
  every at, move in moves {
    every unit: Unit {
      if unit.equipment == equipment and ramp.vehicle(unit).duty == :free {
        is_no_farther(ramp, move.unit, unit, move.job.stand)
          or any earlier in 0..at { moves[earlier].unit == unit }
      }
    }
  }
}

spec fn is_no_farther(ramp: Ramp, unit: Unit, other: Unit, stand: Stand) -> Bool {
  (ramp.vehicle(unit).place - stand).abs() <= (ramp.vehicle(other).place - stand).abs()
}

spec fn are_distinct<T: Equal>(items: [T]) -> Bool {
  every later in 0..items.size {
    every earlier in 0..later { items[earlier] != items[later] }
  }
}

// A vehicle that's sent ahead puts no task to work, so it brings no other task any nearer.
proof fn sending_ahead_settles(before: Ramp, after: Ramp, moves: [Move]) {
  require can_be_made(before, moves) and go_to_jobs_at(before, moves, :coming_up)
  require leave_none_idle(before, moves, :coming_up) and were_made(before, after, moves)
  claim is_settled(after, :coming_up)

  prove every stand: Stand {
    every task: Task {
      after.is_working(stand, task) == before.is_working(stand, task)
    }
  }

  prove every job: Job {
    job.is_at(after, :coming_up) == job.is_at(before, :coming_up)
  }
}

pub proof fn the_moves_decide_the_ramp(before: Ramp, a: Ramp, b: Ramp, moves: [Move]) {
  require were_made(before, a, moves) and were_made(before, b, moves)
  claim a == b
}

pub proof fn following_leaves_nothing_to_recommend(before: Ramp, after: Ramp) {
  require were_made(before, after, recommend(before))
  claim recommend(after).is_empty()

  the_moves_decide_the_ramp(before, after, result_of_follow(before), recommend(before))
  a_settled_ramp_has_no_moves(after, :ready)
  a_settled_ramp_has_no_moves(after, :coming_up)
  the_moves_decide_the_ramp(after, after, served(after), moves_at(after, :ready))
}

// A lemma can't call `follow`, which edits its ramp, so this brings it that function's claims.
fn result_of_follow(ramp: Ramp) -> Ramp {
  claim were_made(ramp, result, recommend(ramp))
  claim is_settled(result, :ready) and is_settled(result, :coming_up)

  var after = ramp
  follow(edit after)
  after
}

proof fn a_settled_ramp_has_no_moves(ramp: Ramp, stage: Stage) {
  require is_settled(ramp, stage)
  claim moves_at(ramp, stage).is_empty()

  if moves_at(ramp, stage).first() is some(move) {
    prove is_waiting(ramp, move.job, move.unit.equipment, stage)
  }
}
