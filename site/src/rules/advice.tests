import ./activity { activity }
import ./forecast { play_out }
import ./helpers { Step, flight, pass, ramp_with, worked }
import ./scenario { ScenarioId }
import ./vehicle { stands }

fn move(unit: Unit, stand: Stand, task: Task) -> Move { Move { unit, job: Job { stand, task } } }

fn ahead(unit: Unit, stand: Stand, task: Task) -> Move {
  Move { ..move(unit, stand, task), stage: :coming_up }
}

test "a free vehicle goes to the least spare time, though another task is nearer and older" {
  var ramp = ramp_with([flight(0, 30), flight(1, 40), flight(2, 20)])
  ramp.break_down(:loader_2, 60)
  pass(edit ramp, 2)
  expect moves_for(ramp, :loader, :ready) == [move(:loader_1, 2, :unload)]
}

test "an urgent task that isn't ready only gets a vehicle that's left over, and is listed last" {
  var ramp = ramp_with([flight(0, 30), flight(1, 5)])
  ramp.break_down(:fueler_2, 9)
  expect recommend(ramp)
    == [move(:loader_1, 0, :unload), move(:fueler_1, 0, :fuel), ahead(:loader_2, 1, :unload)]
}

test "the most urgent task gets the nearer of two vehicles" {
  ramp = ramp_with([flight(0, 30), flight(0, 40), flight(0, 50), flight(0, 20)])
  expect moves_for(ramp, :loader, :ready)
    == [move(:loader_2, 3, :unload), move(:loader_1, 0, :unload)]
}

test "a task that has a vehicle on the way isn't given a second" {
  var ramp = ramp_with([flight(0, 30)])
  ramp.send(:loader_2, 0)
  expect moves_for(ramp, :loader, :ready) == []
}

test "a tie goes to the lower stand" {
  var ramp = ramp_with([flight(0, 30), flight(0, 30)])
  ramp.break_down(:fueler_1, 5)
  expect moves_for(ramp, :fuel_truck, :ready) == [move(:fueler_2, 0, :fuel)]
}

test "following the advice leaves none" {
  var ramp = ramp_with([flight(0, 30), flight(0, 40), flight(0, 50)])
  follow(edit ramp)
  expect recommend(ramp) == [] and queue(ramp, :loader, :ready) == [Job { stand: 2, task: :unload }]
}

test "following the advice sends just the recommended vehicles" {
  var ramp = ramp_with([flight(0, 30), flight(0, 40), flight(0, 50), flight(0, 20)])
  ramp.send(:fueler_1, 2)
  ramp.break_down(:tug_2, 5)
  follow(edit ramp)
  expect Unit.all.map(unit => ramp.vehicle(unit).duty)
    == [:sent(0), :sent(3), :sent(2), :sent(3), :free, :broken(5)]
}

test "vehicles go ahead to an aircraft that's 5 minutes away, and not to one that's 6" {
  var ramp = ramp_with([flight(6, 30)])
  expect recommend(ramp) == []
  pass(edit ramp, 1)
  expect recommend(ramp) == [ahead(:loader_1, 0, :unload), ahead(:fueler_1, 0, :fuel)]
}

test "of the tasks that are coming up, the least spare time goes first, and then the lower stand" {
  ramp = ramp_with([flight(1, 31), flight(2, 32), flight(2, 32), flight(5, 25)])
  expect moves_for(ramp, :loader, :coming_up)
    == [ahead(:loader_2, 3, :unload), ahead(:loader_1, 0, :unload)]
}

// At minute 3 the unloading ends, and the loading and the catering can both end by minute 7.
test "a tug goes ahead if the recommendations put the last task to work, and not if it has to wait" {
  var ramp = ramp_with([flight(0, 30)])
  follow(edit ramp)
  pass(edit ramp, 3)
  expect recommend(ramp) == [move(:loader_1, 0, :load), ahead(:tug_1, 0, :push)]
  ramp.break_down(:loader_1, 9)
  expect recommend(ramp) == [move(:loader_2, 0, :load)]
}

test "a vehicle that was sent ahead keeps its job though the aircraft is put off, and counts as busy" {
  var ramp = ramp_with([flight(5, 30), flight(12, 21)])
  follow(edit ramp)
  ramp.postpone(0, 40)
  ramp.send(:loader_2, 5)
  timeline = play_out(ramp)
  expect timeline[..48].all(minute => minute.is_sent(:loader_1, 0))
  expect activity(timeline[12], 1, :unload) == :waiting(:all_busy(:loader))
}

// The rule under "Recommendations" in README.md, worked out another way. A task is ready in so many
// minutes if it is after that long, with no more orders, and for a pushback the other tasks have to
// be at work from the first.
fn is_due_by_the_model(ramp: Ramp, job: Job, stage: Stage) -> Bool {
  turn = ramp.turn(job.stand)
  if turn.is_done(job.task) { return false }
  if turn.is_ready(job.task, ramp.now) { return stage == :ready }
  if stage == :ready or job.task == :load { return false }
  if job.task != :push { return turn.arrives_at <= ramp.now + 5 }
  var next = ramp.after_minute()
  others = Task.all.filter(task => task != :push and not turn.is_done(task))
  if others.any(task => next.turn(job.stand).minutes_left(task) == turn.minutes_left(task)) {
    return false
  }

  pass(edit next, 4)
  others.all(task => next.turn(job.stand).is_done(task))
}

fn recommended_by_the_model(start: Ramp) -> List<Move> {
  var ramp = copy start, moves = List<Move>()
  jobs = stands.flat_map(stand => Task.all.map(task => Job { stand, task }))
  for stage in [Stage.ready, :coming_up] {
    due = jobs.filter(job => is_due_by_the_model(ramp, job, stage))
    var found = List<Move>()
    for job in due.sorted_by(job => (job.spare(ramp), job.stand)) {
      units = Unit.all.filter(unit => unit.equipment == job.task.equipment)
      if units.any(unit => ramp.is_sent(unit, job.stand)) { continue }
      free = units.filter(unit => ramp.vehicle(unit).duty == :free)
      unit = free.min_by(it => (ramp.vehicle(it).place - job.stand).abs()) else continue
      ramp.send(unit, job.stand)
      found.push(Move { unit, job, stage })
    }

    moves.append(found.sorted_by(it => (it.job.spare(ramp), Int(it.unit.equipment))))
  }

  moves
}

test "from any point in any shift to its end, the recommendations are those of a plain model" (
  id: ScenarioId,
  steps: List<Step>,
) {
  set_time_limit(120s)
  var shift = worked(id, steps)
  while not shift.ramp.is_over() {
    expect recommend(shift.ramp) == recommended_by_the_model(shift.ramp)
    shift.follow_advice()
    shift.tick()
  }
}

test "at any point in any shift, Send all leaves nothing to recommend and changes no estimate" (
  id: ScenarioId,
  steps: List<Step>,
) {
  var shift = worked(id, steps)
  before = shift.timeline()
  shift.follow_advice()
  expect recommend(shift.ramp) == [] and shift.timeline() == before
}
