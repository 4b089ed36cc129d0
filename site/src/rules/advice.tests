import ./helpers { flight, pass, ramp_with }

fn move(unit: Unit, stand: Stand, task: Task) -> Move { Move { unit, job: Job { stand, task } } }

test "a free vehicle goes to the least spare time, though another task is nearer and older" {
  var ramp = ramp_with([flight(0, 30), flight(1, 40), flight(2, 20)])
  ramp.break_down(:loader_2, 60)
  pass(edit ramp, 2)
  expect moves_for(ramp, :loader) == [move(:loader_1, 2, :unload)]
}

test "an urgent task that isn't ready is passed over" {
  ramp = ramp_with([flight(0, 30), flight(1, 5)])
  expect recommend(ramp) == [move(:loader_1, 0, :unload), move(:fueler_1, 0, :fuel)]
}

test "the most urgent task gets the nearer of two vehicles" {
  ramp = ramp_with([flight(0, 30), flight(0, 40), flight(0, 50), flight(0, 20)])
  expect moves_for(ramp, :loader) == [move(:loader_2, 3, :unload), move(:loader_1, 0, :unload)]
}

test "a task that has a vehicle on the way isn't given a second" {
  var ramp = ramp_with([flight(0, 30)])
  ramp.send(:loader_2, 0)
  expect moves_for(ramp, :loader) == []
}

test "a tie goes to the lower stand" {
  var ramp = ramp_with([flight(0, 30), flight(0, 30)])
  ramp.break_down(:fueler_1, 5)
  expect moves_for(ramp, :fuel_truck) == [move(:fueler_2, 0, :fuel)]
}

test "following the advice leaves none" {
  var ramp = ramp_with([flight(0, 30), flight(0, 40), flight(0, 50)])
  follow(edit ramp)
  expect recommend(ramp) == [] and queue(ramp, :loader) == [Job { stand: 2, task: :unload }]
}

test "following the advice sends just the recommended vehicles" {
  var ramp = ramp_with([flight(0, 30), flight(0, 40), flight(0, 50), flight(0, 20)])
  ramp.send(:fueler_1, 2)
  ramp.break_down(:tug_2, 5)
  follow(edit ramp)
  expect Unit.all.map(unit => ramp.vehicle(unit).duty)
    == [:sent(0), :sent(3), :sent(2), :sent(3), :free, :broken(5)]
}
