import ./helpers { Pause, flight, pass, ramp_with }

test "a task starts only when its vehicle has driven there" {
  var ramp = ramp_with([flight(0, 20)])
  ramp.send(:fueler_2, 0)
  pass(edit ramp, 5)
  expect ramp.vehicle(:fueler_2).place == 0 and not ramp.turn(0).has_begun(:fuel)
  pass(edit ramp, 1)
  expect ramp.turn(0).minutes_worked(:fuel) == 1
}

test "a vehicle that's only parked at a stand does no work there" {
  var ramp = ramp_with([flight(0, 20)])
  pass(edit ramp, 5)
  expect not ramp.turn(0).has_begun(:unload)
}

test "a vehicle that's sent ahead waits for the aircraft, and is freed by finishing" {
  var ramp = ramp_with([flight(8, 20)])
  ramp.send(:loader_2, 0)
  pass(edit ramp, 10)
  expect ramp.turn(0).minutes_worked(:unload) == 2 and ramp.is_sent(:loader_2, 0)
  pass(edit ramp, 1)
  expect ramp.vehicle(:loader_2) == Vehicle { place: 0, duty: :free }
}

test "a redirected vehicle turns round where it is" {
  var ramp = ramp_with([flight(0, 20)])
  ramp.send(:tug_1, 4)
  pass(edit ramp, 3)
  ramp.send(:tug_1, 1)
  pass(edit ramp, 1)
  expect ramp.vehicle(:tug_1).place == 2
}

test "a vehicle takes over from another of its kind, and the work is kept" {
  var ramp = ramp_with([flight(0, 20)])
  ramp.send(:fueler_1, 0)
  pass(edit ramp, 2)
  ramp.send(:fueler_2, 0)
  expect ramp.vehicle(:fueler_1).duty == :free
  pass(edit ramp, 6)
  expect ramp.turn(0).minutes_worked(:fuel) == 3
}

test "a broken vehicle drops its task, and can't be sent until it's repaired" {
  var ramp = ramp_with([flight(0, 20)])
  ramp.send(:fueler_1, 0)
  pass(edit ramp, 2)
  ramp.break_down(:fueler_1, 4)
  ramp.break_down(:fueler_1, 1)
  ramp.release(:fueler_1)
  pass(edit ramp, 3)
  expect not ramp.can_send(:fueler_1, 0)
  pass(edit ramp, 1)
  expect ramp.vehicle(:fueler_1).duty == :free and ramp.turn(0).minutes_worked(:fuel) == 2
}

test "only an aircraft that hasn't arrived can be postponed" {
  var ramp = ramp_with([flight(0, 20), flight(1, 20)])
  ramp.postpone(0, 5)
  ramp.postpone(1, 5)
  expect (ramp.turn(0).arrives_at, ramp.turn(1).arrives_at) == (0, 6)
}

fn duties(ramp: Ramp) -> List<Duty> { Unit.all.map(unit => ramp.vehicle(unit).duty) }

test "an order for one vehicle leaves the others to their duties" {
  var ramp = ramp_with([flight(0, 20)])
  ramp.send(:loader_1, 0)
  ramp.send(:fueler_1, 0)
  ramp.send(:fueler_2, 3)
  ramp.break_down(:tug_2, 9)
  ramp.send(:tug_1, 0)
  expect duties(ramp) == [:sent(0), :free, :sent(0), :sent(3), :sent(0), :broken(9)]
  ramp.release(:tug_1)
  ramp.release(:fueler_1)
  expect duties(ramp) == [:sent(0), :free, :free, :sent(3), :free, :broken(9)]
  ramp.break_down(:tug_1, 4)
  ramp.break_down(:fueler_1, 5)
  expect duties(ramp) == [:sent(0), :free, :broken(5), :sent(3), :broken(4), :broken(9)]
}

test "a broken vehicle that's sent takes nobody's job" {
  var ramp = ramp_with([flight(0, 20)])
  ramp.send(:tug_1, 0)
  ramp.break_down(:tug_2, 9)
  ramp.send(:tug_2, 0)
  expect duties(ramp)[4..] == [:sent(0), :broken(9)]
}

test "a broken vehicle is back at the very minute of its repair" (minutes: Pause) {
  var ramp = ramp_with([flight(0, 20)])
  pass(edit ramp, 3)
  ramp.break_down(:tug_2, minutes)
  pass(edit ramp, minutes - 1)
  expect ramp.vehicle(:tug_2).duty == :broken(3 + minutes)
  pass(edit ramp, 1)
  expect ramp.vehicle(:tug_2).duty == :free
}

// The cleaning ends at minute 3, and the catering and the fueling at minute 5.
test "a vehicle isn't freed by the end of another kind of task" {
  var ramp = ramp_with([flight(0, 20)])
  ramp.send(:fueler_1, 0)
  ramp.send(:tug_1, 0)
  pass(edit ramp, 4)
  expect duties(ramp) == [:free, :free, :sent(0), :free, :sent(0), :free]
  pass(edit ramp, 9)
  expect duties(ramp) == [:free, :free, :free, :free, :sent(0), :free]
}
