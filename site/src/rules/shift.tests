import ./helpers { Step, worked }
import ./scenario { Mishap, ScenarioId }

test "replaying the orders gives the same shift" (id: ScenarioId, steps: List<Step>) {
  shift = worked(id, steps)
  expect replay(shift.scenario, shift.orders, shift.ramp.now) == shift
}

test "a surprise comes at its own minute" {
  expect worked(:morning, [:pass(15), :pass(1)]).ramp.vehicle(:fueler_1).duty == :free
  expect worked(:morning, [:pass(15), :pass(2)]).ramp.vehicle(:fueler_1).duty == :broken(29)
}

test "undo takes back the last order, and the time since" {
  before: List<Step> = [:give(:send(:tug_1, 0)), :pass(3), :give(:send(:tug_2, 5))]
  shift = worked(:morning, before + [:give(:report_fault(:tug_1)), :pass(5)])
  expect shift.undone() == worked(:morning, before)
}

test "winding back drops that minute's orders too" {
  shift = worked(:morning, [:follow_advice, :pass(9), :follow_advice, :pass(5)])
  expect shift.rewound_to(9) == worked(:morning, [:follow_advice, :pass(9)])
}

test "an order that changes nothing isn't recorded" {
  shift =
    worked(:morning, [:give(:send(:tug_1, 0)), :give(:send(:tug_1, 0)), :give(:release(:tug_2))])
  expect shift.orders.size == 1
}

test "the relief finishes a shift in which nothing was sent" {
  expect not replay(scenario.scenario(:morning), [], 179).ramp.is_over()
  expect replay(scenario.scenario(:morning), [], 180).ramp.is_over()
  expect replay(scenario.scenario(:morning), [], Int.max_value()).ramp.is_over()
}

test "no orders can stop the aircraft from leaving in the end" (id: ScenarioId, steps: List<Step>) {
  timeline = worked(id, steps).timeline()
  expect timeline[timeline.size - 1].is_over()
  for minute, ramp in timeline { expect ramp.now == minute }
}

test "following the advice is the same as sending each vehicle by hand" {
  by_hand: List<Step> = [
    :give(:send(:loader_1, 0)),
    :give(:send(:fueler_1, 0)),
    :give(:send(:loader_2, 2)),
    :give(:send(:fueler_2, 2)),
  ]
  expect worked(:morning, [:follow_advice]) == worked(:morning, by_hand)
}

test "no order is taken once the last aircraft has left" (command: Command) {
  ended = on_autopilot(scenario.scenario(:morning))
  var shift = copy ended
  shift.give(command)
  shift.follow_advice()
  shift.tick()
  expect shift == ended
}

// The flight at stand 3 is due in at minute 6, and the one at stand 1 at minute 14.
test "surprises at one minute all count, but an aircraft that has landed can't be late" {
  mishaps: List<Mishap> = [
    :breakdown(:tug_1, 9), :late(1, 2), :breakdown(:tug_1, 4), :late(1, 3), :late(3, 5),
  ]
  surprises = mishaps.map(mishap => Surprise { at: 6, mishap })
  ramp = replay(Scenario { ..scenario.scenario(:morning), surprises }, [], 6).ramp
  expect ramp.vehicle(:tug_1).duty == :broken(15) and ramp.vehicle(:tug_2).duty == :free
  expect (ramp.turn(1).arrives_at, ramp.turn(3).arrives_at) == (19, 6)
}

// Saved text can hold any orders at all.
test "a replay gives each order at its own minute, and skips those that never come due" {
  orders = [
    Order { at: 4, command: :send(:tug_1, 5) },
    Order { at: -1, command: :report_fault(:tug_2) },
    Order { at: 2, command: :send(:tug_1, 0) },
    Order { at: 6, command: :report_fault(:tug_2) },
  ]
  morning = scenario.scenario(:morning)
  steps: List<Step> = [
    :pass(2), :give(:send(:tug_1, 0)), :pass(2), :give(:send(:tug_1, 5)), :pass(1),
  ]
  expect replay(morning, orders, 5) == worked(:morning, steps)
  expect replay(morning, orders, Int.min_value()) == Shift(morning)
}

test "undo goes back from the relief's work to the last minute before it" {
  morning = scenario.scenario(:morning)
  var shift = replay(morning, [], 179)
  shift.give(:report_fault(:tug_1))
  shift.tick()
  expect shift.ramp.is_over() and shift.undone() == replay(morning, [], 179)
}
