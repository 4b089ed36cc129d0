import ./helpers { Step, flight, ramp_with, worked_from }
import ./scenario { Scenario, ScenarioId, scenario }
import ./shift { Shift, on_autopilot }
import ./vehicle { stands }

test "the forecast comes true if nothing goes wrong" (id: ScenarioId) {
  calm = Scenario { ..scenario(id), surprises: [] }
  worked = on_autopilot(calm)
  expect play_out(Shift(calm).ramp) == worked.past + [worked.ramp]
  expect expected_delay(Shift(calm).ramp) == worked.ramp.total_delay()
}

fn delay_by_the_advice(take start: Shift) -> Int {
  var shift = start
  while not shift.ramp.is_over() {
    shift.follow_advice()
    shift.tick()
  }

  shift.ramp.total_delay()
}

test "at any point in a calm shift, a move saves or costs just what was said" (
  id: ScenarioId,
  steps: List<Step>,
  unit: Unit,
  stand: Stand,
) {
  unmoved = worked_from(Scenario { ..scenario(id), surprises: [] }, steps)
  var moved = copy unmoved
  moved.give(:send(unit, stand))
  expect effect_of(unmoved.ramp, unit, stand)
    == delay_by_the_advice(moved) - delay_by_the_advice(unmoved)
}

// The flight at stand 2 needs 9 minutes and has 9. Its loader takes 2 to come, and its tug goes
// ahead.
test "sending a vehicle that will be recommended in time saves nothing, and sending it away costs" {
  ramp = ramp_with([flight(100, 200), flight(100, 200), flight(0, 9)])
  expect expected_delay(ramp) == 2
  expect effect_of(ramp, :tug_1, 2) == 0
  expect effect_of(ramp, :loader_1, 2) == 0
  expect effect_of(ramp, :loader_1, 0) == 1
}

// The pushback is only coming up once the 4 minutes of loading begin, and the tug is 5 away.
test "sending a tug sooner than the console would saves the rest of its drive" {
  var ramp = ramp_with([flight(0, 9)])
  ramp.break_down(:tug_1, 60)
  expect expected_delay(ramp) == 1 and effect_of(ramp, :tug_2, 0) == -1
}

// Works a shift as the console would, but first makes any move that the forecast says is a saving
// of 3 minutes or more. A smaller one may be lost to the next surprise.
fn worked_with_foresight(id: ScenarioId) -> Shift {
  var shift = Shift(scenario(id))
  while not shift.ramp.is_over() {
    for unit in Unit.all {
      best = stands.min_by(stand => effect_of(shift.ramp, unit, stand)) else continue
      if effect_of(shift.ramp, unit, best) <= -3 { shift.give(:send(unit, best)) }
    }

    shift.follow_advice()
    shift.tick()
  }

  shift
}

test "a coordinator who thinks ahead can beat the console on each named shift" {
  set_time_limit(120s)
  for id in [ScenarioId.morning, :midday, :evening] {
    expect worked_with_foresight(id).ramp.total_delay()
      < on_autopilot(scenario(id)).ramp.total_delay()
  }
}
