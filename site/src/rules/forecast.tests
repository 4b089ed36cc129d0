import ./helpers { flight, ramp_with }
import ./scenario { Scenario, ScenarioId, scenario }
import ./shift { Shift, on_autopilot }

test "the forecast comes true if nothing goes wrong" (id: ScenarioId) {
  calm = Scenario { ..scenario(id), surprises: [] }
  worked = on_autopilot(calm)
  expect play_out(Shift(calm).ramp) == worked.past + [worked.ramp]
  expect expected_delay(Shift(calm).ramp) == worked.ramp.total_delay()
}

// The flight at stand 2 needs 9 minutes and has 9. Its loader takes 2 to come, and so does its tug.
test "sending a tug ahead saves its drive, and sending the loader away costs more" {
  ramp = ramp_with([flight(100, 200), flight(100, 200), flight(0, 9)])
  expect expected_delay(ramp) == 4
  expect effect_of(ramp, :tug_1, 2) == -2
  expect effect_of(ramp, :loader_1, 2) == 0
  expect effect_of(ramp, :loader_1, 0) == 1
}
