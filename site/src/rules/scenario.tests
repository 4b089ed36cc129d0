fn expect_playable(shift: Scenario) {
  expect shift.flights.any(flight => flight.due_in == 0)
  expect Set.of(shift.flights.map(flight => flight.code)).size == 6
  for surprise in shift.surprises {
    expect surprise.at > 0
    if surprise.mishap is :late(stand, _) { expect surprise.at < shift.flights[stand].due_in }
  }
}

test "a shift opens with work to do, and tells of a late flight before it's due" (id: ScenarioId) {
  expect_playable(scenario(id))
}

test "different numbers give different shifts" {
  expect scenario(:numbered(7)).flights != scenario(:numbered(8)).flights
}
