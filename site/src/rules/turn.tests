const flight = Flight {
  code: "TS 1",
  destination: "Oslo",
  due_in: 2,
  due_out: 12,
  work: [3, 4, 5, 2, 6, 2],
}

// Works the turn to its end with every vehicle on hand, and gives the minute each task began.
fn start_times(take start: Turn) -> List<Int> {
  var turn = start, starts = List.filled(6, -1), now = 0
  while turn.departed_at is none {
    turn = turn.after_minute(now, Equipment.all)
    for task in Task.all {
      if turn.has_begun(task) and starts[Int(task)] < 0 { starts[Int(task)] = now }
    }

    now += 1
  }

  starts
}

fn at_minute(end: Int, present: [Equipment]) -> Turn {
  var turn = Turn(flight)
  for now in 0..end { turn = turn.after_minute(now, present) }
  turn
}

test "each task starts as soon as the ones before it are finished" {
  expect start_times(Turn(flight)) == [2, 5, 2, 7, 2, 9]
}

test "the caterers take the door when the cleaners are late" {
  expect start_times(Turn(Flight { ..flight, cleaners_at: 3 })) == [2, 5, 4, 2, 2, 9]
  expect start_times(Turn(Flight { ..flight, cleaners_at: 8 })) == [2, 5, 8, 2, 2, 13]
}

test "cleaners who are in time for a late aircraft still go first" {
  turn = Turn(Flight { ..flight, cleaners_at: 4 }).postponed(2)
  expect start_times(turn) == [4, 7, 4, 9, 4, 11]
}

test "a task without its vehicle doesn't start, and holds up the pushback" {
  turn = at_minute(60, [:loader, :tug])
  expect Task.all.filter(task => not turn.has_begun(task)) == [:fuel, :push]
  expect turn.blocker(:push) == some(:fuel)
}

test "a loader unloads and then loads" {
  expect at_minute(4, [:loader]).next_task(:loader) == some(:unload)
  expect at_minute(5, [:loader]).next_task(:loader) == some(:load)
  expect at_minute(9, [:loader]).next_task(:loader) is none
}

test "a flight that leaves early has no delay" {
  turn = at_minute(30, Equipment.all)
  expect turn.departed_at == some(11) and turn.delay() == 0
}

test "an aircraft that's being worked on can't be postponed" {
  expect at_minute(3, []).postponed(5).arrives_at == 2
}

test "a delay is the minutes from when the flight was due out until it left" {
  turn = at_minute(30, Equipment.all)
  delays =
    [9, 10, 11, 12].map(due_out => Turn { ..turn, flight: Flight { ..flight, due_out } }.delay())
  expect delays == [2, 1, 0, 0]
  expect at_minute(30, []).delay() == 0
}
