import ./helpers { flight }
import ./turn { Flight }

fn spares(turn: Turn, now: Int) -> List<Int> { Task.all.map(task => spare(turn, now, task)) }

fn worked(take start: Turn, minutes: Int, present: [Equipment]) -> Turn {
  var turn = start
  for now in 0..minutes { turn = turn.after_minute(now, present) }
  turn
}

// The bags take 7 minutes, the cabin 5 and the fuel 5, and then the pushback takes 2.
test "spare time allows for the work that has to follow" {
  expect spares(Turn(flight(0, 12)), 0) == [3, 3, 5, 5, 5, 3]
}

test "spare time counts from the arrival, and not from now" {
  expect spares(Turn(flight(10, 22)).postponed(4), 0) == [-1, -1, 1, 1, 1, -1]
}

test "late cleaners leave the caterers time to spare" {
  turn = Turn(Flight { ..flight(0, 12), cleaners_at: 6 })
  expect spares(turn, 0) == [3, 3, 1, 5, 5, 1]
}

test "a task that's kept waiting runs out of spare time" {
  expect spare(worked(Turn(flight(0, 12)), 6, [:loader]), 6, :fuel) == -1
}

test "the pushback's spare time is just how early the flight will leave" {
  turn = worked(Turn(flight(0, 12)), 8, Equipment.all)
  expect spare(turn, 8, :push) == 3 and turn.after_minute(8, [:tug]).departed_at == some(9)
}
