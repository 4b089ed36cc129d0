import ./forecast { play_out }
import ./helpers { Step, flight, ramp_with, without_sending_ahead, worked, worked_from }
import ./scenario { Scenario, ScenarioId, Surprise }
import ./turn { Flight }
import ./vehicle { Unit, stands }

fn work(task: Task, from: Int, to: Int) -> Link { Link { task, cause: none, from, to } }

fn wait(task: Task, cause: Cause, from: Int, to: Int, cost: Int) -> Link {
  Link { task, cause, from, to, cost }
}

test "the first waits use up the spare time, and the rest are the delay" {
  var ramp = ramp_with([flight(100, 200), flight(100, 200), flight(1, 14)])
  ramp.postpone(2, 3)
  found = trace(without_sending_ahead(ramp), 2)
  expect found.delay == 3
  expect found.links == [
    wait(:unload, :late_arrival, 1, 4, 0),
    wait(:unload, :driving(:loader_1), 4, 6, 1),
    work(:unload, 6, 9),
    work(:load, 9, 13),
    wait(:push, :driving(:tug_1), 13, 15, 2),
    work(:push, 15, 17),
  ]
}

test "a wait that didn't decide the departure isn't blamed" {
  var ramp = ramp_with([flight(0, 9)])
  ramp.break_down(:loader_1, 2)
  ramp.break_down(:loader_2, 50)
  ramp.break_down(:fueler_1, 6)
  ramp.break_down(:fueler_2, 50)
  expect trace(play_out(ramp), 0).links
    == [wait(:fuel, :breakdown(:fueler_1), 0, 6, 4), work(:fuel, 6, 11), work(:push, 11, 13)]
}

test "a wait for the door is traced to the crew that had it" {
  slow_cabin = Flight { ..flight(1, 18), work: [3, 4, 9, 8, 5, 2] }
  expect trace(play_out(ramp_with([slow_cabin])), 0).links
    == [work(:clean, 1, 10), work(:cater, 10, 18), work(:push, 18, 20)]
}

test "late cleaners are blamed, and not an arrival that was less late" {
  var ramp = ramp_with([Flight { ..flight(1, 12), cleaners_at: 10 }])
  ramp.postpone(0, 1)
  expect trace(play_out(ramp), 0).links
    == [wait(:clean, :late_cleaners, 1, 10, 3), work(:clean, 10, 13), work(:push, 13, 15)]
}

test "the third of three aircraft waits for the loaders" {
  found = trace(play_out(ramp_with([flight(0, 9), flight(0, 12), flight(0, 15)])), 2)
  expect found.links[0].cause == some(:all_busy(:loader))
}

test "a timetable that's shorter than the work is blamed for the difference" {
  found = trace(play_out(ramp_with([flight(0, 6)])), 0)
  expect (found.delay, found.too_tight) == (3, 3)
}

test "a chain covers the whole turnaround, and has all the work of each task on it" (
  id: ScenarioId,
  steps: List<Step>,
) {
  expect_whole_chains(worked(id, steps).timeline())
}

type Early = Int where 0 <= it <= 6
type Brief = Int where 1 <= it <= 3
data Plan { due_in: Early, due_out: Early, cleaners_at: Early, work: [Brief; 6] }
data Trouble { at: Early, stand: Stand, unit: Unit, minutes: Brief }

// With such small numbers, tasks often end together and flights are due out before they're due in.
test "so does a chain on a crowded and impossible timetable" (
  plans: [Plan; 6],
  troubles: List<Trouble>,
  steps: List<Step>,
) {
  flights = plans.map(plan => {
    [a, b, c, d, e, f] = plan.work
    Flight {
      ..flight(plan.due_in, plan.due_out),
      cleaners_at: plan.cleaners_at,
      work: [a, b, c, d, e, f],
    }
  })

  var surprises = List<Surprise>()
  for Trouble { at, stand, unit, minutes } in troubles {
    surprises.push(Surprise { at, mishap: :late(stand, minutes) })
    surprises.push(Surprise { at: at * 3, mishap: :breakdown(unit, minutes) })
  }

  crowded = Scenario { title: "Crowded", summary: "", starts_at: 0, flights, surprises }
  expect_whole_chains(worked_from(crowded, steps).timeline())
}

fn expect_whole_chains(timeline: [Ramp]) {
  for stand in stands {
    turn = timeline[timeline.size - 1].turn(stand)
    found = trace(timeline, stand)
    var minute = turn.flight.due_in, task = found.links[0].task
    for link in found.links {
      expect link.from == minute and (link.task == task or turn.waits_for(link.task, task))
      (minute, task) = (link.to, link.task)
      own_work = found.links.filter(other => other.task == link.task and other.cause is none)
      expect own_work.sum(other => other.length()) == turn.length(link.task)
    }

    expect some(minute) == turn.departed_at and task == :push
    all_work = found.links.filter(link => link.cause is none).sum(link => link.length())
    expect found.too_tight == max(all_work - (turn.flight.due_out - turn.flight.due_in), 0)
  }
}

test "a flight that leaves on time still has its chain, and nothing is blamed" {
  var ramp = ramp_with([flight(1, 12)])
  ramp.postpone(0, 2)
  found = trace(play_out(ramp), 0)
  expect (found.delay, found.too_tight) == (0, 0)
  expect found.links == [
    wait(:unload, :late_arrival, 1, 3, 0),
    work(:unload, 3, 6),
    work(:load, 6, 10),
    work(:push, 10, 12),
  ]
}

// What decides the flight at stand 0 in each of its first minutes.
fn deciding(ramp: Ramp, minutes: Int) -> List<Task?> {
  timeline = play_out(ramp)
  List.filled_by(minutes, now => deciding_task(timeline, 0, now))
}

fn during(minutes: Int, task: Task?) -> List<Task?> { List.filled(minutes, task) }

test "each task of the chain decides in turn, from before the arrival until the flight has left" {
  expect deciding(ramp_with([flight(2, 14)]), 13)
    == during(5, :unload) + during(4, :load) + during(2, :push) + during(2, none)
}

test "a task decides while it waits, for its crew or for a repair" {
  late_cleaners = ramp_with([Flight { ..flight(0, 12), cleaners_at: 6 }])
  expect deciding(late_cleaners, 10) == during(9, :clean) + during(1, :push)

  var no_fuel = ramp_with([flight(0, 12)])
  no_fuel.break_down(:fueler_1, 6)
  no_fuel.break_down(:fueler_2, 50)
  expect deciding(no_fuel, 12) == during(11, :fuel) + during(1, :push)
}
