// Small ramps for the rules' tests, whose answers can be worked out by hand.
import ./advice { recommend }
import ./ramp { Ramp }
import ./scenario { Scenario, ScenarioId, scenario }
import ./shift { Command, Shift }
import ./turn { Flight }

// With every vehicle on hand, it's ready to push back after 7 minutes, and gone after 9.
pub fn flight(due_in: Int, due_out: Int) -> Flight {
  Flight { code: "TS {due_in}", destination: "Oslo", due_in, due_out, work: [3, 4, 3, 2, 5, 2] }
}

// These flights are at the first stands, and the others come much later. The first vehicle of each
// kind is parked at stand 0, and the second at stand 5.
pub fn ramp_with(first: [Flight]) -> Ramp {
  flights = List.filled_by(6, stand => first.get(stand) else flight(100 + 10 * stand, 200))
  Ramp(flights, [0, 5, 0, 5, 0, 5])
}

pub fn pass(edit ramp: Ramp, minutes: Int) {
  for _ in 0..minutes { ramp = ramp.after_minute() }
}

// The ramp at each minute to the end, for a coordinator who sends no vehicle ahead.
pub fn without_sending_ahead(take start: Ramp) -> List<Ramp> {
  var ramp = start, minutes = List<Ramp>()
  while not ramp.is_over() {
    for move in recommend(ramp).filter(it => it.stage == :ready) {
      ramp.send(move.unit, move.job.stand)
    }

    minutes.push(ramp)
    ramp = ramp.after_minute()
  }

  minutes + [ramp]
}

// What a coordinator might do next, wisely or not.
pub type Step = give(Command) | follow_advice | pass(Pause)
pub type Pause = Int where 1 <= it <= 15

pub fn worked(id: ScenarioId, steps: [Step]) -> Shift { worked_from(scenario(id), steps) }

pub fn worked_from(start: Scenario, steps: [Step]) -> Shift {
  var shift = Shift(start)
  for step in steps {
    match step {
      :give(command) => shift.give(command)
      :follow_advice => shift.follow_advice()
      :pass(minutes) => for _ in 0..minutes { shift.tick() }
    }
  }

  shift
}

// The shift as this minute begins, when every earlier recommendation has been followed.
pub fn followed_to(id: ScenarioId, minute: Int) -> Shift {
  var shift = Shift(scenario(id))
  for _ in 0..minute {
    shift.follow_advice()
    shift.tick()
  }

  shift
}
