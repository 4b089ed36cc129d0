// A shift that's being worked. It follows from its scenario and the coordinator's orders alone, so
// it can be saved as those, and wound back by replaying fewer of them.
import json { Json }
import ./advice
import ./forecast
import ./ramp { Ramp }
import ./scenario { Scenario }
import ./vehicle { Stand, Unit, stand_count }

// If aircraft are still waiting after three hours, the relief finishes the shift.
pub const handover_minute = 180
pub const fault_minutes = 10

pub type Command = send(unit: Unit, stand: Stand) | release(unit: Unit) | report_fault(unit: Unit)
pub Command is Json

pub data Order { at: Int, command: Command }
pub Order is Json

pub type Shift {
  pub readonly scenario: Scenario,
  pub readonly ramp: Ramp,
  // The ramp during each earlier minute, after that minute's orders.
  pub readonly past: List<Ramp> = [],
  pub readonly orders: List<Order> = [],
}

pub fn Shift.new(scenario: Scenario) -> Shift {
  Shift { scenario, ramp: Ramp(scenario.flights, scenario.parked) }
}

// An order that would change nothing isn't recorded, so that Undo always has something to undo.
pub fn Shift.give(edit self, command: Command) {
  if @ramp.is_over() { return }
  before = copy @ramp
  match command {
    :send(unit, stand) => @ramp.send(unit, stand)
    :release(unit) => @ramp.release(unit)
    :report_fault(unit) => @ramp.break_down(unit, fault_minutes)
  }

  if @ramp != before { @orders.push(Order { at: @ramp.now, command }) }
}

pub fn Shift.follow_advice(edit self) {
  for move in advice.recommend(@ramp) { @give(:send(move.unit, move.job.stand)) }
}

pub fn Shift.tick(edit self) {
  if @ramp.is_over() { return }
  @pass_minute()
  while @ramp.now >= handover_minute and not @ramp.is_over() {
    advice.follow(edit @ramp)
    @pass_minute()
  }
}

fn Shift.pass_minute(edit self) {
  @past.push(@ramp)
  @ramp = @ramp.after_minute()
  for surprise in @scenario.surprises {
    if surprise.at != @ramp.now { continue }
    match surprise.mishap {
      :late(stand, minutes) => @ramp.postpone(stand, minutes)
      :breakdown(unit, minutes) => @ramp.break_down(unit, minutes)
    }
  }
}

// The shift at `minute`, with each of these orders given at its own time.
pub fn replay(scenario: Scenario, orders: [Order], minute: Int) -> Shift {
  var shift = Shift(scenario)
  loop {
    for order in orders {
      if order.at == shift.ramp.now { shift.give(order.command) }
    }

    if shift.ramp.now >= minute or shift.ramp.is_over() { return shift }
    shift.tick()
  }
}

// The shift as it was when this minute began, before any of that minute's orders.
pub fn Shift.rewound_to(self, minute: Int) -> Shift {
  replay(@scenario, @orders.filter(order => order.at < minute), minute)
}

// The minute from which to try a wait again, which leaves time for the longest drive.
pub fn retry_minute(wait_began: Int) -> Int {
  (wait_began - (stand_count - 1)).clamp(0, handover_minute - 1)
}

// The shift as it was just before the last order.
pub fn Shift.undone(self) -> Shift {
  last = @orders.last() else return self
  replay(@scenario, @orders[..@orders.size - 1], last.at)
}

// The ramp at every minute of the shift: what has happened, and then the forecast.
pub fn Shift.timeline(self) -> List<Ramp> { @past + forecast.play_out(@ramp) }

// The whole shift as the console would work it alone, which is the result to beat.
pub fn on_autopilot(scenario: Scenario) -> Shift {
  var shift = Shift(scenario)
  while not shift.ramp.is_over() {
    shift.follow_advice()
    shift.tick()
  }

  shift
}
