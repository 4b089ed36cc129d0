// A shift that's being worked. It follows from its scenario and the coordinator's orders alone, so
// it can be saved as those, and wound back by replaying fewer of them.
import json { Json }
import ./advice { Move, were_made }
import ./course { a_minute_after, is_course_of, is_past_of, ramp_at, with_order, with_orders }
import ./forecast
import ./history { is_history, is_minute_with, leads_up_to }
import ./ramp { Ramp, was_broken, was_released, was_sent }
import ./scenario { Scenario, Surprise }
import ./turn { Turn }
import ./vehicle { Stand, Unit, stand_count }

// If aircraft are still waiting after three hours, the relief finishes the shift.
pub const handover_minute = 180
pub const fault_minutes = 10

pub type Command = send(unit: Unit, stand: Stand) | release(unit: Unit) | report_fault(unit: Unit)
pub Command is Json

pub data Order { at: Int, command: Command }
pub Order is Json

pub type Shift {
  pub readonly scenario: Scenario,
  pub readonly ramp: Ramp,
  // The ramp during each earlier minute, after that minute's orders.
  pub readonly past: List<Ramp> = [],
  pub readonly orders: List<Order> = [],
}
  // It began as its scenario says, and has gone on from there a minute at a time.
  claim is_start_of(@scenario, @past.first() else @ramp)
  claim leads_up_to(@past, @ramp)
  claim @ramp.now == @past.size and every minute, earlier in @past { earlier.now == minute }
  // The clock stops when the last aircraft leaves, and the relief never hands a shift back.
  claim every earlier in @past { not earlier.is_over() }
  claim @ramp.now < handover_minute or @ramp.is_over()
  // Every minute of it follows from its scenario and the orders that it has recorded.
  claim is_course_of(@scenario, @orders, @past, @ramp)
  claim every order in @orders { 0 <= order.at <= @ramp.now and order.at < handover_minute }

spec fn is_start_of(scenario: Scenario, ramp: Ramp) -> Bool {
  (every stand: Stand { ramp.turn(stand) == Turn(scenario.flights[stand]) })
    and every unit: Unit { ramp.vehicle(unit).place == scenario.parked[Int(unit)] }
}

pub fn Shift.new(scenario: Scenario) -> Shift {
  claim result.scenario == scenario and result.past.is_empty() and result.orders.is_empty()
  claim result.ramp == Ramp(scenario.flights, scenario.parked)

  Shift { scenario, ramp: Ramp(scenario.flights, scenario.parked) }
}

spec fn was_obeyed(before: Ramp, after: Ramp, command: Command) -> Bool {
  match command {
    :send(unit, stand) => was_sent(before, after, unit, stand)
    :release(unit) => was_released(before, after, unit)
    :report_fault(unit) => was_broken(before, after, unit, fault_minutes)
  }
}

// An order that would change nothing isn't recorded, so that Undo always has something to undo.
pub fn Shift.give(edit self, command: Command) {
  claim @scenario == old @scenario and @past == old @past
  claim if (old @ramp).is_over() {
    @ramp == old @ramp
  } else {
    was_obeyed(old @ramp, @ramp, command)
  }

  claim @orders
    == if @ramp == old @ramp {
      old @orders
    } else {
      old @orders + [Order { at: @ramp.now, command }]
    }

  claim with_order(old @ramp, command) == some(@ramp)

  if @ramp.is_over() { return }

  // Recording the order leaves the course of the earlier minutes as it was.
  prove every minute in 0..@ramp.now {
    ramp_at(@scenario, @orders + [Order { at: @ramp.now, command }], minute)
      == ramp_at(@scenario, @orders, minute)
  } by {
    course.an_order_changes_nothing_earlier(
      @scenario,
      @orders,
      Order { at: @ramp.now, command },
      minute,
    )
  }

  before = copy @ramp
  match command {
    :send(unit, stand) => @ramp.send(unit, stand)
    :release(unit) => @ramp.release(unit)
    :report_fault(unit) => @ramp.break_down(unit, fault_minutes)
  }

  if @ramp != before { @orders.push(Order { at: @ramp.now, command }) }
}

spec fn orders_for(moves: [Move], at: Int) -> [Order] {
  moves.map(move => Order { at, command: :send(move.unit, move.job.stand) })
}

pub fn Shift.follow_advice(edit self) {
  spec recommended = advice.recommend(old @ramp)
  claim @scenario == old @scenario and @past == old @past
  claim were_made(old @ramp, @ramp, recommended)
  claim @orders == old @orders + orders_for(recommended, @ramp.now)

  // It leaves nothing to recommend, and changes no estimate.
  claim advice.recommend(@ramp).is_empty()
  claim forecast.play_out(@ramp) == forecast.play_out(old @ramp)

  moves = advice.recommend(@ramp)
  for at, move in moves {
    invariant @scenario == old @scenario and @past == old @past
    invariant were_made(old @ramp, @ramp, moves[..at])
    invariant @orders == old @orders + orders_for(moves[..at], @ramp.now)

    // Each vehicle is still free when its turn comes, so its order changes something and is kept.
    prove @ramp.vehicle(move.unit).duty == :free and @ramp.can_send(move.unit, move.job.stand)
    prove not @ramp.is_over()
    @give(:send(move.unit, move.job.stand))
  }

  proof advice.following_leaves_nothing_to_recommend(old @ramp, @ramp)
  proof forecast.following_changes_no_forecast(old @ramp, @ramp)
}

// A minute passes. If that brings the handover, the relief works all of the rest.
pub fn Shift.tick(edit self) {
  claim @scenario == old @scenario and @orders == old @orders
  claim if (old @ramp).is_over() {
    self == old self
  } else if (old @ramp).now + 1 < handover_minute {
    @past == old @past + [old @ramp] and is_minute_with(@scenario.surprises, old @ramp, @ramp)
  } else {
    @past.starts_with(old @past + [old @ramp]) and @ramp.is_over()
  }

  claim if not (old @ramp).is_over() and (old @ramp).now + 1 < handover_minute {
    a_minute_after(old @ramp, @scenario.surprises) == some(@ramp)
  }

  if @ramp.is_over() { return }
  loop {
    invariant self == old self
      or (@past.starts_with(old @past + [old @ramp]) and (old @ramp).now + 1 >= handover_minute)

    next = next_minute(@ramp, @scenario.surprises)
    proof history.a_minute_adds_to_the_past(@past, @ramp, next)
    @past.push(@ramp)
    @ramp = next
    proof course.other_minutes_orders_do_nothing(@ramp, @orders, @ramp.now)
    if @ramp.now < handover_minute or @ramp.is_over() { return }
    advice.follow(edit @ramp)
  }
}

pub fn next_minute(before: Ramp, surprises: [Surprise]) -> Ramp {
  claim is_minute_with(surprises, before, result)

  var ramp = before.after_minute()
  for at, surprise in surprises {
    invariant is_minute_with(surprises[..at], before, ramp)

    if surprise.at != ramp.now { continue }
    match surprise.mishap {
      :late(stand, minutes) => ramp.postpone(stand, minutes)
      :breakdown(unit, minutes) => ramp.break_down(unit, minutes)
    }
  }

  ramp
}

// Whether the shift has been worked by these orders up to `minute`, or to its end if that comes
// first or the relief has taken over.
spec fn is_replay_of(shift: Shift, scenario: Scenario, orders: [Order], minute: Int) -> Bool {
  shift.scenario == scenario
    and is_course_of(scenario, orders, shift.past, shift.ramp)
    and (every order in shift.orders { orders.has(order) })
    and (shift.ramp.now >= minute or shift.ramp.is_over())
    and (shift.ramp.now <= max(minute, 0) or minute >= handover_minute)
}

// The shift at `minute`, with each of these orders given at its own time.
pub fn replay(scenario: Scenario, orders: [Order], minute: Int) -> Shift {
  claim is_replay_of(result, scenario, orders, minute)

  var shift = Shift(scenario)
  loop {
    invariant shift.scenario == scenario and is_past_of(scenario, orders, shift.past)
    invariant every order in shift.orders { orders.has(order) }
    invariant shift.ramp.now <= max(minute, 0) or minute >= handover_minute
    invariant ramp_at(scenario, orders, shift.ramp.now)
      == with_orders(shift.ramp, orders, shift.ramp.now)

    spec begun = shift
    for at, order in orders {
      invariant with_orders(begun.ramp, orders[..at], begun.ramp.now) == some(shift.ramp)

      if order.at == shift.ramp.now { shift.give(order.command) }
    }

    if shift.ramp.now >= minute or shift.ramp.is_over() { return shift }
    spec before = shift
    prove is_course_of(scenario, orders, before.past, before.ramp)
    shift.tick()

    // If the relief has finished the shift, it did so whatever orders were left.
    prove every later in before.ramp.now..=shift.ramp.now {
      if before.ramp.now + 1 >= handover_minute {
        ramp_at(scenario, orders, later) == ramp_at(scenario, shift.orders, later)
      }
    } by {
      course.the_relief_takes_no_orders(scenario, orders, shift.orders, before.ramp.now, later)
    }

    prove if shift.ramp.is_over() {
      with_orders(shift.ramp, orders, shift.ramp.now) == some(shift.ramp)
    } by {
      course.an_ended_shift_takes_no_orders(shift.ramp, orders, shift.ramp.now)
    }
  }
}

// Saving a shift as its orders and its minute loses none of what has happened.
pub proof fn replaying_gives_the_same_shift(shift: Shift) {
  spec again = replay(shift.scenario, shift.orders, shift.ramp.now)
  claim again.ramp == shift.ramp and again.past == shift.past
}

// The shift as it was when this minute began, before any of that minute's orders.
pub fn Shift.rewound_to(self, minute: Int) -> Shift {
  claim is_replay_of(result, @scenario, @orders.filter(order => order.at < minute), minute)

  // Going back changes nothing that came before.
  claim if 0 <= minute <= @ramp.now and minute < handover_minute { result.past == @past[..minute] }

  kept = @orders.filter(order => order.at < minute)
  prove every earlier in 0..minute {
    ramp_at(@scenario, kept, earlier) == ramp_at(@scenario, @orders, earlier)
  } by {
    course.later_orders_can_be_dropped(@scenario, @orders, minute, earlier)
  }

  replay(@scenario, kept, minute)
}

// The minute from which to try a wait again, which leaves time for the longest drive.
pub fn retry_minute(wait_began: Int) -> Int {
  (wait_began - (stand_count - 1)).clamp(0, handover_minute - 1)
}

// The shift as it was just before the last order.
pub fn Shift.undone(self) -> Shift {
  // It takes back that one order, and changes nothing that came before it.
  claim match @orders.last() {
    some(order) => is_replay_of(result, @scenario, @orders[..@orders.size - 1], order.at)
      and result.past == @past[..order.at]
    none => result == self
  }

  last = @orders.last() else return self
  spec kept = @orders[..@orders.size - 1]

  // Until the last order was given, the shift took the same course without it.
  prove every earlier in 0..last.at {
    ramp_at(@scenario, kept, earlier) == ramp_at(@scenario, @orders, earlier)
  } by {
    course.an_order_changes_nothing_earlier(@scenario, kept, last, earlier)
  }

  replay(@scenario, @orders[..@orders.size - 1], last.at)
}

// The ramp at every minute of the shift: what has happened, and then the forecast.
pub fn Shift.timeline(self) -> List<Ramp> {
  claim is_history(result) and every minute, ramp in result { ramp.now == minute }
  claim result.size > @past.size and result[..@past.size] == @past
  claim result[result.size - 1].is_over()
  claim result[@past.size..] == forecast.play_out(@ramp)

  ahead = forecast.play_out(@ramp)
  proof history.orders_leave_the_past_alone(@past, @ramp, ahead[0])
  @past + ahead
}

// The whole shift as the console would work it alone, which is the result to beat.
pub fn on_autopilot(scenario: Scenario) -> Shift {
  var shift = Shift(scenario)
  while not shift.ramp.is_over() {
    shift.follow_advice()
    shift.tick()
  }

  shift
}
