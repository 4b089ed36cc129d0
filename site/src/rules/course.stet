// The course that a shift has to take, given its scenario and its orders. Only claims use this, so
// it's plain and slow. To a proof, an optional result is none if a number overflows on the way.
import ./advice { follow }
import ./ramp { Ramp }
import ./scenario { Scenario, Surprise }
import ./shift { Command, Order, fault_minutes, handover_minute, next_minute }

// The ramp during this minute: after its surprises, and then its orders or the relief's moves.
pub spec fn ramp_at(scenario: Scenario, orders: [Order], minute: Int) -> Ramp? {
  start = if minute <= 0 {
    first_ramp(scenario)
  } else {
    a_minute_after(try ramp_at(scenario, orders, minute - 1), scenario.surprises)
  }

  if minute < handover_minute {
    with_orders(try start, orders, minute)
  } else {
    with_relief(try start)
  }
}

pub spec fn with_orders(start: Ramp, orders: [Order], minute: Int) -> Ramp? {
  last = orders.last() else return start
  ramp = try with_orders(start, orders[..orders.size - 1], minute)
  if last.at == minute { with_order(ramp, last.command) } else { ramp }
}

pub fn first_ramp(scenario: Scenario) -> Ramp? { Ramp(scenario.flights, scenario.parked) }

pub fn a_minute_after(ramp: Ramp, surprises: [Surprise]) -> Ramp? { next_minute(ramp, surprises) }

pub fn with_order(before: Ramp, command: Command) -> Ramp? {
  if before.is_over() { return before }
  var ramp = before
  match command {
    :send(unit, stand) => ramp.send(unit, stand)
    :release(unit) => ramp.release(unit)
    :report_fault(unit) => ramp.break_down(unit, fault_minutes)
  }

  ramp
}

pub fn with_relief(before: Ramp) -> Ramp? {
  if before.is_over() { return before }
  var ramp = before
  follow(edit ramp)
  ramp
}

// Whether these minutes, and then `ramp`, are what comes of the scenario and the orders.
pub spec fn is_course_of(scenario: Scenario, orders: [Order], past: [Ramp], ramp: Ramp) -> Bool {
  is_past_of(scenario, orders, past) and ramp_at(scenario, orders, past.size) == some(ramp)
}

pub spec fn is_past_of(scenario: Scenario, orders: [Order], past: [Ramp]) -> Bool {
  every minute, ramp in past { ramp_at(scenario, orders, minute) == some(ramp) }
}

pub proof fn an_order_changes_nothing_earlier(
  scenario: Scenario,
  orders: [Order],
  order: Order,
  minute: Int,
) {
  require 0 <= minute < order.at
  claim ramp_at(scenario, orders + [order], minute) == ramp_at(scenario, orders, minute)

  if minute > 0 {
    an_order_changes_nothing_earlier(scenario, orders, order, minute - 1)
  }
}

pub proof fn other_minutes_orders_do_nothing(start: Ramp, orders: [Order], minute: Int) {
  require every order in orders { order.at != minute }
  claim with_orders(start, orders, minute) == some(start)

  if orders.size > 0 {
    other_minutes_orders_do_nothing(start, orders[..orders.size - 1], minute)
  }
}
