// The course that a shift has to take, given its scenario and its orders. Only claims use this, so
// it's plain and slow. To a proof, an optional result is none if a number overflows on the way.
import ./advice { follow }
import ./ramp { Ramp }
import ./scenario { Scenario, Surprise }
import ./shift { Command, Order, fault_minutes, handover_minute, next_minute }

// The ramp during this minute: after its surprises, and then its orders or the relief's moves.
pub spec fn ramp_at(scenario: Scenario, orders: [Order], minute: Int) -> Ramp? {
  start = if minute <= 0 {
    first_ramp(scenario)
  } else {
    a_minute_after(try ramp_at(scenario, orders, minute - 1), scenario.surprises)
  }

  if minute < handover_minute {
    with_orders(try start, orders, minute)
  } else {
    with_advice(try start)
  }
}

// `start` after those of the orders that are for this minute, in the order that they were given.
pub spec fn with_orders(start: Ramp, orders: [Order], minute: Int) -> Ramp? {
  last = orders.last() else return start
  ramp = try with_orders(start, orders[..orders.size - 1], minute)
  if last.at == minute { with_order(ramp, last.command) } else { ramp }
}

// The ramp this many minutes into the forecast from `start`.
pub spec fn forecast_at(start: Ramp, minutes: Int) -> Ramp? {
  if minutes <= 0 { return with_advice(start) }
  with_advice(try a_calm_minute_after(try forecast_at(start, minutes - 1)))
}

// The five kinds of step. Each is the real code, whose own claims say what it does.
fn first_ramp(scenario: Scenario) -> Ramp? { Ramp(scenario.flights, scenario.parked) }

pub fn a_minute_after(ramp: Ramp, surprises: [Surprise]) -> Ramp? { next_minute(ramp, surprises) }

pub fn a_calm_minute_after(ramp: Ramp) -> Ramp? { ramp.after_minute() }

pub fn with_order(before: Ramp, command: Command) -> Ramp? {
  if before.is_over() { return before }
  var ramp = before
  match command {
    :send(unit, stand) => ramp.send(unit, stand)
    :release(unit) => ramp.release(unit)
    :report_fault(unit) => ramp.break_down(unit, fault_minutes)
  }

  ramp
}

pub fn with_advice(before: Ramp) -> Ramp? {
  if before.is_over() { return before }
  var ramp = before
  follow(edit ramp)
  ramp
}

// Whether these minutes, and then `ramp`, are what comes of the scenario and the orders.
pub spec fn is_course_of(scenario: Scenario, orders: [Order], past: [Ramp], ramp: Ramp) -> Bool {
  is_past_of(scenario, orders, past) and ramp_at(scenario, orders, past.size) == some(ramp)
}

pub spec fn is_past_of(scenario: Scenario, orders: [Order], past: [Ramp]) -> Bool {
  every minute, ramp in past { ramp_at(scenario, orders, minute) == some(ramp) }
}

pub proof fn an_order_changes_nothing_earlier(
  scenario: Scenario,
  orders: [Order],
  order: Order,
  minute: Int,
) {
  require 0 <= minute < order.at
  claim ramp_at(scenario, orders + [order], minute) == ramp_at(scenario, orders, minute)

  if minute > 0 {
    an_order_changes_nothing_earlier(scenario, orders, order, minute - 1)
  }
}

pub proof fn other_minutes_orders_do_nothing(start: Ramp, orders: [Order], minute: Int) {
  require every order in orders { order.at != minute }
  claim with_orders(start, orders, minute) == some(start)

  if orders.size > 0 {
    other_minutes_orders_do_nothing(start, orders[..orders.size - 1], minute)
  }
}

pub proof fn the_relief_takes_no_orders(
  scenario: Scenario,
  a: [Order],
  b: [Order],
  from: Int,
  minute: Int,
) {
  require handover_minute - 1 <= from <= minute
  require ramp_at(scenario, a, from) == ramp_at(scenario, b, from)
  claim ramp_at(scenario, a, minute) == ramp_at(scenario, b, minute)

  if minute > from { the_relief_takes_no_orders(scenario, a, b, from, minute - 1) }
}

pub proof fn an_ended_shift_takes_no_orders(ramp: Ramp, orders: [Order], minute: Int) {
  require ramp.is_over()
  claim with_orders(ramp, orders, minute) == some(ramp)

  if orders.size > 0 {
    an_ended_shift_takes_no_orders(ramp, orders[..orders.size - 1], minute)
  }
}

pub proof fn later_orders_can_be_dropped(
  scenario: Scenario,
  orders: [Order],
  from: Int,
  minute: Int,
) {
  require 0 <= minute < from

  spec kept = orders.filter(order => order.at < from)
  claim ramp_at(scenario, kept, minute) == ramp_at(scenario, orders, minute)

  if minute > 0 {
    later_orders_can_be_dropped(scenario, orders, from, minute - 1)
  }

  prove every start: Ramp {
    with_orders(start, kept, minute) == with_orders(start, orders, minute)
  } by {
    later_orders_do_nothing_yet(start, orders, from, minute)
  }
}

proof fn later_orders_do_nothing_yet(start: Ramp, orders: [Order], from: Int, minute: Int) {
  require minute < from
  claim with_orders(start, orders.filter(order => order.at < from), minute)
    == with_orders(start, orders, minute)

  if orders.size > 0 {
    later_orders_do_nothing_yet(start, orders[..orders.size - 1], from, minute)
  }
}

pub proof fn forecasts_stay_together(a: Ramp, b: Ramp, minutes: Int) {
  require with_advice(a) == with_advice(b)
  claim forecast_at(a, minutes) == forecast_at(b, minutes)

  if minutes > 0 { forecasts_stay_together(a, b, minutes - 1) }
}
