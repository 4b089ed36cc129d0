// What's heard on the radio. It's read from the changes between one minute and the next, so it's
// still right after the shift has been wound back.
import ./rules/ramp { Ramp }
import ./rules/shift { Shift, handover_minute }
import ./rules/turn { Turn }
import ./rules/vehicle { Unit, stands }
import ./words

pub data Item { at: Int, text: Text, is_trouble: Bool = false }

// The newest comes first.
pub fn so_far(shift: Shift) -> List<Item> {
  minutes = [Shift(shift.scenario).ramp] + shift.past + [shift.ramp]
  var items = List<Item>()
  for at in 1..minutes.size { items.append(between(minutes[at - 1], minutes[at])) }
  items.reversed()
}

pub fn between(before: Ramp, after: Ramp) -> List<Item> {
  flights = stands.filter_map(stand => of_flight(before.turn(stand), after.turn(stand), after.now))
  var items = flights + Unit.all.filter_map(unit => of_vehicle(before, after, unit))
  if before.now < handover_minute <= after.now and not before.after_minute().is_over() {
    text = "Time's up. The relief finishes the shift."
    items.push(Item { at: handover_minute, text, is_trouble: true })
  }

  items
}

fn of_flight(before: Turn, after: Turn, at: Int) -> Item? {
  code = after.flight.code
  if after.arrives_at != before.arrives_at {
    text = "{code} will arrive {after.arrives_at - after.flight.due_in} min late."
    return Item { at, text, is_trouble: true }
  }

  if after.arrives_at == at { return Item { at, text: "{code} has arrived." } }
  if after.departed_at != at { return none }
  Item { at, text: "{code} left {words.lateness(after.delay()).lower_ascii()}." }
}

fn of_vehicle(before: Ramp, after: Ramp, unit: Unit) -> Item? {
  (was, duty, at) = (before.vehicle(unit).duty, after.vehicle(unit).duty, after.now)
  if duty == was { return none }
  if duty is :broken(until) {
    return Item { at, text: "{unit.label} is broken for {until - at} min.", is_trouble: true }
  }

  if was is :broken(_) { Item { at, text: "{unit.label} is repaired." } } else { none }
}
