// Redirecting a vehicle by hand: the coordinator picks one, and then chooses what to do with it.
import ./console
import ./rules/advice { Job }
import ./rules/forecast
import ./rules/shift { Command }
import ./rules/vehicle { Stand, Unit, stands }

// A job that the picked vehicle could be sent to, and what that would add to the expected delay.
pub data Option { key job: Job, effect: Int }

pub var picked: Unit? = none

pub live options = if @picked is some(unit) { options_for(unit) } else { [] }

fn options_for(unit: Unit) -> List<Option> {
  ramp = console.ramp
  stands.filter_map(stand => {
    if not ramp.can_send(unit, stand) or ramp.is_sent(unit, stand) { return none }
    task = try ramp.turn(stand).next_task(unit.equipment)
    Option { job: Job { stand, task }, effect: forecast.effect_of(ramp, unit, stand) }
  })
}

pub fn toggle(unit: Unit) {
  @picked = if @picked == unit or console.ramp.is_over() { none } else { some(unit) }
}

pub fn cancel() { @picked = none }

pub fn send_to(stand: Stand) {
  if @picked is some(unit) { finish_with(:send(unit, stand)) }
}

pub fn finish_with(command: Command) {
  console.give(command)
  @picked = none
}
