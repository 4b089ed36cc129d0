// Puts the reason for a wait into words.
import ./rules/activity { Cause }
import ./rules/ramp { Ramp }
import ./rules/tasks { Equipment }
import ./rules/vehicle { Unit }

// `minutes` has the ramp at each minute of the wait.
pub fn reason(cause: Cause, minutes: [Ramp]) -> Text {
  match cause {
    :late_arrival => "Late arrival"
    :late_cleaners => "Late cleaners"
    :driving(unit) => "{unit.label} driving over"
    :breakdown(unit) => "{unit.label} broken down"
    :not_sent(unit) => "{unit.label} free, but not sent"
    :all_busy(equipment) =>
      "Both {equipment.label}s busy with {listed(holders(equipment, minutes))}"
  }
}

// The flights that had vehicles of this kind at any of these minutes.
fn holders(equipment: Equipment, minutes: [Ramp]) -> List<Text> {
  var codes = List<Text>()
  for ramp in minutes {
    for unit in Unit.all.filter(unit => unit.equipment == equipment) {
      :sent(stand) = ramp.vehicle(unit).duty else continue
      code = ramp.turn(stand).flight.code
      if not codes.has(code) { codes.push(code) }
    }
  }

  codes
}

fn listed(names: [Text]) -> Text {
  if names.size < 2 { return names.join("") }
  "{names[..names.size - 1].join(", ")} and {names[names.size - 1]}"
}

expect listed(["A", "B", "C"]) == "A, B and C"
