// The shift that's on the console, and all that follows from it.
import ./rules/scenario { scenario }
import ./rules/shift { Shift }
import ./words

pub var shift = Shift(scenario(:morning))

pub live ramp = @shift.ramp
pub live timeline = @shift.timeline()

// The ramp as it's expected to be when the last aircraft has left.
pub live outcome = @timeline[@timeline.size - 1]

pub fn time(minute: Int) -> Text { words.time_of_day(@shift.scenario.starts_at, minute) }

pub fn tick() { @shift.tick() }
