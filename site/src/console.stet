// The shift that's on the console, and all that follows from it.
import ./rules/advice
import ./rules/scenario { ScenarioId, scenario }
import ./rules/shift { Command, Shift, on_autopilot }
import ./rules/suggestion { suggest }
import ./rules/trace
import ./rules/vehicle { stands }
import ./words

pub var id = ScenarioId.morning
pub var shift = Shift(scenario(:morning))

pub live ramp = @shift.ramp
pub live recommendations = advice.recommend(@ramp)
pub live suggestion = suggest(@ramp)
pub live timeline = @shift.timeline()

// The ramp as it's expected to be when the last aircraft has left.
pub live outcome = @timeline[@timeline.size - 1]

// For each stand, the task that decides its departure, until the flight has left.
pub live deciding = stands.map(stand => trace.deciding_task(@timeline, stand, @ramp.now))

// The delay that comes of following every recommendation, surprises and all.
pub live delay_to_beat = on_autopilot(scenario(@id)).ramp.total_delay()

pub fn time(minute: Int) -> Text { words.time_of_day(@shift.scenario.starts_at, minute) }

pub fn tick() { @shift.tick() }
pub fn give(command: Command) { @shift.give(command) }
pub fn follow_advice() { @shift.follow_advice() }

pub fn load(which: ScenarioId, take next: Shift) {
  @id = which
  @shift = next
}
