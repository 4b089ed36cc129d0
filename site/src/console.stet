// The shift that's on the console, and all that follows from it.
import widgets/toasts
import ./news
import ./rules/advice
import ./rules/scenario { ScenarioId, scenario }
import ./rules/shift { Command, Shift, on_autopilot }
import ./rules/suggestion { suggest }
import ./rules/trace
import ./rules/vehicle { stands }
import ./words

pub var id = ScenarioId.morning
pub var shift = Shift(scenario(:morning))

pub live ramp = @shift.ramp
pub live recommendations = advice.recommend(@ramp)
pub live suggestion = suggest(@ramp)
pub live timeline = @shift.timeline()

// The ramp as it's expected to be when the last aircraft has left.
pub live outcome = @timeline[@timeline.size - 1]

// For each stand, the task that decides its departure, until the flight has left.
pub live deciding = stands.map(stand => trace.deciding_task(@timeline, stand, @ramp.now))

// The delay that comes of following every recommendation, surprises and all.
pub live delay_to_beat = on_autopilot(scenario(@id)).ramp.total_delay()

pub fn time(minute: Int) -> Text { words.time_of_day(@shift.scenario.starts_at, minute) }

pub fn tick() {
  before = copy @shift.ramp
  @shift.tick()
  warnings = news.between(before, @shift.ramp).filter(item => item.is_trouble)

  // A minute's warnings replace the earlier ones, which the radio keeps.
  if not warnings.is_empty() { warn.stop() }
  for item in warnings { warn(item.text) }
}

// Only a toast that has a button can be taken down early, by stopping its caller. So a warning has
// a blank one, which style.css hides.
action warn(text: Text) {
  overlap if running

  _ = await toasts.show_with_button(text, "", kind: :warning, duration: 4s)
}

pub fn give(command: Command) { @shift.give(command) }
pub fn follow_advice() { @shift.follow_advice() }

pub fn load(which: ScenarioId, take next: Shift) {
  // Any warnings are about the shift that this replaces.
  warn.stop()
  @id = which
  @shift = next
}
