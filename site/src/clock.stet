// Runs the shift's clock, and holds it while the coordinator has something to decide.
import ./console
import ./picking
import ./rules/advice { Move }

pub table Speed | label: Str | minute_ms: Int {
  slow          | "1×"       | 1500
  medium        | "3×"       | 500
  fast          | "10×"      | 150
}

pub var speed = Speed.slow
pub var is_playing = false

// Whether the console follows its own recommendations without asking.
pub var is_automatic = false

// The recommendations that the coordinator has seen and put off.
var put_off: List<Move> = []

// The suggestion's vehicle and task. It's the same suggestion for as long as these stay the same.
live suggested = console.suggestion.map(it => Move { unit: it.redirect.unit, job: it.redirect.to })
var put_off_suggestion: Move? = none

pub live is_asking = (@suggested is not none and @suggested != @put_off_suggestion)
  or (not @is_automatic and console.recommendations.any(move => not @put_off.has(move)))

pub live is_held = @is_asking or picking.picked is not none
pub live is_ticking = @is_playing and not @is_held and not console.ramp.is_over()

task run_clock {
  run while @is_ticking

  loop {
    await sleep(Duration.from_ms(@speed.minute_ms))

    // An order or an undo may have left recommendations since the last minute, and sending those
    // may bring a suggestion.
    send_if_automatic()
    if not @is_asking { pass_minute() }
  }
}

// A suggestion that comes back is a new one, whether a minute or an order took it away.
task forget_suggestion {
  restart on @suggested

  if @suggested != @put_off_suggestion { @put_off_suggestion = none }
}

fn send_if_automatic() {
  if @is_automatic { console.follow_advice() }
}

fn pass_minute() {
  console.tick()
  send_if_automatic()
  @put_off = @put_off.filter(move => console.recommendations.has(move))
}

pub fn set_speed(chosen: Speed) { @speed = chosen }
pub fn pause() { @is_playing = false }
pub fn toggle() { @is_playing = not @is_playing }

pub fn put_off_advice() {
  @put_off = console.recommendations
  @put_off_suggestion = @suggested
}

// Advice that was put off is asked about again after going back, or in another shift.
pub fn reset() {
  @is_playing = false
  @put_off = []
  @put_off_suggestion = none
}

fn has_new_suggestion(before: Move?) -> Bool { @suggested is not none and @suggested != before }

// A picked vehicle's choices hide the suggestion, so it's put down if there's a new one to see.
pub fn send_all() {
  before = copy @suggested
  console.follow_advice()
  if has_new_suggestion(before) { picking.cancel() }
}

// If sending brings a new suggestion, the minute waits for the next press, so that it's seen.
pub fn step() {
  @is_playing = false
  picking.cancel()
  before = copy @suggested
  send_if_automatic()
  if not has_new_suggestion(before) { pass_minute() }
}

pub fn set_automatic(is_on: Bool) {
  @is_automatic = is_on
  send_if_automatic()
}
