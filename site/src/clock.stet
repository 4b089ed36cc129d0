// Runs the shift's clock, and makes it wait while the coordinator has something to see or decide.
//
// Play waits while a vehicle is picked, and while there's advice that has had no answer (is_held).
// +1 min doesn't, since pressing it is an answer to all that's on show. But neither goes on if its
// own sending brings a new suggestion, since nobody has seen that yet (go_on).
import ./console
import ./picking
import ./rules/advice { Job, Move }
import ./rules/vehicle { Unit }
import ./warnings

pub table Speed | label: Str | minute_ms: Int {
  slow          | "1×"       | 1500
  medium        | "3×"       | 500
  fast          | "10×"      | 150
}

pub var speed = Speed.slow
pub var is_playing = false

// Whether the console follows its own recommendations without asking.
pub var is_automatic = false

// A suggestion is the same one for as long as its vehicle and its task are, whatever it saves.
data SuggestionId { unit: Unit, to: Job }

live suggested =
  console.suggestion.map(it => SuggestionId { unit: it.redirect.unit, to: it.redirect.to })

// The advice that was answered with Not now.
var put_off_moves: List<Move> = []
var put_off_suggestion: SuggestionId? = none

// Only the coordinator can take a suggestion, so it needs an answer even if sending is automatic.
pub live is_asking = has_suggestion_other_than(@put_off_suggestion)
  or (not @is_automatic and console.recommendations.any(move => not @put_off_moves.has(move)))

live is_held = @is_asking or picking.picked is not none
pub live is_ticking = @is_playing and not @is_held and not console.ramp.is_over()

fn has_suggestion_other_than(known: SuggestionId?) -> Bool {
  @suggested is not none and @suggested != known
}

// Sends what's recommended, and returns whether that brought a new suggestion.
fn send_and_look() -> Bool {
  before = copy @suggested
  console.follow_advice()
  has_suggestion_other_than(before)
}

// Goes on a minute. It sends first, since an order or an undo may have left recommendations.
fn go_on() {
  if @is_automatic and send_and_look() { return }
  before = copy console.ramp
  console.tick()
  warnings.raise(before, console.ramp)
  send_if_automatic()
  forget_moves_that_have_gone()
}

fn send_if_automatic() {
  if @is_automatic { console.follow_advice() }
}

task run_clock {
  run while @is_ticking

  loop {
    await sleep(Duration.from_ms(@speed.minute_ms))
    go_on()
  }
}

pub fn step() {
  @is_playing = false
  picking.cancel()
  go_on()
}

// A picked vehicle's choices hide the suggestion, so it's put down if there's a new one to see.
pub fn send_all() {
  if send_and_look() { picking.cancel() }
}

pub fn put_off_advice() {
  @put_off_moves = console.recommendations
  @put_off_suggestion = @suggested
}

// Advice that has gone is forgotten, so that it's asked about if it comes back. A recommendation is
// only forgotten as a minute passes, so sending its vehicle and calling it off again brings no
// second question.
fn forget_moves_that_have_gone() {
  @put_off_moves = @put_off_moves.filter(move => console.recommendations.has(move))
}

// A suggestion is forgotten at once, since one that comes back is new even if an order took it
// away. Orders don't go through the clock, so this takes a task.
task forget_suggestion_that_has_gone {
  restart on @suggested

  if @suggested != @put_off_suggestion { @put_off_suggestion = none }
}

// Advice that was put off is asked about again after going back, or in another shift.
pub fn reset() {
  @is_playing = false
  @put_off_moves = []
  @put_off_suggestion = none
}

pub fn set_speed(chosen: Speed) { @speed = chosen }
pub fn pause() { @is_playing = false }
pub fn toggle() { @is_playing = not @is_playing }

pub fn set_automatic(is_on: Bool) {
  @is_automatic = is_on
  send_if_automatic()
}
