// Starting a shift, and going back in one. The clock stops, so that the coordinator can take in
// where things stand.
import widgets/dialog
import ./clock
import ./console
import ./picking
import ./rules/scenario { ScenarioId, scenario }
import ./rules/shift { Shift }
import ./tracing
import ./warnings

pub type Dialog = shifts | help

pub var open_dialog: Dialog? = none

pub live can_undo = not console.shift.orders.is_empty()
pub live is_under_way = (@can_undo or console.ramp.now > 0) and not console.ramp.is_over()

fn go_to(id: ScenarioId, take next: Shift) {
  clock.reset()
  picking.cancel()
  warnings.take_down()
  console.load(id, next)
}

pub fn open(which: Dialog) {
  clock.pause()
  @open_dialog = which
}

pub fn close_dialog() { @open_dialog = none }

pub fn start(id: ScenarioId) {
  go_to(id, Shift(scenario(id)))
  tracing.forget_choice()
  close_dialog()
}

pub fn undo() {
  if @can_undo { go_to(console.id, console.shift.undone()) }
}

pub action rewind(minute: Int) {
  skip if running

  clock.pause()
  is_sure = await dialog.confirm(
    "Go back to {console.time(minute)}?",
    detail: "Every move from then on is taken back. The same surprises will come again.",
    accept: "Go back",
  )

  if is_sure { go_to(console.id, console.shift.rewound_to(minute)) }
}
