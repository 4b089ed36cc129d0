// Going back in a shift. The clock stops, so that the coordinator can take in where things stand.
import widgets/dialog
import ./clock
import ./console
import ./picking
import ./rules/shift { Shift }

fn go_to(take next: Shift) {
  clock.stop()
  picking.cancel()
  console.load(next)
}

pub live can_undo = not console.shift.orders.is_empty()

pub fn undo() {
  if @can_undo { go_to(console.shift.undone()) }
}

pub action rewind(minute: Int) {
  skip if running

  clock.stop()
  is_sure = await dialog.confirm(
    "Go back to {console.time(minute)}?",
    detail: "Every move from then on is taken back. The same surprises will come again.",
    accept: "Go back",
  )

  if is_sure { go_to(console.shift.rewound_to(minute)) }
}
