// The keyboard shortcuts.
import widgets/shortcuts { Command }
import ./clock
import ./console
import ./picking
import ./rules/vehicle { Unit }
import ./session

pub type Shortcut = play | step | send_all | undo | pick(Unit) | cancel | help

pub const commands: List<Command<Shortcut>> = [
  Command { id: :play, label: "Play or pause", keys: "p" },
  Command { id: :step, label: "Go on one minute", keys: "n" },
  Command { id: :send_all, label: "Send all that are recommended", keys: "a" },
  Command { id: :undo, label: "Undo", keys: "u" },
  Command { id: :cancel, label: "Put down the picked vehicle", keys: "escape" },
  Command { id: :help, label: "Show this help", keys: "?" },
] + Unit.all.map(unit => pick_command(unit))

fn pick_command(unit: Unit) -> Command<Shortcut> {
  Command { id: :pick(unit), label: "Pick {unit.label}", keys: "{Int(unit) + 1}" }
}

var listener = shortcuts.Listener()

pub fn press(event: KeyEvent) {
  shortcut = @listener.press(event, commands) else return

  // A held key would flip a toggle back and forth, or undo a whole shift, and there's no redo.
  if event.repeat and shortcut != :step { return }
  match shortcut {
    :play => clock.toggle()
    :step => clock.step()
    :send_all => clock.send_all()
    :undo => session.undo()
    :pick(unit) => picking.toggle(unit)
    :cancel => picking.cancel()
    :help => session.open(:help)
  }
}
