// The departure board.
import fields
import extra/data_table
import ../console
import ../rules/blame
import ../rules/trace { trace }
import ../rules/vehicle { Stand, stands }
import ../words

data Departure {
  code: Text,
  destination: Text,
  stand: Int,
  arrival: Text,
  due: Text,
  departure: Text,
  delay: Int,
  status: Text,
  reasons: Text,
}

Departure is fields.Fields

pub view Departures() {
  live columns = [
    data_table.column("code", "Flight"),
    data_table.column("destination", "To"),
    data_table.column("stand", "Stand"),
    data_table.column("arrival", "Arrives"),
    data_table.column("due", "Due out"),
    data_table.column("departure", "Leaves"),
    data_table.column("status", "Decided by"),
    data_table.column("delay", "Delay, min", numeric: true),
    data_table.column("reasons", "Reasons"),
  ]
  live rows = stands.map(stand => departure(stand))
  live table = data_table.table(@rows, row => row.code, @columns, default_sort: "due")

  <data_table.Table table={@table} label="Departures" class="board"/>
}

fn departure(stand: Stand) -> Departure {
  turn = console.ramp.turn(stand)
  expected = console.outcome.turn(stand)
  Departure {
    code: turn.flight.code,
    destination: turn.flight.destination,
    stand: stand + 1,
    arrival: console.time(turn.arrives_at),
    due: console.time(turn.flight.due_out),
    departure: console.time(expected.departed_at else panic("every flight leaves in a forecast")),
    delay: expected.delay(),
    status: console.deciding[stand]?.label else "Has left",
    reasons: words.reasons(blame.reasons(trace(console.timeline, stand))),
  }
}
