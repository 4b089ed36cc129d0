// Which report is showing, and which flight's delay is being traced.
import ./console
import ./rules/vehicle { Stand, stands }

pub table Report | label: Str {
  trace          | "Delay trace"
  vehicles       | "Vehicle plan"
  departures     | "Departures"
}

pub var report = Report.trace
var chosen: Stand? = none

// Until a flight is chosen, it's the one that will be latest.
pub live stand: Stand = @chosen else worst()

fn worst() -> Stand {
  stands.min_by(it => -console.outcome.turn(it).delay()) else 0
}

pub fn forget_choice() { @chosen = none }
pub fn show(next: Report) { @report = next }

pub fn choose(which: Stand) {
  @chosen = which
  @report = :trace
}
