// Which flight's delay is being traced. Until one is chosen, it's the one that will be latest.
import ./console
import ./rules/vehicle { Stand, stands }

var chosen: Stand? = none

pub live stand: Stand = @chosen else worst()

fn worst() -> Stand {
  stands.min_by(it => -console.outcome.turn(it).delay()) else 0
}

pub fn choose(which: Stand) { @chosen = which }
