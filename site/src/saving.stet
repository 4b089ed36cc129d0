// Keeps the shift, and the best results, in the browser.
import json { Json }
import storage
import ./console
import ./rules/scenario { ScenarioId, scenario }
import ./rules/shift { Order, replay }

// Only the orders are saved. They're replayed through the rules, so no saved text can make a ramp
// that breaks one.
data Progress { id: ScenarioId = :morning, orders: List<Order> = [], minute: Int = 0 }
Progress is Json

data Best { id: ScenarioId, delay: Int }
Best is Json

// A tab that has been worked in comes back to its own shift, and any other opens the latest.
live own_shift = storage.slot("ramp-tab-progress", Progress {}, area: :session)
live latest_shift = storage.slot("ramp-progress", Progress {})
live bests = storage.slot("ramp-bests", List<Best>())

live progress = Progress { id: console.id, orders: console.shift.orders, minute: console.ramp.now }

// What this tab last restored or saved.
var kept: Progress? = none

task restore {
  saved = @own_shift.found else @latest_shift.value
  console.load(saved.id, replay(scenario(saved.id), saved.orders, saved.minute))
  @kept = @progress
}

task save {
  run while @kept is not none
  restart on @progress

  // Only a change is saved, so that a reload replaces neither another tab's later work nor a
  // result.
  if @kept == @progress { return }
  @kept = @progress
  @own_shift.set(@progress)
  @latest_shift.set(@progress)
  if console.ramp.is_over() {
    record(Best { id: console.id, delay: console.ramp.total_delay() })
  }
}

fn record(result: Best) {
  @bests.change(all => {
    if all.any(best => best.id == result.id and best.delay <= result.delay) { return }
    all.retain(best => best.id != result.id)
    all.push(result)
  })
}

pub fn best_delay(id: ScenarioId) -> Int? { @bests.value.first_where(best => best.id == id)?.delay }
