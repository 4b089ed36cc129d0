// Keeps the shift, and the best results, in the browser.
import json { Json }
import storage
import ./console
import ./rules/scenario { ScenarioId, scenario }
import ./rules/shift { Order, replay }

// Only the orders are saved. They're replayed through the rules, so no saved text can make a ramp
// that breaks one.
data Progress { id: ScenarioId = :morning, orders: List<Order> = [], minute: Int = 0 }
Progress is Json

data Best { id: ScenarioId, delay: Int }
Best is Json

live progress = storage.slot("ramp-progress", Progress {})
live bests = storage.slot("ramp-bests", List<Best>())

var is_restored = false

task restore {
  saved = @progress.value
  console.load(saved.id, replay(scenario(saved.id), saved.orders, saved.minute))
  @is_restored = true
}

task save {
  run while @is_restored
  restart on console.id, console.shift.orders, console.ramp.now

  @progress.set(Progress { id: console.id, orders: console.shift.orders, minute: console.ramp.now })
  if console.ramp.is_over() {
    record(Best { id: console.id, delay: console.ramp.total_delay() })
  }
}

fn record(result: Best) {
  @bests.change(all => {
    if all.any(best => best.id == result.id and best.delay <= result.delay) { return }
    all.retain(best => best.id != result.id)
    all.push(result)
  })
}

pub fn best_delay(id: ScenarioId) -> Int? { @bests.value.first_where(best => best.id == id)?.delay }
