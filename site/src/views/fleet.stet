// The six vehicles and what each is doing. Pressing one picks it.
import ../console
import ../picking
import ../rules/vehicle { Unit }
import ../words

pub view Fleet() {
  <section class="fleet panel" aria-label="Equipment">
    <h2>"Equipment"</h2>
    for unit in Unit.all {
      duty = console.ramp.vehicle(unit).duty
      <button
        class="plain kind-{unit.equipment.name}"
        class.free={duty == :free}
        class.broken={duty is :broken(_)}
        id="pick-{unit.name}"
        aria-label={unit.label}
        aria-describedby="duty-{unit.name}"
        aria-pressed={picking.picked == unit}
        disabled={console.ramp.is_over()}
        on.click={picking.toggle(unit)}
      >
        <span class="unit-tag">{unit.tag}</span>
        <b>{unit.label}</b>
        <span class="duty" id="duty-{unit.name}">{words.duty(console.ramp, unit)}</span>
      </button>
    }
  </section>
}
