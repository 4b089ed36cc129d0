// Where the picked vehicle can be sent, and what each choice would do to the shift's delay.
import icons { Icon }
import ../classes
import ../console
import ../picking { Option }
import ../rules/shift { fault_minutes }
import ../rules/vehicle { Unit }
import ../words

pub view Destinations(unit: Unit) {
  live duty = console.ramp.vehicle(unit).duty

  <section
    class="desk panel kind-{unit.equipment.name}"
    aria-label="Redirect {unit.label}"
    tabindex="-1"
    autofocus
  >
    <header>
      <h2>"Redirect {unit.label}"</h2>
      <button class="ghost icon small" aria-label="Cancel" on.click={picking.cancel()}>
        <Icon name={icons.x}/>
      </button>
      <p>"{words.duty(console.ramp, unit)}."</p>
    </header>
    if picking.options.is_empty() {
      <p class="nowhere">
        if @duty is :broken(_) {
          "It can't go anywhere until it's repaired."
        } else {
          "No other aircraft needs a {unit.equipment.label}."
        }
      </p>
    } else {
      <ul class="options">
        for option in picking.options { <Destination unit={unit} option={option}/> }
      </ul>
    }
    <div class="others">
      <button
        class="small"
        disabled={@duty is not :sent(_)}
        on.click={picking.finish_with(:release(unit))}
      >
        "Call it off"
      </button>
      <button
        class="small"
        disabled={@duty is :broken(_)}
        on.click={picking.finish_with(:report_fault(unit))}
      >
        "Break it for {fault_minutes} min"
      </button>
    </div>
  </section>
}

view Destination(unit: Unit, option: Option) {
  live job = option.job
  live code = console.ramp.turn(@job.stand).flight.code
  live spare = @job.spare(console.ramp)

  <li>
    <button
      class="plain"
      aria-label="Send {unit.label} to {@code}"
      aria-describedby="effect-{@job.stand}"
      on.click={picking.send_to(@job.stand)}
    >
      <b>"{@job.task.label} {@code}"</b>
      <span class="effect tone-{classes.effect_tone(option.effect)}" id="effect-{@job.stand}">
        {words.effect(option.effect)}
      </span>
      <small>
        "{words.signed(@spare)} spare · {words.drive(console.ramp.vehicle(unit).drive_time(@job.stand))}"
        if console.ramp.unit_on(@job.stand, @job.task) is some(other) {
          " · replaces {other.tag}"
        } else if not console.ramp.turn(@job.stand).is_ready(@job.task, console.ramp.now) {
          " · not ready yet"
        }
        if console.recommendations.any(move => move.unit == unit and move.job == @job) {
          " · recommended"
        }
      </small>
    </button>
  </li>
}
