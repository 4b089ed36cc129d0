// A card for each flight, under its stand, with every task's spare time.
import icons { Icon }
import ../classes
import ../console
import ../rules/activity { activity }
import ../rules/spare { spare }
import ../rules/tasks { Task }
import ../rules/vehicle { Stand, stands }
import ../tracing
import ../words

pub view FlightCards() {
  <section class="cards" aria-label="Flights">
    for stand in stands { <FlightCard stand={stand}/> }
  </section>
}

view FlightCard(stand: Stand) {
  live turn = console.ramp.turn(stand)
  live delay = console.outcome.turn(stand).delay()
  live has_left = @turn.departed_at is not none

  <article
    class="flight panel"
    class.gone={@has_left}
    class.traced={tracing.stand == stand}
    id="flight-{stand + 1}"
  >
    <header>
      <div>
        <h2>
          <button
            class="plain"
            aria-label="Trace {@turn.flight.code}"
            aria-pressed={tracing.stand == stand}
            on.click={show_trace(stand)}
          >
            {@turn.flight.code}
          </button>
        </h2>
        <span class="destination">{@turn.flight.destination}</span>
      </div>
      <div>
        <span class="due figure">{console.time(@turn.flight.due_out)}</span>
        <span class="outlook" class.tone-good={@delay == 0} class.tone-late={@delay > 0}>
          {if @has_left { words.lateness(@delay) } else { words.outlook(@delay) }}
        </span>
      </div>
    </header>
    <p class="captions">
      <span>
        if @has_left { "Left stand {stand + 1}" } else { "Stand {stand + 1}" }
      </span>
      if not @has_left { <span>"Spare"</span> }
    </p>
    <ul>
      for task in Task.all {
        <TaskRow stand={stand} task={task} is_deciding={console.deciding[stand] == task}/>
      }
    </ul>
  </article>
}

fn show_trace(stand: Stand) {
  tracing.choose(stand)
  Window.scroll_into_view("reports")
}

view TaskRow(stand: Stand, task: Task, is_deciding: Bool) {
  live ramp = console.ramp
  live turn = @ramp.turn(stand)
  live is_unserved =
    activity(@ramp, stand, task) is :waiting(:all_busy(_) | :breakdown(_) | :not_sent(_))

  <li
    class="kind-{classes.kind(task.equipment)}"
    class.deciding={is_deciding}
    class.done={@turn.is_done(task)}
    class.unserved={@is_unserved}
    style.--progress="{100 * @turn.minutes_worked(task) / @turn.length(task)}%"
  >
    <span class="name">
      <b>{task.label}</b>
      if is_deciding { <mark>"decides"</mark> }
    </span>
    <span class="doing">
      {words.status(@ramp, stand, task, console.shift.scenario.starts_at)}
      if @turn.is_done(task) { " at {console.time(finish_minute(stand, task))}" }
    </span>
    if @turn.is_done(task) {
      <span class="spare"><Icon name={icons.check}/></span>
    } else {
      minutes = spare(@turn, @ramp.now, task)
      <span class="spare figure tone-{classes.spare_tone(minutes)}">{words.signed(minutes)}</span>
    }
  </li>
}

fn finish_minute(stand: Stand, task: Task) -> Int {
  console.timeline.partition_point(ramp => not ramp.turn(stand).is_done(task))
}
