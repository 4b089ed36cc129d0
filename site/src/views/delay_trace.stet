// One flight's turnaround as a chart, beside the waits that its delay is made of.
import icons { Icon }
import ../bars
import ../console
import ../explain
import ../rules/activity { Cause }
import ../rules/shift { retry_minute }
import ../rules/trace { Link, Trace }
import ../rules/vehicle { Stand }
import ../session
import ../words
import ./chart { Chart, Key }

pub view DelayTrace(stand: Stand) {
  live flight = console.ramp.turn(stand).flight
  live found = trace.trace(console.timeline, stand)
  live departure = console.outcome.turn(stand).departed_at else @flight.due_out
  live has_left = console.ramp.turn(stand).departed_at is not none

  <div class="trace">
    <div>
      <h3>
        "{@flight.code} to {@flight.destination} "
        <span>
          if @has_left { "left at" } else { "should leave at" }
          " {console.time(@departure)}"
        </span>
      </h3>
      <Chart
        label="The tasks of {@flight.code} over time"
        rows={bars.flight_rows(console.timeline, stand, @found)}
        from={@flight.due_in}
        to={max(@departure, @flight.due_out) + 1}
        due={@flight.due_out}
      />
      <Key
        meanings={[
          (:work, "Critical work"),
          (:side_work, "Other work"),
          (:covered, "Wait that uses spare time"),
          (:costly, "Wait that delays"),
        ]}
      />
    </div>
    <Account found={@found} has_left={@has_left}/>
  </div>
}

view Account(found: Trace, has_left: Bool) {
  <div class="account">
    <ul class="waits" aria-label="Waits" tabindex="-1">
      for link in found.links {
        if link.cause is some(cause) { <Wait link={link} cause={cause}/> }
      }
      if found.too_tight > 0 {
        <li>
          <div>
            <b>"Timetable too tight"</b><small>"The work alone takes longer than it allows"</small>
          </div>
          <Cost minutes={found.too_tight}/>
        </li>
      }
      if found.delay == 0 and found.links.all(link => link.cause is none) {
        <li class="muted">"No wait holds up this departure."</li>
      }
    </ul>
    <p class="total">
      if has_left { "Delay" } else { "Expected delay" }
      <Cost minutes={found.delay}/>
    </p>
  </div>
}

view Wait(link: Link, cause: Cause) {
  live covered = link.length() - link.cost

  <li>
    <div>
      <b>{explain.reason(cause, console.timeline[link.from..link.to])}</b>
      <small>
        "{console.time(link.from)} · {link.task.label} "
        {words.wait(link.length(), console.ramp.now - link.from)}
        if @covered > 0 { ", {@covered} of it spare" }
      </small>
    </div>
    if link.from < console.ramp.now and cause is not (:late_arrival | :late_cleaners) {
      <RetryButton minute={retry_minute(link.from)}/>
    }
    <Cost minutes={link.cost}/>
  </li>
}

view RetryButton(minute: Int) {
  live label = "Try again from {console.time(minute)}"

  <button
    class="ghost icon small"
    aria-label={@label}
    data-tip={@label}
    on.click={session.rewind(minute)}
  >
    <Icon name={icons.rotate_ccw}/>
  </button>
}

view Cost(minutes: Int) {
  <span class="cost figure" class.tone-late={minutes > 0}>"{minutes} min"</span>
}
