// How the shift went, once the last aircraft has left.
import ../console
import ../rules/blame
import ../rules/vehicle { stands }
import ../saving
import ../session

pub view Debrief() {
  live delay = console.ramp.total_delay()
  live on_time = stands.count(stand => console.ramp.turn(stand).delay() == 0)
  live shares = blame.shares(console.timeline)
  live is_win = @delay < console.delay_to_beat or @delay == 0

  <section class="desk debrief panel" class.win={@is_win} aria-label="Debrief">
    <div role="status">
      <h2>{verdict(@delay, console.delay_to_beat)}</h2>
      <p class="result"><b class="figure">{@delay}</b>" min of delay"</p>
      <p class="muted">
        "{@on_time} of 6 flights left on time."
        if saving.best_delay(console.id) is some(best) and best < @delay {
          " Your best is {best} min."
        }
      </p>
    </div>
    <ul class="shares" aria-label="Delay by cause">
      for share in @shares {
        <li>
          <span>{share.blame.label}</span>
          <span class="share" style.width="{100 * share.minutes / @shares[0].minutes}%"></span>
          <b class="figure">{share.minutes}</b>
        </li>
      }
    </ul>
    if @delay > 0 {
      <p class="muted">"Choose a flight to see the waits behind its delay."</p>
    }
    <div class="next">
      <button class="primary" on.click={session.start(console.id)}>"Work it again"</button>
      <button on.click={session.open(:shifts)}>"Another shift"</button>
    </div>
  </section>
}

fn verdict(delay: Int, to_beat: Int) -> Text {
  if delay == 0 { return "A perfect shift" }
  if delay == to_beat { return "You matched the console" }
  if delay < to_beat { return "You beat the console by {to_beat - delay} min" }
  "The console does {delay - to_beat} min better"
}

expect verdict(0, 0) == "A perfect shift"
expect verdict(25, 22) == "The console does 3 min better"
