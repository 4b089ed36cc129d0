// The moves that the console recommends and the redirect that it suggests, to accept or put off.
import icons { Icon }
import ../classes
import ../clock
import ../console
import ../rules/advice { Move }
import ../rules/coming { ready_in }
import ../session
import ../words
import ./suggested { SuggestedRedirect }

pub view Recommendations() {
  <section
    class="desk panel"
    class.asking={clock.is_asking and clock.is_playing}
    aria-label="Recommendations"
    tabindex="-1"
  >
    <header>
      <h2>"Recommended moves"</h2>
      if session.is_under_way {
        <p>"Ready tasks come first, then those coming up, each by least spare time."</p>
      } else {
        <p>
          "Get six aircraft away with as little delay as you can. Send these vehicles, and press Play."
        </p>
      }
    </header>
    if console.recommendations.is_empty() and console.suggestion is none {
      <NoAdvice/>
    } else {
      <Advice/>
    }
    <label class="automatic">
      <input
        type="checkbox"
        role="switch"
        checked={clock.is_automatic}
        on.change={clock.set_automatic(checked)}
      />
      "Send without asking"
    </label>
  </section>
}

view Advice() {
  live has_moves = not console.recommendations.is_empty()

  if @has_moves {
    <ul class="moves">
      for move in console.recommendations { <Recommendation move={move}/> }
    </ul>
  }
  if console.suggestion is some(suggestion) { <SuggestedRedirect suggestion={suggestion}/> }
  <div class="answers">
    if @has_moves {
      <button class="primary" on.click={clock.send_all()}>"Send all"</button>
    }
    <button disabled={not clock.is_asking} on.click={clock.put_off_advice()}>"Not now"</button>
  </div>
}

view Recommendation(move: Move) {
  live turn = console.ramp.turn(move.job.stand)
  live code = @turn.flight.code
  live spare = move.job.spare(console.ramp)
  live drive = console.ramp.vehicle(move.unit).drive_time(move.job.stand)

  <li class="kind-{move.unit.equipment.name}">
    <span class="unit-tag">{move.unit.tag}</span>
    <div>
      <b>"{move.job.task.label} {@code}"</b>
      <small>
        <span class="tone-{classes.spare_tone(@spare)}">"{words.signed(@spare)} spare"</span>
        " · {words.drive(@drive)}"
        if move.stage == :coming_up {
          " · ready in {ready_in(@turn, console.ramp.now, move.job.task)} min"
        }
      </small>
    </div>
    <button
      class="small"
      aria-label="Send {move.unit.label} to {@code}"
      on.click={console.give(:send(move.unit, move.job.stand))}
    >
      "Send"
    </button>
  </li>
}

view NoAdvice() {
  <div class="quiet">
    <Icon name={icons.radio_tower}/>
    <p>"There's nothing to do right now."</p>
    <p>
      if clock.is_playing { "Pick" } else { "Press Play, or pick" }
      " a vehicle to redirect it or send it ahead."
    </p>
  </div>
}
