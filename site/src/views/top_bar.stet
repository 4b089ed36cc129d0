// The bar along the top, with the clock and its controls.
import icons { Icon }
import ../clock { Speed }
import ../console
import ../session

pub view TopBar() {
  <header>
    <div class="title">
      <img src="/icon.svg" alt="" width="32" height="32"/>
      <h1>"Ramp Dispatch"</h1>
      <button class="shift-name" aria-label="Change shift" on.click={session.open(:shifts)}>
        {console.shift.scenario.title}
        <Icon name={icons.chevron_down}/>
      </button>
      <button
        class="ghost icon"
        aria-label="How it works"
        data-tip="How it works"
        on.click={session.open(:help)}
      >
        <Icon name={icons.circle_question_mark}/>
      </button>
    </div>
    <Score/>
    <ClockControls/>
  </header>
}

view Score() {
  <dl class="score">
    <div
      tabindex="0"
      data-tip="All six flights' delay, if you follow the recommendations from now on and nothing else goes wrong"
    >
      <dt>
        if console.ramp.is_over() { "Total delay" } else { "Expected delay" }
      </dt>
      <dd class="figure">"{console.outcome.total_delay()} min"</dd>
    </div>
    <div
      tabindex="0"
      data-tip="The delay when the console works this shift alone, surprises and all"
    >
      <dt>"To beat"</dt>
      <dd class="figure">"{console.delay_to_beat} min"</dd>
    </div>
  </dl>
}

view ClockControls() {
  live is_over = console.ramp.is_over()

  <div class="controls">
    <p role="status" class="state" class.held={clock.is_playing and not clock.is_ticking}>
      {state()}
    </p>
    <p class="clock figure" class.ticking={clock.is_ticking} role="timer">
      {console.time(console.ramp.now)}
    </p>
    <button class="play" disabled={@is_over} on.click={clock.toggle()}>
      if clock.is_playing and not @is_over {
        <Icon name={icons.pause}/>
        "Pause"
      } else {
        <Icon name={icons.play}/>
        "Play"
      }
    </button>
    <button disabled={@is_over} on.click={clock.step()}>"+1 min"</button>
    <div class="segmented" role="group" aria-label="Speed">
      for speed in Speed.all {
        <button aria-pressed={speed == clock.speed} on.click={clock.set_speed(speed)}>
          {speed.label}
        </button>
      }
    </div>
    <button
      class="icon"
      aria-label="Undo"
      data-tip="Take back the last move, and go back to its minute"
      disabled={not session.can_undo}
      on.click={session.undo()}
    >
      <Icon name={icons.undo_2}/>
    </button>
  </div>
}

fn state() -> Str {
  if console.ramp.is_over() { return "Shift over" }
  if clock.is_ticking { "Running" } else if clock.is_playing { "Waiting for you" } else { "Paused" }
}
