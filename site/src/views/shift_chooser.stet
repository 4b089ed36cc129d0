// The dialog in which to choose a shift.
import icons { Icon }
import widgets/dialog
import ../console
import ../rules/scenario { ScenarioId, ShiftNumber, scenario }
import ../rules/shift { on_autopilot }
import ../saving
import ../session

const named: List<ScenarioId> = [:morning, :midday, :evening]

pub view ShiftChooser() {
  <dialog.Dialog aria-label="Choose a shift" on.close={session.close_dialog()}>
    <header>
      <h2>"Choose a shift"</h2>
      <button class="ghost icon" aria-label="Close" on.click={session.close_dialog()}>
        <Icon name={icons.x}/>
      </button>
    </header>
    if session.is_under_way {
      <p class="alert warning">"This gives up the shift that you're on."</p>
    }
    <div class="shifts">
      for id in named key id { <NamedShift id={id}/> }
    </div>
    <NumberedShift/>
  </dialog.Dialog>
}

view NamedShift(id: ScenarioId) {
  live plan = scenario(id)

  <button class="plain shift" aria-label="Start {@plan.title}" on.click={session.start(id)}>
    <b>{@plan.title}</b>
    <span class="to-beat">
      "{on_autopilot(@plan).ramp.total_delay()} min to beat"
      if saving.best_delay(id) is some(best) { " · your best {best}" }
    </span>
    <small>{@plan.summary}</small>
  </button>
}

view NumberedShift() {
  var number: ShiftNumber? = if console.id is :numbered(current) {
    current
  } else {
    1 + Random.below(9999)
  }

  <form on.submit={if @number is some(chosen) { session.start(:numbered(chosen)) }}>
    <label>"Or any shift from 1 to 9999" <input inputmode="numeric" value={edit @number}/></label>
    <button type="button" on.click={@number = 1 + Random.below(9999)}>
      <Icon name={icons.dices}/>
      "Random"
    </button>
    <button class="primary" disabled={@number is none}>"Start"</button>
  </form>
  <p class="hint">"A number always gives the same shift, so you can challenge a friend to it."</p>
}
