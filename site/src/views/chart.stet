// Rows of bars along the shift's minutes. All that's right of the present is forecast.
import widgets/list_keys
import ../bars { Look, Row }
import ../console

// `due` is a minute to mark as the scheduled departure.
pub view Chart(label: Str, rows: [Row], from: Int, to: Int, due: Int? = none) {
  live tick_step = if to - from > 120 { 30 } else { 10 }
  live now = console.ramp.now

  // The bars are numbered through all the rows. Tab stops at one, and the arrows go to the others.
  var last_focused = 0
  live bar_count = rows.sum(row => row.bars.size)
  live tab_stop = min(@last_focused, @bar_count - 1)

  fn percent(minutes: Int) -> F64 { 100.0 * F64(minutes) / F64(to - from) }

  fn go_from(number: Size, event: KeyEvent) {
    if event.alt or event.ctrl or event.meta { return }
    move = list_keys.move_for(event.key, :row) else return
    next = list_keys.item_after(move, number, @bar_count, :stop, _ => true) else return
    event.prevent_default()
    Window.focus("bar-{next}")
  }

  <div class="chart" role="group" aria-label={label}>
    <div class="names">
      for row in rows { <span>{row.name}</span> }
    </div>
    <div class="plot">
      for minute in from..=to {
        if (console.shift.scenario.starts_at + minute) % @tick_step == 0 {
          <span class="tick" style.left="{percent(minute - from)}%">
            <span class="figure">{console.time(minute)}</span>
          </span>
        }
      }
      for row_at, row in rows {
        <div class="lane kind-{row.kind}" data-row={row.name}>
          for at, bar in row.bars {
            number = rows[..row_at].sum(above => above.bars.size) + at
            tip = "{console.time(bar.from)}–{console.time(bar.to)}: {bar.tip}"
            <span
              class="bar look-{bar.look.name}"
              id="bar-{number}"
              role="img"
              aria-label="{row.name}, {tip}"
              tabindex={if number == @tab_stop { 0 } else { -1 }}
              on.focus={@last_focused = number}
              on.keydown={go_from(number, event)}
              data-tip={tip}
              style.left="{percent(bar.from - from)}%"
              style.width="{percent(bar.to - bar.from)}%"
            >
              if not bar.label.is_empty() { <span class="bar-label">{bar.label}</span> }
            </span>
          }
        </div>
      }
      if @now < to and not console.ramp.is_over() {
        <span
          class="future"
          class.from-now={@now >= from}
          style.left="{percent(max(@now - from, 0))}%"
        ></span>
      }
      if due is some(minute) {
        <span class="due-line" style.left="{percent(minute - from)}%"><span>"due"</span></span>
      }
    </div>
  </div>
}

// Says what each look of bar means.
pub view Key(meanings: [(Look, Str)]) {
  <p class="key">
    for at, (look, meaning) in meanings key at {
      <span class="swatch kind-loader"><span class="bar look-{look.name}"></span>{meaning}</span>
    }
  </p>
}
