// The redirect that the console suggests, with every flight whose estimate it would change.
import ../classes
import ../console
import ../rules/advice { Job }
import ../rules/suggestion { Suggestion }
import ../rules/vehicle { Stand }
import ../words

pub view SuggestedRedirect(suggestion: Suggestion) {
  live redirect = suggestion.redirect
  live unit = @redirect.unit

  <section class="suggestion kind-{@unit.equipment.name}" aria-label="Suggested redirect">
    <div class="heading">
      <span class="unit-tag">{@unit.tag}</span>
      <h3>"Suggestion " <span class="saving">{words.effect(-suggestion.saving)}</span></h3>
      <button
        class="small"
        aria-describedby="suggested-move"
        on.click={console.give(:send(@unit, @redirect.to.stand))}
      >
        "Redirect"
      </button>
    </div>
    <p id="suggested-move">
      "Move {@unit.label} from "
      <b>{named(@redirect.from)}</b>
      " to "
      <b>{named(@redirect.to)}</b> "."
    </p>
    <ul class="changes" aria-label="Estimates that would change">
      for change in suggestion.changes {
        <li>
          "{code_at(change.stand)} "
          <span class="tone-{classes.effect_tone(change.after - change.before)}">
            "{change.before} → {change.after} min late"
          </span>
        </li>
      }
    </ul>
  </section>
}

fn code_at(stand: Stand) -> Text { console.ramp.turn(stand).flight.code }
fn named(job: Job) -> Text { "{job.task.label.lower_ascii()} {code_at(job.stand)}" }
