// The warnings that pop up when a minute brings trouble. The radio keeps them after they've gone.
import widgets/toasts
import ./news
import ./rules/ramp { Ramp }

// Warns of any trouble between these two minutes, in place of the earlier warnings.
pub fn raise(before: Ramp, after: Ramp) {
  trouble = news.between(before, after).filter(item => item.is_trouble)
  if not trouble.is_empty() { take_down() }
  for item in trouble { warn(item.text) }
}

pub fn take_down() { warn.stop() }

// Only a toast that has a button can be taken down early, by stopping its caller. So a warning has
// a blank one, which warnings.css hides.
action warn(text: Text) {
  overlap if running

  _ = await toasts.show_with_button(text, "", kind: :warning, duration: 4s)
}

pub view Warnings() {
  <toasts.ToastList class="warnings"/>
}
