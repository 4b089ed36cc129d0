// How the console works, and its keys.
import icons { Icon }
import widgets/dialog
import widgets/shortcuts
import ../keys
import ../session

pub view Help() {
  <dialog.Dialog class="help" aria-label="How it works" on.close={session.close_dialog()}>
    <header>
      <h2>"How it works"</h2>
      <button class="ghost icon" aria-label="Close" on.click={session.close_dialog()}>
        <Icon name={icons.x}/>
      </button>
    </header>
    <div class="halves">
      <div>
        <h3>"The job"</h3>
        <p>
          "Turn six aircraft around with two belt loaders, two fuel trucks and two tugs. "
          "Loading follows unloading, the cleaners and the caterers take turns at one door, "
          "and the pushback comes last. Each stand is a minute's drive from the next."
        </p>
        <h3>"Spare time"</h3>
        <p>
          "The number beside a task is how many more minutes it can lose before its flight is late. "
          "It leaves out drives, repairs and waits for vehicles, which the estimate at the top of "
          "the card includes."
        </p>
        <h3>"The task that decides"</h3>
        <p>
          "The outlined task is the one that the flight's trace has on its chain right now, working "
          "or waiting, or the chain's first if the aircraft isn't due yet. A task with more spare "
          "time than another can decide, when it or the work that follows it has longer to wait for "
          "a vehicle."
        </p>
        <h3>"Sending ahead"</h3>
        <p>
          "Ready tasks get their vehicles first. Any that are left over are recommended to the tasks "
          "that are known to be ready within 5 minutes. A vehicle that's sent ahead keeps that job, "
          "whatever happens to the flight."
        </p>
        <h3>"Suggestions"</h3>
        <p>
          "When no vehicle of a kind is free, the console suggests the redirect that saves most, if "
          "that's 3 minutes or more, and lists the estimates that it would change. Only you can take "
          "it, so the clock waits for Redirect or Not now, even with Send without asking on."
        </p>
        <h3>"Beating the console"</h3>
        <p>
          "The delay to beat comes of following every recommendation and taking no suggestion. "
          "You can also send any vehicle sooner, or redirect it. Pick it to see what each stand "
          "would save or cost. Neither of you knows what will break next."
        </p>
      </div>
      <div>
        <h3>"Tracing a delay"</h3>
        <p>
          "Choose a flight to see the chain of work and waits that leads to its departure. "
          "The first waits use up its spare time, and the rest add up to its delay."
        </p>
        <h3>"Reasons for a delay"</h3>
        <p>
          "Under Departures, the Reasons column names the two costliest kinds of cause in each "
          "flight's trace, with their minutes. Any further minutes follow as “other”. Until a "
          "flight has left, they're the reasons for its estimate."
        </p>
        <h3>"Keys"</h3>
        <shortcuts.Sheet commands={keys.commands}/>
        <p class="muted">"In a chart, ← and → go from bar to bar."</p>
      </div>
    </div>
  </dialog.Dialog>
}
