// An airport ramp console, which shares a few vehicles among six aircraft.
import ./clock
import ./views/apron { Apron }
import ./views/top_bar { TopBar }

view Page() {
  <div class="console dark" style.--minute="{clock.speed.minute_ms}ms">
    <TopBar/>
    <main>
      <Apron/>
    </main>
  </div>
}
