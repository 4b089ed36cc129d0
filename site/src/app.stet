// An airport ramp console, which shares a few vehicles among six aircraft.
import ./clock
import ./views/apron { Apron }
import ./views/flight_cards { FlightCards }
import ./views/recommendations { Recommendations }
import ./views/top_bar { TopBar }

view Page() {
  <div class="console" style.--minute="{clock.speed.minute_ms}ms">
    <TopBar/>
    <main>
      <Apron/>
      <aside aria-label="Dispatch"><Recommendations/></aside>
      <FlightCards/>
    </main>
  </div>
}
