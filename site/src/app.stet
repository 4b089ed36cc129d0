// An airport ramp console, which shares a few vehicles among six aircraft.
import widgets/dialog
import widgets/tooltips
import ./clock
import ./console
import ./keys
import ./picking
import ./session
import ./views/apron { Apron }
import ./views/debrief { Debrief }
import ./views/destinations { Destinations }
import ./views/fleet { Fleet }
import ./views/flight_cards { FlightCards }
import ./views/help { Help }
import ./views/radio { Radio }
import ./views/recommendations { Recommendations }
import ./views/reports { Reports }
import ./views/shift_chooser { ShiftChooser }
import ./views/top_bar { TopBar }
import ./warnings { Warnings }

view Page() {
  <div class="console" style.--minute="{clock.speed.minute_ms}ms" on.keydown={keys.press(event)}>
    <TopBar/>
    <main>
      <Apron/>
      <aside aria-label="Dispatch">
        if console.ramp.is_over() {
          <Debrief/>
        } else if picking.picked is some(unit) {
          <Destinations unit={unit} key={unit}/>
        } else {
          <Recommendations/>
        }
        <Fleet/>
        <Radio/>
      </aside>
      <FlightCards/>
      <Reports/>
    </main>
    if session.open_dialog == :shifts { <ShiftChooser/> }
    if session.open_dialog == :help { <Help/> }
    <dialog.ConfirmDialog/>
    <Warnings/>
    <tooltips.Tooltips/>
  </div>
}
