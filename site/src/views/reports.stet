// The panel under the cards, which has three ways to look at the shift.
import widgets/tabs
import ../bars
import ../console
import ../tracing { Report }
import ./chart { Chart, Key }
import ./delay_trace { DelayTrace }
import ./departures { Departures }

pub view Reports() {
  <section class="reports panel" id="reports">
    <tabs.Tabs
      id="report"
      aria-label="Reports"
      items={Report.all}
      selected={tracing.report}
      on.select={tracing.show(value)}
    >
      view label(report) { {report.label} }
    </tabs.Tabs>
    <tabs.Panel id="report">
      match tracing.report {
        :trace => <DelayTrace stand={tracing.stand}/>
        :vehicles => <VehiclePlan/>
        :departures => <Departures/>
      }
    </tabs.Panel>
  </section>
}

view VehiclePlan() {
  <Chart
    label="Each vehicle's work over time"
    rows={bars.vehicle_rows(console.timeline)}
    from={0}
    to={console.outcome.now}
  />
  <Key
    meanings={[
      (:work, "Working"), (:side_work, "Driving"), (:side_wait, "Standing by"), (:costly, "Broken"),
    ]}
  />
}
