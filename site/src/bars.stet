// Turns a timeline into the bars of a chart.
import ./classes
import ./explain
import ./rules/activity { Activity, activity }
import ./rules/errand { Errand, errand }
import ./rules/ramp { Ramp }
import ./rules/tasks { Task }
import ./rules/trace { Link, Trace }
import ./rules/vehicle { Stand, Unit }
import ./words

pub type Look = work | side_work | side_wait | covered | costly

pub data Bar { key from: Int, to: Int, look: Look, tip: Text, label: Text = "" }
pub data Row { key name: Text, kind: Literal, bars: List<Bar> }

data Run<T> { value: T, from: Int, to: Int }

// Joins neighboring minutes that have the same value.
fn runs<T: Equal + Copy>(minutes: [T]) -> List<Run<T>> {
  var found = List<Run<T>>()
  for minute, value in minutes {
    if found.last() is some(last) and last.value == value {
      found[found.size - 1].to += 1
    } else {
      found.push(Run { value, from: minute, to: minute + 1 })
    }
  }

  found
}

// A row for each task of one flight. The chain that decides its departure stands out from the rest.
pub fn flight_rows(timeline: [Ramp], stand: Stand, trace: Trace) -> List<Row> {
  Task.all.map(task => {
    links = trace.links.filter(link => link.task == task)
    bars = if links.is_empty() {
      side_bars(timeline, stand, task)
    } else {
      links.flat_map(link => link_bars(timeline, link))
    }

    Row { name: task.label, kind: classes.kind(task.equipment), bars }
  })
}

// The end of a wait is the part that costs, since spare time is used up first.
fn link_bars(timeline: [Ramp], link: Link) -> List<Bar> {
  (from, to) = (link.from, link.to)
  cause =
    link.cause else return [Bar { from, to, look: :work, tip: work_tip(link.task, to - from) }]
  tip = wait_tip(explain.reason(cause, timeline[from..to]), to - from)
  covered = Bar { from, to: to - link.cost, look: :covered, tip }
  costly = Bar { from: to - link.cost, to, look: :costly, tip }
  [covered, costly].filter(bar => bar.from < bar.to)
}

fn side_bars(timeline: [Ramp], stand: Stand, task: Task) -> List<Bar> {
  due_in = timeline[0].turn(stand).flight.due_in
  runs(timeline.map(ramp => activity(ramp, stand, task))).filter_map(run => {
    (from, to) = (max(run.from, due_in), run.to)
    match run.value {
      :working => Bar { from, to, look: :side_work, tip: work_tip(task, to - from) }
      :waiting(cause) if from < to => {
        tip = wait_tip(explain.reason(cause, timeline[from..to]), to - from)
        Bar { from, to, look: :side_wait, tip }
      }
      else => none
    }
  })
}

fn work_tip(task: Task, minutes: Int) -> Text { "{task.label}, {minutes} min" }
fn wait_tip(reason: Str, minutes: Int) -> Text { "{reason}, {minutes} min" }

// A row for each vehicle, with the flights that it works on.
pub fn vehicle_rows(timeline: [Ramp]) -> List<Row> {
  // The last minute is the one after everything has ended.
  minutes = timeline[..timeline.size - 1]
  Unit.all.map(unit => {
    bars = runs(minutes.map(ramp => appearance(ramp, unit))).filter_map(run => {
      Appearance { look, tip, label } = try run.value
      Bar { from: run.from, to: run.to, look, tip, label }
    })

    Row { name: unit.label, kind: classes.kind(unit.equipment), bars }
  })
}

data Appearance { look: Look, tip: Text, label: Text = "" }

// How one of a vehicle's minutes is drawn. A free vehicle has no bar.
fn appearance(ramp: Ramp, unit: Unit) -> Appearance? {
  duty = ramp.vehicle(unit).duty
  if duty is :broken(_) { return Appearance { look: :costly, tip: "Broken down" } }
  :sent(stand) = duty else return none
  Errand { task, phase } = errand(ramp, unit, stand)
  code = ramp.turn(stand).flight.code
  match phase {
    :driving(_) => Appearance { look: :side_work, tip: "Driving to {code}" }
    :standing_by => Appearance { look: :side_wait, tip: "Standing by for {code}" }
    :working(_) => Appearance { look: :work, tip: "{task.label} {code}", label: code }
  }
}
