import ./forecast { play_out }
import ./helpers { Step, flight, ramp_with, without_sending_ahead, worked }
import ./scenario { ScenarioId }
import ./turn { Flight }
import ./vehicle { stands }

// Stand 0 has 8 minutes for 9 of work, and its aircraft is 4 late. Stand 5 has cleaners who are 7
// minutes too late, and a tug that's broken for 2 more.
test "each minute goes to its own kind of cause" {
  far_off = flight(100, 200)
  unclean = Flight { ..flight(0, 10), cleaners_at: 12 }
  var ramp = ramp_with([flight(41, 49), far_off, far_off, far_off, flight(150, 300), unclean])
  ramp.postpone(0, 4)
  ramp.break_down(:tug_1, 30)
  ramp.break_down(:tug_2, 17)
  expect shares(play_out(ramp)).map(share => (share.blame, share.minutes))
    == [(:late_cleaners, 7), (:late_arrival, 4), (:breakdown, 2), (:timetable, 1)]
}

// The flight at stand 1 needs 9 minutes and has 9. Nothing is sent for 3, and then its loader and
// its tug each take a minute to come.
test "idle vehicles and drives are told apart, and no delay has no causes" {
  var ramp = ramp_with([flight(100, 200), flight(0, 9)]), past = List<Ramp>()
  for _ in 0..3 {
    past.push(ramp)
    ramp = ramp.after_minute()
  }

  expect shares(past + without_sending_ahead(ramp)).map(share => (share.blame, share.minutes))
    == [(:not_sent, 3), (:driving, 2)]
  expect shares(play_out(ramp_with([]))) == []
}

fn named(given: Reasons) -> List<(Blame, Int)> {
  given.named.map(share => (share.blame, share.minutes))
}

// The flight has 8 minutes for 9 of work, and is ready to push back 7 minutes after it arrives.
fn reasons_with(late_by: Int, waits_for_tug: Int) -> Reasons {
  var ramp = ramp_with([flight(1, 9)])
  ramp.postpone(0, late_by)
  ramp.break_down(:tug_1, 1 + late_by + 7 + waits_for_tug)
  ramp.break_down(:tug_2, 60)
  reasons(trace(play_out(ramp), 0))
}

test "only the two costliest kinds are named, and the rest is kept as other" {
  given = reasons_with(4, 2)
  expect named(given) == [(:late_arrival, 4), (:breakdown, 2)] and given.other == 1
}

test "a tie decides which kind comes first, and which one isn't named" {
  given = reasons_with(1, 1)
  expect named(given) == [(:breakdown, 1), (:late_arrival, 1)] and given.other == 1
}

test "a wait that cost nothing is no reason" {
  var ramp = ramp_with([flight(1, 12)])
  ramp.postpone(0, 2)
  expect reasons(trace(play_out(ramp), 0)) == Reasons { named: [], other: 0 }
}

const order_of_ties: List<Text> = [
  "Equipment busy", "Driving over", "Left idle", "Breakdowns", "Late arrivals", "Late cleaners",
  "Tight timetable",
]

expect Blame.all.map(blame => Text(blame.label)) == order_of_ties

// The kind's name for each minute of the delay.
fn blamed_minutes(found: Trace) -> List<Text> {
  var names = List.filled(found.too_tight, Text("Tight timetable"))
  for link in found.links {
    name: Text = match link.cause else continue {
      :all_busy(_) => "Equipment busy"
      :driving(_) => "Driving over"
      :not_sent(_) => "Left idle"
      :breakdown(_) => "Breakdowns"
      :late_arrival => "Late arrivals"
      :late_cleaners => "Late cleaners"
    }

    names += List.filled(link.cost, name)
  }

  names
}

test "at any point in any shift, the reasons match a plain count of the trace's minutes" (
  id: ScenarioId,
  steps: List<Step>,
) {
  timeline = worked(id, steps).timeline()
  for stand in stands {
    found = trace(timeline, stand)
    var left = blamed_minutes(found), expected = List<(Text, Int)>()
    for minutes in reverse 1..=found.delay {
      for name in order_of_ties {
        if expected.size < 2 and left.count(it => it == name) == minutes {
          expected.push((name, minutes))
          left.retain(it => it != name)
        }
      }
    }

    given = reasons(found)
    expect given.named.map(share => (Text(share.blame.label), share.minutes)) == expected
    expect given.other == left.size
  }
}
