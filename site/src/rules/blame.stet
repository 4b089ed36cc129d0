// Adds up a whole shift's delay by the kind of cause.
import ./activity { Cause }
import ./ramp { Ramp }
import ./trace { Trace, trace }
import ./vehicle { stand_count }

pub table Blame | label: Str {
  all_busy      | "Equipment busy"
  driving       | "Driving over"
  not_sent      | "Left idle"
  breakdown     | "Breakdowns"
  late_arrival  | "Late arrivals"
  late_cleaners | "Late cleaners"
  timetable     | "Tight timetable"
}

table blame_for(cause: Cause) -> Blame {
  :all_busy(_)   => :all_busy
  :driving(_)    => :driving
  :not_sent(_)   => :not_sent
  :breakdown(_)  => :breakdown
  :late_arrival  => :late_arrival
  :late_cleaners => :late_cleaners
}

pub data Share { key blame: Blame, minutes: Int }

// The kinds of cause that cost any time, with the costliest first.
pub fn shares(timeline: [Ramp]) -> List<Share> {
  require timeline.size > 0
  claim result.sum(share => share.minutes) == timeline[timeline.size - 1].total_delay()

  var totals = Blame.all.map(blame => Share { blame, minutes: 0 })
  for stand in 0..stand_count {
    invariant totals.sum(share => share.minutes)
      == range_list(0, stand).sum(it => timeline[timeline.size - 1].turn(it).delay())

    add(edit totals, trace(timeline, stand))
  }

  totals.retain(share => share.minutes != 0)
  totals.sorted_by(share => -share.minutes)
}

fn add(edit totals: List<Share>, found: Trace) {
  require totals.size == Blame.all.size
  claim totals.size == old totals.size
  claim totals.sum(share => share.minutes) == (old totals).sum(share => share.minutes) + found.delay

  for at, link in found.links {
    invariant totals.sum(share => share.minutes)
      == (old totals).sum(share => share.minutes) + found.links[..at].sum(it => it.cost)

    if link.cause is some(cause) { totals[Int(blame_for(cause))].minutes += link.cost }
  }

  totals[Int(Blame.timetable)].minutes += found.too_tight
}
