// Adds up a whole shift's delay, or one flight's, by the kind of cause.
import ./activity { Cause }
import ./ramp { Ramp }
import ./trace { Trace, trace }
import ./vehicle { Stand, stand_count }

// Kinds that cost the same are listed in this order.
pub table Blame | label: Str {
  all_busy      | "Equipment busy"
  driving       | "Driving over"
  not_sent      | "Left idle"
  breakdown     | "Breakdowns"
  late_arrival  | "Late arrivals"
  late_cleaners | "Late cleaners"
  timetable     | "Tight timetable"
}

table blame_for(cause: Cause) -> Blame {
  :all_busy(_)   => :all_busy
  :driving(_)    => :driving
  :not_sent(_)   => :not_sent
  :breakdown(_)  => :breakdown
  :late_arrival  => :late_arrival
  :late_cleaners => :late_cleaners
}

pub data Share { key blame: Blame, minutes: Int }

// The minutes of one flight's delay that are of this kind, written without blame_for.
spec fn minutes_of(found: Trace, blame: Blame) -> Int {
  if blame == :timetable { return found.too_tight }
  found.links.sum(link => if is_of_kind(link.cause, blame) { link.cost } else { 0 })
}

spec fn is_of_kind(cause: Cause?, blame: Blame) -> Bool {
  match blame {
    :all_busy => cause is some(:all_busy(_))
    :driving => cause is some(:driving(_))
    :not_sent => cause is some(:not_sent(_))
    :breakdown => cause is some(:breakdown(_))
    :late_arrival => cause is some(:late_arrival)
    :late_cleaners => cause is some(:late_cleaners)
    :timetable => false
  }
}

// Each kind of cause that cost these flights any time is listed once, with all of its minutes.
spec fn is_tally_of(listed: [Share], traces: [Trace]) -> Bool {
  (every share in listed {
    share.minutes == total_of(traces, share.blame) and share.minutes != 0
  })
    and (every blame: Blame {
      total_of(traces, blame) == 0 or any share in listed { share.blame == blame }
    })
    and every later in 0..listed.size {
      every earlier in 0..later { listed[earlier].blame != listed[later].blame }
    }
}

spec fn total_of(traces: [Trace], blame: Blame) -> Int {
  traces.sum(found => minutes_of(found, blame))
}

// The kinds of cause that cost any time, with the costliest first.
pub fn shares(timeline: [Ramp]) -> List<Share> {
  require timeline.size > 0
  claim result.sum(share => share.minutes) == timeline[timeline.size - 1].total_delay()
  claim if traces_of(timeline) returns traces { is_tally_of(result, traces) }
  claim every at in 1..result.size { result[at - 1].minutes >= result[at].minutes }

  tally(traces_of(timeline))
}

// The airlines' form has room for this many delay codes.
const max_named = 2

// `other` is the minutes of the kinds that there's no room to name.
pub data Reasons { named: List<Share>, other: Int }

spec fn comes_before(found: Trace, first: Blame, second: Blame) -> Bool {
  minutes_of(found, first) > minutes_of(found, second)
    or (minutes_of(found, first) == minutes_of(found, second) and Int(first) < Int(second))
}

// Why one flight is late.
pub fn reasons(found: Trace) -> Reasons {
  spec named = result.named
  claim every share in named { share.minutes == minutes_of(found, share.blame) > 0 }
  claim named.size <= 2
  claim if named.size == 2 { comes_before(found, named[0].blame, named[1].blame) }

  // A kind that cost anything is only left out for two that come before it.
  claim every blame: Blame {
    minutes_of(found, blame) == 0
      or (any share in named { share.blame == blame })
      or (named.size == 2 and comes_before(found, named[1].blame, blame))
  }

  // No minute of the delay is lost or made up, and a flight that's on time is given no reason.
  claim named.sum(share => share.minutes) + result.other == found.delay
  claim result.other >= 0 and (named.size == 2 or result.other == 0)
  claim named.is_empty() == (found.delay == 0)

  ranked = tally([found])
  count = min(ranked.size, max_named)
  Reasons { named: ranked[..count], other: ranked[count..].sum(share => share.minutes) }
}

fn traces_of(timeline: [Ramp]) -> List<Trace> {
  require timeline.size > 0
  claim result.size == stand_count
  claim every stand: Stand {
    if trace(timeline, stand) returns found { result[stand] == found }
  }

  claim every stand: Stand {
    result[stand].delay == timeline[timeline.size - 1].turn(stand).delay()
  }

  List.filled_by(stand_count, stand => trace(timeline, stand))
}

fn tally(traces: [Trace]) -> List<Share> {
  claim result.sum(share => share.minutes) == traces.sum(found => found.delay)
  claim is_tally_of(result, traces)
  claim every at in 1..result.size { result[at - 1].minutes >= result[at].minutes }
  claim every later in 0..result.size {
    every earlier in 0..later {
      if result[earlier].minutes == result[later].minutes {
        Int(result[earlier].blame) < Int(result[later].blame)
      }
    }
  }

  var totals = Blame.all.map(blame => Share { blame, minutes: 0 })
  for at, found in traces {
    invariant totals.sum(share => share.minutes) == traces[..at].sum(it => it.delay)
    invariant totals.size == Blame.all.size
    invariant every blame: Blame {
      totals[Int(blame)].blame == blame
        and totals[Int(blame)].minutes == total_of(traces[..at], blame)
    }

    add(edit totals, found)
  }

  prove is_tally_of(totals.filter(share => share.minutes != 0), traces)
  totals.retain(share => share.minutes != 0)
  totals.sorted_by(share => (-share.minutes, Int(share.blame)))
}

fn add(edit totals: List<Share>, found: Trace) {
  require totals.size == Blame.all.size
  claim totals.size == old totals.size
  claim totals.sum(share => share.minutes) == (old totals).sum(share => share.minutes) + found.delay
  claim every blame: Blame {
    totals[Int(blame)].blame == (old totals)[Int(blame)].blame
      and totals[Int(blame)].minutes == (old totals)[Int(blame)].minutes + minutes_of(found, blame)
  }

  for at, link in found.links {
    invariant totals.sum(share => share.minutes)
      == (old totals).sum(share => share.minutes) + found.links[..at].sum(it => it.cost)

    if link.cause is some(cause) { totals[Int(blame_for(cause))].minutes += link.cost }
  }

  totals[Int(Blame.timetable)].minutes += found.too_tight
}
