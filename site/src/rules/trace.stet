// Traces a flight's delay to the waits behind it.
//
// Going back from the departure, each task was let go by the one that it waited for longest. Those
// tasks make a chain in which every minute is either work or a wait with a cause. The first waits
// use up the timetable's spare time, and the rest are the delay.
import ./activity { Cause, activity, is_held_up_by, is_to_blame }
import ./history { is_history, is_next_minute }
import ./ramp { Ramp }
import ./tasks { Task }
import ./turn { Flight, Turn }
import ./vehicle { Stand }

// A stretch of the chain: a wait if it has a cause, and otherwise work. `cost` is how many of its
// minutes count toward the delay.
pub data Link { task: Task, cause: Cause?, key from: Int, to: Int, cost: Int = 0 }

pub fn Link.length(self) -> Int { @to - @from }

pub type Trace {
  pub readonly delay: Int,
  pub readonly links: List<Link>,
  // The minutes by which the chain's work alone is longer than the timetable allows.
  pub readonly too_tight: Int,
}
  // The minutes that are attributed to causes add up to the delay.
  claim @links.sum(link => link.cost) + @too_tight == @delay
  // Work is never blamed, and a wait never for longer than it lasted.
  claim every link in @links { 0 <= link.cost <= waited(link) }
  // Once a wait has cost anything, the spare time is gone, and every later one is blamed in full.
  claim every later in 0..@links.size {
    every earlier in 0..later {
      if @links[earlier].cost > 0 { @links[later].cost == waited(@links[later]) }
    }
  }
  // The timetable is only blamed for what's left when every wait has been blamed in full.
  claim @too_tight == max(@delay - @links.sum(link => waited(link)), 0)

fn waited(link: Link) -> Int {
  if link.cause is none { 0 } else { link.length() }
}

// The links have every minute from `from` to `to` just once, in order.
spec fn covers(links: [Link], from: Int, to: Int) -> Bool {
  links.size > 0
    and links[0].from == from
    and links[links.size - 1].to == to
    and (every link in links { 0 <= link.from < link.to })
    and every at in 1..links.size { links[at - 1].to == links[at].from }
}

// At each of a link's minutes, its task was being worked on, or was waiting for the cause it gives.
spec fn is_true_to(links: [Link], timeline: [Ramp], stand: Stand) -> Bool {
  every link in links {
    every minute in link.from..link.to {
      0 <= minute < timeline.size and was_so(timeline[minute], stand, link.task, link.cause)
    }
  }
}

spec fn was_so(ramp: Ramp, stand: Stand, task: Task, cause: Cause?) -> Bool {
  not ramp.turn(stand).is_done(task) and match cause {
    some(it) => is_to_blame(ramp, stand, task, it)
    none => ramp.is_working(stand, task)
  }
}

// Each link's task is that of the next, or was holding that one up until the link's last minute.
// The last leads to the pushback in the same way.
spec fn leads_to_pushback(links: [Link], timeline: [Ramp], stand: Stand) -> Bool {
  every at, link in links {
    0 < link.to <= timeline.size
      and leads_to(
        timeline[link.to - 1],
        stand,
        link.task,
        if at + 1 < links.size { links[at + 1].task } else { :push },
      )
  }
}

spec fn leads_to(ramp: Ramp, stand: Stand, task: Task, next: Task) -> Bool {
  task == next or is_held_up_by(ramp, stand, next, task)
}

spec fn minutes_of_work(links: [Link]) -> Int {
  links.sum(link => if link.cause is none { link.to - link.from } else { 0 })
}

// How long a turnaround takes when nothing waits: the bags, the cabin or the fuel, and the
// pushback.
spec fn quickest(flight: Flight) -> Int {
  [unload, load, clean, cater, fuel, push] = flight.work
  max(max(unload + load, clean + cater), fuel) + push
}

// No chain that goes on from this task can have more work than this.
spec fn work_ahead(turn: Turn, task: Task) -> Int {
  turn.minutes_left(:push) + match task {
    :unload => turn.minutes_left(:unload) + turn.minutes_left(:load)
    :clean | :cater => turn.minutes_left(:clean) + turn.minutes_left(:cater)
    :load | :fuel => turn.minutes_left(task)
    :push => 0
  }
}

// `timeline` has the ramp at every minute, up to one by which the flight has left.
pub fn trace(timeline: [Ramp], stand: Stand) -> Trace {
  require timeline.size > 0
  spec last = timeline[timeline.size - 1].turn(stand)
  claim result.delay == last.delay()
  claim last.departed_at is some(left_at) and covers(result.links, last.flight.due_in, left_at)
  claim is_true_to(result.links, timeline, stand)
  claim leads_to_pushback(result.links, timeline, stand)

  // The timetable is blamed for just the minutes by which the chain's work doesn't fit in it.
  claim result.too_tight
    == max(minutes_of_work(result.links) - (last.flight.due_out - last.flight.due_in), 0)

  // So it's never blamed for a minute that the flight could have saved with everything on hand.
  claim if is_history(timeline) {
    result.too_tight <= max(last.flight.due_in + quickest(last.flight) - last.flight.due_out, 0)
  }

  turn = timeline[timeline.size - 1].turn(stand)
  departed_at = turn.departed_at else panic("a timeline runs until every aircraft has left")
  charge(chain(timeline, stand, turn.flight.due_in, departed_at), turn.delay())
}

// The task that decides the departure at `now` is the one that the chain has in the coming minute,
// at work or waiting. Before the aircraft is due in, it's the chain's first.
pub fn deciding_task(timeline: [Ramp], stand: Stand, now: Int) -> Task? {
  require 0 <= now < timeline.size
  spec turn = timeline[now].turn(stand)
  spec last = timeline[timeline.size - 1].turn(stand)
  claim if result is some(task) and trace(timeline, stand) returns found {
    any link in found.links {
      link.task == task and link.from <= max(now, last.flight.due_in) < link.to
    }
  }

  // A flight has one exactly until it has left, and it's never a task that's finished.
  claim if is_history(timeline) and timeline[now].now == now {
    match result {
      some(task) => not turn.is_done(task)
      none => turn.departed_at is not none
    }
  }

  prove if is_history(timeline) { turn.flight == last.flight } by {
    history.a_flight_keeps_its_timetable(timeline, stand, now, timeline.size - 1)
  }

  prove if is_history(timeline) and turn.departed_at is none and last.departed_at is some(left_at) {
    left_at > timeline[now].now
  } by {
    history.a_flight_that_is_still_here_leaves_later(timeline, stand, now, timeline.size - 1)
  }

  trace(timeline, stand).links.first_where(link => now < link.to)?.task
}

fn chain(timeline: [Ramp], stand: Stand, from: Int, to: Int) -> List<Link> {
  proved require from < to
  claim covers(result, from, to) and every link in result { link.cost == 0 }
  claim is_true_to(result, timeline, stand)
  claim leads_to_pushback(result, timeline, stand)
  claim minutes_of_work(result) + result.sum(link => waited(link)) == to - from
  claim if is_history(timeline) {
    minutes_of_work(result) <= quickest(timeline[timeline.size - 1].turn(stand).flight)
  }

  var links = List<Link>(), task = Task.push
  for minute in reverse from..to {
    invariant if minute == to {
      links.is_empty() and task == :push
    } else {
      covers(links, minute, to) and task == links[0].task
    }

    invariant is_true_to(links, timeline, stand)
    invariant leads_to_pushback(links, timeline, stand)
    invariant minutes_of_work(links) + links.sum(it => waited(it)) == to - minute
    invariant if is_history(timeline) and minute < to {
      minute < timeline.size
        and minutes_of_work(links) <= work_ahead(timeline[minute].turn(stand), task)
    }

    link = link_at(timeline[minute], minute, stand, task)
    prove if is_history(timeline) and minute + 1 < to {
      is_next_minute(timeline[minute], timeline[minute + 1])
    }

    prove if is_history(timeline) and minute + 1 < to {
      work_ahead(timeline[minute].turn(stand), link.task)
        >= work_ahead(timeline[minute + 1].turn(stand), task)
          + if link.cause is none { 1 } else { 0 }
    }

    task = link.task
    if links.first() is some(next) and (next.task, next.cause) == (link.task, link.cause) {
      links[0].from -= 1
    } else {
      links.insert(0, link)
    }
  }

  prove if is_history(timeline) {
    timeline[from].turn(stand).flight == timeline[timeline.size - 1].turn(stand).flight
  } by {
    history.a_flight_keeps_its_timetable(timeline, stand, from, timeline.size - 1)
  }

  links
}

// The chain's one minute at `ramp`, given the task that it goes on to afterward.
fn link_at(ramp: Ramp, minute: Int, stand: Stand, task: Task) -> Link {
  claim result.from == minute and result.to == minute + 1 and result.cost == 0
  claim was_so(ramp, stand, result.task, result.cause) and leads_to(ramp, stand, result.task, task)

  cause: Cause? = match activity(ramp, stand, task) {
    :behind(earlier) => return link_at(ramp, minute, stand, earlier)
    :waiting(cause) => some(cause)
    :working => none
    :done => panic("a task on the chain isn't finished before its place in it")
  }

  Link { task, cause, from: minute, to: minute + 1 }
}

// Puts the delay on the last waits of the chain.
fn charge(chain_links: [Link], delay: Int) -> Trace {
  proved require delay >= 0 and every link in chain_links { link.from < link.to }
  claim result.delay == delay
  claim result.links.size == chain_links.size
  claim every at, link in result.links { link == Link { ..chain_links[at], cost: link.cost } }
  claim minutes_of_work(result.links) == minutes_of_work(chain_links)
  claim result.too_tight == max(delay - chain_links.sum(link => waited(link)), 0)

  var links = List<Link>(), unexplained = delay
  for link in reverse chain_links {
    // Each minute of the delay has been put on a link, or is still to be.
    invariant links.sum(it => it.cost) + unexplained == delay
    invariant unexplained == max(delay - links.sum(it => waited(it)), 0)
    invariant unexplained == 0 or every it in links { it.cost == waited(it) }

    cost = min(waited(link), unexplained)
    links.insert(0, Link { ..link, cost })
    unexplained -= cost
  }

  Trace { delay, links, too_tight: unexplained }
}
