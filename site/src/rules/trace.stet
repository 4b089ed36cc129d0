// Traces a flight's delay to the waits behind it.
//
// Going back from the departure, each task was let go by the one that it waited for longest. Those
// tasks make a chain in which every minute is either work or a wait with a cause. The first waits
// use up the timetable's spare time, and the rest are the delay.
import ./activity { Cause, activity }
import ./ramp { Ramp }
import ./tasks { Task }
import ./vehicle { Stand }

// A stretch of the chain: a wait if it has a cause, and otherwise work. `cost` is how many of its
// minutes count toward the delay.
pub data Link { task: Task, cause: Cause?, key from: Int, to: Int, cost: Int = 0 }

pub fn Link.length(self) -> Int { @to - @from }

pub type Trace {
  pub readonly delay: Int,
  pub readonly links: List<Link>,
  // The minutes by which the chain's work alone is longer than the timetable allows.
  pub readonly too_tight: Int,
}
  // The minutes that are attributed to causes add up to the delay.
  claim @links.sum(link => link.cost) + @too_tight == @delay
  // Work is never blamed, and a wait never for longer than it lasted.
  claim every link in @links { 0 <= link.cost <= waited(link) }
  // The timetable is only blamed for what's left when every wait has been blamed in full.
  claim @too_tight == max(@delay - @links.sum(link => waited(link)), 0)

fn waited(link: Link) -> Int {
  if link.cause is none { 0 } else { link.length() }
}

// `timeline` has the ramp at every minute, up to one by which the flight has left.
pub fn trace(timeline: [Ramp], stand: Stand) -> Trace {
  require timeline.size > 0
  claim result.delay == timeline[timeline.size - 1].turn(stand).delay()

  turn = timeline[timeline.size - 1].turn(stand)
  departed_at = turn.departed_at else panic("a timeline runs until every aircraft has left")
  charge(chain(timeline, stand, turn.flight.due_in, departed_at), turn.delay())
}

fn chain(timeline: [Ramp], stand: Stand, from: Int, to: Int) -> List<Link> {
  claim every link in result { link.from < link.to and link.cost == 0 }

  var links = List<Link>(), task = Task.push
  for minute in reverse from..to {
    link = link_at(timeline[minute], stand, task)
    task = link.task
    if links.first() is some(next) and (next.task, next.cause) == (link.task, link.cause) {
      links[0].from -= 1
    } else {
      links.insert(0, link)
    }
  }

  links
}

// The chain's one minute at `ramp`, given the task that it goes on to afterward.
fn link_at(ramp: Ramp, stand: Stand, task: Task) -> Link {
  claim result.from < result.to and result.cost == 0

  cause: Cause? = match activity(ramp, stand, task) {
    :behind(earlier) => return link_at(ramp, stand, earlier)
    :waiting(cause) => some(cause)
    :working => none
    :done => panic("a task on the chain isn't finished before its place in it")
  }

  Link { task, cause, from: ramp.now, to: ramp.now + 1 }
}

// Puts the delay on the last waits of the chain.
fn charge(chain_links: [Link], delay: Int) -> Trace {
  proved require delay >= 0 and every link in chain_links { link.from < link.to }
  claim result.delay == delay

  var links = List<Link>(), unexplained = delay
  for link in reverse chain_links {
    // Each minute of the delay has been put on a link, or is still to be.
    invariant links.sum(it => it.cost) + unexplained == delay
    invariant unexplained == max(delay - links.sum(it => waited(it)), 0)

    cost = min(waited(link), unexplained)
    links.insert(0, Link { ..link, cost })
    unexplained -= cost
  }

  Trace { delay, links, too_tight: unexplained }
}
