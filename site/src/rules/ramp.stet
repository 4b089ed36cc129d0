// The whole ramp at one minute: an aircraft for each stand, and the vehicles that they share.
import ./tasks { Equipment, Task }
import ./turn { Flight, Minutes, Turn }
import ./vehicle { Duty, Stand, Unit, Vehicle, stand_count, stands }

// A flight for each stand.
pub type Timetable = List<Flight> where it.size == stand_count

pub type Ramp { pub readonly now: Int, turns: List<Turn>, vehicles: List<Vehicle> }
  claim @now >= 0 and @turns.size == stand_count and @vehicles.size == Unit.all.size
  // A stand never has two vehicles of one kind.
  claim every a: Unit {
    every b: Unit {
      every stand: Stand {
        if @is_sent(a, stand) and @is_sent(b, stand) and a.equipment == b.equipment { a == b }
      }
    }
  }
  // No vehicle is tied up at a stand that has nothing left for it to do.
  claim every unit: Unit {
    every stand: Stand {
      if @is_sent(unit, stand) { @turn(stand).next_task(unit.equipment) is not none }
    }
  }
  // Nobody has worked on an aircraft that isn't here yet.
  claim every stand: Stand {
    every task: Task {
      if @turn(stand).has_begun(task) { @turn(stand).arrives_at < @now }
    }
  }
  // No vehicle is still out of action once its repair is due.
  claim every unit: Unit {
    if @vehicle(unit).duty is :broken(until) { until > @now }
  }

// `parked` has the stand at which each vehicle begins, in Unit's order.
pub fn Ramp.new(flights: Timetable, parked: [Stand; 6]) -> Ramp {
  claim result.now == 0
  claim every stand: Stand { result.turn(stand) == Turn(flights[stand]) }
  claim every unit: Unit {
    result.vehicle(unit) == Vehicle { place: parked[Int(unit)], duty: :free }
  }

  Ramp {
    now: 0,
    turns: flights.map(flight => Turn(flight)),
    vehicles: parked.map(place => Vehicle { place }),
  }
}

pub fn Ramp.turn(self, stand: Stand) -> read Turn { @turns[stand] }
pub fn Ramp.vehicle(self, unit: Unit) -> Vehicle { @vehicles[Int(unit)] }

pub fn Ramp.is_sent(self, unit: Unit, stand: Stand) -> Bool { @vehicle(unit).duty == :sent(stand) }

pub fn Ramp.is_over(self) -> Bool {
  claim result == every stand: Stand { @turn(stand).departed_at is not none }

  @turns.all(turn => turn.departed_at is not none)
}

pub fn Ramp.total_delay(self) -> Int {
  claim result == stands.sum(stand => @turn(stand).delay())

  @turns.sum(turn => turn.delay())
}

// The vehicle of this kind that has been sent to the stand, whether or not it has got there.
pub fn Ramp.unit_for(self, stand: Stand, equipment: Equipment) -> Unit? {
  claim match result {
    some(unit) => unit.equipment == equipment and @is_sent(unit, stand)
    none => every unit: Unit { not (unit.equipment == equipment and @is_sent(unit, stand)) }
  }

  Unit.all.first_where(unit => unit.equipment == equipment and @is_sent(unit, stand))
}

pub fn Ramp.free_units(self, equipment: Equipment) -> List<Unit> {
  claim every unit: Unit {
    result.has(unit) == (unit.equipment == equipment and @vehicle(unit).duty == :free)
  }

  Unit.all.filter(unit => unit.equipment == equipment and @vehicle(unit).duty == :free)
}

// The vehicle that has been sent to do this task.
pub fn Ramp.unit_on(self, stand: Stand, task: Task) -> Unit? {
  equipment = try task.equipment
  if @turn(stand).next_task(equipment) == task { @unit_for(stand, equipment) } else { none }
}

// The kinds of vehicle that were sent to this stand and have got there.
fn Ramp.present_at(self, stand: Stand) -> List<Equipment> {
  claim every equipment: Equipment {
    result.has(equipment) == any unit: Unit {
      unit.equipment == equipment and @vehicle(unit).is_serving(stand)
    }
  }

  Unit.all.filter(unit => @vehicle(unit).is_serving(stand)).map(unit => unit.equipment)
}

// Whether the task gets worked on in the coming minute.
pub fn Ramp.is_working(self, stand: Stand, task: Task) -> Bool {
  claim result == (may_work(self, stand, task) and not @turn(stand).is_done(task))

  @turn(stand).can_work(task, @now, @present_at(stand))
}

// The rule under "The ramp" in README.md for when a task may be worked on, written without the
// helpers above.
spec fn may_work(ramp: Ramp, stand: Stand, task: Task) -> Bool {
  turn = ramp.turns[stand]
  has_vehicle = task.equipment is none or any unit: Unit {
    task.equipment == unit.equipment
      and ramp.vehicles[Int(unit)] == Vehicle { place: stand, duty: :sent(stand) }
  }

  ramp.now >= turn.arrives_at
    and (task != :clean or ramp.now >= turn.flight.cleaners_at)
    and has_vehicle
    and every earlier: Task {
      if turn.waits_for(task, earlier) { turn.is_done(earlier) }
    }
}

// An unfinished task gains a minute of work if it may be worked on, and otherwise it gains none.
pub spec fn work_goes_on(before: Ramp, after: Ramp) -> Bool {
  every stand: Stand {
    every task: Task {
      after.turn(stand).minutes_worked(task)
        == before.turn(stand).minutes_worked(task)
          + if may_work(before, stand, task) and not before.turn(stand).is_done(task) {
            1
          } else {
            0
          }
    }
  }
}

// Which vehicles each task needs, written without the tables of tasks and of vehicles. No aircraft
// is fueled without a fuel truck, and no ready task is kept waiting for a kind that it doesn't
// need.
pub proof fn a_task_needs_its_own_kind_of_vehicle(ramp: Ramp, stand: Stand, task: Task) {
  spec has_loader = is_at_work(ramp, :loader_1, stand) or is_at_work(ramp, :loader_2, stand)
  spec has_fueler = is_at_work(ramp, :fueler_1, stand) or is_at_work(ramp, :fueler_2, stand)
  spec has_tug = is_at_work(ramp, :tug_1, stand) or is_at_work(ramp, :tug_2, stand)
  claim ramp.is_working(stand, task)
    == (ramp.turn(stand).is_ready(task, ramp.now) and match task {
      :unload | :load => has_loader
      :fuel => has_fueler
      :push => has_tug
      :clean | :cater => true
    })
}

spec fn is_at_work(ramp: Ramp, unit: Unit, stand: Stand) -> Bool {
  ramp.vehicles[Int(unit)] == Vehicle { place: stand, duty: :sent(stand) }
}

// An aircraft keeps its timetable, and leaves at the end of the minute that ends its pushback.
pub spec fn flights_go_on(before: Ramp, after: Ramp) -> Bool {
  every stand: Stand {
    after.turn(stand).flight == before.turn(stand).flight
      and after.turn(stand).departed_at
        == if ends(before, after, stand, :push) {
          some(after.now)
        } else {
          before.turn(stand).departed_at
        }
  }
}

// A vehicle gets one stand nearer to where it was sent, and any other stays put.
pub spec fn vehicles_drive_on(before: Ramp, after: Ramp) -> Bool {
  every unit: Unit {
    after.vehicle(unit).place - before.vehicle(unit).place == match before.vehicle(unit).duty {
      :sent(stand) => (stand - before.vehicle(unit).place).clamp(-1, 1)
      else => 0
    }
  }
}

// A vehicle keeps its job until a task of its kind ends there, and a broken one stays broken until
// its repair is due. Then it's free, and it stays so.
pub spec fn duty_a_minute_on(before: Ramp, after: Ramp, unit: Unit) -> Duty {
  is_freed = match before.vehicle(unit).duty {
    :free => true
    :sent(stand) => any task: Task {
      task.equipment == unit.equipment and ends(before, after, stand, task)
    }
    :broken(until) => until == after.now
  }

  if is_freed { :free } else { before.vehicle(unit).duty }
}

spec fn ends(before: Ramp, after: Ramp, stand: Stand, task: Task) -> Bool {
  after.turn(stand).is_done(task) and not before.turn(stand).is_done(task)
}

// The ramp a minute later. This is the only way that work gets done or a vehicle moves.
pub fn Ramp.after_minute(self) -> Ramp {
  claim result.now == @now + 1
  claim work_goes_on(self, result) and flights_go_on(self, result)
  claim every stand: Stand { result.turn(stand).arrives_at == @turn(stand).arrives_at }
  claim vehicles_drive_on(self, result)
  claim every unit: Unit {
    result.vehicle(unit).duty == duty_a_minute_on(self, result, unit)
  }

  turns = List.filled_by(stand_count, stand => @turns[stand].after_minute(@now, @present_at(stand)))
  vehicles = Unit.all.map(unit => @vehicle_after_minute(unit, turns))
  Ramp { now: @now + 1, turns, vehicles }
}

// `later` has the turns at the end of the minute. A vehicle whose task is finished by then is
// freed.
fn Ramp.vehicle_after_minute(self, unit: Unit, later: [Turn]) -> Vehicle {
  vehicle = @vehicle(unit).after_minute(@now)
  :sent(stand) = vehicle.duty else return vehicle
  task = @turn(stand).next_task(unit.equipment) else return vehicle
  if later[stand].is_done(task) { Vehicle { ..vehicle, duty: :free } } else { vehicle }
}

pub fn Ramp.can_send(self, unit: Unit, stand: Stand) -> Bool {
  claim result
    == (@vehicle(unit).duty is not :broken(_) and any task: Task {
      task.equipment == unit.equipment and not @turn(stand).is_done(task)
    })

  @vehicle(unit).duty is not :broken(_) and @turn(stand).next_task(unit.equipment) is not none
}

// Sending a vehicle, or stopping one, takes no time, does no work and puts it nowhere new.
pub spec fn only_duties_differ(before: Ramp, after: Ramp) -> Bool {
  after.now == before.now
    and after.turns == before.turns
    and every unit: Unit { after.vehicle(unit).place == before.vehicle(unit).place }
}

// Whether `after` is `before` with this vehicle sent to the stand, if it can go. One of its kind
// that had the stand is freed, and every other vehicle keeps its duty.
pub spec fn was_sent(before: Ramp, after: Ramp, unit: Unit, stand: Stand) -> Bool {
  only_duties_differ(before, after) and every each: Unit {
    after.vehicle(each).duty
      == if not before.can_send(unit, stand) {
        before.vehicle(each).duty
      } else if each == unit {
        :sent(stand)
      } else if each.equipment == unit.equipment and before.is_sent(each, stand) {
        :free
      } else {
        before.vehicle(each).duty
      }
  }
}

// Whether `after` is `before` with this vehicle called off its job, if it has one.
pub spec fn was_released(before: Ramp, after: Ramp, unit: Unit) -> Bool {
  only_duties_differ(before, after) and every each: Unit {
    after.vehicle(each).duty == match before.vehicle(each).duty {
      :sent(_) if each == unit => :free
      duty => duty
    }
  }
}

// Whether `after` is `before` with this vehicle broken for these minutes, or for longer if it
// already was.
pub spec fn was_broken(before: Ramp, after: Ramp, unit: Unit, minutes: Int) -> Bool {
  only_duties_differ(before, after)
    and after.vehicle(unit).duty is :broken(_)
    and back_at(after, unit) == max(back_at(before, unit), before.now + minutes)
    and every other: Unit {
      other == unit or after.vehicle(other) == before.vehicle(other)
    }
}

// The first minute from now on at which the vehicle is in working order.
pub spec fn back_at(ramp: Ramp, unit: Unit) -> Int {
  if ramp.vehicle(unit).duty is :broken(until) { until } else { ramp.now }
}

// Sends a vehicle, even away from a task that it has begun. It takes over from any other of its
// kind that was sent there.
pub fn Ramp.send(edit self, unit: Unit, stand: Stand) {
  claim was_sent(old self, self, unit, stand)
  claim if (old self).can_send(unit, stand) { @is_sent(unit, stand) } else { self == old self }

  if not @can_send(unit, stand) { return }
  if @unit_for(stand, unit.equipment) is some(other) { @vehicles[Int(other)].duty = :free }
  @vehicles[Int(unit)].duty = :sent(stand)
}

pub fn Ramp.release(edit self, unit: Unit) {
  claim was_released(old self, self, unit)

  if @vehicle(unit).duty is :sent(_) { @vehicles[Int(unit)].duty = :free }
}

// The vehicle stops where it is. Its task keeps the work that was done, and needs another vehicle.
pub fn Ramp.break_down(edit self, unit: Unit, minutes: Minutes) {
  claim was_broken(old self, self, unit, minutes)

  repaired_at = if @vehicle(unit).duty is :broken(until) { until } else { @now }
  @vehicles[Int(unit)].duty = :broken(max(repaired_at, @now + minutes))
}

// Whether `after` is `before` with this aircraft that much later, unless it's here already.
pub spec fn was_postponed(before: Ramp, after: Ramp, stand: Stand, minutes: Int) -> Bool {
  (was, turn) = (before.turn(stand), after.turn(stand))
  after.now == before.now
    and after.vehicles == before.vehicles
    and (every other: Stand { other == stand or after.turn(other) == before.turn(other) })
    and turn.flight == was.flight
    and turn.departed_at == was.departed_at
    and (every task: Task { turn.minutes_worked(task) == was.minutes_worked(task) })
    and turn.arrives_at == was.arrives_at + if before.now < was.arrives_at { minutes } else { 0 }
}

// Puts off the arrival of an aircraft that isn't here yet.
pub fn Ramp.postpone(edit self, stand: Stand, minutes: Minutes) {
  claim was_postponed(old self, self, stand, minutes)

  if @now < @turns[stand].arrives_at { @turns[stand] = @turns[stand].postponed(minutes) }
}
