// A vehicle on the service road. The six stands are in a row, a minute's drive apart.
import ./tasks { Equipment }

pub const stand_count = 6

pub type Stand = Int where 0 <= it < stand_count

pub const stands: [Stand; 6] = [0, 1, 2, 3, 4, 5]

pub table Unit | label: Str | tag: Str | equipment: Equipment {
  loader_1     | "Loader 1" | "L1"     | :loader
  loader_2     | "Loader 2" | "L2"     | :loader
  fueler_1     | "Fueler 1" | "F1"     | :fuel_truck
  fueler_2     | "Fueler 2" | "F2"     | :fuel_truck
  tug_1        | "Tug 1"    | "T1"     | :tug
  tug_2        | "Tug 2"    | "T2"     | :tug
}

// A vehicle that's sent to a stand does the next task of its kind there, and is then free again.
pub type Duty = free | sent(Stand) | broken(until: Int)

pub data Vehicle { place: Stand, duty: Duty = :free }

pub fn Vehicle.drive_time(self, stand: Stand) -> Int {
  claim result == max(stand, @place) - min(stand, @place)

  (stand - @place).abs()
}

// Whether it was sent to this stand and has got there.
pub fn Vehicle.is_serving(self, stand: Stand) -> Bool { @duty == :sent(stand) and @place == stand }

// The vehicle as it is a minute after `now`.
pub fn Vehicle.after_minute(self, now: Int) -> Vehicle {
  match @duty {
    :sent(stand) if stand > @place => Vehicle { ..self, place: @place + 1 }
    :sent(stand) if stand < @place => Vehicle { ..self, place: @place - 1 }
    :broken(until) if until <= now + 1 => Vehicle { ..self, duty: :free }
    else => self
  }
}
