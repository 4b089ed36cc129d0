// The shifts that can be worked: a timetable, and the surprises that the coordinator isn't told of.
import json { Json }
import random
import ./ramp { Timetable }
import ./turn { Flight, Minutes }
import ./vehicle { Stand, Unit, stands }

pub type Mishap = late(stand: Stand, minutes: Minutes) | breakdown(unit: Unit, minutes: Minutes)
pub data Surprise { at: Int, mishap: Mishap }

pub data Scenario {
  title: Text,
  summary: Text,
  // The time of day at minute 0, in minutes after midnight.
  starts_at: Int,
  flights: Timetable,
  parked: [Stand; 6] = [1, 4, 1, 4, 2, 3],
  surprises: List<Surprise> = [],
}

pub type ShiftNumber = Int where 1 <= it <= 9999, "Choose a number from 1 to 9999."
pub type ScenarioId = morning | midday | evening | numbered(ShiftNumber)
pub ScenarioId is Json

pub fn scenario(id: ScenarioId) -> Scenario {
  match id {
    :morning => morning()
    :midday => midday()
    :evening => evening()
    :numbered(number) => numbered(number)
  }
}

// The minutes for unloading, loading, cleaning, catering, fueling and the pushback.
const short_haul: [Minutes; 6] = [7, 9, 9, 6, 12, 5]
const medium_haul: [Minutes; 6] = [9, 11, 12, 8, 17, 5]
const long_haul: [Minutes; 6] = [11, 13, 14, 10, 24, 6]

fn flight(
  code: Str,
  destination: Str,
  times: (Int, Int),
  work: [Minutes; 6],
  cleaners_at: Int = 0,
) -> Flight {
  Flight { code, destination, due_in: times.0, due_out: times.1, work, cleaners_at }
}

fn late(at: Int, stand: Stand, minutes: Minutes) -> Surprise {
  Surprise { at, mishap: :late(stand, minutes) }
}

fn breakdown(at: Int, unit: Unit, minutes: Minutes) -> Surprise {
  Surprise { at, mishap: :breakdown(unit, minutes) }
}

fn morning() -> Scenario {
  Scenario {
    title: "Morning wave",
    summary: "Well spaced arrivals and one breakdown. A good place to learn.",
    starts_at: 6 * 60,
    flights: [
      flight("KV 204", "Oslo", (0, 35), medium_haul),
      flight("TN 881", "Porto", (14, 54), medium_haul),
      flight("AU 317", "Athens", (0, 46), long_haul),
      flight("KV 562", "Bergen", (6, 40), short_haul),
      flight("MR 140", "Krakow", (32, 70), short_haul),
      flight("TN 925", "Naples", (26, 68), medium_haul),
    ],
    surprises: [breakdown(17, :fueler_1, 12), late(22, 4, 5)],
  }
}

fn midday() -> Scenario {
  Scenario {
    title: "Midday crush",
    summary: "Six aircraft in twenty minutes, late cleaners, and a loader that gives out.",
    starts_at: 12 * 60 + 15,
    flights: [
      flight("AU 452", "Lisbon", (0, 36), medium_haul),
      flight("MR 718", "Tenerife", (10, 62), long_haul),
      flight("KV 330", "Dublin", (0, 26), short_haul),
      flight("TN 106", "Vienna", (20, 62), short_haul, cleaners_at: 49),
      flight("AU 609", "Malaga", (5, 48), medium_haul),
      flight("MR 273", "Riga", (16, 70), medium_haul),
    ],
    surprises: [late(7, 1, 4), breakdown(21, :loader_2, 10), breakdown(47, :tug_1, 12)],
  }
}

fn evening() -> Scenario {
  Scenario {
    title: "Evening storm",
    summary: "Weather bunches the arrivals, and the equipment fails in the wet. Limit the damage.",
    starts_at: 18 * 60 + 30,
    flights: [
      flight("TN 740", "Madrid", (6, 44), medium_haul),
      flight("KV 918", "Reykjavik", (0, 36), long_haul),
      flight("MR 055", "Geneva", (10, 42), short_haul),
      flight("AU 821", "Cairo", (22, 72), long_haul, cleaners_at: 34),
      flight("KV 476", "Prague", (0, 19), short_haul),
      flight("TN 392", "Sofia", (18, 60), medium_haul),
    ],
    surprises: [
      late(3, 0, 12),
      late(8, 2, 9),
      breakdown(11, :fueler_2, 16),
      breakdown(30, :loader_1, 12),
      breakdown(55, :tug_2, 15),
    ],
  }
}

const airlines: List<Text> = ["KV", "TN", "AU", "MR"]

const cities: List<Text> = [
  "Athens", "Bergen", "Bilbao", "Dublin", "Geneva", "Krakow", "Lisbon", "Lyon",
  "Malaga", "Naples", "Oslo", "Porto", "Prague", "Riga", "Sofia", "Vienna",
]

// The same number always gives the same shift, so that two people can compare their results.
fn numbered(number: ShiftNumber) -> Scenario {
  var rng = random.new(number)
  var arrivals = stands.map(order => if order < 2 { 0 } else { order * 5 + rng.below(6) })
  rng.shuffle(edit arrivals)
  destinations = rng.sample(cities, 6)
  flights = stands.map(stand => {
    random_flight(edit rng, stand, destinations[stand], arrivals[stand])
  })

  Scenario {
    title: "Shift {number}",
    summary: "A timetable and a run of bad luck that are drawn from the shift's number.",
    starts_at: 6 * 60 + 15 * rng.below(52),
    flights,
    surprises: random_surprises(edit rng, arrivals),
  }
}

fn random_flight(edit rng: random.Rng, stand: Stand, destination: Str, due_in: Int) -> Flight {
  work = [short_haul, medium_haul, long_haul][rng.below(3)]

  // The stand is the number's last digit, so no two flights have the same code.
  code = "{airlines[rng.below(airlines.size)]} {10 + rng.below(90)}{stand}"
  due_out = due_in + work[0] + work[1] + work[5] + 9 + due_in / 3 + rng.below(8)
  cleaners_at = if rng.below(5) == 0 { due_in + 10 + rng.below(12) } else { 0 }
  flight(code, destination, (due_in, due_out), work, cleaners_at: cleaners_at)
}

fn random_surprises(edit rng: random.Rng, arrivals: [Int]) -> List<Surprise> {
  var surprises = List<Surprise>()
  for stand in rng.sample(stands.filter(stand => arrivals[stand] > 0), 1 + rng.below(2)) {
    surprises.push(late(arrivals[stand] - 6, stand, 3 + rng.below(9)))
  }

  for unit in rng.sample(Unit.all, 2) {
    from = if unit.equipment == :tug { 35 } else { 6 }
    surprises.push(breakdown(from + rng.below(28), unit, 8 + rng.below(9)))
  }

  surprises.sorted_by(surprise => surprise.at)
}
