import ./ids { TruckId }
import ./model { steps_of }
import ./scenario_file { DeadZone, ReadingEntry, Speed }

fn leg(from: Int, metres: Int, dead_zones: List<DeadZone> = []) -> Leg {
  Leg { from: StationId(from), to: StationId(from + 1), metres, dead_zones }
}

fn drive(legs: List<Leg>, speed_kmh: Speed = 36, load_tonnes: Tonnes = 200) -> List<Step> {
  steps_of(TripId(0), Trip { truck: TruckId(0), start: 0s, legs, load_tonnes, speed_kmh }, seed: 1)
}

test "the nearest station changes halfway along each road" {
  expect drive([leg(0, 40), leg(1, 1)]).map(step => Int(step.near)) == [0, 0, 1, 1, 1, 2]
}

test "a dead zone silences its stretch, but never the station at the end" {
  steps = drive([leg(0, 50, [DeadZone { from_metres: 15, to_metres: 50 }])])
  expect steps.map(step => step.has_radio) == [true, false, false, false, true]
}

test "the readings add up to the route's length" (
  first: u8,
  second: u8,
  speed: Speed,
  load: Tonnes,
) {
  steps = drive([leg(0, Int(first) + 1), leg(1, Int(second) + 1)], speed, load)
  expect steps.sum(step => Int(step.sample.metres)) == Int(first) + second + 2
  expect steps.all(step => load * 980 <= step.sample.load_kg <= load * 1020)
}

test "the sensors cope with the longest, heaviest and fastest leg" {
  expect drive([leg(0, 1_000_000)], speed_kmh: 1000, load_tonnes: 10_000).size == 3600
}

// The samples of a trip that takes 20 seconds.
fn samples_given(readings: List<ReadingEntry>) -> List<Sample> {
  legs: List<Leg> = [leg(0, 120), leg(1, 80)]
  trip = Trip { truck: TruckId(0), start: 0s, legs, load_tonnes: 200, speed_kmh: 36, readings }
  steps_of(TripId(0), trip, seed: 1).map(step => step.sample)
}

test "a given value holds exactly, from its second until a later entry changes it" {
  samples = samples_given([
    ReadingEntry { from: each(0, 1), celsius: -50 },
    ReadingEntry { from: 3, kpa: 2000, tonnes: 10_000 },
    ReadingEntry { from: 20, celsius: 300 },
    ReadingEntry { from: 21, celsius: 0, kpa: 0, tonnes: 0 },
  ])
  expect samples.map(sample => Int(sample.tire_celsius)) == List.filled(19, -50) + [300]
  expect samples[1].tire_kpa == samples_given([])[1].tire_kpa
  expect samples[2..].all(sample => sample.tire_kpa == 2000 and sample.load_kg == 10_000_000)
}

test "entries for seconds 0 and 1 both apply to the first reading" {
  entries: List<ReadingEntry> = [
    ReadingEntry { from: 0, celsius: 1, kpa: 2 },
    ReadingEntry { from: 1, celsius: 3 },
  ]
  first = samples_given(entries)[0]
  expect first.tire_celsius == 3 and first.tire_kpa == 2
}

test "each value is the latest that was given, or else what it would have been" (
  drawn: List<ReadingEntry>,
) {
  // Most of them are moved to within the trip.
  var entries = drawn.map(entry => ReadingEntry { ..entry, from: entry.from % 25 })
  entries.sort_by(entry => entry.from)
  entries.dedup_by(entry => entry.from)

  var expected = samples_given([])
  for entry in entries {
    for at in max(entry.from - 1, 0)..expected.size {
      if entry.celsius is some(celsius) { expected[at].tire_celsius = i16(celsius) }
      if entry.kpa is some(kpa) { expected[at].tire_kpa = u16(kpa) }
      if entry.tonnes is some(tonnes) { expected[at].load_kg = u32(tonnes * 1000) }
    }
  }

  expect samples_given(entries) == expected
}
