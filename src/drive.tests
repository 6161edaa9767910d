import ./ids { TruckId }
import ./model { steps_of }
import ./scenario_file { DeadZone, Speed, Tonnes }

fn leg(from: Int, metres: Int, dead_zones: List<DeadZone> = []) -> Leg {
  Leg { from: StationId(from), to: StationId(from + 1), metres, dead_zones }
}

fn drive(legs: List<Leg>, speed_kmh: Speed = 36, load_tonnes: Tonnes = 200) -> List<Step> {
  steps_of(TripId(0), Trip { truck: TruckId(0), start: 0s, legs, load_tonnes, speed_kmh }, seed: 1)
}

test "the nearest station changes halfway along each road" {
  expect drive([leg(0, 40), leg(1, 1)]).map(step => Int(step.near)) == [0, 0, 1, 1, 1, 2]
}

test "a dead zone silences its stretch, but never the station at the end" {
  steps = drive([leg(0, 50, [DeadZone { from_metres: 15, to_metres: 50 }])])
  expect steps.map(step => step.has_radio) == [true, false, false, false, true]
}

test "the readings add up to the route's length" (
  first: u8,
  second: u8,
  speed: Speed,
  load: Tonnes,
) {
  steps = drive([leg(0, Int(first) + 1), leg(1, Int(second) + 1)], speed, load)
  expect steps.sum(step => Int(step.sample.metres)) == Int(first) + second + 2
  expect steps.all(step => load * 980 <= step.sample.load_kg <= load * 1020)
}

test "the sensors cope with the longest, heaviest and fastest leg" {
  expect drive([leg(0, 1_000_000)], speed_kmh: 1000, load_tonnes: 10_000).size == 3600
}
