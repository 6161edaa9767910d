import ./fixtures { other_trip, readings, sample, state_with, trip }
import ./model { plain_alarms, plain_totals }

test "a state totals its readings" {
  var state = TripState.new(trip, [])
  temperatures: List<i16> = [85, 90, 84, 85]
  for number, tire_celsius in temperatures {
    state.offer(Reading { trip, number, sample: Sample { ..sample, tire_celsius } })
  }

  expect state.count == 4
  expect state.totals == Totals {
    metres: 40,
    kg_metres: 8_000_000,
    hottest_celsius: 90,
    lowest_kpa: 700,
    current_hot_seconds: 1,
    longest_hot_seconds: 2,
  }
}

test "a repeat, an early reading and another trip's are ignored" {
  var state = state_with(3)
  for reading in readings(0, 3) + readings(4, 6) { state.offer(reading) }
  state.offer(Reading { trip: other_trip, number: 3, sample })
  expect state.count == 3 and state.totals.metres == 30
}

test "whatever was offered before, a full resend gives the plain totals" (
  samples: List<Sample>,
  earlier: List<u8>,
) {
  var state = TripState.new(trip, [])
  for number in earlier {
    if samples.get(number) is some(early) { state.offer(Reading { trip, number, sample: early }) }
  }

  for number, resent in samples { state.offer(Reading { trip, number, sample: resent }) }

  expect state.count == samples.size and state.totals == plain_totals(samples)
}

// Returns the reading at which an alarm for three hot ones in a row is due.
fn due_among(temperatures: [i16]) -> Size? {
  var state = TripState.new(trip, [Rule { limit: :celsius_at_least(95), seconds: 3 }])
  for number, tire_celsius in temperatures {
    state.offer(Reading { trip, number, sample: Sample { ..sample, tire_celsius } })
  }

  expect state.alarms().size <= 1
  state.alarms().first()?.number
}

test due_among {
  []                           => none
  [95, 95]                     => none
  [95, 95, 95]                 => 2
  [95, 95, 94, 95, 95]         => none
  [95, 95, 94, 95, 96, 95, 95] => 5
  [99, 99, 99, 60, 99, 99, 99] => 2
}

// A sample whose values are each at one of the limits below, or just to one side of it.
data NearLimits { celsius: Offset, kpa: Offset, kg: Offset }
type Offset = Int where -1 <= it <= 1
type ShortSpell = Int where 1 <= it <= 4

test "a state has the plain alarms after every reading, even if each is offered twice" (
  drawn: List<NearLimits>,
  seconds: ShortSpell,
) {
  rules = [
    Rule { limit: :celsius_at_least(-5), seconds },
    Rule { limit: :kpa_at_most(600), seconds },
    Rule { limit: :tonnes_at_least(240), seconds },
  ]
  samples = drawn.map(near => Sample {
    metres: 1,
    load_kg: u32(240_000 + near.kg),
    tire_celsius: i16(-5 + near.celsius),
    tire_kpa: u16(600 + near.kpa),
  })

  var state = TripState.new(trip, rules)
  for number, taken in samples {
    for _ in 0..2 { state.offer(Reading { trip, number, sample: taken }) }
    expect state.alarms() == plain_alarms(trip, rules, samples[..number + 1])
  }
}
