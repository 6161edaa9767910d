import ./fixtures { other_trip, readings, sample, state_with, trip }
import ./model { plain_totals }

test "a state totals its readings" {
  var state = TripState.new(trip)
  temperatures: List<i16> = [85, 90, 84, 85]
  for number, tire_celsius in temperatures {
    state.offer(Reading { trip, number, sample: Sample { ..sample, tire_celsius } })
  }

  expect state.count == 4
  expect state.totals == Totals {
    metres: 40,
    kg_metres: 8_000_000,
    hottest_celsius: 90,
    lowest_kpa: 700,
    current_hot_seconds: 1,
    longest_hot_seconds: 2,
  }
}

test "a repeat, an early reading and another trip's are ignored" {
  var state = state_with(3)
  for reading in readings(0, 3) + readings(4, 6) { state.offer(reading) }
  state.offer(Reading { trip: other_trip, number: 3, sample })
  expect state.count == 3 and state.totals.metres == 30
}

test "whatever was offered before, a full resend gives the plain totals" (
  samples: List<Sample>,
  earlier: List<u8>,
) {
  var state = TripState.new(trip)
  for number in earlier {
    if samples.get(number) is some(early) { state.offer(Reading { trip, number, sample: early }) }
  }

  for number, resent in samples { state.offer(Reading { trip, number, sample: resent }) }

  expect state.count == samples.size and state.totals == plain_totals(samples)
}
