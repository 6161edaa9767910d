// Values that the tests of several modules share.
import ./alarms { Rule }
import ./analysis { Reading, Sample, TripState }
import ./disk { Disk, Receipt }
import ./ids { StationId, TripId }

pub const trip = TripId(0)
pub const other_trip = TripId(1)
pub const sample = Sample { metres: 10, load_kg: 200_000, tire_celsius: 60, tire_kpa: 700 }

// Returns the readings of `trip` that are numbered `from..to`.
pub fn readings(from: Size, to: Size) -> List<Reading> {
  List.filled_by(to - from, at => Reading { trip, number: from + at, sample })
}

pub fn state_with(count: Size, of: TripId = trip, rules: [Rule] = []) -> TripState {
  var state = TripState.new(of, rules)
  for number in 0..count { state.offer(Reading { trip: of, number, sample }) }
  state
}

pub fn receipt_for(count: Size, of: TripId = trip, at: StationId = StationId(0)) -> Receipt {
  var disk = Disk.new(at)
  disk.save(state_with(count, of))
  disk.receipt(of) else panic("it was just saved")
}
