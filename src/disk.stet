// A station's disk, which keeps the longest state that was ever saved there for each trip.
import ./alarms { Alarm }
import ./analysis { TripState }
import ./history { History }
import ./ids { StationId, TripId }

// Confirms that a station has saved a state with a trip's first `count` readings. Only a disk can
// make one, and it stays true, because a disk never gives up a state for a shorter one.
pub type Receipt {
  pub readonly station: StationId,
  pub readonly trip: TripId,
  pub readonly count: Size,
}

pub type Disk {
  pub readonly station: StationId,
  pub readonly states: Map<TripId, TripState> = Map(),
}
  claim every trip, state in @states { state.trip == trip }
  claim every method {
    @station == old @station and every trip, state in old @states {
      @states.get(trip) is some(now) and now.count >= state.count
    }
  }

pub fn Disk.new(station: StationId) -> Disk { Disk { station } }

pub spec fn Disk.is_true_to(self, history: History) -> Bool {
  every _, state in @states { state.is_true_to(history) }
}

// This is the disk that the receipt names, and it holds all that the receipt says.
pub spec fn Disk.honors(self, receipt: Receipt) -> Bool {
  @station == receipt.station
    and @states.get(receipt.trip) is some(saved)
    and saved.count >= receipt.count
}

// Records a write that has finished. It has no effect if the disk already covers those readings.
pub fn Disk.save(edit self, take state: TripState) {
  claim @states.get(old state.trip) is some(saved) and saved.count >= old state.count

  trip = state.trip
  if @states.get(trip) is some(saved) and saved.count >= state.count { return }
  @states[trip] = state
}

pub fn Disk.receipt(self, trip: TripId) -> Receipt? {
  claim (result is not none) == @states.has(trip)
  claim if result is some(receipt) {
    receipt.station == @station and receipt.trip == trip and receipt.count == @states[trip].count
  }

  Receipt { station: @station, trip, count: (try @states.get(trip)).count }
}

pub fn Disk.has_alarm(self, alarm: Alarm) -> Bool {
  @states.get(alarm.trip) is some(saved) and saved.has_alarm(alarm)
}
