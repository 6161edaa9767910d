// A station by itself, and the messages that tests give it or expect of it.
import ./alarms { Alarm, Rule }
import ./analysis { TripState }
import ./fixtures { receipt_for, state_with, trip }
import ./ids { StationId, TripId, TruckId }
import ./messages { Note, Preparation, Source, Status, Turn, Upload, Visit }
import ./station { Action, Policy, Station }

pub const truck = TruckId(0)
pub const other_truck = TruckId(1)
pub const here = StationId(1)
pub const behind = StationId(0)
pub const ahead = StationId(2)

// Trips have begun at this station and gone on to each of `exits_seen`. Then the trucks in
// `serving` got sessions there at 0 s, in that order.
pub fn new_station(
  capacity: Size = 4,
  policy: Policy = Policy {},
  exits_seen: [Int] = [],
  serving: [Int] = [],
) -> Station {
  var station = Station.new(here, capacity, policy)
  for visit, to in exits_seen {
    turn = Turn { from: none, at: here, to: StationId(to), visit }
    _ = station.hear_note(:turned(other_truck, turn), 0s)
  }

  for sender in serving { _ = station.hear_upload(hello(sender: sender), 0s) }
  station
}

// An upload with no readings. Each truck is on the trip that has its own number.
pub fn hello(visit: Visit = 1, sender: Int = 0) -> Upload {
  Upload { truck: TruckId(sender), visit, trip: TripId(sender) }
}

// The first upload of a truck that has discarded some readings, on the last station's receipt.
pub fn arrival(discarded: Size) -> Upload {
  Upload { ..hello(visit: 2), receipt: receipt_for(discarded, at: behind) }
}

pub fn reply(visit: Visit, source: Source, counted: Size) -> Action {
  :reply(truck, Status { visit, source, counted })
}

pub fn prepare(count: Size, visit: Visit = 1, times_seen: Size = 1) -> Note {
  :prepare(Preparation { truck, visit, state: state_with(count), times_seen })
}

// Every reading of the fixtures meets this rule, so the fifth one raises the alarm.
pub const rules: List<Rule> = [Rule { limit: :celsius_at_least(60), seconds: 5 }]
pub const alarm = Alarm { trip, rule: 0, number: 4 }

pub fn watched_state(count: Size) -> TripState { state_with(count, rules: rules) }
