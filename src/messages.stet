// What the nodes say to each other. Any message may be lost, repeated or overtaken.
import ./analysis { Reading, TripState }
import ./disk { Receipt }
import ./history { History }
import ./ids { StationId, TripId, TruckId }

// A truck numbers its visits. One begins when it comes to another station or moves on to its next
// trip, so a higher number makes everything with a lower one out of date.
pub type Visit = Size

// The truck left station `at` for the next one, where it began this visit. It had come from `from`,
// unless its trip began there.
pub data Turn { from: StationId?, at: StationId, to: StationId, visit: Visit }

// From a truck to the station that's near. The first of a visit has no readings, since the truck
// doesn't yet know which ones the station lacks.
pub data Upload {
  truck: TruckId,
  visit: Visit,
  trip: TripId,
  receipt: Receipt? = none,      // The truck has discarded what this covers.
  came_from: StationId? = none,  // The station before this one, unless its trip began here.
  turn: Turn? = none,            // The truck's latest, which may be from an earlier trip.
  readings: List<Reading> = [],
  final_count: Size? = none,  // How many readings there are, once the trip has ended.
}

pub fn Upload.discarded(self) -> Size { @receipt?.count else 0 }

pub spec fn Upload.is_true_to(self, history: History) -> Bool {
  every reading in @readings { history.has(reading) }
}

// The report's row for a handover. It travels with a session and its replies, but no node acts on
// it. `Session.had_to_fetch` is what says whether one session needed a fetch.
pub table Source | label: Str {
  prepared       | "prepared copy"
  stale          | "fetched, stale copy"
  fetched        | "fetched, no copy"
  local          | "needed no copy"
}

// From a station that has taken over, to the truck.
pub data Status { visit: Visit, source: Source, counted: Size, receipt: Receipt? = none }

// A copy of the state from this visit, for a station that the truck may come to next. `times_seen`
// is how often the sender has seen that turn.
pub data Preparation { truck: TruckId, visit: Visit, state: TripState, times_seen: Size }

// From one station to another.
pub type Note =
  | fetch(truck: TruckId, trip: TripId, reply_to: StationId)  // Asks for a saved state.
  | fetched(truck: TruckId, state: TripState)
  | turned(truck: TruckId, turn: Turn)  // To the station that the truck has just left.
  | prepare(Preparation)
  | withdraw(truck: TruckId, before: Visit)  // Copies from earlier visits won't be needed.

pub spec fn Note.is_true_to(self, history: History) -> Bool {
  match self {
    :fetched(_, state) => state.is_true_to(history)
    :prepare(preparation) => preparation.state.is_true_to(history)
    :fetch(_, _, _) | :turned(_, _) | :withdraw(_, _) => true
  }
}
