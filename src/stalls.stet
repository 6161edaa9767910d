// Notices when trucks keep taking each other's rooms, and get nothing saved.
//
// A session that gives way forgets what it fetched. If each one ends before both its fetch and some
// readings have arrived, parked trucks would take turns forever. So a station that has stalled
// saves the states that it fetches for them. A session that starts from the disk needs only one
// upload to make progress, however soon it gives way.
import ./ids { TripId }
import ./session { Session }

// Trucks that are getting through by themselves are left to. From a fetch's answer to a save may
// take three minutes on the slowest radio and disk, and a truck may have a turn each second.
pub const max_wasted_turns = 200

pub type Stalls {
  gave_way: Set<TripId> = Set(),           // Since a fetch was last answered for them.
  wasted_turns: Map<TripId, Int> = Map(),  // Since the station last saved anything.
  has_stalled: Bool = false,
}

pub fn Stalls.new() -> Stalls { Stalls {} }

// A trip that's under way can't be stuck here, since it will move on or end.
pub fn Stalls.note_gave_way(edit self, session: Session) {
  if session.final_count is not none { @gave_way.add(session.state.trip) }
}

// Returns whether to save the state that was fetched. A turn counts only once a fetch is answered,
// since waiting for a station that's down isn't a stall.
pub fn Stalls.note_fetched(edit self, trip: TripId) -> Bool {
  if not @gave_way.has(trip) { return false }
  @gave_way.swap_remove(trip)
  @wasted_turns.increment(trip)
  if @wasted_turns[trip] >= max_wasted_turns { @has_stalled = true }
  @has_stalled
}

pub fn Stalls.note_save(edit self) { @wasted_turns.clear() }
