// How a full station shares its rooms, in a mine with `wait_seconds`.
//
// A truck that's kept out waits. Once it has waited long enough, the earliest session gives way to
// it. That session forgets what it fetched, and its truck's next one may be too short to fetch it
// again. So the station owes that trip a save of its next fetched state, since a session that
// starts from the disk makes progress with a single upload.
import ./ids { TripId, TruckId }
import ./memory { Memory }
import ./messages { Upload, Visit }

// A wait counts only during its visit, which ends when the truck leaves or uploads another trip.
pub data Wait { visit: Visit, since: Duration }

pub type GivingWay {
  pub readonly wait_limit: Duration?,  // Without one, no wait is long enough, so none is noted.
  pub readonly waits: Map<TruckId, Wait> = Map(),
  pub readonly owed_saves: Set<TripId> = Set(),
  interrupted_fetches: Set<(TripId, Visit)> = Set(),
}

pub fn GivingWay.new(wait_limit: Duration?) -> GivingWay { GivingWay { wait_limit } }

// Ends a session, if the upload's truck has waited long enough and has no other way to get a room.
pub fn GivingWay.make_room(edit self, edit memory: Memory, upload: Upload, now: Duration) {
  if not @has_waited_enough(upload, now) { return }
  ended = memory.give_way_to(upload.truck) else return
  @owed_saves.add(ended.state.trip)
  if ended.had_to_fetch { @interrupted_fetches.add((ended.state.trip, ended.visit)) }
}

fn GivingWay.has_waited_enough(self, upload: Upload, now: Duration) -> Bool {
  limit = @wait_limit else return false
  wait = @waits.get(upload.truck) else return false
  wait.visit == upload.visit and now - wait.since >= limit
}

// Begins or ends a wait, by whether an upload that asked for a session got one.
pub fn GivingWay.update_wait(edit self, upload: Upload, has_room: Bool, now: Duration) {
  if @wait_limit is none { return }
  if has_room {
    @waits.swap_remove(upload.truck)
  } else if @waits.get(upload.truck)?.visit != upload.visit {
    @waits[upload.truck] = Wait { visit: upload.visit, since: now }
  }
}

// A fetched state has come for this trip. Returns whether the station has to save it.
pub fn GivingWay.take_owed_save(edit self, trip: TripId) -> Bool { @owed_saves.swap_remove(trip) }

// Whether an earlier session of the upload's visit had to fetch, and gave way.
pub fn GivingWay.has_interrupted_fetch(self, upload: Upload) -> Bool {
  @interrupted_fetches.has((upload.trip, upload.visit))
}

// The interrupted fetches stay, since they only choose a handover's row in the report.
pub fn GivingWay.lose_power(edit self) {
  @waits.clear()
  @owed_saves.clear()
}
