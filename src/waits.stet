// The trucks that a station has kept out for lack of room, and since when.
import ./ids { TruckId }
import ./messages { Upload, Visit }

// A wait counts only during its visit, which ends when the truck leaves or uploads another trip.
pub data Wait { visit: Visit, since: Duration }

pub type Waits {
  pub readonly limit: Duration?,  // Without one, no wait is ever long enough, so none is noted.
  pub readonly by_truck: Map<TruckId, Wait> = Map(),
}

pub fn Waits.new(limit: Duration?) -> Waits { Waits { limit } }

// Whether the upload's truck has waited long enough for a session to give way.
pub fn Waits.is_due(self, upload: Upload, now: Duration) -> Bool {
  limit = @limit else return false
  wait = @by_truck.get(upload.truck) else return false
  wait.visit == upload.visit and now - wait.since >= limit
}

// Notes whether an upload that asked for a session got one.
pub fn Waits.note(edit self, upload: Upload, has_room: Bool, now: Duration) {
  if @limit is none { return }
  if has_room {
    @by_truck.swap_remove(upload.truck)
  } else if @by_truck.get(upload.truck)?.visit != upload.visit {
    @by_truck[upload.truck] = Wait { visit: upload.visit, since: now }
  }
}

pub fn Waits.lose_power(edit self) { @by_truck.clear() }
