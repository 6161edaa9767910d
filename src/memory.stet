// A station's memory, which has room for a fixed number of trip states.
import ./ids { TruckId }
import ./messages { Visit }
import ./session { Session }

// A session whose truck has been silent for this long gives up its room.
const session_lifetime = 10s

pub type Memory {
  pub readonly capacity: Size,
  pub readonly sessions: Map<TruckId, Session> = Map(),
  pub readonly peak: Size = 0,
}
  // It's never overfilled, and `peak` doesn't understate how full it has been.
  claim @sessions.size <= @peak <= @capacity
  claim every method except [session] { @capacity == old @capacity and @peak >= old @peak }

pub fn Memory.new(capacity: Size) -> Memory { Memory { capacity } }

pub fn Memory.session(self, truck: TruckId) -> edit Session? { @sessions.get(truck) }

// Replaces any session that the truck has here. Returns false if there's no room.
pub fn Memory.open_session(edit self, truck: TruckId, take session: Session) -> Bool {
  claim result == ((old @sessions).has(truck) or old @sessions.size < @capacity)
  claim result == @sessions.has(truck)

  if not @sessions.has(truck) and @sessions.size == @capacity { return false }
  @sessions[truck] = session
  @peak = max(@peak, @sessions.size)
  true
}

// Drops what's held for the truck from visits before this one.
pub fn Memory.drop_before(edit self, truck: TruckId, visit: Visit) {
  if @sessions.get(truck) is some(session) and session.visit < visit {
    @sessions.swap_remove(truck)
  }
}

pub fn Memory.expire(edit self, now: Duration) {
  @sessions.retain((_, session) => now - session.heard_at < session_lifetime)
}
