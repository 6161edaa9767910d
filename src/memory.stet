// A station's memory, which has room for a fixed number of trip states. Each is a session, for a
// truck that's here, or a prepared copy, for one that may be coming.
import ./analysis { TripState }
import ./history { History }
import ./ids { TripId, TruckId }
import ./messages { Preparation, Source, Upload, Visit }
import ./session { Session }
import ./turns { Exit }

// A session whose truck has been silent for this long gives up its room.
const session_lifetime = 10s

// A copy has to outlast a dead zone, but not forever, since the note that withdraws it may be lost.
pub const copy_lifetime = 10m

// Why a prepared copy left memory. One is withdrawn when its truck is known to have gone on without
// it, which doesn't say whether the guess was wrong.
pub type Ending = used | withdrawn | stale | evicted | expired | lost_power

// A copy that has left memory, with the trip and visit that it was sent from.
pub data Ended { trip: TripId, visit: Visit, ending: Ending }

pub data Held { preparation: Preparation, refreshed_at: Duration }

fn Held.has_expired(self, now: Duration) -> Bool { now - @refreshed_at >= copy_lifetime }

fn Held.ended_as(self, ending: Ending) -> Ended {
  Ended { trip: @preparation.state.trip, visit: @preparation.visit, ending }
}

pub type Memory {
  pub readonly capacity: Size,
  pub readonly sessions: Map<TruckId, Session> = Map(),
  pub readonly copies: Map<TruckId, Held> = Map(),
  pub readonly peak: Size = 0,
  pub readonly prepared_count: Size = 0,
  pub readonly refused_count: Size = 0,
  pub readonly ended: List<Ended> = [],  // Only the report reads this, so it takes no room.
  opened_count: Size = 0,                // How many sessions it has opened.
}
  // It's never overfilled, and `peak` doesn't understate how full it has been.
  claim @sessions.size + @copies.size <= @peak <= @capacity
  claim every method except [session] { @capacity == old @capacity and @peak >= old @peak }

  // Every copy that it has accepted is still here, or has ended in just one way.
  claim @prepared_count == @copies.size + @ended.size
  claim every method except [session, hold_copy] { @prepared_count == old @prepared_count }

pub fn Memory.new(capacity: Size) -> Memory { Memory { capacity } }

pub fn Memory.session(self, truck: TruckId) -> edit Session? { @sessions.get(truck) }

pub fn Memory.count_of(self, ending: Ending) -> Int { @ended.count(one => one.ending == ending) }

pub spec fn Memory.is_true_to(self, history: History) -> Bool {
  (every _, session in @sessions { session.state.is_true_to(history) })
    and every _, held in @copies { held.preparation.state.is_true_to(history) }
}

fn Memory.is_full(self) -> Bool { @sessions.size + @copies.size == @capacity }

fn Memory.end_copy(edit self, truck: TruckId, ending: Ending) {
  require @copies.has(truck)

  @ended.push(@copies[truck].ended_as(ending))
  @copies.swap_remove(truck)
}

// Returns the truck whose copy is for the least seen turn.
fn Memory.weakest_copy(self) -> TruckId? {
  claim (result is none) == @copies.is_empty()
  claim if result is some(truck) {
    @copies.has(truck) and every _, other in @copies {
      @copies[truck].preparation.times_seen <= other.preparation.times_seen
    }
  }

  @copies.keys().min_by(truck => @copies[truck].preparation.times_seen)
}

// Any copy that has gone was for a turn seen no more often than those of all the others.
spec fn Memory.kept_most_seen_of(self, before: Memory) -> Bool {
  every truck, held in before.copies {
    @copies.has(truck) or every _, other in before.copies {
      held.preparation.times_seen <= other.preparation.times_seen
    }
  }
}

// Replaces any session that the truck has here. Returns false if there's no room.
pub fn Memory.open_session(
  edit self,
  upload: Upload,
  take state: TripState,
  source: Source,
  guesses: List<Exit>,
  now: Duration,
) -> Bool {
  // Only other trucks' sessions can keep a truck out. Copies can't.
  claim result == ((old @sessions).has(upload.truck) or old @sessions.size < @capacity)
  claim result == @sessions.has(upload.truck)
  claim every other, _ in old @sessions { @sessions.has(other) }

  // It pushes out a copy only if it needs the room, and then just one, for the least seen turn.
  spec needs_room = result and old @is_full() and not (old @sessions).has(upload.truck)
  claim @copies.size == old @copies.size - if needs_room { 1 } else { 0 }
  claim @kept_most_seen_of(old self)

  if not @sessions.has(upload.truck) and @is_full() {
    weakest = @weakest_copy() else return false
    @end_copy(weakest, :evicted)
  }

  @sessions[upload.truck] = Session.new(@opened_count, upload, state, source, guesses, now)
  @opened_count += 1
  @peak = max(@peak, @sessions.size + @copies.size)
  true
}

// Takes out the session that was opened earliest, if there's no other way for the truck to have
// one.
pub fn Memory.give_way_to(edit self, truck: TruckId) -> Session? {
  // No session goes while there's a free room or a copy, and never more than one.
  claim @sessions.size == old @sessions.size - if result is none { 0 } else { 1 }
  claim result is none or (old @is_full() and @copies.is_empty() and not (old @sessions).has(truck))
  claim every owner, session in old @sessions {
    @sessions.has(owner) or identical(result, some(session))
  }

  claim every owner, session in old @sessions {
    @sessions.has(owner) or every _, other in old @sessions { session.number <= other.number }
  }

  if @sessions.has(truck) or @sessions.size < @capacity { return none }
  earliest = try @sessions.keys().min_by(other => @sessions[other].number)
  @sessions.swap_remove(earliest)
}

// Keeps a copy, or brings the truck's copy up to date. If there's no room, it takes the place of a
// copy for a turn that's been seen less often, or else is refused.
pub fn Memory.hold_copy(edit self, take preparation: Preparation, now: Duration) {
  claim identical(@sessions, old @sessions)
  claim @copies.size >= old @copies.size and @kept_most_seen_of(old self)
  claim every truck, held in old @copies {
    @copies.has(truck) or held.preparation.times_seen < old preparation.times_seen
  }

  // It gives up a copy only to make room for a new one, and counts each one that it takes in.
  spec is_new = not (old @copies).has(old preparation.truck)
  claim every truck, _ in old @copies { @copies.has(truck) or (is_new and old @is_full()) }
  claim @prepared_count
    == old @prepared_count + if is_new and @copies.has(old preparation.truck) { 1 } else { 0 }

  claim @copies.has(old preparation.truck)
    or (old @is_full() and every _, held in old @copies {
      held.preparation.times_seen >= old preparation.times_seen
    })

  truck = preparation.truck
  if edit @copies.get(truck) is some(held) {
    held.refreshed_at = now
    if preparation.state.count > held.preparation.state.count { held.preparation = preparation }
    return
  }

  if @is_full() {
    if @weakest_copy() is some(weakest)
        and @copies[weakest].preparation.times_seen < preparation.times_seen {
      @end_copy(weakest, :evicted)
    } else {
      @refused_count += 1
      return
    }
  }

  @copies[truck] = Held { preparation, refreshed_at: now }
  @prepared_count += 1
  @peak = max(@peak, @sessions.size + @copies.size)
}

pub type Found = usable(TripState) | stale | nothing

// Takes out the copy for a truck that has arrived. It's usable if the truck can resend all it
// lacks.
pub fn Memory.take_copy(edit self, upload: Upload) -> Found {
  claim if result is :usable(state) {
    state.trip == upload.trip and state.count >= upload.discarded()
  }

  held = @copies.get(upload.truck) else return :nothing
  state = held.preparation.state
  if state.trip != upload.trip {
    @end_copy(upload.truck, :withdrawn)
    :nothing
  } else if state.count < upload.discarded() {
    @end_copy(upload.truck, :stale)
    :stale
  } else {
    @end_copy(upload.truck, :used)
    :usable(state)
  }
}

// Drops what's held for the truck from visits before this one.
pub fn Memory.drop_before(edit self, truck: TruckId, visit: Visit) {
  if @sessions.get(truck) is some(session) and session.visit < visit {
    @sessions.swap_remove(truck)
  }

  if @copies.get(truck) is some(held) and held.preparation.visit < visit {
    @end_copy(truck, :withdrawn)
  }
}

pub fn Memory.expire(edit self, now: Duration) {
  @sessions.retain((_, session) => now - session.heard_at < session_lifetime)
  expired = @copies.filter((_, held) => held.has_expired(now))
  if expired.is_empty() { return }
  @ended.append(expired.map((_, held) => held.ended_as(:expired)))
  @copies.retain((_, held) => not held.has_expired(now))
}

pub fn Memory.lose_power(edit self) {
  @ended.append(@copies.map((_, held) => held.ended_as(:lost_power)))
  @copies.clear()
  @sessions.clear()
}
