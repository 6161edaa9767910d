// A station's memory, which has room for a fixed number of trip states. Each is a session, for a
// truck that's here, or a prepared copy, for one that may be coming.
import ./analysis { TripState }
import ./history { History }
import ./ids { TripId, TruckId }
import ./messages { Preparation, Source, Upload, Visit }
import ./session { Session }
import ./turns { Exit }

// A session whose truck has been silent for this long gives up its room.
const session_lifetime = 10s

// A copy has to outlast a dead zone, but not forever, since the note that withdraws it may be lost.
pub const copy_lifetime = 10m

// How a prepared copy ends. One is withdrawn when its truck is known to have gone on without it,
// which doesn't say whether the guess was wrong.
pub table Outcome | label: Str {
  used            | "used"
  withdrawn       | "withdrawn"
  stale           | "stale on arrival"
  evicted         | "evicted for room"
  expired         | "expired"
  lost_power      | "lost in an outage"
}

pub data Held { preparation: Preparation, refreshed_at: Duration }

pub type Memory {
  pub readonly capacity: Size,
  pub readonly sessions: Map<TruckId, Session> = Map(),
  pub readonly copies: Map<TruckId, Held> = Map(),
  pub readonly peak: Size = 0,
  pub readonly prepared_count: Size = 0,
  pub readonly refused_count: Size = 0,
  pub readonly outcomes: Map<Outcome, Size> = Map(),
  opened_count: Size = 0,  // How many sessions it has opened.

  // The trip and visit that each withdrawn copy came from. Only the report reads this.
  pub readonly withdrawn: List<(TripId, Visit)> = [],
}
  // It's never overfilled, and `peak` doesn't understate how full it has been.
  claim @sessions.size + @copies.size <= @peak <= @capacity
  claim every method except [session] { @capacity == old @capacity and @peak >= old @peak }

  // Every copy that it has accepted is still here, or is counted under one outcome.
  claim @prepared_count == @copies.size + @outcomes.values().sum()
  claim @withdrawn.size == @count_of(:withdrawn)
  claim every method except [session, hold_copy] { @prepared_count == old @prepared_count }

pub fn Memory.new(capacity: Size) -> Memory { Memory { capacity } }

pub fn Memory.session(self, truck: TruckId) -> edit Session? { @sessions.get(truck) }

pub fn Memory.count_of(self, outcome: Outcome) -> Int { @outcomes.get(outcome) else 0 }

pub spec fn Memory.is_true_to(self, history: History) -> Bool {
  (every _, session in @sessions { session.state.is_true_to(history) })
    and every _, held in @copies { held.preparation.state.is_true_to(history) }
}

fn Memory.is_full(self) -> Bool { @sessions.size + @copies.size == @capacity }

fn Memory.end_copy(edit self, truck: TruckId, outcome: Outcome) {
  require @copies.has(truck)

  if outcome == :withdrawn {
    preparation = @copies[truck].preparation
    @withdrawn.push((preparation.state.trip, preparation.visit))
  }

  @copies.swap_remove(truck)
  @outcomes.get_or_insert(outcome, 0) += 1
}

// Returns the truck whose copy is for the least seen turn.
fn Memory.weakest_copy(self) -> TruckId? {
  claim (result is none) == @copies.is_empty()
  claim if result is some(truck) {
    @copies.has(truck) and every _, other in @copies {
      @copies[truck].preparation.times_seen <= other.preparation.times_seen
    }
  }

  @copies.keys().min_by(truck => @copies[truck].preparation.times_seen)
}

// Any copy that has gone was for a turn seen no more often than those of all the others.
spec fn Memory.kept_most_seen_of(self, before: Memory) -> Bool {
  every truck, held in before.copies {
    @copies.has(truck) or every _, other in before.copies {
      held.preparation.times_seen <= other.preparation.times_seen
    }
  }
}

// Replaces any session that the truck has here. Returns false if there's no room.
pub fn Memory.open_session(
  edit self,
  upload: Upload,
  take state: TripState,
  source: Source,
  guesses: List<Exit>,
  now: Duration,
) -> Bool {
  // Only other trucks' sessions can keep a truck out. Copies can't.
  claim result == ((old @sessions).has(upload.truck) or old @sessions.size < @capacity)
  claim result == @sessions.has(upload.truck)
  claim every other, _ in old @sessions { @sessions.has(other) }

  // It pushes out a copy only if it needs the room, and then just one, for the least seen turn.
  spec needs_room = result and old @is_full() and not (old @sessions).has(upload.truck)
  claim @copies.size == old @copies.size - if needs_room { 1 } else { 0 }
  claim @kept_most_seen_of(old self)

  if not @sessions.has(upload.truck) and @is_full() {
    weakest = @weakest_copy() else return false
    @end_copy(weakest, :evicted)
  }

  @sessions[upload.truck] = Session.new(@opened_count, upload, state, source, guesses, now)
  @opened_count += 1
  @peak = max(@peak, @sessions.size + @copies.size)
  true
}

// Takes out the session that was opened earliest, if there's no other way for the truck to have
// one.
pub fn Memory.give_way_to(edit self, truck: TruckId) -> Session? {
  // No session goes while there's a free room or a copy, and never more than one.
  claim @sessions.size == old @sessions.size - if result is none { 0 } else { 1 }
  claim result is none or (old @is_full() and @copies.is_empty() and not (old @sessions).has(truck))
  claim every owner, session in old @sessions {
    @sessions.has(owner) or identical(result, some(session))
  }

  claim every owner, session in old @sessions {
    @sessions.has(owner) or every _, other in old @sessions { session.number <= other.number }
  }

  if @sessions.has(truck) or @sessions.size < @capacity { return none }
  earliest = try @sessions.keys().min_by(other => @sessions[other].number)
  @sessions.swap_remove(earliest)
}

// Keeps a copy, or brings the truck's copy up to date. If there's no room, it takes the place of a
// copy for a turn that's been seen less often, or else is refused.
pub fn Memory.hold_copy(edit self, take preparation: Preparation, now: Duration) {
  claim identical(@sessions, old @sessions)
  claim @copies.size >= old @copies.size and @kept_most_seen_of(old self)
  claim every truck, held in old @copies {
    @copies.has(truck) or held.preparation.times_seen < old preparation.times_seen
  }

  // It gives up a copy only to make room for a new one, and counts each one that it takes in.
  spec is_new = not (old @copies).has(old preparation.truck)
  claim every truck, _ in old @copies { @copies.has(truck) or (is_new and old @is_full()) }
  claim @prepared_count
    == old @prepared_count + if is_new and @copies.has(old preparation.truck) { 1 } else { 0 }

  claim @copies.has(old preparation.truck)
    or (old @is_full() and every _, held in old @copies {
      held.preparation.times_seen >= old preparation.times_seen
    })

  truck = preparation.truck
  if edit @copies.get(truck) is some(held) {
    held.refreshed_at = now
    if preparation.state.count > held.preparation.state.count { held.preparation = preparation }
    return
  }

  if @is_full() {
    if @weakest_copy() is some(weakest)
        and @copies[weakest].preparation.times_seen < preparation.times_seen {
      @end_copy(weakest, :evicted)
    } else {
      @refused_count += 1
      return
    }
  }

  @copies[truck] = Held { preparation, refreshed_at: now }
  @prepared_count += 1
  @peak = max(@peak, @sessions.size + @copies.size)
}

pub type Found = usable(TripState) | stale | nothing

// Takes out the copy for a truck that has arrived. It's usable if the truck can resend all it
// lacks.
pub fn Memory.take_copy(edit self, upload: Upload) -> Found {
  claim if result is :usable(state) {
    state.trip == upload.trip and state.count >= upload.discarded()
  }

  held = @copies.get(upload.truck) else return :nothing
  state = held.preparation.state
  if state.trip != upload.trip {
    @end_copy(upload.truck, :withdrawn)
    :nothing
  } else if state.count < upload.discarded() {
    @end_copy(upload.truck, :stale)
    :stale
  } else {
    @end_copy(upload.truck, :used)
    :usable(state)
  }
}

// Drops what's held for the truck from visits before this one.
pub fn Memory.drop_before(edit self, truck: TruckId, visit: Visit) {
  if @sessions.get(truck) is some(session) and session.visit < visit {
    @sessions.swap_remove(truck)
  }

  if @copies.get(truck) is some(held) and held.preparation.visit < visit {
    @end_copy(truck, :withdrawn)
  }
}

pub fn Memory.expire(edit self, now: Duration) {
  @sessions.retain((_, session) => now - session.heard_at < session_lifetime)
  before = @copies.size
  @copies.retain((_, held) => now - held.refreshed_at < copy_lifetime)
  @outcomes.get_or_insert(:expired, 0) += before - @copies.size
}

pub fn Memory.lose_power(edit self) {
  @outcomes.get_or_insert(:lost_power, 0) += @copies.size
  @copies.clear()
  @sessions.clear()
}
