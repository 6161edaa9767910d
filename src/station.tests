import ./fixtures { other_trip, readings, receipt_for, state_with, trip }
import ./station_fixtures {
  ahead, alarm, arrival, behind, hello, here, new_station, other_truck, prepare, reply, rules,
  truck, watched_state,
}

// Sessions and saves

test "readings are confirmed only when their save has finished" {
  var station = new_station()
  expect station.hear_upload(Upload { ..hello(), readings: readings(0, 9) }, 0s)
    == [reply(1, :local, 9)]
  expect station.hear_upload(Upload { ..hello(), readings: readings(5, 10) }, 1s)
    == [reply(1, :local, 10), :write(truck, state_with(10))]
  expect station.hear_upload(Upload { ..hello(), readings: readings(10, 11) }, 2s)
    == [reply(1, :local, 11)]

  status = Status { visit: 1, source: :local, counted: 11, receipt: receipt_for(10, at: here) }
  expect station.finish_write(truck, state_with(10), 2s) == [:reply(truck, status)]
}

test "a trip's last reading is saved at once, and its receipt can be asked for again" {
  var station = new_station()
  last = Upload { ..hello(), readings: readings(0, 3), final_count: 3 }
  expect station.hear_upload(last, 0s) == [reply(1, :local, 3), :write(truck, state_with(3))]

  confirmation = station.finish_write(truck, state_with(3), 0s)
  expect station.memory.sessions.is_empty()
  expect station.hear_upload(last, 1s) == confirmation
  expect station.memory.sessions.is_empty()
}

test "a trip's last state is written once, however often the truck asks" {
  var station = new_station()
  last = Upload { ..hello(), readings: readings(0, 3), final_count: 3 }
  _ = station.hear_upload(last, 0s)
  expect station.hear_upload(last, 1s) == [reply(1, :local, 3)]
}

test "a session that's overtaken by an earlier one's save catches up from the disk" {
  var station = new_station()
  _ = station.hear_upload(Upload { ..hello(), readings: readings(0, 10) }, 0s)
  expect station.hear_upload(hello(), 20s) == [reply(1, :local, 0)]

  _ = station.finish_write(truck, state_with(10), 21s)
  receipt = receipt_for(10, at: here)
  expect station.hear_upload(Upload { ..hello(), receipt }, 22s)
    == [:reply(truck, Status { visit: 1, source: :local, counted: 10, receipt })]
}

test "a full station makes a truck wait until another falls silent" {
  var station = new_station(capacity: 1, serving: [1])
  expect station.hear_upload(hello(), 9s) == []
  expect station.hear_upload(hello(), 10s) == [reply(1, :local, 0)]
}

test "an upload from an earlier visit is ignored" {
  var station = new_station()
  _ = station.hear_upload(hello(visit: 3), 0s)
  expect station.hear_upload(hello(visit: 1), 0s) == []
}

// Fetches

test "a station that lacks discarded readings fetches them before it takes over" {
  var station = new_station()
  fetch = Action.tell(behind, :fetch(truck, trip, here))
  expect station.hear_upload(arrival(20), 0s) == [fetch]
  expect station.hear_note(:fetched(truck, state_with(19)), 0s) == []
  expect station.hear_note(:fetched(truck, state_with(20, of: other_trip)), 0s) == []
  expect station.hear_upload(arrival(20), 1s) == [fetch]
  expect station.hear_note(:fetched(truck, state_with(20)), 1s) == [reply(2, :fetched, 20)]
  expect station.hear_note(:fetched(truck, state_with(20)), 1s) == []
}

test "a fetch gets the state from the disk" {
  var station = new_station()
  _ = station.finish_write(truck, state_with(10), 0s)
  expect station.hear_note(:fetch(truck, trip, behind), 0s)
    == [:tell(behind, :fetched(truck, state_with(10)))]
}

test "a save from an earlier visit doesn't make a station take over while it's still fetching" {
  var station = new_station()
  _ = station.hear_upload(arrival(20), 0s)
  expect station.finish_write(truck, state_with(10), 0s) == []
}

// Learning turns

test "a station tells the last one which way the truck went" {
  var station = new_station()
  turn = Turn { from: none, at: behind, to: here, visit: 1 }
  expect station.hear_upload(Upload { ..hello(), turn }, 0s)
    == [:tell(behind, :turned(truck, turn)), reply(1, :local, 0)]
  expect station.hear_upload(Upload { ..hello(), turn }, 1s) == [reply(1, :local, 0)]
}

test "news of a turn frees the truck's room, and is counted once however often it comes" {
  var station = new_station()
  _ = station.hear_upload(hello(), 0s)
  turn = Turn { from: behind, at: here, to: ahead, visit: 2 }
  for _ in 0..3 { _ = station.hear_note(:turned(truck, turn), 1s) }
  expect station.turns.exits_after(behind) == [Exit { to: ahead, times_seen: 1 }]
  expect station.hear_upload(hello(), 1s) == [] and station.memory.sessions.is_empty()
}

test "after a power cut, a station still prepares for its turns, and doesn't count them again" {
  var station = new_station(exits_seen: [2, 3, 3])
  _ = station.hear_upload(hello(), 0s)
  station.lose_power(0s)
  expect station.memory.sessions.is_empty()

  repeat = Turn { from: none, at: here, to: StationId(3), visit: 2 }
  expect station.hear_note(:turned(other_truck, repeat), 1s) == []
  expect station.hear_upload(hello(), 1s)[1..] == [copy_to(3, 2), copy_to(2, 1)]
}

// Sending copies

test "a state goes ahead on taking over, and again with each receipt" {
  var station = new_station(exits_seen: [Int(ahead)])
  expect station.hear_upload(hello(), 0s) == [reply(1, :local, 0), :tell(ahead, prepare(0))]
  expect station.hear_upload(Upload { ..hello(), readings: readings(0, 10) }, 1s)
    == [reply(1, :local, 10), :write(truck, state_with(10))]
  expect station.finish_write(truck, state_with(10), 1s)[1..] == [:tell(ahead, prepare(10))]
}

fn copy_to(station: Int, times_seen: Size) -> Action {
  :tell(StationId(station), prepare(0, times_seen: times_seen))
}

test "copies go along as many turns as policy says, most seen first, with each turn's count" {
  copies = each(0..=5)
  var station = new_station(policy: Policy { copies }, exits_seen: [2, 3, 3, 3, 4, 4, 5, 5, 5, 5])
  ranked = [copy_to(5, 4), copy_to(3, 3), copy_to(4, 2), copy_to(2, 1)]
  expect station.hear_upload(hello(), 0s)[1..] == ranked.first_items(copies)
}

test "nothing is prepared for a trip that has ended, or from another way in's turns" {
  var station = new_station(exits_seen: [2])
  upload = each(Upload { ..hello(), final_count: 5 }, Upload { ..hello(), came_from: behind })
  expect station.hear_upload(upload, 0s).last() == reply(1, :local, 0)
}

test "a station that sends no copies withdraws none" {
  var station = new_station(policy: Policy { copies: 0 }, exits_seen: [3])
  turn = Turn { from: none, at: here, to: ahead, visit: 2 }
  expect station.hear_note(:turned(truck, turn), 0s) == []
}

// Holding copies

test "a copy takes over at once, unless the truck has discarded a reading that it lacks" {
  var station = new_station()
  _ = station.hear_note(prepare(20), 0s)
  var other = copy station
  expect station.hear_upload(arrival(20), 1s) == [reply(2, :prepared, 20)]
  expect other.hear_upload(arrival(21), 1s) == [:tell(behind, :fetch(truck, trip, here))]
  expect other.hear_note(:fetched(truck, state_with(21)), 1s) == [reply(2, :stale, 21)]
}

test "a copy gets the room of a truck that has fallen silent" {
  var station = new_station(capacity: 1, serving: [1])
  _ = station.hear_note(prepare(20), 9s)
  expect not station.memory.copies.has(truck)

  _ = station.hear_note(prepare(20), 10s)
  expect station.memory.copies.has(truck)
}

test "a copy that comes after its withdrawal, or after the truck, isn't kept" {
  var station = new_station()
  _ = if each(true, false) {
    station.hear_note(:withdraw(truck, 2), 0s)
  } else {
    station.hear_upload(arrival(20), 0s)
  }

  _ = station.hear_note(prepare(20), 0s)
  expect station.memory.prepared_count == 0
}

test "a late withdrawal leaves a newer copy alone" {
  var station = new_station()
  _ = station.hear_note(prepare(20, visit: 2), 0s)
  _ = station.hear_note(:withdraw(truck, 2), 0s)
  expect station.memory.copies.has(truck)
}

test "a late withdrawal leaves the session of a truck that did come" {
  var station = new_station()
  _ = station.hear_upload(Upload { ..hello(visit: 2), readings: readings(0, 5) }, 0s)
  _ = station.hear_note(:withdraw(truck, 2), 0s)
  expect station.hear_upload(hello(visit: 2), 1s) == [reply(2, :local, 5)]
}

// Alarms

test "an alarm is raised once, as soon as its reading is counted" {
  var station = new_station(policy: Policy { rules })
  expect station.hear_upload(Upload { ..hello(), readings: readings(0, 4) }, 0s)
    == [reply(1, :local, 4)]
  expect station.hear_upload(Upload { ..hello(), readings: readings(4, 5) }, 1s)
    == [reply(1, :local, 5), :raise(alarm)]
  expect station.hear_upload(Upload { ..hello(), readings: readings(4, 6) }, 2s)
    == [reply(1, :local, 6)]
}

test "a copy's alarm is raised when it takes over, and not while it's only held" {
  var station = new_station(policy: Policy { rules })
  preparation = Preparation { truck, visit: 1, state: watched_state(20), times_seen: 1 }
  expect station.hear_note(:prepare(preparation), 0s) == []
  expect station.hear_upload(arrival(20), 1s) == [reply(2, :prepared, 20), :raise(alarm)]
}

test "a fetched state's alarm is raised, unless the control room has answered it" {
  var station = new_station(policy: Policy { rules })
  _ = station.hear_upload(arrival(20), 0s)
  var told = copy station
  told.hear_answer(alarm)

  note = Note.fetched(truck, watched_state(20))
  expect station.hear_note(note, 0s) == [reply(2, :fetched, 20), :raise(alarm)]
  expect told.hear_note(note, 0s) == [reply(2, :fetched, 20)]
}

test "an alarm doesn't wait for a fetch, if a late upload brings its reading" {
  var station = new_station(policy: Policy { rules })
  _ = station.hear_upload(arrival(20), 0s)
  late = Upload { ..hello(visit: 2), readings: readings(0, 5) }
  expect station.hear_upload(late, 0s) == [:raise(alarm)]
}

test "a power cut keeps a saved alarm, and an unsaved one is raised again" {
  var station = new_station(policy: Policy { rules })
  upload = Upload { ..hello(), readings: readings(0, 5) }
  _ = station.hear_upload(upload, 0s)
  saved_count = each(4, 5)
  _ = station.finish_write(truck, watched_state(saved_count), 0s)

  station.lose_power(1s)
  expect station.outbox.waiting.has(alarm) == (saved_count == 5)
  expect station.hear_upload(upload, 2s).has(:raise(alarm)) == (saved_count == 4)
}

const short_wait = Policy { wait_limit: 3s }

fn Station.hear_from(edit self, sender: Int, now: Duration, visit: Visit = 1) {
  _ = @hear_upload(hello(visit, sender), now)
}

fn Station.served(self) -> List<Int> { @memory.sessions.keys().map(id => Int(id)).sorted() }

test "a truck takes a room once it has waited, and the one that gave way isn't told" {
  var station = new_station(1, short_wait, serving: [1])
  expect station.hear_upload(hello(), 1s) == []
  expect station.hear_upload(hello(), 3999ms) == []
  expect station.hear_upload(hello(), 4s) == [reply(1, :local, 0)]
  expect station.served() == [0]
}

test "a truck that gave way waits afresh, from when it's next kept out" {
  var station = new_station(1, short_wait, serving: [1])
  for (sender, turned_away_at) in [(0, 1s), (1, 6s), (0, 11s)] {
    station.hear_from(sender, turned_away_at)
    station.hear_from(sender, turned_away_at + 2s)
    expect station.served() == [1 - sender]

    station.hear_from(sender, turned_away_at + 3s)
    expect station.served() == [sender]
  }
}

test "sessions give way in the order that they were opened, even in one instant" {
  var station = new_station(4, short_wait, serving: [3, 4, 1, 2])
  station.hear_from(4, 0s, visit: 2)
  station.hear_from(3, 1s)
  for sender in 5..10 { station.hear_from(sender, 1s) }
  for at, earliest in [3, 1, 2, 4, 5] {
    others = station.served().filter(id => id != earliest)
    station.hear_from(5 + at, 4s)
    expect station.served() == others + [5 + at]
  }
}

test "a truck that has waited takes a free room, or a copy's, before a session's" {
  var station = new_station(2, short_wait, serving: [1, 2])
  station.hear_from(3, 0s)
  _ = station.hear_note(:withdraw(TruckId(2), 2), 1s)
  if each(true, false) { _ = station.hear_note(prepare(20), 1s) }
  station.hear_from(3, each(2s, 3s))
  expect station.served() == [1, 3] and station.memory.copies.is_empty()
}

test "a wait begins again with a new visit, or after a power cut" {
  var station = new_station(1, short_wait, serving: [1])
  station.hear_from(0, 0s)
  visit = each(1, 2)
  if visit == 1 {
    station.lose_power(1s)
    station.hear_from(1, 2s)
  }

  for now in [3s, 5s] { expect station.hear_upload(hello(visit), now) == [] }
  expect station.hear_upload(hello(visit), 6s) == [reply(visit, :local, 0)]
}

test "a late upload from a truck that's known to have left takes no room" {
  var station = new_station(1, short_wait, serving: [1])
  station.hear_from(0, 0s)
  _ = station.hear_note(:turned(truck, Turn { from: none, at: here, to: ahead, visit: 2 }), 1s)
  station.hear_from(0, 3s)
  expect station.served() == [1]
}

test "a session's save finishes after it gives way, and its truck goes on from there" {
  var station = new_station(1, short_wait, serving: [0])
  station.hear_from(1, 0s)
  _ = station.hear_upload(Upload { ..hello(), readings: readings(0, 10) }, 1s)
  _ = station.hear_upload(Upload { ..hello(), readings: readings(10, 12) }, 2s)
  station.hear_from(1, 3s)
  expect station.finish_write(truck, state_with(10), 4s) == []

  // As after a silence, the new session saves again what the truck has no receipt for.
  station.hear_from(0, 4s)
  status = Status { visit: 1, source: :local, counted: 10, receipt: receipt_for(10, at: here) }
  expect station.hear_upload(hello(), 7s) == [:reply(truck, status), :write(truck, state_with(10))]
}

// The upload's truck waits 3 s for the only room, and 3 s later gives it back to truck 1.
fn Station.lend_room(edit self, upload: Upload, from: Duration) {
  for now in [from, from + 3s] { _ = @hear_upload(upload, now) }
  expect @served() == [0]

  for now in [from + 3s, from + 6s] { @hear_from(1, now) }
  expect @served() == [1]
}

fn fetched(count: Size) -> Note { :fetched(truck, state_with(count)) }

fn write(count: Size) -> Action { :write(truck, state_with(count)) }

test "each time a session gives way, just the next fetched state for its trip is saved" {
  var station = new_station(1, short_wait, serving: [1])
  upload = each(arrival(20), Upload { ..arrival(20), final_count: 30 }, hello())
  for from in [0s, 6s] {
    station.lend_room(upload, from)
    expect station.hear_note(:fetched(truck, state_with(20, of: TripId(7))), from + 6s) == []
    expect station.hear_note(fetched(20), from + 6s) == [write(20)]
    expect station.hear_note(fetched(20), from + 6s) == []
  }
}

test "two sessions that give way before a fetched state comes are owed one save" {
  var station = new_station(1, short_wait, serving: [1])
  for from in [0s, 6s] { station.lend_room(arrival(20), from) }
  expect station.hear_note(fetched(20), 12s) == [write(20)]
  expect station.hear_note(fetched(20), 12s) == []
}

test "a fetched state isn't saved after a power cut, or for a session that only fell silent" {
  var station = new_station(1, short_wait, serving: [1])
  station.lend_room(arrival(20), 0s)
  station.lose_power(6s)
  expect station.hear_note(fetched(20), 7s) == []

  _ = station.hear_upload(arrival(20), 8s)
  station.hear_from(1, 18s)
  expect station.served() == [1] and station.hear_note(fetched(20), 18s) == []
}

test "a fetched state is saved during a later session, needed or not, and its truck is told" {
  var station = new_station(1, short_wait, serving: [1])
  station.lend_room(arrival(20), 0s)
  for now in [6s, 9s] { _ = station.hear_upload(arrival(20), now) }
  var served = copy station
  expect served.hear_note(fetched(20), 9s) == [reply(2, :fetched, 20), write(20)]
  expect station.hear_note(fetched(10), 9s) == [write(10)]

  status = Status { visit: 2, source: :fetched, counted: 20, receipt: receipt_for(20, at: here) }
  expect served.finish_write(truck, state_with(20), 10s) == [:reply(truck, status)]
}

test "a fetched state that's saved with no session raises its alarms once it's on the disk" {
  var station = new_station(1, Policy { ..short_wait, rules }, serving: [1])
  station.lend_room(arrival(20), 0s)
  expect station.hear_note(:fetched(truck, watched_state(20)), 6s)
    == [:write(truck, watched_state(20))]
  expect station.finish_write(truck, watched_state(20), 7s) == [:raise(alarm)]
}

// The truck waits for the room again, and this is the source in the reply that it gets.
fn Station.source_of_next_session(edit self, upload: Upload) -> Source? {
  @hear_from(1, 7s)
  _ = @hear_upload(upload, 7s)
  [:reply(_, status), ..] = @hear_upload(upload, 10s) else return none
  status.source
}

test "a takeover from the disk is fetched if a fetch gave way in that visit, power cut or not" {
  var station = new_station(1, short_wait)
  if each(true, false) { _ = station.hear_note(prepare(10), 0s) }
  _ = station.hear_upload(arrival(20), 0s)
  for now in [0s, 3s] { station.hear_from(1, now) }
  _ = station.finish_write(truck, state_with(20), 4s)
  if each(true, false) { station.lose_power(5s) }

  var later = copy station
  expect station.source_of_next_session(arrival(20)) == :fetched
  expect later.source_of_next_session(Upload { ..arrival(20), visit: 4 }) == :local
}

test "a takeover from the disk needed no copy if the session that gave way didn't fetch" {
  var station = new_station(1, short_wait)
  _ = station.finish_write(truck, state_with(20), 0s)
  if each(true, false) { _ = station.hear_note(prepare(20), 0s) }
  _ = station.hear_upload(arrival(20), 0s)
  for now in [0s, 3s] { station.hear_from(1, now) }
  expect station.source_of_next_session(arrival(20)) == :local
}
