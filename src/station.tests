import ./fixtures { other_trip, readings, receipt_for, state_with, trip }
import ./station_fixtures {
  ahead, alarm, arrival, behind, hello, here, new_station, other_truck, prepare, reply, rules,
  truck, watched_state,
}

// Sessions and saves

test "readings are confirmed only when their save has finished" {
  var station = new_station()
  expect station.hear_upload(Upload { ..hello(), readings: readings(0, 9) }, 0s)
    == [reply(1, :local, 9)]
  expect station.hear_upload(Upload { ..hello(), readings: readings(5, 10) }, 1s)
    == [reply(1, :local, 10), :write(truck, state_with(10))]
  expect station.hear_upload(Upload { ..hello(), readings: readings(10, 11) }, 2s)
    == [reply(1, :local, 11)]

  status = Status { visit: 1, source: :local, counted: 11, receipt: receipt_for(10, at: here) }
  expect station.finish_write(truck, state_with(10), 2s) == [:reply(truck, status)]
}

test "a trip's last reading is saved at once, and its receipt can be asked for again" {
  var station = new_station()
  last = Upload { ..hello(), readings: readings(0, 3), final_count: 3 }
  expect station.hear_upload(last, 0s) == [reply(1, :local, 3), :write(truck, state_with(3))]

  confirmation = station.finish_write(truck, state_with(3), 0s)
  expect station.memory.sessions.is_empty()
  expect station.hear_upload(last, 1s) == confirmation
  expect station.memory.sessions.is_empty()
}

test "a trip's last state is written once, however often the truck asks" {
  var station = new_station()
  last = Upload { ..hello(), readings: readings(0, 3), final_count: 3 }
  _ = station.hear_upload(last, 0s)
  expect station.hear_upload(last, 1s) == [reply(1, :local, 3)]
}

test "a session that's overtaken by an earlier one's save catches up from the disk" {
  var station = new_station()
  _ = station.hear_upload(Upload { ..hello(), readings: readings(0, 10) }, 0s)
  expect station.hear_upload(hello(), 20s) == [reply(1, :local, 0)]

  _ = station.finish_write(truck, state_with(10), 21s)
  receipt = receipt_for(10, at: here)
  expect station.hear_upload(Upload { ..hello(), receipt }, 22s)
    == [:reply(truck, Status { visit: 1, source: :local, counted: 10, receipt })]
}

test "a full station makes a truck wait until another falls silent" {
  var station = new_station(capacity: 1, serving: [1])
  expect station.hear_upload(hello(), 9s) == []
  expect station.hear_upload(hello(), 10s) == [reply(1, :local, 0)]
}

test "an upload from an earlier visit is ignored" {
  var station = new_station()
  _ = station.hear_upload(hello(visit: 3), 0s)
  expect station.hear_upload(hello(visit: 1), 0s) == []
}

// Fetches

test "a station that lacks discarded readings fetches them before it takes over" {
  var station = new_station()
  fetch = Action.tell(behind, :fetch(truck, trip, here))
  expect station.hear_upload(arrival(20), 0s) == [fetch]
  expect station.hear_note(:fetched(truck, state_with(19)), 0s) == []
  expect station.hear_note(:fetched(truck, state_with(20, of: other_trip)), 0s) == []
  expect station.hear_upload(arrival(20), 1s) == [fetch]
  expect station.hear_note(:fetched(truck, state_with(20)), 1s) == [reply(2, :fetched, 20)]
  expect station.hear_note(:fetched(truck, state_with(20)), 1s) == []
}

test "a fetch gets the state from the disk" {
  var station = new_station()
  _ = station.finish_write(truck, state_with(10), 0s)
  expect station.hear_note(:fetch(truck, trip, behind), 0s)
    == [:tell(behind, :fetched(truck, state_with(10)))]
}

test "a save from an earlier visit doesn't make a station take over while it's still fetching" {
  var station = new_station()
  _ = station.hear_upload(arrival(20), 0s)
  expect station.finish_write(truck, state_with(10), 0s) == []
}

// Learning turns

test "a station tells the last one which way the truck went" {
  var station = new_station()
  turn = Turn { from: none, at: behind, to: here, visit: 1 }
  expect station.hear_upload(Upload { ..hello(), turn }, 0s)
    == [:tell(behind, :turned(truck, turn)), reply(1, :local, 0)]
  expect station.hear_upload(Upload { ..hello(), turn }, 1s) == [reply(1, :local, 0)]
}

test "news of a turn frees the truck's room, and is counted once however often it comes" {
  var station = new_station()
  _ = station.hear_upload(hello(), 0s)
  turn = Turn { from: behind, at: here, to: ahead, visit: 2 }
  for _ in 0..3 { _ = station.hear_note(:turned(truck, turn), 1s) }
  expect station.turns.exits_after(behind) == [Exit { to: ahead, times_seen: 1 }]
  expect station.hear_upload(hello(), 1s) == [] and station.memory.sessions.is_empty()
}

test "after a power cut, a station still prepares for its turns, and doesn't count them again" {
  var station = new_station(exits_seen: [2, 3, 3])
  _ = station.hear_upload(hello(), 0s)
  station.lose_power(0s)
  expect station.memory.sessions.is_empty()

  repeat = Turn { from: none, at: here, to: StationId(3), visit: 2 }
  expect station.hear_note(:turned(other_truck, repeat), 1s) == []
  expect station.hear_upload(hello(), 1s)[1..] == [copy_to(3, 2), copy_to(2, 1)]
}

// Sending copies

test "a state goes ahead on taking over, and again with each receipt" {
  var station = new_station(exits_seen: [Int(ahead)])
  expect station.hear_upload(hello(), 0s) == [reply(1, :local, 0), :tell(ahead, prepare(0))]
  expect station.hear_upload(Upload { ..hello(), readings: readings(0, 10) }, 1s)
    == [reply(1, :local, 10), :write(truck, state_with(10))]
  expect station.finish_write(truck, state_with(10), 1s)[1..] == [:tell(ahead, prepare(10))]
}

fn copy_to(station: Int, times_seen: Size) -> Action {
  :tell(StationId(station), prepare(0, times_seen: times_seen))
}

test "copies go along as many turns as policy says, most seen first, with each turn's count" {
  copies = each(0..=5)
  var station = new_station(policy: Policy { copies }, exits_seen: [2, 3, 3, 3, 4, 4, 5, 5, 5, 5])
  ranked = [copy_to(5, 4), copy_to(3, 3), copy_to(4, 2), copy_to(2, 1)]
  expect station.hear_upload(hello(), 0s)[1..] == ranked.first_items(copies)
}

test "nothing is prepared for a trip that has ended, or from another way in's turns" {
  var station = new_station(exits_seen: [2])
  upload = each(Upload { ..hello(), final_count: 5 }, Upload { ..hello(), came_from: behind })
  expect station.hear_upload(upload, 0s).last() == reply(1, :local, 0)
}

test "a station that sends no copies withdraws none" {
  var station = new_station(policy: Policy { copies: 0 }, exits_seen: [3])
  turn = Turn { from: none, at: here, to: ahead, visit: 2 }
  expect station.hear_note(:turned(truck, turn), 0s) == []
}

// Holding copies

test "a copy takes over at once, unless the truck has discarded a reading that it lacks" {
  var station = new_station()
  _ = station.hear_note(prepare(20), 0s)
  var other = copy station
  expect station.hear_upload(arrival(20), 1s) == [reply(2, :prepared, 20)]
  expect other.hear_upload(arrival(21), 1s) == [:tell(behind, :fetch(truck, trip, here))]
  expect other.hear_note(:fetched(truck, state_with(21)), 1s) == [reply(2, :stale, 21)]
}

test "a copy gets the room of a truck that has fallen silent" {
  var station = new_station(capacity: 1, serving: [1])
  _ = station.hear_note(prepare(20), 9s)
  expect not station.memory.copies.has(truck)

  _ = station.hear_note(prepare(20), 10s)
  expect station.memory.copies.has(truck)
}

test "a copy that comes after its withdrawal, or after the truck, isn't kept" {
  var station = new_station()
  _ = if each(true, false) {
    station.hear_note(:withdraw(truck, 2), 0s)
  } else {
    station.hear_upload(arrival(20), 0s)
  }

  _ = station.hear_note(prepare(20), 0s)
  expect station.memory.prepared_count == 0
}

test "a late withdrawal leaves a newer copy alone" {
  var station = new_station()
  _ = station.hear_note(prepare(20, visit: 2), 0s)
  _ = station.hear_note(:withdraw(truck, 2), 0s)
  expect station.memory.copies.has(truck)
}

test "a late withdrawal leaves the session of a truck that did come" {
  var station = new_station()
  _ = station.hear_upload(Upload { ..hello(visit: 2), readings: readings(0, 5) }, 0s)
  _ = station.hear_note(:withdraw(truck, 2), 0s)
  expect station.hear_upload(hello(visit: 2), 1s) == [reply(2, :local, 5)]
}

// Alarms

test "an alarm is raised once, as soon as its reading is counted" {
  var station = new_station(policy: Policy { rules })
  expect station.hear_upload(Upload { ..hello(), readings: readings(0, 4) }, 0s)
    == [reply(1, :local, 4)]
  expect station.hear_upload(Upload { ..hello(), readings: readings(4, 5) }, 1s)
    == [reply(1, :local, 5), :raise(alarm)]
  expect station.hear_upload(Upload { ..hello(), readings: readings(4, 6) }, 2s)
    == [reply(1, :local, 6)]
}

test "a copy's alarm is raised when it takes over, and not while it's only held" {
  var station = new_station(policy: Policy { rules })
  preparation = Preparation { truck, visit: 1, state: watched_state(20), times_seen: 1 }
  expect station.hear_note(:prepare(preparation), 0s) == []
  expect station.hear_upload(arrival(20), 1s) == [reply(2, :prepared, 20), :raise(alarm)]
}

test "a fetched state's alarm is raised, unless the control room has answered it" {
  var station = new_station(policy: Policy { rules })
  _ = station.hear_upload(arrival(20), 0s)
  var told = copy station
  told.hear_answer(alarm)

  note = Note.fetched(truck, watched_state(20))
  expect station.hear_note(note, 0s) == [reply(2, :fetched, 20), :raise(alarm)]
  expect told.hear_note(note, 0s) == [reply(2, :fetched, 20)]
}

test "an alarm doesn't wait for a fetch, if a late upload brings its reading" {
  var station = new_station(policy: Policy { rules })
  _ = station.hear_upload(arrival(20), 0s)
  late = Upload { ..hello(visit: 2), readings: readings(0, 5) }
  expect station.hear_upload(late, 0s) == [:raise(alarm)]
}

test "a power cut keeps a saved alarm, and an unsaved one is raised again" {
  var station = new_station(policy: Policy { rules })
  upload = Upload { ..hello(), readings: readings(0, 5) }
  _ = station.hear_upload(upload, 0s)
  saved_count = each(4, 5)
  _ = station.finish_write(truck, watched_state(saved_count), 0s)

  station.lose_power(1s)
  expect station.outbox.waiting.has(alarm) == (saved_count == 5)
  expect station.hear_upload(upload, 2s).has(:raise(alarm)) == (saved_count == 4)
}
