import ./alarm_log
import ./audit { checked_run }
import ./fixtures { readings, receipt_for, state_with }
import ./ids { StationId }
import ./messages { Note, Source, Status, Turn }
import ./mines { mine, trip }
import ./printed { printed }
import ./random_mine { random_mine_with_waits, random_queue }
import ./scenario { Scenario }
import ./session { Session }
import ./simulation { Simulation }
import ./station { Action, Policy, Station }
import ./station_fixtures {
  ahead, alarm, arrival, hello, here, new_station, prepare, reply, rules, truck, watched_state,
}

// Waits at one station

const short_wait = Policy { wait_limit: 3s }

fn Station.hear_from(edit self, sender: Int, now: Duration, visit: Visit = 1) {
  _ = @hear_upload(hello(visit, sender), now)
}

fn Station.served(self) -> List<Int> { @memory.sessions.keys().map(id => Int(id)).sorted() }

test "a truck takes a room once it has waited, and the one that gave way isn't told" {
  var station = new_station(1, short_wait, serving: [1])
  expect station.hear_upload(hello(), 1s) == []
  expect station.hear_upload(hello(), 3999ms) == []
  expect station.hear_upload(hello(), 4s) == [reply(1, :local, 0)]
  expect station.served() == [0]
}

test "a truck that gave way waits afresh, from when it's next kept out" {
  var station = new_station(1, short_wait, serving: [1])
  for (sender, turned_away_at) in [(0, 1s), (1, 6s), (0, 11s)] {
    station.hear_from(sender, turned_away_at)
    station.hear_from(sender, turned_away_at + 2s)
    expect station.served() == [1 - sender]

    station.hear_from(sender, turned_away_at + 3s)
    expect station.served() == [sender]
  }
}

test "sessions give way in the order that they were opened, even in one instant" {
  var station = new_station(4, short_wait, serving: [3, 4, 1, 2])
  station.hear_from(4, 0s, visit: 2)
  station.hear_from(3, 1s)
  for sender in 5..10 { station.hear_from(sender, 1s) }
  for at, earliest in [3, 1, 2, 4, 5] {
    others = station.served().filter(id => id != earliest)
    station.hear_from(5 + at, 4s)
    expect station.served() == others + [5 + at]
  }
}

test "a truck that has waited takes a free room, or a copy's, before a session's" {
  var station = new_station(2, short_wait, serving: [1, 2])
  station.hear_from(3, 0s)
  _ = station.hear_note(:withdraw(TruckId(2), 2), 1s)
  if each(true, false) { _ = station.hear_note(prepare(20), 1s) }
  station.hear_from(3, each(2s, 3s))
  expect station.served() == [1, 3] and station.memory.copies.is_empty()
}

test "a wait begins again with a new visit, or after a power cut" {
  var station = new_station(1, short_wait, serving: [1])
  station.hear_from(0, 0s)
  visit = each(1, 2)
  if visit == 1 {
    station.lose_power(1s)
    station.hear_from(1, 2s)
  }

  for now in [3s, 5s] { expect station.hear_upload(hello(visit), now) == [] }
  expect station.hear_upload(hello(visit), 6s) == [reply(visit, :local, 0)]
}

test "a late upload from a truck that's known to have left takes no room" {
  var station = new_station(1, short_wait, serving: [1])
  station.hear_from(0, 0s)
  _ = station.hear_note(:turned(truck, Turn { from: none, at: here, to: ahead, visit: 2 }), 1s)
  station.hear_from(0, 3s)
  expect station.served() == [1]
}

test "a session's save finishes after it gives way, and its truck goes on from there" {
  var station = new_station(1, short_wait, serving: [0])
  station.hear_from(1, 0s)
  _ = station.hear_upload(Upload { ..hello(), readings: readings(0, 10) }, 1s)
  _ = station.hear_upload(Upload { ..hello(), readings: readings(10, 12) }, 2s)
  station.hear_from(1, 3s)
  expect station.finish_write(truck, state_with(10), 4s) == []

  // As after a silence, the new session saves again what the truck has no receipt for.
  station.hear_from(0, 4s)
  status = Status { visit: 1, source: :local, counted: 10, receipt: receipt_for(10, at: here) }
  expect station.hear_upload(hello(), 7s) == [:reply(truck, status), :write(truck, state_with(10))]
}

// Owed saves and interrupted fetches at one station

// The upload's truck waits 3 s for the only room, and 3 s later gives it back to truck 1.
fn Station.lend_room(edit self, upload: Upload, from: Duration) {
  for now in [from, from + 3s] { _ = @hear_upload(upload, now) }
  expect @served() == [0]

  for now in [from + 3s, from + 6s] { @hear_from(1, now) }
  expect @served() == [1]
}

fn fetched(count: Size) -> Note { :fetched(truck, state_with(count)) }

fn write(count: Size) -> Action { :write(truck, state_with(count)) }

test "each time a session gives way, just the next fetched state for its trip is saved" {
  var station = new_station(1, short_wait, serving: [1])
  upload = each(arrival(20), Upload { ..arrival(20), final_count: 30 }, hello())
  for from in [0s, 6s] {
    station.lend_room(upload, from)
    expect station.hear_note(:fetched(truck, state_with(20, of: TripId(7))), from + 6s) == []
    expect station.hear_note(fetched(20), from + 6s) == [write(20)]
    expect station.hear_note(fetched(20), from + 6s) == []
  }
}

test "two sessions that give way before a fetched state comes are owed one save" {
  var station = new_station(1, short_wait, serving: [1])
  for from in [0s, 6s] { station.lend_room(arrival(20), from) }
  expect station.hear_note(fetched(20), 12s) == [write(20)]
  expect station.hear_note(fetched(20), 12s) == []
}

test "a fetched state isn't saved after a power cut, or for a session that only fell silent" {
  var station = new_station(1, short_wait, serving: [1])
  station.lend_room(arrival(20), 0s)
  station.lose_power(6s)
  expect station.hear_note(fetched(20), 7s) == []

  _ = station.hear_upload(arrival(20), 8s)
  station.hear_from(1, 18s)
  expect station.served() == [1] and station.hear_note(fetched(20), 18s) == []
}

test "a fetched state is saved during a later session, needed or not, and its truck is told" {
  var station = new_station(1, short_wait, serving: [1])
  station.lend_room(arrival(20), 0s)
  for now in [6s, 9s] { _ = station.hear_upload(arrival(20), now) }
  var served = copy station
  expect served.hear_note(fetched(20), 9s) == [reply(2, :fetched, 20), write(20)]
  expect station.hear_note(fetched(10), 9s) == [write(10)]

  status = Status { visit: 2, source: :fetched, counted: 20, receipt: receipt_for(20, at: here) }
  expect served.finish_write(truck, state_with(20), 10s) == [:reply(truck, status)]
}

test "a fetched state that's saved with no session raises its alarms once it's on the disk" {
  var station = new_station(1, Policy { ..short_wait, rules }, serving: [1])
  station.lend_room(arrival(20), 0s)
  expect station.hear_note(:fetched(truck, watched_state(20)), 6s)
    == [:write(truck, watched_state(20))]
  expect station.finish_write(truck, watched_state(20), 7s) == [:raise(alarm)]
}

// The truck waits for the room again, and this is the source in the reply that it gets.
fn Station.source_of_next_session(edit self, upload: Upload) -> Source? {
  @hear_from(1, 7s)
  _ = @hear_upload(upload, 7s)
  [:reply(_, status), ..] = @hear_upload(upload, 10s) else return none
  status.source
}

test "a takeover from the disk is fetched if a fetch gave way in that visit, power cut or not" {
  var station = new_station(1, short_wait)
  if each(true, false) { _ = station.hear_note(prepare(10), 0s) }
  _ = station.hear_upload(arrival(20), 0s)
  for now in [0s, 3s] { station.hear_from(1, now) }
  _ = station.finish_write(truck, state_with(20), 4s)
  if each(true, false) { station.lose_power(5s) }

  var later = copy station
  expect station.source_of_next_session(arrival(20)) == :fetched
  expect later.source_of_next_session(Upload { ..arrival(20), visit: 4 }) == :local
}

test "a takeover from the disk needed no copy if the session that gave way didn't fetch" {
  var station = new_station(1, short_wait)
  _ = station.finish_write(truck, state_with(20), 0s)
  if each(true, false) { _ = station.hear_note(prepare(20), 0s) }
  _ = station.hear_upload(arrival(20), 0s)
  for now in [0s, 3s] { station.hear_from(1, now) }
  expect station.source_of_next_session(arrival(20)) == :local
}

// Whole mines

// These trucks all park at the fork, which has room for one.
fn crowded_mine(truck_count: Size, wait_seconds: Int) -> Scenario {
  trips = List.filled_by(truck_count, at => trip("pit fork", truck: "T{at}"))
  var plan = mine(trips, wait_seconds: wait_seconds)
  plan.stations[1].memory = 1
  plan
}

test "parked trucks all finish, even if their sessions are too short for a fetch" {
  var plan = crowded_mine(truck_count: each(2, 3, 6), wait_seconds: each(1, 2, 5))
  plan.radio.delay_ms = each(10, 500, 1000)
  plan.backhaul.delay_ms = each(600, 1000, 3000)
  _ = checked_run(plan)
}

test "the rules hold in any mine whose sessions give way, and every trip finishes" (seed: u32) {
  set_time_limit(120s)
  _ = checked_run(random_mine_with_waits(seed), seed)
}

fn waits_change_report(take plan: Scenario, seed: Int) -> Bool {
  with_waits = printed(simulation.run(plan, seed))
  plan.policy.wait_limit = none
  printed(simulation.run(plan, seed)) != with_waits
}

test "wait_seconds changes nothing if every truck has room" (seed: u32) {
  set_time_limit(120s)
  var plan = random_mine_with_waits(seed)
  for edit station in plan.stations { station.memory = plan.truck_names.size }
  expect not waits_change_report(plan, seed)
}

test "sessions give way in plenty of the random mines" {
  set_time_limit(120s)
  seeds = List.filled_by(100, seed => seed)
  expect seeds.count(seed => waits_change_report(random_mine_with_waits(seed), seed)) >= 50
}

// Long enough to be kept out, wait, get a room, fetch, save and hear back.
fn longest_round(plan: Scenario) -> Duration {
  wait = plan.policy.wait_limit else panic("a queue always has wait_seconds")
  round_trips = Duration.from_ms(2 * (plan.radio.delay_ms + plan.backhaul.delay_ms))
  wait + 2s + round_trips + plan.save_time
}

// A truck may need two sessions to get its state onto the disk, one to learn where to resend from,
// and one to resend. A fifth is for the readings that it took meanwhile.
test "an alarm waits five rounds at most, however short the sessions are" (seed: u32) {
  set_time_limit(120s)
  plan = random_queue(seed)
  logged = alarm_log.entries(checked_run(plan, seed))
  expect logged.size == plan.trips.size
  for one in logged { expect one.delay <= longest_round(plan) * 5 }
}

// The sessions whose trucks have yet to hear a takeover, by the index of their handover.
fn Simulation.unheard_sessions(self) -> Map<Size, Session> {
  var sessions = Map<Size, Session>()
  for vehicle in @vehicles {
    at = vehicle.open_handover else continue
    session = @stations[Int(vehicle.truck.station)].memory.session(vehicle.truck.id) else continue
    if session.visit == vehicle.truck.visit { sessions[at] = session }
  }

  sessions
}

// The session's truck was still being heard, and yet its station is now full without it.
fn Simulation.has_taken_room_of(self, session: Session, station: StationId) -> Bool {
  memory = @stations[Int(station)].memory
  owner = @scenario.trip(session.state.trip).truck
  @agenda.now - session.heard_at < 10s
    and memory.sessions.size == memory.capacity
    and not memory.sessions.has(owner)
}

test "a handover's row says whether it waited for a fetch, even if sessions gave way" (seed: u32) {
  set_time_limit(120s)
  plan = if seed % 2 == 0 { random_queue(seed) } else { random_mine_with_waits(seed) }
  var run = Simulation.new(plan, seed), sessions = Map<Size, Session>()

  // The number of each handover's latest session that had to fetch, and those where one gave way.
  var fetchers = Map<Size, Size>(), cut_short = Set<Size>()
  while run.step() {
    for at, session in sessions {
      station = run.handovers[at].to
      if fetchers.get(at) == session.number and run.has_taken_room_of(session, station) {
        cut_short.add(at)
      }
    }

    sessions = run.unheard_sessions()
    for at, session in sessions {
      if session.is_behind() { fetchers[at] = session.number }
    }
  }

  for at, handover in run.handovers {
    takeover = handover.takeover else continue
    if takeover.source is :fetched | :stale { expect fetchers.has(at) }
    if cut_short.has(at) { expect takeover.source != :local }
  }
}
