import ./alarms { Rule }
import ./audit { checked_run }
import ./memory { Ending }
import ./messages { Source }
import ./mines { far_apart, gap, mine, outage, trip }
import ./outcomes
import ./random_mine { random_mine }
import ./scenario_file { DeadZone, GapEntry, Link, OutageEntry }
import ./turns { Exit }
import ./vehicle { Takeover }

fn Simulation.takeovers(self) -> List<Takeover?> { @handovers.map(handover => handover.takeover) }

// A fetch takes a round trip by radio and one over the backhaul.
const fetched: Takeover? = Takeover { source: :fetched, delay: 420ms }

// A prepared copy needs only the round trip by radio.
const prepared: Takeover? = Takeover { source: :prepared, delay: 20ms }

fn Simulation.endings(self, ending: Ending) -> List<Int> {
  @stations.map(station => station.memory.count_of(ending))
}

// Trips and handovers

test "a trip's state follows the truck from station to station" {
  simulation = checked_run(mine([trip("pit fork crusher")]))
  expect simulation.handovers.map(handover => handover.at) == [31s, 91s]
  expect simulation.takeovers() == [fetched, fetched]
}

test "a truck that passes a station in a gap catches up at the next one" {
  gaps = [gap("fork", 0, 1000)]
  expect checked_run(mine([trip("pit fork crusher")], gaps)).takeovers() == [none, fetched]
}

test "a gap at a handover counts toward its delay" {
  gaps = [GapEntry { truck: "T1", from: 25, until: 36 }]
  expect checked_run(mine([trip("pit fork")], gaps)).takeovers()[0]?.delay == 5420ms
}

// The truck has no radio from 26 s until 36 s, which spans its handover to the fork.
fn mine_with_dead_zone() -> Scenario {
  var plan = mine([trip("pit fork")])
  plan.trips[0].legs[0].dead_zones = [DeadZone { from_metres: 250, to_metres: 360 }]
  plan
}

test "a dead zone at a handover counts toward its delay" {
  expect checked_run(mine_with_dead_zone()).takeovers()[0]?.delay == 5420ms
}

// Returns the seconds of the first minute in which neither a truck nor a station used the radio.
fn silent_seconds(plan: Scenario) -> List<Int> {
  var simulation = Simulation.new(plan, seed: 1), sent_count = 0
  var silent = List.filled_by(60, second => second)
  while simulation.step() {
    if simulation.radio.sent_count == sent_count { continue }
    sent_count = simulation.radio.sent_count
    silent.retain(second => second != simulation.agenda.now.seconds())
  }

  silent
}

test "nothing is sent either way in a dead zone, a gap or an outage, and only then" {
  trips = [trip("pit fork")]
  outages = [outage("pit", 26, 50), outage("fork", 10, 33), outage("fork", 20, 36)]
  var plan = each(
    mine_with_dead_zone(),
    mine(trips, [GapEntry { from: 26, until: 36 }]),
    mine(trips, outages: outages),
  )

  // On so slow a radio, uploads still arrive after the silence has begun, and must get no reply.
  // The half second keeps one from arriving in the very instant that the truck enters the zone.
  plan.radio.delay_ms = 7500
  expect silent_seconds(plan) == List.filled_by(10, at => 26 + at)
}

test "a station can't confirm a save to a truck that has moved on" {
  // The pit's first save ends at 34 s, and none of the fork's does before 55 s.
  var simulation = Simulation.new(mine([trip("pit fork")], save_ms: 24_000), seed: 1)
  while simulation.agenda.now < 50s { expect simulation.step() }
  expect simulation.stations[0].disk.receipt(TripId(0))?.count == 20
  expect simulation.vehicles[0].truck.backlogs[0].discarded == 0

  // The truck would ignore such a receipt, so see that the radio doesn't carry one either.
  expect not simulation.in_contact(StationId(0), TruckId(0))
}

test "readings stay with their own trips when a gap spans the end of one and the start of the next" {
  gaps = [GapEntry { from: 100, until: 400 }]
  trips = [trip("pit fork crusher"), trip("crusher fork pit"), trip("pit fork dump fork")]
  _ = checked_run(mine(trips, gaps))
}

test "a truck drives its trips by start time, one at a time, wherever they begin" {
  trips = [trip("dump fork", start: 500), trip("pit fork", start: 10), trip("fork pit", start: 10)]
  expect checked_run(mine(trips)).handovers.map(handover => (Int(handover.trip), handover.at))
    == [(1, 41s), (2, 101s), (0, 531s)]
}

test "a mine with no trips has nothing to do" { expect checked_run(mine([])).handovers == [] }

test "a handover is missed if the truck is moved elsewhere before it's heard" {
  gaps = [gap("fork", 0, 70)]
  simulation = checked_run(mine([trip("pit fork"), trip("dump fork")], gaps))
  expect simulation.takeovers() == [none, fetched]
}

test "a late reply from the station behind doesn't end a handover's delay" {
  var plan = mine([trip("pit fork")])
  plan.radio.delay_ms = 800
  expect checked_run(plan).takeovers() == [Takeover { source: :fetched, delay: 2s }]
}

test "a receipt that's still under way at a handover doesn't undo the takeover" {
  // The pit confirms 30 readings at 1030.8 s, and then loses power. The truck comes near the fork
  // at 1031 s, before it hears that, and the fork takes over with a copy of the first 20.
  outages = [outage("pit", 1031, 5000)]
  trips = far_apart(["pit fork crusher", "pit fork crusher"])
  var plan = mine(trips, outages: outages, save_ms: 400)
  plan.radio.delay_ms = 400
  plan.backhaul.delay_ms = 1000

  // So the trip goes on without the pit, and the crusher gets a copy too.
  in_time: Takeover? = Takeover { source: :prepared, delay: 800ms }
  expect checked_run(plan).takeovers()[2..] == [in_time, in_time]
}

// Copies

test "once a route has been seen, copies are waiting along it" {
  simulation = checked_run(mine(far_apart(["pit fork crusher", "pit fork crusher"])))
  expect simulation.takeovers() == [fetched, fetched, prepared, prepared]
  expect simulation.endings(:used) == [0, 1, 1, 0]
}

test "with one copy, a truck on the rarer turn fetches, and the wrong guess is withdrawn" {
  routes = [
    "pit fork dump", "pit fork crusher", "pit fork crusher", "pit fork crusher", "pit fork dump",
  ]
  simulation = checked_run(mine(far_apart(routes), copies: 1))
  expect simulation.takeovers()[6..] == [prepared, prepared, prepared, fetched]
  expect simulation.endings(:withdrawn) == [0, 0, 1, 2]
  expect outcomes.judge(simulation).count(outcome => outcome == :wrong_guess) == 3
}

test "with two copies, either turn is ready, and one copy is wasted each time" {
  routes = ["pit fork dump", "pit fork crusher", "pit fork crusher", "pit fork dump"]
  simulation = checked_run(mine(far_apart(routes)))
  expect simulation.takeovers()[4..] == [prepared, prepared, prepared, prepared]
  expect simulation.endings(:withdrawn) == [0, 0, 1, 2]
  expect outcomes.judge(simulation).count(outcome => outcome == :wrong_guess) == 3
}

test "a full station keeps the copy for the turn that was seen more, whichever came first" {
  // Both trucks are on their way to the fork at once. The one from the pit gets there first.
  lessons = far_apart(["pit fork", "pit fork", "dump fork"])
  rivals = [trip("pit fork", 5000), trip("dump fork", each(4990, 5010), truck: "T2")]
  var plan = mine(lessons + rivals)
  plan.stations[1].memory = 1
  plan.trips[4].speed_kmh = 6
  simulation = checked_run(plan)
  expect simulation.handovers[3].trip == TripId(3) and simulation.takeovers()[3] == prepared
}

test "a trip that stops short withdraws its copies" {
  simulation = checked_run(mine(far_apart(["pit fork crusher", "pit fork"])))
  expect simulation.endings(:withdrawn) == [0, 0, 1, 0]
  expect outcomes.judge(simulation).count(outcome => outcome == :wrong_guess) == 1
}

test "a copy that the truck never reaches by radio expires" {
  gaps = [gap("crusher", 1000, 2000)]
  simulation = checked_run(mine(far_apart(["pit fork crusher", "pit fork crusher"]), gaps))
  expect simulation.endings(:expired) == [0, 0, 1, 0]
}

test "a save that ends after its session doesn't prolong the session's copies" {
  // The pit last hears the truck at 1030 s, and its saves end from 1070 s on. So its only copy is
  // the one from 1000 s, which has expired when the radio comes back.
  gaps = [gap("fork", 1000, 1650)]
  simulation = checked_run(mine(far_apart(["pit fork", "pit fork"]), gaps, save_ms: 60_000))
  expect simulation.endings(:expired) == [0, 1, 0, 0]
}

// Outages

test "a power cut at any second, of any station on the route, loses no reading" {
  station = each("pit", "fork", "crusher")
  from = 1000 + each(0..125)
  outages = [outage(station, from, from + 1)]

  // Slow saves make sure that some cuts come in the middle of one.
  trips = far_apart(["pit fork crusher", "pit fork crusher"])
  _ = checked_run(mine(trips, outages: outages, save_ms: 2500))
}

test "a save that's cut short never reaches the disk" {
  outages = [outage("pit", 22, 23)]
  gaps = [gap("pit", 22, 99)]
  simulation = checked_run(mine([trip("pit fork")], gaps, outages, save_ms: 5000))
  expect simulation.stations[0].disk.receipt(TripId(0))?.count == 10
}

test "a truck waits for the station that has its saved state to come back" {
  outages = [outage("pit", 30, 500)]
  simulation = checked_run(mine([trip("pit fork crusher")], outages: outages))
  expect simulation.takeovers() == [none, Takeover { source: :fetched, delay: 409420ms }]
}

test "a prepared copy carries the trip past an outage of the station behind" {
  outages = [outage("pit", 1030, 5000)]
  simulation = checked_run(mine(far_apart(["pit fork", "pit fork"]), outages: outages))
  expect simulation.takeovers()[1] == prepared
}

test "a copy that's lost with the power is reported" {
  outages = [outage("fork", 1025, 1026)]
  simulation = checked_run(mine(far_apart(["pit fork", "pit fork"]), outages: outages))
  expect simulation.endings(:lost_power) == [0, 1, 0, 0]
}

test "a copy that expired at a quiet station isn't blamed on a later outage" {
  gaps = [gap("fork", 1000, 3000)]
  outages = [outage("fork", 2000, 2001)]
  simulation = checked_run(mine(far_apart(["pit fork", "pit fork"]), gaps, outages))
  expect simulation.endings(:expired) == [0, 1, 0, 0]
}

test "a station with no power doesn't hear an upload that was already under way" {
  outages = [outage("pit", 1, 99)]
  var plan = mine([trip("pit fork")], outages: outages)
  plan.radio.delay_ms = 2000
  expect checked_run(plan).stations[0].memory.peak == 0
}

// Traffic

test "a radio that repeats and reorders messages isn't flooded" {
  var plan = mine([trip("pit fork")])
  plan.trips[0].legs[0].metres = 3000
  plan.radio = Link { jitter_ms: 10_000, repeat_percent: 90 }

  // The trip takes five minutes, so this allows ten messages a second.
  expect run(plan, seed: 1).radio.sent_count <= 3000
}

// A truck sends one upload a second, and about one more as a station catches up. Repeats, replies,
// fetches and copies multiply that, but only by so much.
const most_messages_a_second = 20

test "repeated messages never make the traffic grow with time, in any mine" (seed: u32) {
  set_time_limit(120s)
  var plan = random_mine(seed)
  plan.radio.repeat_percent = 90
  plan.backhaul.repeat_percent = 90

  // A slow truck stays at one station for long enough that a flood could build up.
  for edit one in plan.trips { one.speed_kmh = 3 }

  var simulation = Simulation.new(plan, seed)
  while simulation.step() {
    truck_seconds = simulation.vehicles.size * (simulation.agenda.now.seconds() + 1)
    expect simulation.radio.sent_count + simulation.backhaul.sent_count
      <= most_messages_a_second * truck_seconds
  }
}

// Learned turns

test "a turn is learned even if the next trip begins before the truck can report it" {
  // The radio only comes back at the crusher itself, in the second that the truck starts back.
  var plan = mine([trip("pit fork crusher"), trip("crusher fork pit")])
  plan.trips[0].legs[1].dead_zones = [DeadZone { from_metres: 250, to_metres: 600 }]
  expect checked_run(plan).stations[1].turns.exits_after(StationId(0))
    == [Exit { to: StationId(2), times_seen: 1 }]
}

// How often trucks went each way: from a station or a trip's start, through one, and on to another.
type TurnCounts = Map<(StationId?, StationId, StationId), Int>

// Reads the turns from the trips' routes. Each road that's driven has one handover.
fn Simulation.driven_turns(self, counts_for: fn(Handover) -> Bool) -> TurnCounts {
  var counts = Map<(StationId?, StationId, StationId), Int>()
  for id, one in @scenario.trips {
    handovers = @handovers.filter(handover => handover.trip == TripId(id))
    for at, leg in one.legs {
      way_in = one.legs.get(at - 1)?.from
      if counts_for(handovers[at]) { counts.increment((way_in, leg.from, leg.to)) }
    }
  }

  counts
}

fn Simulation.learned_turns(self) -> TurnCounts {
  var counts = Map<(StationId?, StationId, StationId), Int>()
  for station in @stations {
    for way_in, exits in station.turns.exits {
      for exit in exits { counts[(way_in, station.id, exit.to)] = exit.times_seen }
    }
  }

  counts
}

// News of a turn can't be lost or overtaken here, though it may be slow or repeated.
fn mine_with_sure_links(seed: Int) -> Scenario {
  var plan = random_mine(seed)
  plan.outages = []
  plan.radio = Link { ..plan.radio, jitter_ms: 0, loss_percent: 0 }
  plan.backhaul = Link { ..plan.backhaul, jitter_ms: 0, loss_percent: 0 }
  plan
}

test "over sure links and with no gaps, stations learn just the turns that were driven" (
  seed: u32,
) {
  set_time_limit(120s)
  var plan = mine_with_sure_links(seed)
  plan.gaps = []
  simulation = run(plan, seed)
  expect simulation.learned_turns() == simulation.driven_turns(_ => true)
}

test "over sure links, a gap hides a turn only if its handover is missed" (seed: u32) {
  set_time_limit(120s)
  simulation = run(mine_with_sure_links(seed), seed)
  learned = simulation.learned_turns()
  driven = simulation.driven_turns(_ => true)
  heard = simulation.driven_turns(handover => handover.takeover is not none)
  expect heard.all((turn, count) => count <= (learned.get(turn) else 0))
  expect learned.all((turn, count) => count <= (driven.get(turn) else 0))
}

// Alarms

// Every reading meets this rule, so the alarm is due at this second of the trip.
fn mine_with_alarm(route: Str, second: Int, outages: List<OutageEntry> = []) -> Scenario {
  var plan = mine([trip(route)], outages: outages)
  plan.alarm_names = ["warm"]
  plan.policy.rules = [Rule { limit: :celsius_at_least(0), seconds: second }]
  plan
}

// Returns the moments at which this station sends its alarm, which is the only one in the mine.
fn alarm_times(plan: Scenario, station: Int) -> List<Duration> {
  var simulation = Simulation.new(plan, seed: 1), times = List<Duration>()
  while simulation.step() {
    var ahead = copy simulation.agenda, timer_count = 0
    while ahead.advance() is some(event) {
      if event is :alarm(from, _) and Int(from) == station {
        times.push_unique(ahead.now - Duration.from_ms(plan.backhaul.delay_ms))
      }

      if event is :alarm_timer(owner, _) and Int(owner) == station { timer_count += 1 }
    }

    expect timer_count <= 1
  }

  times
}

test "an alarm is sent each second until it's answered, even after the truck has gone" {
  var plan = mine_with_alarm("pit fork", second: 29)
  plan.backhaul.delay_ms = 2200
  expect alarm_times(plan, station: 0) == [29010ms, 30010ms, 31010ms, 32010ms, 33010ms]

  // The fork fetches a state that has it, and doesn't know that it has arrived.
  expect alarm_times(plan, station: 1) == [35410ms, 36410ms, 37410ms, 38410ms, 39410ms]
}

test "a saved alarm waits out overlapping outages, in which its answer is lost" {
  outages = [outage("fork", 61, 500), outage("fork", 61, 70), outage("fork", 500, 600)]
  var plan = mine_with_alarm("pit fork", second: 60, outages)
  plan.backhaul.delay_ms = 700
  expect alarm_times(plan, station: 1) == [60010ms, 600s, 601s]
}

test "an unsaved alarm that's raised again after a short outage has just one timer" {
  outages = [outage("pit", 6, 7)]
  var plan = mine_with_alarm("pit fork", second: 5, outages: outages)
  plan.backhaul.delay_ms = 2200

  // The truck learns at 7 s that the pit has forgotten its readings, and resends them at 8 s.
  expect alarm_times(plan, station: 0) == [5010ms, 8010ms, 9010ms]
}

test "a power cut at any second loses no alarm, even one that's due with the last reading" {
  station = each("pit", "fork")
  from = each(20..65)
  outages = [outage(station, from, from + 30)]
  var plan = mine_with_alarm("pit fork", each(25, 60), outages)
  plan.backhaul.loss_percent = 90
  expect checked_run(plan).control_room.heard.size == 1
}

// All of the rules, in random mines

test "the rules hold in any mine, however bad its network" (seed: u32) {
  set_time_limit(120s)
  _ = checked_run(random_mine(seed), seed)
}

test "random mines reach every way to take over, and every way for a copy to end" {
  set_time_limit(120s)
  var sources = Set<Source>(), endings = Set<Ending>()
  for seed in 0..100 {
    simulation = checked_run(random_mine(seed), seed)
    sources.extend(simulation.handovers.filter_map(handover => handover.takeover?.source))
    endings.extend(Ending.all.filter(ending => simulation.endings(ending).sum() > 0))
  }

  expect sources == Set.of(Source.all) and endings == Set.of(Ending.all)
}
