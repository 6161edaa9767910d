// These tests read the printed report back, and work each figure out again from the run.
import ./memory { Ending }
import ./model { plain_alarms, plain_totals, steps_of }
import ./printed { lines_of }
import ./random_mine { random_mine, random_mine_with_alarms }
import ./withdrawal_model { plain_withdrawals }

// The least delay that this percentage of them don't exceed.
fn plain_percentile(delays: [Int], percent: Int) -> Text {
  enough = delays.filter(ms => delays.count(other => other <= ms) * 100 >= delays.size * percent)
  if enough.min() is some(least) { "{least}" } else { "-" }
}

fn plain_delays(run: Simulation) -> List<Text> {
  var lines: List<Text> = ["state count median ms 95% ms worst ms"]
  for source in Source.all {
    var ms = List<Int>()
    for handover in run.handovers {
      if handover.takeover is some(one) and one.source == source { ms.push(one.delay.ms()) }
    }

    figures = [50, 95, 100].map(percent => plain_percentile(ms, percent))
    lines.push("{source.label} {ms.size} {figures.join(" ")}")
  }

  lines + ["missed {run.handovers.count(handover => handover.takeover is none)} - - -"]
}

const wastes: List<Ending> = [:withdrawn, :stale, :evicted, :expired, :lost_power]

fn plain_count(run: Simulation, ending: Ending) -> Int {
  run.stations.sum(station => station.memory.ended.count(one => one.ending == ending))
}

fn plain_preparations(run: Simulation, seed: Int) -> List<Text> {
  used = plain_count(run, :used)
  truth = plain_withdrawals(run.scenario, seed)
  rows = [
    ("wrong guess", truth.wrong),
    ("passed unused", truth.passed),
    ("stale on arrival", plain_count(run, :stale)),
    ("evicted for room", plain_count(run, :evicted)),
    ("expired", plain_count(run, :expired)),
    ("lost in an outage", plain_count(run, :lost_power)),
  ]
  wasted = rows.sum(((_, count)) => count)
  details = rows.map(((label, count)) => "{label} {count}")
  ["prepared {used + wasted}", "used {used}", "wasted {wasted}"] + details
}

fn plain_stations(run: Simulation) -> List<Text> {
  var lines: List<Text> = ["station memory peak prepared wasted refused"]
  for at, entry in run.scenario.stations {
    memory = run.stations[at].memory
    wasted = memory.ended.count(one => wastes.has(one.ending))
    prepared = wasted + memory.ended.count(one => one.ending == :used)
    figures = "{entry.memory} {memory.peak} {prepared} {wasted} {memory.refused_count}"
    lines.push("{entry.name} {figures}")
  }

  lines
}

fn plain_tonne_km(kg_metres: i128) -> Text { ((F64(kg_metres) / 1e5).round() / 10.0).to_fixed(1) }

// These come straight from the sensors, with no stations or network.
fn plain_trips(run: Simulation, seed: Int) -> List<Text> {
  var lines: List<Text> = ["trip truck from to readings metres tonne-km max °C min kPa hot s"]
  var count = 0, metres: i128 = 0, kg_metres: i128 = 0
  for at, trip in run.scenario.trips {
    steps = steps_of(TripId(at), trip, seed)
    totals = plain_totals(steps.map(step => step.sample))
    names = [
      run.scenario.truck_name(trip.truck),
      run.scenario.station_name(steps[0].near),
      run.scenario.station_name(steps[steps.size - 1].near),
    ]
    haul = "{steps.size} {totals.metres} {plain_tonne_km(totals.kg_metres)}"
    tires = "{totals.hottest_celsius else 0} {totals.lowest_kpa else 0}"
    lines.push("{at + 1} {names.join(" ")} {haul} {tires} {totals.longest_hot_seconds}")
    count += steps.size
    metres += totals.metres
    kg_metres += totals.kg_metres
  }

  lines + ["all {count} {metres} {plain_tonne_km(kg_metres)}"]
}

fn plain_turns(run: Simulation) -> List<Text> {
  var lines: List<Text> = ["at from to seen"]
  names = run.scenario.stations.map(entry => entry.name)
  for at, station in run.stations {
    for from, exits in station.turns.exits {
      if exits.size < 2 { continue }
      way_in: Str = if from is some(id) { names[Int(id)] } else { "(start)" }
      for exit in exits.sorted_by(exit => -exit.times_seen) {
        lines.push("{names[at]} {way_in} {names[Int(exit.to)]} {exit.times_seen}")
      }
    }
  }

  lines
}

fn plain_handovers(run: Simulation) -> List<Text> {
  var lines: List<Text> = ["trip from to state at s delay ms"]
  for handover in run.handovers {
    road = "{run.scenario.station_name(handover.from)} {run.scenario.station_name(handover.to)}"
    ending = match handover.takeover {
      some(one) => "{one.source.label} {handover.at.seconds()} {one.delay.ms()}"
      none => "missed {handover.at.seconds()} -"
    }

    lines.push("{Int(handover.trip) + 1} {road} {ending}")
  }

  lines
}

fn plain_traffic(run: Simulation) -> List<Text> {
  [
    "radio messages {run.radio.sent_count}",
    "lost {run.radio.lost_count}",
    "backhaul messages {run.backhaul.sent_count}",
    "lost {run.backhaul.lost_count}",
    "readings resent {run.vehicles.sum(vehicle => vehicle.truck.resent_count)}",
  ]
}

fn expect_true_report(run: Simulation, seed: Int) {
  report = summary(run)
  expect lines_of(report, "Trips") == plain_trips(run, seed)
  expect lines_of(report, "Handover delays") == plain_delays(run)
  expect lines_of(report, "Preparations") == plain_preparations(run, seed)
  expect lines_of(report, "Stations") == plain_stations(run)
  expect lines_of(report, "Turns learned at forks") == plain_turns(run)
  expect lines_of(report, "Traffic") == plain_traffic(run)
  expect lines_of(each_handover(run), "Each handover") == plain_handovers(run)
}

test "every figure in the report is right, on mines that tell the figures apart" {
  set_time_limit(120s)
  var wastes_seen = Set<Ending>(), has_three_delays = false
  for seed in 0..100 {
    run = simulation.run(random_mine(seed), seed)
    expect_true_report(run, seed)
    wastes_seen.extend(wastes.filter(waste => plain_count(run, waste) > 0))
    if plain_delays(run)[1..].any(line => Set.of(line.words().list().last_items(3)).size == 3) {
      has_three_delays = true
    }
  }

  expect wastes_seen == Set.of(wastes) and has_three_delays
}

// Works out the second at which each trip begins from the mine alone.
fn plain_beginnings(run: Simulation, seed: Int) -> Map<Int, Int> {
  trips = run.scenario.trips
  var beginnings = Map<Int, Int>(), free_at = Map<Int, Int>()
  for at in List.filled_by(trips.size, at => at).sorted_by(at => trips[at].start) {
    truck = Int(trips[at].truck)
    beginnings[at] = max(trips[at].start.seconds(), free_at.get(truck) else 0)
    free_at[truck] = beginnings[at] + steps_of(TripId(at), trips[at], seed).size
  }

  beginnings
}

data PlainAlarm { second: Int, trip: Int, rule: Int, station: Text, delay_ms: Int }

// Only who was heard first, and when, comes from the run.
fn plain_alarm_log(run: Simulation, seed: Int) -> List<PlainAlarm> {
  beginnings = plain_beginnings(run, seed)
  var log = List<PlainAlarm>()
  for at, trip in run.scenario.trips {
    samples = steps_of(TripId(at), trip, seed).map(step => step.sample)
    for alarm in plain_alarms(TripId(at), run.scenario.policy.rules, samples) {
      hearing = run.control_room.heard[alarm]
      second = beginnings[at] + alarm.number + 1
      station = run.scenario.station_name(hearing.station)
      delay_ms = hearing.at.ms() - second * 1000
      expect delay_ms >= run.scenario.radio.delay_ms + run.scenario.backhaul.delay_ms
      log.push(PlainAlarm { second, trip: at, rule: alarm.rule, station, delay_ms })
    }
  }

  // The sort is stable, and they're already in order of trip and rule.
  log.sorted_by(one => one.second)
}

fn expect_true_alarm_report(run: Simulation, seed: Int) {
  log = plain_alarm_log(run, seed)
  var rows: List<Text> = ["alarm count median ms 95% ms worst ms"]
  for rule, name in run.scenario.alarm_names {
    ms = log.filter(one => one.rule == rule).map(one => one.delay_ms)
    figures = [50, 95, 100].map(percent => plain_percentile(ms, percent))
    rows.push("{name} {ms.size} {figures.join(" ")}")
  }

  var lines: List<Text> = ["trip truck alarm station at s delay ms"]
  for one in log {
    truck = run.scenario.truck_name(run.scenario.trips[one.trip].truck)
    lines.push("{one.trip + 1} {truck} rule{one.rule} {one.station} {one.second} {one.delay_ms}")
  }

  expect lines_of(summary(run), "Alarms") == rows
  expect lines_of(each_alarm(run), "Each alarm") == lines
}

test "every figure is right on mines with given readings and alarms, of which there are plenty" {
  set_time_limit(120s)
  var alarm_count = 0, chance_count = 0
  for seed in 0..100 {
    run = simulation.run(random_mine_with_alarms(seed), seed)
    expect_true_report(run, seed)
    expect_true_alarm_report(run, seed)
    alarm_count += run.control_room.heard.size
    chance_count += run.scenario.trips.size * run.scenario.alarm_names.size
  }

  expect alarm_count >= 300 and chance_count - alarm_count >= 300
}
