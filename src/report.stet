// What the command prints about a finished run.
import unicode
import ./alarm_log
import ./ids { TripId }
import ./messages { Source }
import ./outcomes { Outcome }
import ./simulation { Simulation }

pub fn summary(run: Simulation) -> Text {
  proved require run.is_finished()

  var sections: List<Text> = [
    trips(run),
    delays(run),
    preparations(run),
    stations(run),
    turns(run),
    traffic(run),
  ]
  if not run.scenario.alarm_names.is_empty() { sections.push(alarms(run)) }
  sections.join("\n")
}

// The first `text_columns` are aligned to the left, and the rest are numbers.
fn section(title: Str, text_columns: Size, rows: [List<Text>]) -> Text {
  alignments = List<unicode.Align>.filled_by(rows[0].size, at => if at < text_columns {
    :left
  } else {
    :right
  })

  lines = unicode.format_table(rows, alignments).lines().map(line => "  {line.trim_end()}\n")
  "{title}\n{lines.join("")}"
}

fn tonne_km(kg_metres: i128) -> Text {
  tenths = (kg_metres + 50_000) / 100_000
  "{tenths / 10}.{tenths % 10}"
}

fn or_dash<T: Shown>(value: T?) -> Text {
  if value is some(known) { "{known}" } else { "-" }
}

fn trips(run: Simulation) -> Text {
  proved require run.is_finished()

  var rows: List<List<Text>> = [
    ["trip", "truck", "from", "to", "readings", "metres", "tonne-km", "max °C", "min kPa", "hot s"],
  ]

  states = run.saved_trips()
  for state in states {
    trip = run.scenario.trip(state.trip)
    rows.push([
      trip_number(state.trip),
      run.scenario.truck_name(trip.truck),
      run.scenario.station_name(trip.legs[0].from),
      run.scenario.station_name(trip.legs[trip.legs.size - 1].to),
      "{state.count}",
      "{state.totals.metres}",
      tonne_km(state.totals.kg_metres),
      or_dash(state.totals.hottest_celsius),
      or_dash(state.totals.lowest_kpa),
      "{state.totals.longest_hot_seconds}",
    ])
  }

  rows.push([
    "all",
    "",
    "",
    "",
    "{states.sum(state => state.count)}",
    "{states.sum(state => state.totals.metres)}",
    tonne_km(states.sum(state => state.totals.kg_metres)),
  ])

  section("Trips", 4, rows)
}

fn trip_number(trip: TripId) -> Text { "{Int(trip) + 1}" }

const missed_label = "missed"

// Returns the least value that this percentage of a sorted list doesn't exceed.
fn percentile(sorted: [Int], percent: Int) -> Int? {
  proved require sorted.is_sorted(), 1 <= percent <= 100
  claim (result is none) == sorted.is_empty()
  claim if result is some(value) {
    sorted.count(other => other < value) * 100 < sorted.size * percent
      and sorted.count(other => other <= value) * 100 >= sorted.size * percent
  }

  sorted.get((sorted.size * percent).ceil_div(100) - 1)
}

fn delay_row(label: Str, durations: [Duration]) -> List<Text> {
  ms = durations.map(delay => delay.ms()).sorted()
  [label, "{ms.size}", or_dash(percentile(ms, 50)), or_dash(percentile(ms, 95)), or_dash(ms.last())]
}

fn delays(run: Simulation) -> Text {
  var rows: List<List<Text>> = [["state", "count", "median ms", "95% ms", "worst ms"]]
  takeovers = run.handovers.filter_map(handover => handover.takeover)
  for source in Source.all {
    matching = takeovers.filter(one => one.source == source)
    rows.push(delay_row(source.label, matching.map(one => one.delay)))
  }

  rows.push([missed_label, "{run.handovers.size - takeovers.size}", "-", "-", "-"])
  section("Handover delays", 1, rows)
}

pub fn each_handover(run: Simulation) -> Text {
  var rows: List<List<Text>> = [["trip", "from", "to", "state", "at s", "delay ms"]]
  for handover in run.handovers {
    rows.push([
      trip_number(handover.trip),
      run.scenario.station_name(handover.from),
      run.scenario.station_name(handover.to),
      handover.takeover?.source.label else missed_label,
      "{handover.at.seconds()}",
      or_dash(handover.takeover?.delay.ms()),
    ])
  }

  section("Each handover", 4, rows)
}

fn preparations(run: Simulation) -> Text {
  prepared = run.stations.sum(station => station.memory.prepared_count)
  judged = outcomes.judge(run)
  used = judged.count(one => one == :used)
  var rows: List<List<Text>> = [
    ["prepared", "{prepared}"],
    [Outcome.used.label, "{used}"],
    ["wasted", "{prepared - used}"],
  ]
  for waste in Outcome.all.filter(outcome => outcome != :used) {
    rows.push(["  {waste.label}", "{judged.count(one => one == waste)}"])
  }

  section("Preparations", 1, rows)
}

fn stations(run: Simulation) -> Text {
  var rows: List<List<Text>> = [["station", "memory", "peak", "prepared", "wasted", "refused"]]
  for station in run.stations {
    memory = station.memory
    rows.push([
      run.scenario.station_name(station.id),
      "{memory.capacity}",
      "{memory.peak}",
      "{memory.prepared_count}",
      "{memory.prepared_count - memory.count_of(:used)}",
      "{memory.refused_count}",
    ])
  }

  section("Stations", 1, rows)
}

// Lists only the ways into a station that have led to more than one way out.
fn turns(run: Simulation) -> Text {
  var rows: List<List<Text>> = [["at", "from", "to", "seen"]]
  for station in run.stations {
    for from, exits in station.turns.exits {
      if exits.size == 1 { continue }
      for exit in station.turns.likeliest(from, exits.size) {
        rows.push([
          run.scenario.station_name(station.id),
          from.map(id => run.scenario.station_name(id)) else "(start)",
          run.scenario.station_name(exit.to),
          "{exit.times_seen}",
        ])
      }
    }
  }

  section("Turns learned at forks", 3, rows)
}

fn traffic(run: Simulation) -> Text {
  section("Traffic", 1, [
    ["radio messages", "{run.radio.sent_count}"],
    ["  lost", "{run.radio.lost_count}"],
    ["backhaul messages", "{run.backhaul.sent_count}"],
    ["  lost", "{run.backhaul.lost_count}"],
    ["readings resent", "{run.vehicles.sum(vehicle => vehicle.truck.resent_count)}"],
  ])
}

fn alarms(run: Simulation) -> Text {
  var rows: List<List<Text>> = [["alarm", "count", "median ms", "95% ms", "worst ms"]]
  logged = alarm_log.entries(run)
  for rule, name in run.scenario.alarm_names {
    rows.push(delay_row(name, logged.filter(one => one.alarm.rule == rule).map(one => one.delay)))
  }

  section("Alarms", 1, rows)
}

pub fn each_alarm(run: Simulation) -> Text {
  var rows: List<List<Text>> = [["trip", "truck", "alarm", "station", "at s", "delay ms"]]
  for one in alarm_log.entries(run) {
    rows.push([
      trip_number(one.alarm.trip),
      run.scenario.truck_name(run.scenario.trip(one.alarm.trip).truck),
      run.scenario.alarm_names[one.alarm.rule],
      run.scenario.station_name(one.station),
      "{one.due_at.seconds()}",
      "{one.delay.ms()}",
    ])
  }

  section("Each alarm", 4, rows)
}

expect tonne_km(1_249_999) == "1.2" and tonne_km(1_250_000) == "1.3" and tonne_km(0) == "0.0"
expect percentile([1, 2, 3, 4], 50) == 2 and percentile([1, 2, 3, 4], 95) == 4
expect percentile([7], 50) == 7 and percentile([], 50) is none
