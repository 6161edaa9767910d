// A mine's stations, trips, gaps and outages, with every name checked and turned into an id.
import json
import ./alarms { Limit, Rule }
import ./ids { StationId, TripId, TruckId }
import ./scenario_file {
  AlarmEntry, DeadZone, Link, MineFile, ReadingEntry, RoadEntry, Speed, StationEntry, Tonnes,
  TripEntry,
}
import ./station { Policy }

// A road, as it's driven in one direction.
pub data Leg { from: StationId, to: StationId, metres: Int, dead_zones: List<DeadZone> }

pub data Trip {
  truck: TruckId,
  start: Duration,
  legs: List<Leg>,
  load_tonnes: Tonnes,
  speed_kmh: Speed,
  readings: List<ReadingEntry> = [],
} where legs.size > 0

pub data Gap { from: Duration, until: Duration, station: StationId?, truck: TruckId? }

pub data Outage { station: StationId, from: Duration, until: Duration }

pub data Scenario {
  stations: List<StationEntry>,
  truck_names: List<Text>,
  alarm_names: List<Text>,  // One for each of the policy's rules.
  trips: List<Trip>,
  gaps: List<Gap>,
  outages: List<Outage>,
  radio: Link,
  backhaul: Link,
  policy: Policy,
  save_time: Duration,
}

pub fn Scenario.station_name(self, id: StationId) -> Str { @stations[Int(id)].name }
pub fn Scenario.truck_name(self, id: TruckId) -> Str { @truck_names[Int(id)] }
pub fn Scenario.trip(self, id: TripId) -> read Trip { @trips[Int(id)] }

pub data Invalid { message: Text }

type StationIds = Map<Text, StationId>
type Roads = Map<(StationId, StationId), Leg>

pub fn parse(bytes: [u8]) -> Scenario {
  file = json.decode_strict<MineFile>(bytes) catch e { fail Invalid { message: "{e}" } }
  stations = number_stations(file.stations)
  roads = lay_roads(file.roads, stations)

  var trucks = Map<Text, TruckId>(), trips = List<Trip>()
  for at, entry in file.trips {
    truck = trucks.get_or_insert(entry.truck, TruckId(trucks.size))
    check_readings_rise(entry.readings, "trips[{at}]")
    trips.push(Trip {
      truck,
      start: Duration.from_seconds(entry.start),
      legs: follow_route(entry, stations, roads, "trips[{at}]"),
      load_tonnes: entry.load_tonnes,
      speed_kmh: entry.speed_kmh,
      readings: entry.readings,
    })
  }

  var gaps = List<Gap>()
  for at, entry in file.gaps {
    gaps.push(Gap {
      from: Duration.from_seconds(entry.from),
      until: Duration.from_seconds(entry.until),
      station: entry.station.map(name => look_up(stations, name, "gaps[{at}]", "station")),
      truck: entry.truck.map(name => look_up(trucks, name, "gaps[{at}]", "truck")),
    })
  }

  var outages = List<Outage>()
  for at, entry in file.outages {
    outages.push(Outage {
      station: look_up(stations, entry.station, "outages[{at}]", "station"),
      from: Duration.from_seconds(entry.from),
      until: Duration.from_seconds(entry.until),
    })
  }

  rules = read_rules(file.alarms)
  Scenario {
    stations: file.stations,
    truck_names: trucks.keys(),
    alarm_names: rules.keys(),
    trips,
    gaps,
    outages,
    radio: file.radio,
    backhaul: file.backhaul,
    policy: Policy {
      save_every: file.save_every,
      copies: file.copies,
      rules: rules.values(),
      wait_limit: file.wait_seconds.map(seconds => Duration.from_seconds(seconds)),
    },
    save_time: Duration.from_ms(file.save_ms),
  }
}

fn look_up<Id: Copy>(ids: Map<Text, Id>, name: Str, place: Str, kind: Str) -> Id {
  ids.get(name) else fail Invalid { message: "{place}: there's no {kind} named {name}" }
}

fn number_stations(entries: [StationEntry]) -> StationIds {
  var ids = Map<Text, StationId>()
  for at, entry in entries {
    if ids.put(entry.name, StationId(at)) is not none {
      fail Invalid { message: "stations[{at}]: there's already a station named {entry.name}" }
    }
  }

  ids
}

// Every road can be driven both ways.
fn lay_roads(entries: [RoadEntry], stations: StationIds) -> Roads {
  var roads = Map<(StationId, StationId), Leg>()
  for at, road in entries {
    place = "roads[{at}]"
    from = look_up(stations, road.from, place, "station")
    to = look_up(stations, road.to, place, "station")
    if from == to {
      fail Invalid { message: "{place}: a road must join two stations" }
    }

    if roads.has((from, to)) {
      fail Invalid { message: "{place}: there's already a road from {road.from} to {road.to}" }
    }

    metres = road.metres
    mirrored = road.dead_zones.map(zone => {
      DeadZone { from_metres: metres - zone.to_metres, to_metres: metres - zone.from_metres }
    })

    roads[(from, to)] = Leg { from, to, metres, dead_zones: road.dead_zones }
    roads[(to, from)] = Leg { from: to, to: from, metres, dead_zones: mirrored }
  }

  roads
}

fn follow_route(trip: TripEntry, stations: StationIds, roads: Roads, place: Str) -> List<Leg> {
  route = trip.route.map(name => look_up(stations, name, place, "station"))
  var legs = List<Leg>()
  for at in 1..route.size {
    leg = roads.get((route[at - 1], route[at])) else fail Invalid {
      message: "{place}: there's no road from {trip.route[at - 1]} to {trip.route[at]}",
    }

    legs.push(leg)
  }

  legs
}

fn check_readings_rise(entries: [ReadingEntry], place: Str) {
  for at in 1..entries.size {
    if entries[at].from <= entries[at - 1].from {
      fail Invalid { message: "{place}.readings[{at}]: from must rise from entry to entry" }
    }
  }
}

// Returns the rules by name, in the file's order.
fn read_rules(entries: [AlarmEntry]) -> Map<Text, Rule> {
  var rules = Map<Text, Rule>()
  for at, entry in entries {
    limit = only_limit(entry) else fail Invalid {
      message: "alarms[{at}]: must have exactly one of celsius_at_least, kpa_at_most and tonnes_at_least",
    }

    if rules.put(entry.name, Rule { limit, seconds: entry.seconds }) is not none {
      fail Invalid { message: "alarms[{at}]: there's already an alarm named {entry.name}" }
    }
  }

  rules
}

fn only_limit(entry: AlarmEntry) -> Limit? {
  match (entry.celsius_at_least, entry.kpa_at_most, entry.tonnes_at_least) {
    (some(celsius), none, none) => :celsius_at_least(celsius)
    (none, some(kpa), none) => :kpa_at_most(kpa)
    (none, none, some(tonnes)) => :tonnes_at_least(tonnes)
    else => none
  }
}
