// Small mines for scripted tests.
import json
import ./scenario { Scenario }
import ./scenario_file {
  GapEntry, Link, Milliseconds, MineFile, Name, OutageEntry, RoadEntry, Seconds, StationEntry,
  TripEntry, WaitSeconds,
}

// Reads the mine just as main would, from its JSON.
pub fn parsed(file: MineFile) -> Scenario {
  scenario.parse(json.encode(file)) catch e { panic("{e.message}") }
}

// Its stations are the pit, the fork, the crusher and the dump, and then any others that the trips
// name. It has the roads that they need, and each takes a minute. So a trip that starts at 0 comes
// near its second station at 31 s, and its third at 91 s.
pub fn mine(
  trips: List<TripEntry>,
  gaps: List<GapEntry> = [],
  outages: List<OutageEntry> = [],
  copies: Size = 2,
  save_ms: Milliseconds = 50,
  wait_seconds: WaitSeconds? = none,
) -> Scenario {
  var names: List<Name> = ["pit", "fork", "crusher", "dump"], roads = List<RoadEntry>()
  for one in trips {
    for at, to in one.route {
      names.push_unique(to)
      from = one.route.get(at - 1) else continue
      roads.push_unique(RoadEntry { from: min(from, to), to: max(from, to), metres: 600 })
    }
  }

  parsed(MineFile {
    stations: names.map(name => StationEntry { name }),
    roads,
    trips,
    gaps,
    outages,
    radio: Link { delay_ms: 10, jitter_ms: 0 },
    backhaul: Link { delay_ms: 200, jitter_ms: 0 },
    copies,
    save_ms,
    wait_seconds,
  })
}

// The route is its stations' names, with spaces between them.
pub fn trip(route: Str, start: Seconds = 0, truck: Name = "T1") -> TripEntry {
  stops = route.words().map(name => Name(name))
  TripEntry { truck, route: stops, start, load_tonnes: 200, speed_kmh: 36 }
}

// One truck takes these routes, starting at 0, 1000, 2000 and so on.
pub fn far_apart(routes: [Str]) -> List<TripEntry> {
  List.filled_by(routes.size, at => trip(routes[at], at * 1000))
}

pub fn gap(station: Name, from: Seconds, until: Seconds) -> GapEntry {
  GapEntry { station, from, until }
}

pub fn outage(station: Name, from: Seconds, until: Seconds) -> OutageEntry {
  OutageEntry { station, from, until }
}
