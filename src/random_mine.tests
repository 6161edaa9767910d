// Small, crowded mines, with faults that range from none to the worst that a file may ask for.
import random { Rng }
import ./alarms { Limit, Rule }
import ./mines { parsed }
import ./scenario { Scenario }
import ./scenario_file {
  AlarmEntry, DeadZone, GapEntry, Link, MineFile, Name, OutageEntry, ReadingEntry, RoadEntry,
  StationEntry, TripEntry,
}

const names: List<Text> = ["a", "b", "c", "d", "e"]

// A triangle and a square that share a side, so that two stations often prepare the same third one.
const road_ends: List<(Text, Text)> = [
  ("a", "b"),
  ("b", "c"),
  ("c", "a"),
  ("c", "d"),
  ("d", "e"),
  ("e", "b"),
]

fn pick<T: Copy>(edit rng: Rng, choices: [T]) -> T { choices[rng.below(choices.size)] }

pub fn random_mine(seed: Int) -> Scenario {
  var rng = random.new(seed)
  trips = List.filled_by(rng.between(1, 12), _ => random_trip(edit rng))
  parsed(MineFile {
    stations: names.map(name => StationEntry { name, memory: rng.between(1, 3) }),
    roads: road_ends.map(((from, to)) => random_road(edit rng, from, to)),
    trips,
    gaps: List.filled_by(rng.below(4), _ => random_gap(edit rng, trips)),
    outages: List.filled_by(rng.below(5), _ => random_outage(edit rng)),
    radio: random_link(edit rng),
    backhaul: random_link(edit rng),
    copies: rng.below(4),
    save_every: pick(edit rng, [1, 3, 10, 60]),
    save_ms: pick(edit rng, [0, 50, 50, 3000, 60_000]),
  })
}

fn random_road(edit rng: Rng, from: Text, to: Text) -> RoadEntry {
  metres = pick(edit rng, [1, 50, 200, 400])
  zone = DeadZone { from_metres: rng.below(metres), to_metres: metres }
  RoadEntry { from, to, metres, dead_zones: if rng.chance(0.2) { [zone] } else { [] } }
}

fn random_trip(edit rng: Rng) -> TripEntry {
  var route: List<Name> = [pick(edit rng, names[..2])]
  for _ in 0..rng.between(1, 5) {
    here = route[route.size - 1]
    touching = road_ends.filter(((from, to)) => here == from or here == to)
    (from, to) = pick(edit rng, touching)
    route.push(if here == from { to } else { from })
  }

  TripEntry {
    truck: "T{rng.below(4)}",
    route,
    start: rng.below(200),
    load_tonnes: pick(edit rng, [0, 220, 5000]),
    speed_kmh: rng.between(20, 60),
  }
}

fn random_gap(edit rng: Rng, trips: [TripEntry]) -> GapEntry {
  from = rng.below(300)
  GapEntry {
    from,
    until: from + rng.between(1, 200),
    station: if rng.chance(0.5) { pick(edit rng, names) } else { none },
    truck: if rng.chance(0.5) { pick(edit rng, trips).truck } else { none },
  }
}

fn random_outage(edit rng: Rng) -> OutageEntry {
  from = rng.below(300)
  OutageEntry { station: pick(edit rng, names), from, until: from + pick(edit rng, [1, 5, 100]) }
}

fn random_link(edit rng: Rng) -> Link {
  Link {
    delay_ms: pick(edit rng, [0, 20, 20, 500, 500, 60_000]),
    jitter_ms: pick(edit rng, [0, 10, 10, 3000, 3000, 60_000]),
    loss_percent: pick(edit rng, [0, 0, 10, 50, 90]),
    repeat_percent: pick(edit rng, [0, 20, 90]),
  }
}

// The same mine, with alarm rules that both given and simulated readings sometimes meet.
pub fn random_mine_with_alarms(seed: Int) -> Scenario {
  var plan = random_mine(seed), rng = random.stream(seed, 1)
  for edit trip in plan.trips { trip.readings = random_readings(edit rng) }
  for at in 0..rng.between(1, 4) {
    limit = pick<Limit>(edit rng, [:celsius_at_least(50), :kpa_at_most(695), :tonnes_at_least(220)])
    plan.alarm_names.push("rule{at}")
    plan.policy.rules.push(Rule { limit, seconds: pick(edit rng, [1, 2, 5, 30]) })
  }

  plan
}

fn random_readings(edit rng: Rng) -> List<ReadingEntry> {
  var entries = List<ReadingEntry>(), from = -1
  for _ in 0..rng.below(6) {
    from += rng.between(1, 20)
    entries.push(match rng.below(3) {
      0 => ReadingEntry { from, celsius: rng.between(49, 50) }
      1 => ReadingEntry { from, kpa: rng.between(695, 696) }
      else => ReadingEntry { from, tonnes: rng.between(219, 220) }
    })
  }

  entries
}

// The same mine again, with trucks bunched up at small stations, and waits that are often shorter
// than a takeover.
pub fn random_mine_with_waits(seed: Int) -> Scenario {
  var plan = random_mine_with_alarms(seed), rng = random.stream(seed, 2)
  for edit trip in plan.trips { trip.start = Duration.from_seconds(rng.below(10)) }
  for edit station in plan.stations { station.memory = pick(edit rng, [1, 1, 2]) }
  plan.policy.wait_limit = pick(edit rng, [1s, 1s, 2s, 5s, 30s])
  plan
}

// Trucks crowd into a small station, and each overheats once, on the way or as it parks. Nothing is
// lost or cut off, so only the waits for room can hold up an alarm.
pub fn random_queue(seed: Int) -> Scenario {
  var rng = random.new(seed)
  seconds = pick(edit rng, [20, 60, 500])
  trips = List.filled_by(rng.between(2, 12), at => TripEntry {
    truck: "T{at}",
    route: ["a", "b"],
    start: rng.below(15),
    speed_kmh: 36,
    readings: [ReadingEntry { from: rng.between(1, seconds), celsius: 200 }],
  })

  parsed(MineFile {
    stations: [
      StationEntry { name: "a", memory: pick(edit rng, [1, 12, 12]) },
      StationEntry { name: "b", memory: rng.between(1, 3) },
    ],
    roads: [RoadEntry { from: "a", to: "b", metres: 10 * seconds }],
    trips,
    radio: Link { delay_ms: pick(edit rng, [0, 10, 500, 1000]), jitter_ms: 0 },
    backhaul: Link { delay_ms: pick(edit rng, [0, 200, 600, 2000, 5000]), jitter_ms: 0 },
    save_every: pick(edit rng, [1, 10, 60]),
    save_ms: pick(edit rng, [0, 50, 3000]),
    alarms: [AlarmEntry { name: "hot", celsius_at_least: 200 }],
    wait_seconds: pick(edit rng, [1, 2, 5, 15]),
  })
}
