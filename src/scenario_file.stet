// The JSON that describes a mine. Ranges are checked here, and names in scenario.stet.
import json { Json }
import ./station { SaveEvery }

pub type Name = Text
  where not it.is_blank() and not it.char_list().any(c => c.is_unsafe_to_print()),
    "must be a printable name"

// These ranges are far beyond any real mine. They keep the arithmetic exact, and a run finite.
pub type Seconds = Int where 0 <= it <= 366 * 24 * 3600
pub type Milliseconds = Int where 0 <= it <= 60_000
pub type Metres = Int where 0 <= it <= 1_000_000
pub type Tonnes = Int where 0 <= it <= 10_000
pub type Speed = Int where 1 <= it <= 1000
pub type Celsius = Int where -50 <= it <= 300
pub type Kpa = Int where 0 <= it <= 2000
pub type SpellSeconds = Int where 1 <= it <= 3600
pub type WaitSeconds = Int where 1 <= it <= 3600

// A trip's first reading is at second 1. There's no upper limit, since a trip may take years.
pub type TripSecond = Int where it >= 0

// A link that lost everything would be a gap with no end.
pub type Percent = Int where 0 <= it <= 90
pub type Capacity = Size where it >= 1, "must be at least 1"

pub data MineFile is Json {
  stations: List<StationEntry>,
  roads: List<RoadEntry>,
  trips: List<TripEntry>,
  gaps: List<GapEntry> = [],
  outages: List<OutageEntry> = [],
  radio: Link = Link {},
  backhaul: Link = Link {},
  copies: Size = 2,
  save_every: SaveEvery = 10,
  save_ms: Milliseconds = 50,
  alarms: AlarmEntries = [],
  wait_seconds: WaitSeconds? = none,
}

pub data StationEntry { name: Name, memory: Capacity = 8 }

pub data RoadEntry { from: Name, to: Name, metres: Metres, dead_zones: List<DeadZone> = [] }
  where metres > 0, "a road must have a length",
    dead_zones.all(zone => zone.to_metres <= metres), "a dead zone must be on its road"

// A stretch of road with no radio. Both distances are from the road's start.
pub data DeadZone { from_metres: Metres, to_metres: Metres }
  where from_metres < to_metres, "from_metres must be less than to_metres"

pub data TripEntry {
  truck: Name,
  route: List<Name>,
  start: Seconds = 0,
  load_tonnes: Tonnes = 0,
  speed_kmh: Speed = 30,
  readings: List<ReadingEntry> = [],
} where route.size >= 2, "a route needs at least two stations"

// What the sensors read from this second of a trip on, in place of their simulated values.
pub data ReadingEntry {
  from: TripSecond,
  celsius: Celsius? = none,
  kpa: Kpa? = none,
  tonnes: Tonnes? = none,
}
  where celsius is not none or kpa is not none or tonnes is not none,
    "must give celsius, kpa or tonnes"

// A message takes `delay_ms`, and up to `jitter_ms` more.
pub data Link {
  delay_ms: Milliseconds = 20,
  jitter_ms: Milliseconds = 10,
  loss_percent: Percent = 0,
  repeat_percent: Percent = 0,
}

// A time with no radio. Without a station it's at every station, and likewise for a truck.
pub data GapEntry { from: Seconds, until: Seconds, station: Name? = none, truck: Name? = none }
  where from < until, "from must be before until"

// A time when a station has no power.
pub data OutageEntry { station: Name, from: Seconds, until: Seconds }
  where from < until, "from must be before until"

pub type AlarmEntries = List<AlarmEntry> where it.size <= 10, "there may be at most 10 rules"

// That it has exactly one of the three limits is checked as it's turned into a rule.
pub data AlarmEntry {
  name: Name,
  celsius_at_least: Celsius? = none,
  kpa_at_most: Kpa? = none,
  tonnes_at_least: Tonnes? = none,
  seconds: SpellSeconds = 1,
}
