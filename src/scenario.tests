const mine = `
  {
    "stations": [{"name": "pit"}, {"name": "fork", "memory": 2}, {"name": "dump"}],
    "roads": [
      {"from": "pit", "to": "fork", "metres": 500, "dead_zones": [{"from_metres": 0, "to_metres": 100}]},
      {"from": "fork", "to": "dump", "metres": 300}
    ],
    "trips": [{"truck": "T1", "route": ["dump", "fork", "pit"], "start": 5}],
    "outages": [{"station": "fork", "from": 30, "until": 40}],
    "gaps": [{"truck":"T1", "from": 10, "until": 20}]
  }
  `

// Returns why the mine is refused once `wrong` has been written for `right`.
fn refusal(right: Str, wrong: Str) -> Text {
  _ = parse(mine.replace(right, wrong)) catch e { return e.message }
  "accepted"
}

test "a road can be driven backward, with its dead zones in the same place" {
  scenario = parse(mine)
  expect scenario.trips[0].legs[1] == Leg {
    from: StationId(1),
    to: StationId(0),
    metres: 500,
    dead_zones: [DeadZone { from_metres: 400, to_metres: 500 }],
  }

  expect scenario.gaps == [Gap { from: 10s, until: 20s, station: none, truck: TruckId(0) }]
}

test "a road that's driven forward has its dead zones as they're written" {
  scenario = parse(mine.replace(`["dump", "fork", "pit"]`, `["pit", "fork"]`))
  expect scenario.trips[0].legs[0].dead_zones == [DeadZone { from_metres: 0, to_metres: 100 }]
}

test "the stations' policy comes from the file, or else from the defaults" {
  plain = parse(mine)
  expect plain.policy == Policy { save_every: 10, copies: 2 } and plain.save_time == 50ms

  tuned = parse(mine.replace(`"gaps"`, `"copies": 3, "save_every": 7, "save_ms": 9, "gaps"`))
  expect tuned.policy == Policy { save_every: 7, copies: 3 } and tuned.save_time == 9ms
}

test "names have to refer to one thing each" {
  expect refusal(`"name": "dump"`, `"name": "pit"`)
    == "stations[2]: there's already a station named pit"
  expect refusal(`"to": "dump"`, `"to": "mill"`) == "roads[1]: there's no station named mill"
  expect refusal(`"to": "dump"`, `"to": "fork"`) == "roads[1]: a road must join two stations"
  expect refusal(`"to": "dump"`, `"to": "pit"`)
    == "roads[1]: there's already a road from fork to pit"
  expect refusal(`"fork", "pit"]`, `"pit"]`) == "trips[0]: there's no road from dump to pit"
  expect refusal(`"truck":"T1"`, `"truck":"T2"`) == "gaps[0]: there's no truck named T2"
  expect refusal(`"station": "fork"`, `"station": "mill"`)
    == "outages[0]: there's no station named mill"
}

test "values have to make sense" {
  expect refusal(`"memory": 2`, `"memory": 0`).contains("must be at least 1")
  expect refusal(`"memory": 2`, `"memroy": 2`).contains("memroy")
  expect refusal(`"name": "pit"`, `"name": "p\nit"`).contains("must be a printable name")
  expect refusal(`"metres": 300`, `"metres": 0`).contains("a road must have a length")
  expect refusal(`"metres": 500`, `"metres": 99`).contains("a dead zone must be on its road")
  expect refusal(`, "fork", "pit"]`, `]`).contains("a route needs at least two stations")
  expect refusal(`"until": 20`, `"until": 10`).contains("from must be before until")
  expect refusal(`"start": 5`, `"start": -5`).contains("trips[0].start")
}

fn refusal_of_readings(entries: Str) -> Text {
  refusal(`"start": 5`, "\"readings\": [\{\"from\": 5, \"kpa\": 1}, {entries}]")
}

test "given readings may reach the ends of their ranges, and begin at any later second" {
  entries = each(
    `{"from": 6, "celsius": -50, "kpa": 0, "tonnes": 0}`,
    `{"from": 6, "celsius": 300}, {"from": 7, "kpa": 2000}, {"from": 8, "tonnes": 10000}`,
    `{"from": 9000000000000000000, "kpa": 1}`,
  )
  expect refusal_of_readings(entries) == "accepted"
}

test "a bad entry in a trip's readings is named" {
  entry = each(
    `{"from": 5, "kpa": 1}`,
    `{"from": 4, "kpa": 1}`,
    `{"from": -1, "kpa": 1}`,
    `{"kpa": 1}`,
    `{"from": 6}`,
    `{"from": 6, "celsius": -51}`,
    `{"from": 6, "celsius": 301}`,
    `{"from": 6, "celsius": 95.5}`,
    `{"from": 6, "kpa": -1}`,
    `{"from": 6, "kpa": 2001}`,
    `{"from": 6, "tonnes": -1}`,
    `{"from": 6, "tonnes": 10001}`,
    `{"from": 6, "kpa": 1, "psi": 1}`,
  )
  expect refusal_of_readings(entry).contains("trips[0].readings[1]")
}

const three_rules = `
  {"name": "hot", "celsius_at_least": 300, "seconds": 3600},
  {"name": "flat", "kpa_at_most": 0},
  {"name": "overload", "tonnes_at_least": 10000, "seconds": 2}
  `

fn mine_with_rules(rules: Str) -> Text { mine.replace(`"gaps"`, "\"alarms\": [{rules}], \"gaps\"") }

fn refusal_of_rules(rules: Str) -> Text { refusal(mine, mine_with_rules(rules)) }

test "alarm rules are read in the file's order" {
  scenario = parse(mine_with_rules(three_rules))
  expect scenario.alarm_names == ["hot", "flat", "overload"]
  expect scenario.policy.rules == [
    Rule { limit: :celsius_at_least(300), seconds: 3600 },
    Rule { limit: :kpa_at_most(0), seconds: 1 },
    Rule { limit: :tonnes_at_least(10_000), seconds: 2 },
  ]
}

test "a bad alarm rule is named" {
  rule = each(
    `{"name": "hot", "kpa_at_most": 1}`,
    `{"name": " ", "kpa_at_most": 1}`,
    `{"kpa_at_most": 1}`,
    `{"name": "x"}`,
    `{"name": "x", "celsius_at_least": 95, "kpa_at_most": 600}`,
    `{"name": "x", "celsius_at_least": 95, "tonnes_at_least": 1}`,
    `{"name": "x", "kpa_at_most": 600, "tonnes_at_least": 1}`,
    `{"name": "x", "celsius_at_least": -51}`,
    `{"name": "x", "kpa_at_most": 2001}`,
    `{"name": "x", "tonnes_at_least": 10001}`,
    `{"name": "x", "kpa_at_most": 1, "seconds": 0}`,
    `{"name": "x", "kpa_at_most": 1, "seconds": 3601}`,
    `{"name": "x", "kpa_at_least": 1}`,
  )
  expect refusal_of_rules("{three_rules}, {rule}").contains("alarms[3]")
}

test "a mine may have up to 10 alarm rules" {
  rules = List.filled_by(11, at => "\{\"name\": \"rule {at}\", \"kpa_at_most\": 1}")
  expect refusal_of_rules(rules[..10].join(", ")) == "accepted"
  expect refusal_of_rules(rules.join(", ")).contains("there may be at most 10 rules")
}

fn mine_with_wait(seconds: Str) -> Text {
  mine.replace(`"gaps"`, "\"wait_seconds\": {seconds}, \"gaps\"")
}

test "wait_seconds may be from 1 to 3,600" {
  expect parse(mine_with_wait("1")).policy.wait_limit == 1s
  expect parse(mine_with_wait("3600")).policy.wait_limit == 1h
  expect parse(mine_with_wait("null")).policy.wait_limit is none
}

test "a bad wait_seconds is named" {
  seconds = each("0", "-1", "3601", "1.5", "99999999999999999999", `"15"`, "true", "[15]")
  expect refusal(mine, mine_with_wait(seconds)).contains("wait_seconds")
}

test "a damaged file is read or refused, and never panics" (position: u16, byte: u8) {
  readings = `"readings": [{"from": 1, "celsius": 96}, {"from": 2, "kpa": 5, "tonnes": 7}], "start"`
  var bytes = mine_with_rules(three_rules).replace(`"start"`, readings).into_bytes()
  bytes[Int(position) % bytes.size] = byte
  _ = parse(bytes) catch _ {}
}
