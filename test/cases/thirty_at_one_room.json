{
  "stations": [{"name": "a", "memory": 30}, {"name": "b", "memory": 1}],
  "roads": [{"from": "a", "to": "b", "metres": 600}],
  "trips": [
    {"truck": "T1", "route": ["a", "b"], "start": 0, "readings": [{"from": 0, "celsius": 60, "kpa": 700, "tonnes": 200}, {"from": 60, "celsius": 99}]},
    {"truck": "T2", "route": ["a", "b"], "start": 1, "readings": [{"from": 0, "celsius": 60, "kpa": 700, "tonnes": 200}, {"from": 60, "celsius": 99}]},
    {"truck": "T3", "route": ["a", "b"], "start": 2, "readings": [{"from": 0, "celsius": 60, "kpa": 700, "tonnes": 200}, {"from": 60, "celsius": 99}]},
    {"truck": "T4", "route": ["a", "b"], "start": 3, "readings": [{"from": 0, "celsius": 60, "kpa": 700, "tonnes": 200}, {"from": 60, "celsius": 99}]},
    {"truck": "T5", "route": ["a", "b"], "start": 4, "readings": [{"from": 0, "celsius": 60, "kpa": 700, "tonnes": 200}, {"from": 60, "celsius": 99}]},
    {"truck": "T6", "route": ["a", "b"], "start": 5, "readings": [{"from": 0, "celsius": 60, "kpa": 700, "tonnes": 200}, {"from": 60, "celsius": 99}]},
    {"truck": "T7", "route": ["a", "b"], "start": 6, "readings": [{"from": 0, "celsius": 60, "kpa": 700, "tonnes": 200}, {"from": 60, "celsius": 99}]},
    {"truck": "T8", "route": ["a", "b"], "start": 7, "readings": [{"from": 0, "celsius": 60, "kpa": 700, "tonnes": 200}, {"from": 60, "celsius": 99}]},
    {"truck": "T9", "route": ["a", "b"], "start": 8, "readings": [{"from": 0, "celsius": 60, "kpa": 700, "tonnes": 200}, {"from": 60, "celsius": 99}]},
    {"truck": "T10", "route": ["a", "b"], "start": 9, "readings": [{"from": 0, "celsius": 60, "kpa": 700, "tonnes": 200}, {"from": 60, "celsius": 99}]},
    {"truck": "T11", "route": ["a", "b"], "start": 10, "readings": [{"from": 0, "celsius": 60, "kpa": 700, "tonnes": 200}, {"from": 60, "celsius": 99}]},
    {"truck": "T12", "route": ["a", "b"], "start": 11, "readings": [{"from": 0, "celsius": 60, "kpa": 700, "tonnes": 200}, {"from": 60, "celsius": 99}]},
    {"truck": "T13", "route": ["a", "b"], "start": 12, "readings": [{"from": 0, "celsius": 60, "kpa": 700, "tonnes": 200}, {"from": 60, "celsius": 99}]},
    {"truck": "T14", "route": ["a", "b"], "start": 13, "readings": [{"from": 0, "celsius": 60, "kpa": 700, "tonnes": 200}, {"from": 60, "celsius": 99}]},
    {"truck": "T15", "route": ["a", "b"], "start": 14, "readings": [{"from": 0, "celsius": 60, "kpa": 700, "tonnes": 200}, {"from": 60, "celsius": 99}]},
    {"truck": "T16", "route": ["a", "b"], "start": 15, "readings": [{"from": 0, "celsius": 60, "kpa": 700, "tonnes": 200}, {"from": 60, "celsius": 99}]},
    {"truck": "T17", "route": ["a", "b"], "start": 16, "readings": [{"from": 0, "celsius": 60, "kpa": 700, "tonnes": 200}, {"from": 60, "celsius": 99}]},
    {"truck": "T18", "route": ["a", "b"], "start": 17, "readings": [{"from": 0, "celsius": 60, "kpa": 700, "tonnes": 200}, {"from": 60, "celsius": 99}]},
    {"truck": "T19", "route": ["a", "b"], "start": 18, "readings": [{"from": 0, "celsius": 60, "kpa": 700, "tonnes": 200}, {"from": 60, "celsius": 99}]},
    {"truck": "T20", "route": ["a", "b"], "start": 19, "readings": [{"from": 0, "celsius": 60, "kpa": 700, "tonnes": 200}, {"from": 60, "celsius": 99}]},
    {"truck": "T21", "route": ["a", "b"], "start": 20, "readings": [{"from": 0, "celsius": 60, "kpa": 700, "tonnes": 200}, {"from": 60, "celsius": 99}]},
    {"truck": "T22", "route": ["a", "b"], "start": 21, "readings": [{"from": 0, "celsius": 60, "kpa": 700, "tonnes": 200}, {"from": 60, "celsius": 99}]},
    {"truck": "T23", "route": ["a", "b"], "start": 22, "readings": [{"from": 0, "celsius": 60, "kpa": 700, "tonnes": 200}, {"from": 60, "celsius": 99}]},
    {"truck": "T24", "route": ["a", "b"], "start": 23, "readings": [{"from": 0, "celsius": 60, "kpa": 700, "tonnes": 200}, {"from": 60, "celsius": 99}]},
    {"truck": "T25", "route": ["a", "b"], "start": 24, "readings": [{"from": 0, "celsius": 60, "kpa": 700, "tonnes": 200}, {"from": 60, "celsius": 99}]},
    {"truck": "T26", "route": ["a", "b"], "start": 25, "readings": [{"from": 0, "celsius": 60, "kpa": 700, "tonnes": 200}, {"from": 60, "celsius": 99}]},
    {"truck": "T27", "route": ["a", "b"], "start": 26, "readings": [{"from": 0, "celsius": 60, "kpa": 700, "tonnes": 200}, {"from": 60, "celsius": 99}]},
    {"truck": "T28", "route": ["a", "b"], "start": 27, "readings": [{"from": 0, "celsius": 60, "kpa": 700, "tonnes": 200}, {"from": 60, "celsius": 99}]},
    {"truck": "T29", "route": ["a", "b"], "start": 28, "readings": [{"from": 0, "celsius": 60, "kpa": 700, "tonnes": 200}, {"from": 60, "celsius": 99}]},
    {"truck": "T30", "route": ["a", "b"], "start": 29, "readings": [{"from": 0, "celsius": 60, "kpa": 700, "tonnes": 200}, {"from": 60, "celsius": 99}]}
  ],
  "wait_seconds": 15,
  "radio": {"delay_ms": 10, "jitter_ms": 0},
  "backhaul": {"delay_ms": 600, "jitter_ms": 0},
  "alarms": [{"name": "hot", "celsius_at_least": 95}]
}
