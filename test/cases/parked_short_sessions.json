{
  "stations": [{"name": "a", "memory": 8}, {"name": "b", "memory": 1}],
  "roads": [{"from": "a", "to": "b", "metres": 600}],
  "trips": [
    {"truck": "T1", "route": ["a", "b"], "start": 0, "readings": [{"from": 0, "celsius": 60, "kpa": 700, "tonnes": 200}, {"from": 60, "celsius": 99}]},
    {"truck": "T2", "route": ["a", "b"], "start": 1, "readings": [{"from": 0, "celsius": 60, "kpa": 700, "tonnes": 200}, {"from": 60, "celsius": 99}]}
  ],
  "wait_seconds": 1,
  "radio": {"delay_ms": 10, "jitter_ms": 0},
  "backhaul": {"delay_ms": 600, "jitter_ms": 0},
  "alarms": [{"name": "hot", "celsius_at_least": 95}]
}
