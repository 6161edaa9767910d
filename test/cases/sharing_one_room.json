{
  "stations": [{"name": "pit"}, {"name": "ramp", "memory": 1}, {"name": "crusher"}],
  "roads": [
    {"from": "pit", "to": "ramp", "metres": 600},
    {"from": "ramp", "to": "crusher", "metres": 600}
  ],
  "trips": [
    {"truck": "T1", "route": ["pit", "ramp", "crusher"], "start": 0, "readings": [{"from": 0, "celsius": 60, "kpa": 700, "tonnes": 200}]},
    {"truck": "T2", "route": ["pit", "ramp", "crusher"], "start": 5, "readings": [{"from": 0, "celsius": 60, "kpa": 700, "tonnes": 200}]}
  ],
  "radio": {"delay_ms": 10, "jitter_ms": 0},
  "backhaul": {"delay_ms": 200, "jitter_ms": 0},
  "wait_seconds": 15
}
