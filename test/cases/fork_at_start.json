{
  "stations": [{"name": "pit"}, {"name": "dump"}, {"name": "crusher"}],
  "roads": [
    {"from": "pit", "to": "dump", "metres": 600},
    {"from": "pit", "to": "crusher", "metres": 600}
  ],
  "trips": [
    {"truck": "T1", "route": ["pit", "dump"], "start": 0, "speed_kmh": 36, "readings": [{"from": 0, "celsius": 60, "kpa": 700, "tonnes": 200}]},
    {"truck": "T2", "route": ["pit", "crusher"], "start": 100, "speed_kmh": 36, "readings": [{"from": 0, "celsius": 60, "kpa": 700, "tonnes": 200}]},
    {"truck": "T3", "route": ["pit", "crusher"], "start": 200, "speed_kmh": 36, "readings": [{"from": 0, "celsius": 60, "kpa": 700, "tonnes": 200}]},
    {"truck": "T4", "route": ["pit", "crusher"], "start": 300, "speed_kmh": 36, "readings": [{"from": 0, "celsius": 60, "kpa": 700, "tonnes": 200}]}
  ],
  "radio": {"delay_ms": 10, "jitter_ms": 0},
  "backhaul": {"delay_ms": 200, "jitter_ms": 0},
  "copies": 0
}
