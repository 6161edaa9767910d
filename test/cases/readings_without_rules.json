{
  "stations": [{"name": "pit"}, {"name": "ramp"}, {"name": "crusher"}],
  "roads": [
    {"from": "pit", "to": "ramp", "metres": 600},
    {"from": "ramp", "to": "crusher", "metres": 600}
  ],
  "trips": [
    {"truck": "T1", "route": ["pit", "ramp", "crusher"], "start": 0, "load_tonnes": 200, "readings": [
      {"from": 40, "kpa": 640},
      {"from": 90, "kpa": 655},
      {"from": 145, "kpa": 0, "celsius": 300, "tonnes": 0}
    ]},
    {"truck": "T2", "route": ["pit", "ramp", "crusher"], "start": 10, "load_tonnes": 200}
  ],
  "radio": {"delay_ms": 10, "jitter_ms": 0},
  "backhaul": {"delay_ms": 200, "jitter_ms": 0}
}
