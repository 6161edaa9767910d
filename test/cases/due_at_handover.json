{
  "stations": [{"name": "pit"}, {"name": "ramp"}, {"name": "crusher"}],
  "roads": [
    {"from": "pit", "to": "ramp", "metres": 600},
    {"from": "ramp", "to": "crusher", "metres": 600}
  ],
  "trips": [
    {"truck": "T1", "route": ["pit", "ramp", "crusher"], "start": 0, "load_tonnes": 200, "readings": [
      {"from": 37, "kpa": 550}
    ]},
    {"truck": "T2", "route": ["pit", "ramp", "crusher"], "start": 200, "load_tonnes": 200, "readings": [
      {"from": 37, "kpa": 550}
    ]},
    {"truck": "T3", "route": ["pit", "ramp", "crusher"], "start": 400, "load_tonnes": 200, "readings": [
      {"from": 144, "kpa": 550}
    ]}
  ],
  "radio": {"delay_ms": 10, "jitter_ms": 0},
  "backhaul": {"delay_ms": 200, "jitter_ms": 0},
  "alarms": [{"name": "flat", "kpa_at_most": 600, "seconds": 1}]
}
