{
  "stations": [{"name": "pit"}, {"name": "ramp"}, {"name": "crusher"}],
  "roads": [
    {"from": "pit", "to": "ramp", "metres": 600},
    {"from": "ramp", "to": "crusher", "metres": 600}
  ],
  "trips": [
    {"truck": "T1", "route": ["pit", "ramp", "crusher"], "start": 0, "load_tonnes": 200, "readings": [
      {"from": 50, "celsius": 100}
    ]},
    {"truck": "T1", "route": ["crusher", "ramp", "pit"], "start": 144, "load_tonnes": 0, "readings": [
      {"from": 2, "kpa": 500}
    ]}
  ],
  "radio": {"delay_ms": 10, "jitter_ms": 0},
  "backhaul": {"delay_ms": 200, "jitter_ms": 0},
  "gaps": [{"truck": "T1", "from": 45, "until": 200}],
  "alarms": [
    {"name": "hot", "celsius_at_least": 95, "seconds": 5},
    {"name": "flat", "kpa_at_most": 600, "seconds": 5}
  ]
}
