{
  "stations": [{"name": "pit"}, {"name": "ramp"}, {"name": "crusher"}],
  "roads": [
    {"from": "pit", "to": "ramp", "metres": 600},
    {"from": "ramp", "to": "crusher", "metres": 600}
  ],
  "trips": [
    {"truck": "T1", "route": ["pit", "ramp", "crusher"], "start": 0, "load_tonnes": 200, "readings": [
      {"from": 1, "celsius": 60, "kpa": 700, "tonnes": 200},
      {"from": 10, "celsius": 95},
      {"from": 19, "celsius": 94},
      {"from": 20, "celsius": 95},
      {"from": 30, "celsius": 60},
      {"from": 60, "celsius": 99},
      {"from": 80, "celsius": 60},
      {"from": 139, "kpa": 600}
    ]},
    {"truck": "T1", "route": ["crusher", "ramp", "pit"], "start": 144, "load_tonnes": 200, "readings": [
      {"from": 0, "celsius": 60, "kpa": 600, "tonnes": 0},
      {"from": 5, "kpa": 601}
    ]},
    {"truck": "T2", "route": ["pit", "ramp", "crusher"], "start": 0, "load_tonnes": 200, "readings": [
      {"from": 0, "celsius": 60, "kpa": 700, "tonnes": 239},
      {"from": 20, "celsius": 95, "kpa": 600},
      {"from": 29, "tonnes": 240}
    ]}
  ],
  "radio": {"delay_ms": 10, "jitter_ms": 0},
  "backhaul": {"delay_ms": 200, "jitter_ms": 0},
  "alarms": [
    {"name": "overload", "tonnes_at_least": 240},
    {"name": "hot", "celsius_at_least": 95, "seconds": 10},
    {"name": "flat", "kpa_at_most": 600, "seconds": 10}
  ]
}
