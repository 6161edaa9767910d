{
  "stations": [{"name": "pit", "memory": 2}, {"name": "ramp", "memory": 2}, {"name": "crusher", "memory": 2}],
  "roads": [
    {"from": "pit", "to": "ramp", "metres": 600},
    {"from": "ramp", "to": "crusher", "metres": 600}
  ],
  "trips": [
    {"truck": "T1", "route": ["pit", "ramp", "crusher"], "start": 5, "load_tonnes": 210},
    {"truck": "T2", "route": ["pit", "ramp", "crusher"], "start": 10, "load_tonnes": 220},
    {"truck": "T3", "route": ["pit", "ramp", "crusher"], "start": 15, "load_tonnes": 230},
    {"truck": "T4", "route": ["pit", "ramp", "crusher"], "start": 20, "load_tonnes": 240}
  ],
  "radio": {"delay_ms": 10, "jitter_ms": 0, "loss_percent": 30},
  "backhaul": {"delay_ms": 200, "jitter_ms": 0},
  "alarms": [
    {"name": "warm", "celsius_at_least": 50, "seconds": 5},
    {"name": "overload", "tonnes_at_least": 225, "seconds": 3}
  ]
}
