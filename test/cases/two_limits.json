{
  "stations": [{"name": "pit"}, {"name": "ramp"}, {"name": "crusher"}],
  "roads": [
    {"from": "pit", "to": "ramp", "metres": 600},
    {"from": "ramp", "to": "crusher", "metres": 600}
  ],
  "trips": [
    {"truck": "T1", "route": ["pit", "ramp", "crusher"], "start": 0, "load_tonnes": 200}
  ],
  "radio": {"delay_ms": 10, "jitter_ms": 0},
  "backhaul": {"delay_ms": 200, "jitter_ms": 0},
  "alarms": [{"name": "hot", "celsius_at_least": 95, "kpa_at_most": 600}]
}
