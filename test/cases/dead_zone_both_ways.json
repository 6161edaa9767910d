{
  "stations": [{"name": "pit"}, {"name": "fork"}],
  "roads": [
    {"from": "pit", "to": "fork", "metres": 600, "dead_zones": [{"from_metres": 250, "to_metres": 400}]}
  ],
  "trips": [
    {"truck": "T1", "route": ["pit", "fork"], "start": 0, "speed_kmh": 36, "readings": [{"from": 0, "celsius": 60, "kpa": 700, "tonnes": 200}]},
    {"truck": "T1", "route": ["fork", "pit"], "start": 100, "speed_kmh": 36, "readings": [{"from": 0, "celsius": 60, "kpa": 700, "tonnes": 200}]}
  ],
  "radio": {"delay_ms": 10, "jitter_ms": 0},
  "backhaul": {"delay_ms": 200, "jitter_ms": 0}
}
