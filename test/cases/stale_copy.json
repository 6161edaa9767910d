{
  "stations": [{"name": "pit"}, {"name": "fork"}],
  "roads": [{"from": "pit", "to": "fork", "metres": 600}],
  "trips": [
    {"truck": "T1", "route": ["pit", "fork"], "start": 0, "speed_kmh": 36, "readings": [{"from": 0, "celsius": 60, "kpa": 700, "tonnes": 200}]},
    {"truck": "T2", "route": ["pit", "fork"], "start": 200, "speed_kmh": 36, "readings": [{"from": 0, "celsius": 60, "kpa": 700, "tonnes": 200}]}
  ],
  "radio": {"delay_ms": 10, "jitter_ms": 0},
  "backhaul": {"delay_ms": 2000, "jitter_ms": 0}
}
