{
  "stations": [{"name": "pit"}, {"name": "fork", "memory": 2}, {"name": "crusher"}, {"name": "dump"}],
  "roads": [
    {"from": "pit", "to": "fork", "metres": 600},
    {"from": "fork", "to": "crusher", "metres": 600},
    {"from": "fork", "to": "dump", "metres": 900}
  ],
  "trips": [
    {"truck": "T1", "route": ["pit", "fork", "crusher"], "load_tonnes": 200},
    {"truck": "T2", "route": ["pit", "fork", "crusher"], "load_tonnes": 220, "start": 200},
    {"truck": "T3", "route": ["pit", "fork", "dump"], "load_tonnes": 180, "start": 400}
  ],
  "radio": {"delay_ms": 10, "jitter_ms": 0},
  "backhaul": {"delay_ms": 200, "jitter_ms": 0}
}
