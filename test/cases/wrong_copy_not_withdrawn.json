{
  "stations": [
    {"name": "pit"},
    {"name": "fork"},
    {"name": "crusher"},
    {"name": "yard"},
    {"name": "dump", "memory": 1}
  ],
  "roads": [
    {"from": "pit", "to": "fork", "metres": 600},
    {"from": "fork", "to": "dump", "metres": 600},
    {"from": "fork", "to": "crusher", "metres": 600},
    {"from": "crusher", "to": "yard", "metres": 600}
  ],
  "trips": [
    {"truck": "T1", "route": ["pit", "fork", "dump"], "start": 0, "readings": [{"from": 0, "celsius": 60, "kpa": 700, "tonnes": 200}]},
    {"truck": "T2", "route": ["pit", "fork", "crusher", "yard"], "start": 200, "readings": [{"from": 0, "celsius": 60, "kpa": 700, "tonnes": 200}]},
    {"truck": "T3", "route": ["pit", "fork", "dump"], "start": 600, "readings": [{"from": 0, "celsius": 60, "kpa": 700, "tonnes": 200}]}
  ],
  "gaps": [{"station": "crusher", "from": 300, "until": 381}],
  "radio": {"delay_ms": 10, "jitter_ms": 0},
  "backhaul": {"delay_ms": 200, "jitter_ms": 0}
}
