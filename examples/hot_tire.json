{
  "stations": [{"name": "pit"}, {"name": "crusher"}],
  "roads": [{"from": "pit", "to": "crusher", "metres": 600}],
  "trips": [{"truck": "T1", "route": ["pit", "crusher"], "readings": [{"from": 30, "celsius": 96}]}],
  "gaps": [{"from": 40, "until": 50}],
  "alarms": [{"name": "hot", "celsius_at_least": 95, "seconds": 15}]
}
