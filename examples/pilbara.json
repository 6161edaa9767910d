{
  "stations": [
    {"name": "north-pit", "memory": 6},
    {"name": "south-pit", "memory": 6},
    {"name": "ramp", "memory": 5},
    {"name": "junction", "memory": 5},
    {"name": "crusher", "memory": 6},
    {"name": "waste-dump", "memory": 3},
    {"name": "stockpile", "memory": 3}
  ],
  "roads": [
    {"from": "north-pit", "to": "ramp", "metres": 1400},
    {"from": "south-pit", "to": "ramp", "metres": 1800, "dead_zones": [{"from_metres": 500, "to_metres": 800}]},
    {"from": "ramp", "to": "junction", "metres": 2200},
    {"from": "junction", "to": "crusher", "metres": 1600},
    {"from": "junction", "to": "waste-dump", "metres": 2400, "dead_zones": [{"from_metres": 1100, "to_metres": 1400}]},
    {"from": "junction", "to": "stockpile", "metres": 900}
  ],
  "trips": [
    {"truck": "HT1", "start": 0, "route": ["north-pit", "ramp", "junction", "crusher"], "load_tonnes": 205, "speed_kmh": 27},
    {"truck": "HT1", "start": 1000, "route": ["crusher", "junction", "ramp", "north-pit"], "speed_kmh": 45},
    {"truck": "HT1", "start": 1800, "route": ["north-pit", "ramp", "junction", "crusher"], "load_tonnes": 205, "speed_kmh": 24},
    {"truck": "HT1", "start": 2800, "route": ["crusher", "junction", "ramp", "north-pit"], "speed_kmh": 45},
    {"truck": "HT1", "start": 3600, "route": ["north-pit", "ramp", "junction", "crusher"], "load_tonnes": 240, "speed_kmh": 26},
    {"truck": "HT1", "start": 4600, "route": ["crusher", "junction", "ramp", "north-pit"], "speed_kmh": 45},
    {"truck": "HT2", "start": 70, "route": ["south-pit", "ramp", "junction", "waste-dump"], "load_tonnes": 200, "speed_kmh": 25},
    {"truck": "HT2", "start": 1070, "route": ["waste-dump", "junction", "ramp", "south-pit"], "speed_kmh": 45},
    {"truck": "HT2", "start": 1870, "route": ["south-pit", "ramp", "junction", "crusher"], "load_tonnes": 225, "speed_kmh": 26},
    {"truck": "HT2", "start": 2870, "route": ["crusher", "junction", "ramp", "south-pit"], "speed_kmh": 45},
    {"truck": "HT2", "start": 3670, "route": ["south-pit", "ramp", "junction", "waste-dump"], "load_tonnes": 205, "speed_kmh": 26},
    {"truck": "HT2", "start": 4670, "route": ["waste-dump", "junction", "ramp", "south-pit"], "speed_kmh": 45},
    {"truck": "HT3", "start": 140, "route": ["north-pit", "ramp", "junction", "crusher"], "load_tonnes": 200, "speed_kmh": 26},
    {"truck": "HT3", "start": 1140, "route": ["crusher", "junction", "ramp", "north-pit"], "speed_kmh": 45},
    {"truck": "HT3", "start": 1940, "route": ["north-pit", "ramp", "junction", "waste-dump"], "load_tonnes": 215, "speed_kmh": 25},
    {"truck": "HT3", "start": 2940, "route": ["waste-dump", "junction", "ramp", "north-pit"], "speed_kmh": 45},
    {"truck": "HT3", "start": 3740, "route": ["north-pit", "ramp", "junction", "crusher"], "load_tonnes": 225, "speed_kmh": 24},
    {"truck": "HT3", "start": 4740, "route": ["crusher", "junction", "ramp", "north-pit"], "speed_kmh": 45},
    {"truck": "HT4", "start": 210, "route": ["south-pit", "ramp", "junction", "waste-dump"], "load_tonnes": 225, "speed_kmh": 27},
    {"truck": "HT4", "start": 1210, "route": ["waste-dump", "junction", "ramp", "south-pit"], "speed_kmh": 45},
    {"truck": "HT4", "start": 2010, "route": ["south-pit", "ramp", "junction", "crusher"], "load_tonnes": 210, "speed_kmh": 25},
    {"truck": "HT4", "start": 3010, "route": ["crusher", "junction", "ramp", "south-pit"], "speed_kmh": 45},
    {"truck": "HT4", "start": 3810, "route": ["south-pit", "ramp", "junction", "crusher"], "load_tonnes": 205, "speed_kmh": 28},
    {"truck": "HT4", "start": 4810, "route": ["crusher", "junction", "ramp", "south-pit"], "speed_kmh": 45},
    {"truck": "HT5", "start": 280, "route": ["north-pit", "ramp", "junction", "waste-dump"], "load_tonnes": 200, "speed_kmh": 26},
    {"truck": "HT5", "start": 1280, "route": ["waste-dump", "junction", "ramp", "north-pit"], "speed_kmh": 45},
    {"truck": "HT5", "start": 2080, "route": ["north-pit", "ramp", "junction", "crusher"], "load_tonnes": 220, "speed_kmh": 28},
    {"truck": "HT5", "start": 3080, "route": ["crusher", "junction", "ramp", "north-pit"], "speed_kmh": 45},
    {"truck": "HT5", "start": 3880, "route": ["north-pit", "ramp", "junction", "crusher"], "load_tonnes": 230, "speed_kmh": 28},
    {"truck": "HT5", "start": 4880, "route": ["crusher", "junction", "ramp", "north-pit"], "speed_kmh": 45},
    {"truck": "HT6", "start": 350, "route": ["south-pit", "ramp", "junction", "crusher"], "load_tonnes": 235, "speed_kmh": 25},
    {"truck": "HT6", "start": 1350, "route": ["crusher", "junction", "ramp", "south-pit"], "speed_kmh": 45},
    {"truck": "HT6", "start": 2150, "route": ["south-pit", "ramp", "junction", "crusher"], "load_tonnes": 220, "speed_kmh": 24},
    {"truck": "HT6", "start": 3150, "route": ["crusher", "junction", "ramp", "south-pit"], "speed_kmh": 45},
    {"truck": "HT6", "start": 3950, "route": ["south-pit", "ramp", "junction", "crusher"], "load_tonnes": 235, "speed_kmh": 26},
    {"truck": "HT6", "start": 4950, "route": ["crusher", "junction", "ramp", "south-pit"], "speed_kmh": 45}
  ],
  "gaps": [
    {"truck": "HT2", "from": 2300, "until": 3000},
    {"station": "ramp", "from": 3900, "until": 3960}
  ],
  "outages": [
    {"station": "junction", "from": 2250, "until": 2280}
  ],
  "radio": {"delay_ms": 15, "jitter_ms": 10, "loss_percent": 3, "repeat_percent": 1},
  "backhaul": {"delay_ms": 150, "jitter_ms": 100, "loss_percent": 3}
}
