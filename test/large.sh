#!/bin/sh
# Runs the built program, $PROGRAM, on a large mine with and without alarms and waits, on sessions
# that are too short for a fetch, and on a backlog of a million readings.
set -eu

# Expects the report's line of totals to have this many readings and metres.
expect_totals() {
  found=$(awk '$1 == "all" { print $2, $3 }' "$1")
  [ "$found" = "$2 $3" ] || { echo "$1: expected totals of $2 $3, but got $found"; exit 1; }
}

# 100 trucks each drive 36 trips, over six hours. The 63 stations form a binary tree, and a trip goes
# from its root to a leaf or back, along five roads of 1,000 m at 10 m a second.
awk 'BEGIN {
  srand(1)
  printf "{\"stations\": [{\"name\": \"s1\", \"memory\": 40}"
  for (s = 2; s < 64; s++) printf ", {\"name\": \"s%d\", \"memory\": %d}", s, s < 8 ? 30 : 6
  printf "], \"roads\": ["
  for (s = 2; s < 64; s++)
    printf "%s{\"from\": \"s%d\", \"to\": \"s%d\", \"metres\": 1000}", (s > 2 ? ", " : ""), int(s / 2), s
  printf "], \"trips\": ["
  for (truck = 0; truck < 100; truck++) for (cycle = 0; cycle < 18; cycle++) {
    s = 1; out = "\"s1\""; back = out
    for (leg = 0; leg < 5; leg++) {
      s = 2 * s + (rand() < 0.2)
      out = out ", \"s" s "\""; back = "\"s" s "\", " back
    }
    trip = sprintf("{\"truck\": \"T%d\", \"speed_kmh\": 36, \"start\": %d", truck, cycle * 1200 + truck * 12)
    printf "%s%s, \"route\": [%s], \"load_tonnes\": 220}", (truck + cycle ? ", " : ""), trip, out
    printf ", %s, \"route\": [%s]}", trip, back
  }
  printf "], \"gaps\": [{\"from\": 5000, \"until\": 6500}],"
  printf "\"outages\": [{\"station\": \"s2\", \"from\": 9000, \"until\": 9600}],"
  printf "\"radio\": {\"loss_percent\": 10, \"repeat_percent\": 5}, \"backhaul\": {\"loss_percent\": 10}}"
}' > fleet.json
"$PROGRAM" fleet.json > fleet.out
expect_totals fleet.out 1800000 18000000

# The same mine with the most rules that it may have. Every trip meets each of them, in 45 s steps.
rules=$(awk 'BEGIN {
  for (r = 1; r <= 10; r++)
    printf "%s{\"name\": \"r%d\", \"kpa_at_most\": 2000, \"seconds\": %d}", (r > 1 ? ", " : ""), r, 45 * r
}')
sed "s/\"gaps\"/\"alarms\": [$rules], \"gaps\"/" fleet.json | "$PROGRAM" - --alarms > alarms.out
head -n "$(wc -l < fleet.out)" alarms.out | cmp - fleet.out
listed=$(awk '$3 ~ /^r[0-9]+$/ { lines++; if (!seen[$1, $3]++) alarms++ } END { print lines, alarms }' alarms.out)
[ "$listed" = "36000 36000" ] || { echo "expected 36000 alarms, once each, but got $listed"; exit 1; }

# The same mine with room for two states at each station, and the shortest and longest waits.
for wait in 1 3600; do
  sed "s/\"memory\": [0-9]*/\"memory\": 2/g; s/\"gaps\"/\"wait_seconds\": $wait, \"gaps\"/" fleet.json > waits.json
  "$PROGRAM" waits.json > waits.out
  expect_totals waits.out 1800000 18000000
done

# 100 trucks park at a station with four rooms, where no session is long enough for a fetch.
trips=$(awk 'BEGIN {
  for (t = 0; t < 100; t++)
    printf "%s{\"truck\": \"T%d\", \"route\": [\"a\", \"b\"], \"start\": %d}", (t ? ", " : ""), t, t
}')
"$PROGRAM" - > short_sessions.out <<JSON
{
  "stations": [{"name": "a", "memory": 100}, {"name": "b", "memory": 4}],
  "roads": [{"from": "a", "to": "b", "metres": 600}],
  "trips": [$trips],
  "radio": {"delay_ms": 10, "jitter_ms": 0},
  "backhaul": {"delay_ms": 2000, "jitter_ms": 0},
  "wait_seconds": 15
}
JSON
expect_totals short_sessions.out 7200 60000

# The whole of a very slow trip is in one gap.
"$PROGRAM" - > backlog.out <<'JSON'
{
  "stations": [{"name": "a"}, {"name": "b"}],
  "roads": [{"from": "a", "to": "b", "metres": 280000}],
  "trips": [{"truck": "T", "route": ["a", "b"], "speed_kmh": 1, "load_tonnes": 10000}],
  "gaps": [{"from": 0, "until": 1100000}]
}
JSON
expect_totals backlog.out 1008000 280000
