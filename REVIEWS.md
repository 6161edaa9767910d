# Reviews

## 2027-01-08, at 5a46513
**No bug found.** Two deliberate behaviors could hurt a user, and are for the owner to decide.

### What I tried, on the built program
- 60,000 random mines, most with `wait_seconds`, and with gaps, outages, dead zones, slow saves and
  links up to the worst allowed. Trip totals, alarms and the seconds of handovers all matched a
  separate model. The preparations added up, no peak passed its memory, and removing `alarms` changed
  no other section. Every run ended within 3 s, with no panic.
- Waits of 15 and 3,600 s, and a wait with a gap before, inside or past it, or a power cut during it.
  Each takeover came at the millisecond that the rules give.
- Bad values of `wait_seconds`, extreme options, odd names, an empty mine, files that were cut short,
  doubled, nested or linked, the report as input, and a full disk. Each ran, or was refused with the
  right exit code.
- 2,000 trucks that wait for 4 or 1,000 rooms took 1 to 2 s. The worst stall in README.md's Limits took
  49 s, and 64 s with 90% loss on the backhaul. No real mine is like that.

### For the owner
1. **Should `wait_seconds` be able to make alarms 30 or 40 times later?** NOTES.md's open question
   is about trips finishing, but the 200 wasted turns hold up alarms too. Run this with `--alarms`:

       {"stations": [{"name": "a"}, {"name": "b", "memory": 1}],
        "roads": [{"from": "a", "to": "b", "metres": 600}],
        "trips": [
          {"truck": "T0", "route": ["a", "b"], "readings": [{"from": 60, "celsius": 99}]},
          {"truck": "T1", "route": ["a", "b"], "readings": [{"from": 60, "celsius": 99}], "start": 1}],
        "radio": {"delay_ms": 10, "jitter_ms": 0}, "backhaul": {"delay_ms": 600, "jitter_ms": 0},
        "alarms": [{"name": "hot", "celsius_at_least": 95}], "wait_seconds": 1}

   Both alarms take 10 minutes, against 0.6 s and 14 s without `wait_seconds`. The worst handover
   delay falls from 36 s to 2 s, and nothing in the report says that the station stalled. With 30 such
   trucks a second apart, 30 rooms at `a` and a 15 s wait, the worst alarm takes 54 minutes, against
   97 s. It takes a slow fetch: on a 200 ms backhaul that's 38 s. On a 30-truck shift over
   pilbara.json's roads and links, waits of 1 to 60 s all brought alarms much sooner.

2. **Should a station choose its turns again as it learns?** It chooses when it opens a truck's
   session, and keeps to that choice. Rule 4 in NOTES.md doesn't say so, and README.md read as if it
   chose with each save. Take fork.json's roads, the default memory and links, and `"copies": 1`. At
   second 0, one truck leaves pit for dump, and another for crusher at 5 km/h. From second 200, ten
   more leave for crusher, 20 s apart. The fork has counted crusher 10 and dump 1 by second 490. Yet
   the slow truck's handover to crusher, at 649, is `fetched, no copy`. This costs a fetch, and loses
   nothing.
