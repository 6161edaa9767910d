# Reviews
The owner has since settled all three questions below. README.md and NOTES.md give the answers.

## 2027-01-08, at 5a46513
**No bug found.** Two deliberate behaviors could hurt a user, and are for the owner to decide.

### What I tried, on the built program
- 60,000 random mines, most with `wait_seconds`, and with gaps, outages, dead zones, slow saves and
  links up to the worst allowed. Trip totals, alarms and the seconds of handovers all matched a
  separate model. The preparations added up, no peak passed its memory, and removing `alarms` changed
  no other section. Every run ended within 3 s, with no panic.
- Waits of 15 and 3,600 s, and a wait with a gap before, inside or past it, or a power cut during it.
  Each takeover came at the millisecond that the rules give.
- Bad values of `wait_seconds`, extreme options, odd names, an empty mine, files that were cut short,
  doubled, nested or linked, the report as input, and a full disk. Each ran, or was refused with the
  right exit code.
- 2,000 trucks that wait for 4 or 1,000 rooms took 1 to 2 s. The worst stall in README.md's Limits took
  49 s, and 64 s with 90% loss on the backhaul. No real mine is like that.

### For the owner
1. **Should `wait_seconds` be able to make alarms 30 or 40 times later?** NOTES.md's open question
   is about trips finishing, but the 200 wasted turns hold up alarms too. Run this with `--alarms`:

       {"stations": [{"name": "a"}, {"name": "b", "memory": 1}],
        "roads": [{"from": "a", "to": "b", "metres": 600}],
        "trips": [
          {"truck": "T0", "route": ["a", "b"], "readings": [{"from": 60, "celsius": 99}]},
          {"truck": "T1", "route": ["a", "b"], "readings": [{"from": 60, "celsius": 99}], "start": 1}],
        "radio": {"delay_ms": 10, "jitter_ms": 0}, "backhaul": {"delay_ms": 600, "jitter_ms": 0},
        "alarms": [{"name": "hot", "celsius_at_least": 95}], "wait_seconds": 1}

   Both alarms take 10 minutes, against 0.6 s and 14 s without `wait_seconds`. The worst handover
   delay falls from 36 s to 2 s, and nothing in the report says that the station stalled. With 30 such
   trucks a second apart, 30 rooms at `a` and a 15 s wait, the worst alarm takes 54 minutes, against
   97 s. It takes a slow fetch: on a 200 ms backhaul that's 38 s. On a 30-truck shift over
   pilbara.json's roads and links, waits of 1 to 60 s all brought alarms much sooner.

2. **Should a station choose its turns again as it learns?** It chooses when it opens a truck's
   session, and keeps to that choice. Rule 4 in NOTES.md doesn't say so, and README.md read as if it
   chose with each save. Take fork.json's roads, the default memory and links, and `"copies": 1`. At
   second 0, one truck leaves pit for dump, and another for crusher at 5 km/h. From second 200, ten
   more leave for crusher, 20 s apart. The fork has counted crusher 10 and dump 1 by second 490. Yet
   the slow truck's handover to crusher, at 649, is `fetched, no copy`. This costs a fetch, and loses
   nothing.

## 2027-01-08, at 25aadd4
**No bug found.** This review looked at what the one above didn't: preparations, learned turns, the
lengths of delays, and other ways for a mine to be large. One limit is wider than README.md says, and
is for the owner to decide.

### What I tried, on the built program
- 16,000 random mines with sound links and ample memory, where each trip begins at the end of its
  truck's last. A separate model gave the same learned turns and the same prepared, used and wrong
  copies. It also agreed on which handovers had a copy, and the delays fit to the millisecond. Its
  only disagreements came earlier, in mines whose trucks are moved between trips. See the question below.
- 286,000 staged alarms in such mines, 5,800 of them due at a handover. Each came from the right
  station, at the right millisecond.
- 3,000 harsh mines, each written in other ways that mean the same: roads reversed, stations shuffled,
  gaps and outages split, nested or doubled, all times a year later, `--copies` for `copies`, and
  `wait_seconds` added where memory is ample. No figure changed. Without `wait_seconds`, each report
  was byte for byte that of 9d1c380, from before that ticket. The 22 given cases pass too.
- A byte order mark, CRLF, UTF-16, repeated and misspelled keys, nulls, fractions, a number past 2^64,
  and wide and combining characters in names. Each ran, or was refused with a message that says why.
- One truck with 50,000 trips, a route of 100,000 roads, a three-month backlog, 700,000 given readings,
  140,000 gaps and outages, 20,000 stations, a fork with 2,000 exits, 1,000 dead zones on a road, and a
  year's wait for a fetch. Each took under 9 s. A month of 30 trucks on pilbara.json's roads took 35 s.

### For the owner
1. **Should a wrong guess be withdrawn when its sender never hears that the truck left?** It's settled
   that a copy which nobody withdraws is expired. But README.md gives three causes: a gap of 10
   minutes, a lost withdrawal, or a trip that ends after its session was dropped. There are two more,
   on links that lose nothing. The first is a gap that covers the truck's pass of the next station:

       {"stations": [{"name": "pit"}, {"name": "fork"}, {"name": "crusher"}, {"name": "yard"},
                     {"name": "dump", "memory": 1}],
        "roads": [{"from": "pit", "to": "fork", "metres": 600},
                  {"from": "fork", "to": "dump", "metres": 600},
                  {"from": "fork", "to": "crusher", "metres": 600},
                  {"from": "crusher", "to": "yard", "metres": 600}],
        "trips": [{"truck": "T1", "route": ["pit", "fork", "dump"]},
                  {"truck": "T2", "route": ["pit", "fork", "crusher", "yard"], "start": 200},
                  {"truck": "T3", "route": ["pit", "fork", "dump"], "start": 600}],
        "gaps": [{"station": "crusher", "from": 300, "until": 381}]}

   The report says `wrong guess 0`, though T2's copy went to dump. That copy keeps dump's room, so T3's
   right one is refused 8 times, and T3 has to fetch. If the gap ends a second sooner, T2's copy is
   withdrawn and T3's is used.

   The second is a truck whose next trip begins at once, somewhere else. Take the same roads with no
   gap, and after T1 give T2 pit to fork at 328, and crusher to yard at 400. Its copy at dump is
   `expired`. With 401 it's a `wrong guess`. If the truck is moved to the station that holds the copy,
   the copy is `used`, though its trip never drove there.

   No reading or alarm is lost, but `wrong guess` reads low, and the owner chooses `copies` by that row.
