# haul

A haul truck at a mine streams load and tire readings to whichever roadside computer, or *station*,
is near. The stations keep a running analysis of its trip, called the trip's *state*. They learn
which *turns* trucks take, and send a copy of the state ahead, so that the next station can take over
at once.

haul simulates that. You give it a mine's roads, trips, radio gaps and outages. It tells you each
trip's totals, how long the handovers took, how many copies were wasted, and how soon alarms reached
the control room. So you can try out a station's memory or a number of copies before you choose it.

## A first run
In examples/fork.json, three trucks leave a pit. Two go to the crusher, and the third to the dump.

```json
{
  "stations": [{"name": "pit"}, {"name": "fork", "memory": 2}, {"name": "crusher"}, {"name": "dump"}],
  "roads": [
    {"from": "pit", "to": "fork", "metres": 600},
    {"from": "fork", "to": "crusher", "metres": 600},
    {"from": "fork", "to": "dump", "metres": 900}
  ],
  "trips": [
    {"truck": "T1", "route": ["pit", "fork", "crusher"], "load_tonnes": 200},
    {"truck": "T2", "route": ["pit", "fork", "crusher"], "load_tonnes": 220, "start": 200},
    {"truck": "T3", "route": ["pit", "fork", "dump"], "load_tonnes": 180, "start": 400}
  ],
  "radio": {"delay_ms": 10, "jitter_ms": 0},
  "backhaul": {"delay_ms": 200, "jitter_ms": 0}
}
```

Build the program and run it, from the project's folder:

```sh
stet build
tmp/main examples/fork.json --handovers
```

It prints this report:

```text
Trips
  trip  truck  from  to       readings  metres  tonne-km  max °C  min kPa  hot s
  1     T1     pit   crusher       144    1200     240.2      61      689      0
  2     T2     pit   crusher       144    1200     263.6      61      690      0
  3     T3     pit   dump          180    1500     270.1      65      688      0
  all                              468    3900     773.9

Handover delays
  state                count  median ms  95% ms  worst ms
  prepared copy            3         20      20        20
  fetched, stale copy      0          -       -         -
  fetched, no copy         3        420     420       420
  needed no copy           0          -       -         -
  missed                   0          -       -         -

Preparations
  prepared             4
  used                 3
  wasted               1
    wrong guess        1
    passed unused      0
    stale on arrival   0
    evicted for room   0
    expired            0
    lost in an outage  0

Stations
  station  memory  peak  prepared  wasted  refused
  pit           8     1         0       0        0
  fork          2     1         2       0        0
  crusher       8     1         2       1        0
  dump          8     1         0       0        0

Turns learned at forks
  at    from  to       seen
  fork  pit   crusher     2
  fork  pit   dump        1

Traffic
  radio messages     1002
    lost                0
  backhaul messages    39
    lost                0
  readings resent      40

Each handover
  trip  from  to       state             at s  delay ms
  1     pit   fork     fetched, no copy    37       420
  1     fork  crusher  fetched, no copy   109       420
  2     pit   fork     prepared copy      237        20
  2     fork  crusher  prepared copy      309        20
  3     pit   fork     prepared copy      437        20
  3     fork  dump     fetched, no copy   527       420
```

Start with **Each handover,** at the end. The stations know no turns at first, so on trip 1 each has
to fetch the state from the station behind it, which takes 420 ms. On trip 2 a copy is waiting, and a
handover takes 20 ms. On trip 3 the fork guesses the crusher again, but the truck goes to the dump.
So the dump has to fetch, and the crusher's copy is the one wrong guess under **Preparations.**

examples/pilbara.json is a larger mine, with gaps, lost messages and an outage. Run it with
`--copies 0` to see what the copies are worth, or with `--seed 7` for other readings and losses. The
same file and seed always give the same report.

A file named `-` is standard input. The program exits with 1 for a mistake in the mine, with 2 for a
bad option or a file that can't be read, and with 3 if its output was lost.

## How a trip is passed along
A truck takes a reading each second, and uploads it. The station opens a *session* for that truck,
adds the readings to the trip's state, and saves the state to its disk every few readings. The truck
keeps each reading until it gets a receipt for a saved state that includes it.

A new session *guesses* that the truck will take the turns that its station has seen most, from that
way in. It sends copies along those when it takes over, and with each save. Each session or copy takes
one *room* in a station's memory. If sessions fill every room, another truck has to wait.

A *handover* begins when the truck comes near the next station. The copy there takes over, the truck
resends the readings that it lacks, and the other copies are withdrawn. If there's no copy, the
station fetches the saved state from the station on the truck's receipt. It does the same if its copy
is *stale*, which means that it lacks a reading that the truck has discarded.

## Reading the report
**Trips** are numbered in the file's order, and their totals are read from the stations' disks.
`hot s` is the longest spell with tires at 85 °C or more.

**Handover delays** run until the truck hears the new station take over, so they include any gap or
wait for room. A handover is `missed` if that never happens. It `needed no copy` if the station's own
disk had enough, or the truck had discarded nothing.

**Preparations** are the copies that stations took into memory. Each counts once, however often it was
refreshed. A copy is `used` once a session starts from it, even if the truck never hears that. If it's
withdrawn, because the trip went on or ended without it, its row depends on where the truck really
drove next. If a route passes the sender twice, each copy is judged by the pass that sent it.
- It was `passed unused` if that trip's very next station was the one with the copy. A gap there is
  the usual cause.
- Otherwise it was a `wrong guess`, even if the truck got there by way of another station, or on its
  next trip.

The other four rows under `wasted` hold right and wrong guesses alike.

**Stations** gives the most rooms that each had in use, as `peak`. `refused` counts the messages that
offered it a copy when it had no room. **Turns learned at forks** says how often each turn was seen,
and **Traffic** counts the messages by radio and on the *backhaul*, which links the stations.

## Describing a mine
A mine is a JSON object, and only its first three fields are required. Times are whole seconds from
the start, up to 366 days. Values in brackets are defaults.

| Field | What it holds |
|-|-|
| `stations` | Each has a `name`, and `memory` with that many rooms (8). |
| `roads` | Each joins `from` and `to`, both ways, and is `metres` long, up to 1,000 km. It may have `dead_zones`, which are stretches with no radio between `from_metres` and `to_metres`. |
| `trips` | Each has a `truck`, a `route` of station names, a `start` (0), `load_tonnes` (0, up to 10,000) and `speed_kmh` (30, up to 1,000). It may have `readings`, as below. |
| `gaps` | Each has no radio between `from` and `until`. Name a `station`, a `truck` or both to narrow it. |
| `outages` | Each cuts a `station`'s power between `from` and `until`. That empties its memory, and leaves its disk. |
| `radio`, `backhaul` | Each link has `delay_ms` (20), `jitter_ms` (10), `loss_percent` (0) and `repeat_percent` (0). Times go up to a minute, and percentages to 90. |
| `copies` | A session guesses this many turns (2). `--copies` overrides it. |
| `save_every` | A session saves after this many readings (10, up to 60). |
| `save_ms` | A save takes this long (50, up to a minute). |
| `alarms` | There may be up to 10 rules, as below. |
| `wait_seconds` | A truck waits this long for a room before a session gives way to it, from 1 to 3,600. Without it, the truck waits until a room is free. |

### Readings and alarms
The sensors are simulated, from a trip's load and speed and the seed. To stage a failure, give a trip
`readings`. In examples/hot_tire.json, a tire overheats shortly before a gap:

```json
{
  "stations": [{"name": "pit"}, {"name": "crusher"}],
  "roads": [{"from": "pit", "to": "crusher", "metres": 600}],
  "trips": [{"truck": "T1", "route": ["pit", "crusher"], "readings": [{"from": 30, "celsius": 96}]}],
  "gaps": [{"from": 40, "until": 50}],
  "alarms": [{"name": "hot", "celsius_at_least": 95, "seconds": 15}]
}
```

With `tmp/main examples/hot_tire.json --alarms`, the report ends like this:

```text
Alarms
  alarm  count  median ms  95% ms  worst ms
  hot        1       7042    7042      7042

Each alarm
  trip  truck  alarm  station  at s  delay ms
  1     T1     hot    crusher    44      7042
```

The alarm was due at second 44, and the gap kept it from the control room for 7 seconds. The crusher
was the first station to be heard. A mine with rules always gets the first of these sections, and
`--alarms` adds the second. Traffic doesn't count the alarms' messages.

Each entry in `readings` gives one or more of `celsius` (-50 to 300), `kpa` (0 to 2,000) and `tonnes`
(0 to 10,000), in whole numbers. Distance can't be given. A value holds exactly, until a later entry
changes it or the trip ends. `from` is a second of the trip, and has to rise from entry to entry. The
first reading is at 1, and 0 also means from the start.

Each rule in `alarms` has a `name` of its own, exactly one of `celsius_at_least`, `kpa_at_most` and
`tonnes_at_least`, and `seconds` (1, up to 3,600). Its alarm is due at the reading that completes that
many in a row that meet it. A spell carries on across handovers but not into the next trip, and only a
trip's first one gives an alarm.

A station sends an alarm over the backhaul as soon as it counts the due reading, or takes over or
saves a state that has the alarm. While it has power, it repeats that each second until it hears an
answer from the control room, which is always on.

### Giving way
With `wait_seconds`, a truck's wait begins when a full station first keeps it out, and runs on through
a gap. The wait is forgotten when the truck gets a session, leaves or begins to upload another trip,
or the station loses power. Once the truck has waited long enough, it takes the room of the session
that was opened earliest. That session's truck then waits afresh, and getting a room back isn't
another handover.

A session that gives way forgets what it hasn't saved. So the station owes that trip a save of the
next fetched state that it gets, and later sessions can start from that. If the session that gave way
had to fetch, its handover is still `fetched, no copy` when a later one takes over from the disk.

Giving way has a price. More readings are resent, a truck that gave way has later alarms, and Handover
delays doesn't show a wait that follows a takeover.

## Limits
**Of the simulated world:**
- Memory is counted in trip states, which are all one size. Unfinished saves take none, so with slow
  saves a station that has one room may be writing dozens of states.
- Disks never fail or fill, and every outage ends.
- Each second of a truck's wait is simulated, so a wait of a year takes a second or two for each
  truck, or more if it's in contact.

**Of handovers:**
- With no usable copy, a truck waits for the station that has its saved state, however long that's
  down. It keeps its room meanwhile, unless its session gives way.
- If a session that had to fetch ends in silence or a power cut, and the next starts from the disk,
  the handover `needed no copy`, though it waited for a fetch.

**Of guesses:**
- Stations learn only the turns that they get news of. A turn is missed if its news is lost, if news
  of that truck's later turn at that station overtakes it, or if the truck turns again before any
  station has heard it. So gaps beyond a fork can hide its busiest turn.
- Counts don't fade. With one copy, a fork that has seen 20 trucks go one way guesses wrong for the
  next 20 or so after the traffic moves.
- A session keeps to its guesses, so a slow truck's copies still go there after another turn has
  become busier.
- A copy that nobody withdraws keeps its room, and may keep a right copy out, until it's evicted or
  it expires, 10 minutes after its last refresh. So `wrong guess` can read low. That happens if:
  - a gap lasts until the copy expires
  - the withdrawal is lost
  - the trip ends after its last station has dropped the session that sent the copies
  - a gap, however short, covers the truck's whole pass of the station after a fork, so that the fork
    never hears which way it went
  - the truck's next trip begins at once, at another station.

**Of alarms,** whose delay has no upper bound:
- A truck raises no alarm itself, and uploads in order. So the due reading waits for radio contact,
  for a room, for a takeover and for all earlier readings, including an earlier trip's.
- An alarm that a station hasn't got through waits for its power, unless another station takes over
  the trip.
- Giving way can hold up an alarm by a few *rounds*. A round is `wait_seconds`, a fetch, a save, a
  round trip by radio and two seconds. Sessions get shorter as more trucks wait, so a truck may need
  two to get its state onto the disk, one to learn where to resend from, and one to resend. With 30
  trucks at one room, a wait of 15 and a 600 ms backhaul, the worst alarm takes 26 s.
- If a round takes a minute or more, a driving truck can keep falling behind, since a short session
  may carry just 64 readings. With 30 trucks at one room for 100 minutes, and 600 ms links, a wait of
  120 can hold up an alarm for 10 minutes, and a wait of 15 with minute-long saves for 26. The report
  doesn't say that giving way was the cause.

## What's proved, and what's only tested
`stet prove` checks the proofs, and `stet test --scripts` runs the tests. NOTES.md has the rules that
any change has to keep.

**These are proved of the whole mine,** whatever its gaps and outages, and however messages are lost,
repeated or reordered (src/simulation.stet and src/simulation/proofs.stet):
- No reading is ever lost. At every moment, each is still on its truck, or is counted in a state on
  the disk that the truck's receipt names.
- No reading is made up or altered. Every upload, copy, unfinished write and saved state holds only
  readings that were taken, each under its own trip and number.
- A run can't end until every trip has been driven and confirmed. The report is then given one state
  for each trip, which has counted all of that trip's readings, in order, once each, and no others.
  Its distance, haulage and tire figures come from just those readings.
- A station's sessions and copies together never exceed the memory that the mine gives it.
- When a run ends, the control room has each alarm that the trips' readings call for by the mine's
  rules, once, and no other. It never has a false one along the way.
- No alarm is ever lost. At every moment, each that's due has reached the control room, or is on the
  disk of a station that's waiting for its answer, or its truck still has the due reading.

These proofs begin after the file is read, and stop before the report is made. They take the sensors'
word for each reading, given or simulated, and for when a trip has ended (src/history.stet). They
don't show that a run ends, or that it never panics.

**These are proved of each station** (src/station.stet, src/memory.stet and src/outcomes.stet):
- News of a turn adds one to that turn's count and to no other, unless it or a later turn of that
  truck's was already counted. Nothing else changes the counts, not even a power cut.
- A new session for a trip that's under way guesses the most seen turns, as many as `copies` allows.
  Whenever it sends copies, they go along just those turns.
- If a truck has been heard in the last 10 seconds, another's upload can take its room only after
  waiting `wait_seconds` there, and never in a mine without that field. A wait is never backdated, and
  one that's forgotten, as under Giving way, doesn't count.
- When such a truck does lose its room to an upload, the station begins the save that it owes when the
  next fetched state for that trip comes, unless the power is cut first.
- Every copy that it accepts is still held, or is counted under exactly one outcome. The counts of
  wrong guesses and passed copies add up to the withdrawn ones.

**These are proved of how memory makes room** (src/memory.stet). It's only tested that a station keeps
to them, and doesn't make room in some other way.
- A copy is pushed out only when memory is full, and then just one, for the least seen turn. That
  goes by the count that the copy's sender had when it guessed.
- A copy never pushes out a session. It's refused only if memory is full and holds none for a rarer
  turn.
- No session gives way while there's a free room or a copy.

**Three things are checked as it runs,** with a panic if one fails: that a fetch finds a saved state,
that a truck isn't asked to discard or skip more readings than it took, and that a finished trip has a
receipt.

**The rest is only tested,** on scripted mines and on random ones with bad networks, gaps and outages:
- Every run ends, however short the sessions are, with no copy left uncounted. Repeated messages don't
  make the traffic grow with time.
- One station takes over at a time, and one that does so without a fetch needs none later in that
  session. A handover whose fetch gave way isn't reported as `needed no copy`.
- Stations get the file's `copies`, `save_every` and `wait_seconds`. They learn the turns that were
  driven, unless a gap or a bad link hides one or the power is out.
- States are saved, sent ahead and expired on time, and copies that come too late are ignored. Each
  copy gets the right outcome, and withdrawn ones are compared with a slow model that reads the routes.
- A wait runs on until its truck gets a room, on time, and the earliest session gives way. Finished
  saves and messages from other stations make none give way. Only a fetched state that's owed a save
  gets one, and later sessions start from it.
- Alarms are sent and repeated on time, and are listed in order with the right station, second and
  delay. They change nothing in the other sections. One waits five rounds at most, in queues of up to
  12 trucks with waits of up to 15 s, saves of up to 3 s, and nothing lost or cut off.
- Given readings hold from the right second, and change no other value. So a given temperature doesn't
  raise the pressure.
- The sensors and the links behave as described, and handovers are timed rightly. Dead zones, gaps and
  outages silence the radio, and a power cut loses an unfinished save.
- The file is read rightly, and every printed figure matches a plain version's, on 100 random mines.
  Picking a percentile is proved, but not that the right one is printed.

test/large.sh runs 100 trucks for six hours, with no alarm rules, with ten, and with waits at stations
that have two rooms. Each run takes a second or two.
