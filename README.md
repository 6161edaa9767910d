# haul

Simulates roadside stations that pass each haul truck's running trip analysis ahead along its route.
Give it a mine's roads, trips and radio gaps. It reports trip totals, handover delays, wasted
preparations and how soon alarms reach the control room. The same file and seed always give the same
report.

    stet build
    tmp/main examples/fork.json --handovers      # three trips, with each handover listed
    tmp/main examples/pilbara.json --seed 7      # six trucks, with gaps, losses and an outage
    tmp/main examples/pilbara.json --copies 0    # the same mine with no preparation, to compare
    tmp/main test/cases/gap_across_trips.json --alarms    # two staged failures, in a radio gap

A file named `-` is standard input. It exits with 1 for a mistake in the mine, 2 for a bad option or
a file that can't be read, and 3 if output was lost.

## How the nodes work
- A **truck** (src/truck.stet) takes a load and tire reading each second, and uploads to the nearest
  station. It keeps each reading until it gets a receipt for a saved state that includes it.
- A **station** (src/station.stet) adds readings to the trip's state, and saves that every few
  readings. It counts which way trucks leave, for each way in. When it opens a *session* to serve a
  truck, it picks the turns that it has seen most. It sends a copy of the state along those when it
  takes over, and with each save. Each session or copy takes one *room* in a station's memory.
- **At a handover,** the copy takes over and says how many readings it has, and the truck resends the
  rest. The other copies are withdrawn.
- **After a wrong guess** there's no copy, so the station fetches the saved state from the station on
  the truck's receipt. It does the same if its copy is stale, and lacks a discarded reading.
- The **control room** (src/control_room.stet) is always on, and is reached over the backhaul. A
  station sends it an alarm as soon as it counts the due reading, or takes over or saves a state that
  has the alarm. While it has power it repeats that each second, until it hears the answer.

## A mine
A JSON object, as in examples/. Times are whole seconds from the start, up to 366 days. Values in
brackets are defaults, and only the first three fields are required.

| Field | Holds |
|-|-|
| `stations` | Each has a `name`, and `memory` for that many trip states (8). |
| `roads` | Each joins `from` and `to`, both ways, and is `metres` long, up to 1,000 km. It may have `dead_zones`, stretches with no radio between `from_metres` and `to_metres`. |
| `trips` | Each has a `truck`, a `route` of station names, a `start` (0), `load_tonnes` (0, up to 10,000) and `speed_kmh` (30, up to 1,000). It may have `readings`, as below. |
| `gaps` | Each has no radio between `from` and `until`. Name a `station`, a `truck` or both to narrow it. |
| `outages` | Each cuts a `station`'s power between `from` and `until`. |
| `radio`, `backhaul` | The links to trucks and among stations: `delay_ms` (20), `jitter_ms` (10), `loss_percent` (0) and `repeat_percent` (0). Times go up to a minute, and percentages to 90. |
| `copies` | How many turns a station prepares for (2). |
| `save_every`, `save_ms` | Readings between saves (10, up to 60), and how long a save takes (50, up to a minute). |
| `alarms` | Up to 10 rules, as below. |
| `wait_seconds` | How long a truck waits at a full station before a session gives way to it, from 1 to 3,600. Without it, the truck waits until a room is free. |

**Given readings** stage a failure, or replay one: `[{"from": 30, "celsius": 96}, {"from": 50, "kpa":
580}]`. `from` is a second of the trip, whose first reading is at 1, and has to rise from entry to
entry. 0 means from the start. An entry gives one or more of `celsius` (-50 to 300), `kpa` (0 to 2,000)
and `tonnes` (0 to 10,000), in whole numbers. Each holds exactly until a later entry changes it or the
trip ends. All other values are simulated as before, so a given temperature doesn't raise the pressure.

**An alarm rule** looks like `{"name": "hot", "celsius_at_least": 95, "seconds": 15}`. It has a name of
its own, exactly one of `celsius_at_least`, `kpa_at_most` and `tonnes_at_least`, and `seconds` (1, up to
3,600). Its alarm is due at the reading that completes that many in a row that meet it. A spell carries
on across handovers but not into the next trip, and only a trip's first one gives an alarm.

**Giving way.** With `wait_seconds`, a truck's wait begins when a station first keeps it out
for lack of room, and runs on through a gap. It's forgotten when the truck gets a session, leaves or
begins uploading another trip, or the station loses power. Once it has waited that long, an upload
that finds no room takes that of the session that was opened earliest. A copy still gives way first,
with no wait. The session ends as a silent one does: nothing is sent, its saves finish and its copies
stay. Its truck goes on uploading, so it waits in turn. Getting a room back isn't another handover.

Each time a session gives way, its station saves the next fetched state that it gets
for that trip, unless a power cut makes it forget to. It does so whether or not the trip has ended, or
the truck has a session then or needs that state. Like any save, it takes `save_ms`, a truck that's
being served is told when it finishes, and later sessions can start from it.

This has a price. More readings are resent, a truck that gave way has later alarms, and Handover delays
doesn't show a wait that follows a takeover.

## The report
- **Trips** are numbered in the file's order, and their totals are read from the stations' disks.
  `hot s` is the longest spell with tires at 85 °C or more.
- A **handover's delay** runs from when a truck comes near a station until it hears that station take
  over, so it includes any gap or wait for memory. It's `missed` if that never happens. It `needed no
  copy` if the station's own disk had enough, or the truck had discarded nothing. But a takeover from
  the disk is `fetched, no copy` if an earlier session of that handover had to fetch, and gave way.
- A **preparation** is a copy that a station took into memory, however often it was then refreshed.
  `refused` counts the messages that offered a copy when there was no room.
- A copy is withdrawn when its station learns that the trip has gone on, or ended, without it. It's
  then in one of two rows, by where the truck really drove, whether or not any station heard it:
  - `passed unused` if the guess was right: on that trip, the very next station that the truck came
    near after the sender was the one with the copy. A gap there is the usual cause.
  - `wrong guess` otherwise. That includes a truck that got there only by way of another station, and
    a trip that ended at the sender, even if the truck's next trip went that way.

  If a route passes the sender more than once, each copy is judged by the pass that sent it. A copy
  that's used, stale, evicted, expired or lost in an outage is in that row, right or wrong.
- **Alarms** has a row for each rule, if the mine has any. A delay runs from when the due reading was
  taken until the control room first hears the alarm. `--alarms` lists each one, with the station that
  was heard first and the mine's second when it was due. Alarms change nothing in the other sections,
  and Traffic doesn't count their messages.

## Limits
- **Sensors are simulated,** from each trip's load and speed and the seed, except for the values that
  its `readings` give. Distance can't be given.
- **An alarm waits for gaps, room and earlier readings.** A truck raises none itself, and uploads in
  the usual order. So the due reading waits for radio contact, for room at a station, for a takeover,
  which may wait for a station that's down, and for all earlier readings, including an earlier trip's.
  The delay has no upper bound.
- **An alarm that a station hasn't got through waits for its power,** unless another station takes
  over the trip.
- **Memory is counted in trip states,** which are all one size. Unfinished saves take none, so with
  slow saves a station that has room for one state may be writing dozens.
- **Disks never fail or fill, and every outage ends.** An outage empties a station's memory and leaves
  its disk. Each second of a truck's wait is simulated, so a wait of a year takes a second or two for
  each truck, or more if it's in contact.
- **A truck that waits for a station that's down keeps its room.** With no usable copy, it waits for
  the station that has its saved state, however long that takes. If the station that it's near is
  full, other trucks wait too, unless the mine has `wait_seconds`. Then it gives way like any other.
- **Short sessions still hold up alarms, by a few rounds.** A round is `wait_seconds`, a fetch, a save, a
  round trip by radio and two seconds. A session that gives way forgets what it hasn't saved, and sessions
  get shorter as more trucks wait. So a truck may need two sessions to get its state onto the station's
  disk, one to learn where to resend from, and one to resend. With 30 trucks at one room, a wait of 15
  and a 600 ms backhaul, the worst alarm takes 26 s.
- **Slow rounds can hold them up for longer.** A short session may carry just 64 readings, and the next
  goes on from those only once they're saved. So if a round takes a minute or more, a truck that's
  driving can fall behind, with no upper bound. With 30 trucks at one room for 100 minutes, and 600 ms
  links, a wait of 120 can hold up an alarm for 10 minutes. A wait of 15 with minute-long saves can
  for 26 minutes. The report doesn't say that waits were the cause.
- **A handover that waited for a fetch can say `needed no copy`.** That happens if the session that
  had to fetch ends in silence or a power cut, and the next one starts from the disk.
- **Stations learn only the turns that they get news of.** A turn is missed if its news is lost, if
  news of that truck's later turn at that station overtakes it, or if the truck turns again before any
  station has heard it. So gaps beyond a fork can hide its busiest turn.
- **Counts don't fade.** With one copy, a fork that has seen 20 trucks go one way guesses wrong for
  the next 20 or so after the traffic moves.
- **A copy is used once a session starts from it,** even if the truck never hears that.
- **A copy that nobody withdraws keeps its room** until it expires, 10 minutes after its last refresh,
  and may keep a right copy out meanwhile. It may also be evicted before it expires. So `expired` and
  `evicted for room` can hold both right and wrong guesses, and `wrong guess` can read low. Nobody
  withdraws a copy if:
  - a gap lasts until it expires
  - the withdrawal is lost
  - its trip ends after its last station has dropped the session that sent the copies
  - a gap, however short, covers the truck's whole pass of the station after a fork, so that the fork
    never hears which way it went
  - the truck's next trip begins at once, at another station.
- **A copy can go along the rarer turn.** A session keeps to the turns that were seen most when it
  opened, so a slow truck's copies still go there after another turn has become busier.

## What's proved, and what's tested
**Proved of the whole mine,** whatever its gaps and outages, and however messages are lost, repeated
or reordered (src/simulation.stet):
- No reading is ever lost. At every moment, each is still on its truck, or is counted in a state on
  the disk that the truck's receipt names.
- No reading is made up or altered. Every upload, copy, unfinished write and saved state holds only
  readings that were taken, each under its own trip and number.
- A run can't end until every trip has been driven and confirmed. The report is then given one state
  for each trip, which has counted all of that trip's readings, in order, once each, and no others.
  Its distance, haulage and tire figures come from just those readings.
- A station's sessions and copies together never exceed the memory that the mine gives it. Unfinished
  saves don't count toward that.
- When a run ends, the control room has each alarm that the trips' readings call for by the mine's
  rules, once, and no other. It never has a false one along the way.
- No alarm is ever lost. At every moment, each that's due has reached the control room, or is on the
  disk of a station that's waiting for its answer, or its truck still has the due reading.

These proofs begin after the file is read, and stop before the report is made. They take the sensors'
word for each reading, given or simulated, and for when a trip has ended (src/history.stet). They
don't show that a run ends, or that it never panics.

**Proved of each station** (src/station.stet):
- News of a turn adds one to that turn's count and to no other, unless it or a later turn of that
  truck's was already counted. Nothing else changes the counts, not even a power cut.
- When it opens a session for a trip that's under way, it picks the turns that it has seen most from
  that way in, as many as `copies` allows. Whenever that session sends copies, they go along just
  those turns, even if another has since become busier.
- If a truck has been heard in the last 10 seconds, another's upload can take its room only after
  waiting `wait_seconds` there, and never in a mine without that field. A wait counts from when the
  truck was kept out. It's forgotten if the truck gets a session, leaves or uploads another trip,
  or the power is cut.
- When such a truck does lose its room to an upload, the station begins to save the next
  fetched state for that trip, unless the power is cut first.
- Every copy that it accepts is still held, or is counted under exactly one outcome. The counts of
  wrong guesses and passed copies add up to the withdrawn ones.

**Proved of how a station's memory makes room** (src/memory.stet):
- A copy is pushed out only when memory is full, and then just one, for the least seen turn. That
  goes by the count that the copy's sender had when it picked the turn.
- A copy never pushes out a session. It's refused only if memory is full and holds none for a rarer
  turn.
- No session gives way while there's a free room or a copy.

It's only tested that a station keeps to these three, and doesn't make room in some other way.

**Checked as it runs,** with a panic if one fails: that a fetch finds a saved state, that a truck isn't
asked to discard or skip more readings than it took, and that a finished trip has a receipt.

**Only tested,** on scripted mines and on random ones with bad networks, gaps and outages:
- That every run ends, with no copy left uncounted, and that one station takes over at a time.
- That a station which takes over without a fetch doesn't need one later in that session.
- That repeated messages don't make the traffic grow with time.
- That stations learn the turns that were driven, unless a gap or a bad link hides one or the power
  is out, and that they get the file's `copies`, `save_every` and `wait_seconds`.
- When states are saved, sent ahead and expired, that copies which come too late are ignored, and
  which outcome a copy gets.
- That a withdrawn copy is reported as a wrong guess just when its trip didn't go there next. Both
  rows are compared with a slow model that reads the trips' routes.
- That a session gives way only to a truck that has waited. The proof above covers uploads, but not
  finished saves or messages from other stations.
- That a wait runs on until its truck gets a room, on time, and that the earliest session gives way.
- That no other fetched state is saved, that later sessions start from one that is, and that trips
  finish however short the sessions are.
- That a handover whose fetch gave way isn't reported as `needed no copy`.
- That an alarm waits five rounds at most, in queues of up to 12 trucks with waits of up to 15 s, saves
  of up to 3 s, and nothing lost or cut off.
- When alarms are sent and repeated, which station is heard first, and their seconds, delays and order.
- That adding or removing `alarms` changes nothing in the other sections.
- That given readings hold from the right second, and change no other value.
- The simulated world: the sensors, the links, that dead zones, gaps and outages silence the radio,
  that a power cut loses an unfinished save, and how handovers are timed.
- The file reader and the report. Every printed figure is compared with a plain version's, on 100
  random mines. Picking a percentile is proved, but not that the right one is printed.

test/large.sh runs 100 trucks for six hours, with no alarm rules, with ten, and with waits at stations
that have two rooms. Each run takes a second or so.
