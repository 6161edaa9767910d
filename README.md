# haul

Simulates roadside stations that pass each haul truck's running trip analysis ahead along its route.
Give it a mine's roads, trips and radio gaps. It reports trip totals, handover delays and wasted
preparations. The same file and seed always give the same report.

    stet build
    tmp/main examples/fork.json --handovers      # three trips, with each handover listed
    tmp/main examples/pilbara.json --seed 7      # six trucks, with gaps, losses and an outage
    tmp/main examples/pilbara.json --copies 0    # the same mine with no preparation, to compare

A file named `-` is standard input. It exits with 1 for a mistake in the mine, 2 for a bad option or
a file that can't be read, and 3 if output was lost.

## How the nodes work
- A **truck** (src/truck.stet) takes a load and tire reading each second, and uploads to the nearest
  station. It keeps each reading until it gets a receipt for a saved state that includes it.
- A **station** (src/station.stet) adds readings to the trip's state, and saves that every few
  readings. It counts which way trucks leave, for each way in. When it takes over, and with each
  save, it sends a copy of the state along the turns that it has seen most.
- **At a handover,** the copy takes over and says how many readings it has, and the truck resends the
  rest. The other copies are withdrawn.
- **After a wrong guess** there's no copy, so the station fetches the saved state from the station on
  the truck's receipt. It does the same if its copy is stale, and lacks a discarded reading.

## A mine
A JSON object, as in examples/. Times are whole seconds from the start, up to 366 days. Values in
brackets are defaults, and only the first three fields are required.

| Field | Holds |
|-|-|
| `stations` | Each has a `name`, and `memory` for that many trip states (8). |
| `roads` | Each joins `from` and `to`, both ways, and is `metres` long, up to 1,000 km. It may have `dead_zones`, stretches with no radio between `from_metres` and `to_metres`. |
| `trips` | Each has a `truck`, a `route` of station names, a `start` (0), `load_tonnes` (0, up to 10,000) and `speed_kmh` (30, up to 1,000). |
| `gaps` | Each has no radio between `from` and `until`. Name a `station`, a `truck` or both to narrow it. |
| `outages` | Each cuts a `station`'s power between `from` and `until`. |
| `radio`, `backhaul` | The links to trucks and among stations: `delay_ms` (20), `jitter_ms` (10), `loss_percent` (0) and `repeat_percent` (0). Times go up to a minute, and percentages to 90. |
| `copies` | How many turns a station prepares for (2). |
| `save_every`, `save_ms` | Readings between saves (10, up to 60), and how long a save takes (50, up to a minute). |

## The report
- **Trips** are numbered in the file's order, and their totals are read from the stations' disks.
  `hot s` is the longest spell with tires at 85 °C or more.
- A **handover's delay** runs from when a truck comes near a station until it hears that station take
  over, so it includes any gap or wait for memory. It's `missed` if that never happens. It `needed no
  copy` if the station's own disk had enough, or the truck had discarded nothing.
- A **preparation** is a copy that a station took into memory, however often it was then refreshed.
  `refused` counts the messages that offered a copy when there was no room.

## What's proved, and what's tested
Proved, for any order, loss or repetition of messages:
- A trip's state counts only that trip's readings, in order, once each and with none skipped. Its
  metres and tonne-km are the sums over those readings.
- A truck keeps every reading that it has recorded, unless it holds a receipt for that trip that
  covers it. A receipt says just what its disk holds, and nothing that happens to a station loses or
  shortens a saved state.
- A station's sessions and copies together never exceed its memory. Storing a copy never pushes out
  a session, and memory refuses a copy only if it's full and holds none for a rarer turn.
- An observed turn adds one to its own count and to no other, and the choice of turns never passes
  over one for another that was seen less often.
- Every copy that a station accepts is still held, or is counted under exactly one outcome.

Only tested, on scripted mines and on random ones with bad networks, gaps and outages: that every
trip finishes with all of its readings, the tire figures, that stations report the right turns and
send copies along the chosen ones, that copies which come too late are ignored, that a save counts
only once its write has finished, that one station takes over at a time, which outcome a copy gets,
and the simulator, the file reader and the report. test/large.sh runs 100 trucks for six hours,
which takes about a second.
