# Notes

## Rules that must always hold
1. Every reading counts once, toward the trip it was taken on, whatever stations handled it and
   whichever sessions gave way.
2. A truck discards a reading only after a station confirms a saved state that includes it.
3. A station never holds more sessions and copies than its memory has room for, and a copy never
   pushes out a session.
4. A session's copies go along the turns that had been seen most when the session opened.
5. Once the gaps and outages end, every trip finishes, however wrong the guesses were and however
   short the sessions are.
6. Every preparation is counted in exactly one row, as used or under wasted. One that was sent where
   its trip really went next is never a wrong guess, whatever the gaps, outages and losses.
7. The control room lists each alarm that a trip's readings call for exactly once, and no other,
   whatever the handovers, wrong guesses, waits, gaps, outages, losses and repeats. A run doesn't end
   until all have arrived.
8. For the same seed, adding or removing `alarms` changes nothing in the report's other sections.
9. Giving a value in a trip's `readings` changes no other value.
10. A session gives way only to a truck that has waited at least `wait_seconds` at that station, and
    so never in a mine without that field.
11. Each time a session gives way, its station saves the next fetched state that it gets for that
    trip, unless it loses power first.

## Other rules that a user would notice
Neither SPEC.md nor README.md gives these.

### The mine's file
- An empty `alarms` list, or `"wait_seconds": null`, is the same as leaving that field out.
- A given reading's `from` has no upper limit. If entries have both 0 and 1, the second one already
  applies to the first reading.

### Driving
- A truck is near the station behind it for the first half of a road, and the one ahead after that.
- A road takes a whole number of seconds, and at least two. A station is never inside a dead zone.
- A truck drives its trips in order of `start`, and one that's due waits for the last to end. If it
  begins at another station, the truck is moved there, with no handover.
- Tires are cold at the start of every trip, even one that follows another at once.

### Messages
- A truck uploads one trip at a time, oldest first, and at most 64 readings in a message. It tries
  again each second, and stays in radio contact after it parks until everything is confirmed.
- A state is saved at just one station before it's confirmed.
- A truck ignores a receipt from a station that it has left, and resends those readings instead.
- The backhaul joins every pair of stations, and gaps don't affect it.
- A message that's under way when a gap begins, or when the truck moves on, still arrives.

### Turns
- Stations start out knowing no turns, and prepare only for those that they've seen. A tie goes to
  the turn that was seen first.
- A station passes on a truck's latest turn whenever the truck asks it for a session, even if a new
  trip has begun since. Nothing confirms that news, or a withdrawal.

### Memory
- When memory is full, an arriving truck takes the room of a copy, if there is one, with no wait.
- A session ends after 10 seconds of silence. A session or a copy may last up to a second past its
  time, and copies that are left when the run ends count as expired.
- Waits, owed saves and alarms that are waiting for an answer take no room in a station's memory.

### Giving way
- A station times a wait by when uploads arrive, and knows that a truck has left only from messages.
  So an upload that was under way when its truck left can still take a room.
- Of sessions that were opened in the same instant, the one whose upload was heard first gives way
  first. A truck that moves on to its next trip, or gets a room back, has a newly opened session.
- Nothing is sent when a session gives way. Its saves finish, and its copies stay.
- The save that's then owed is made whether or not the trip has ended, or the truck has a session or
  needs that state. Like any save, it takes `save_ms`, and a truck that's being served is told of it.
- If a trip's sessions give way several times before a fetched state comes, it's saved just once.
- A session that's already waiting for a fetch goes on waiting when a fetched state's save finishes.
- A takeover from the disk, after a fetch that gave way, is `fetched, no copy` even if the first
  session found a stale copy, or the power was cut in between.

### Alarms
- `--alarms` prints its headings even if the mine has no rules.
- A power cut makes a station forget the alarms that aren't in a state on its disk, and they're raised
  again when the truck resends those readings. It sends the saved ones as soon as the power is back.
- A station knows that the control room has an alarm only from an answer of its own, and remembers
  that through an outage. A station that only holds a copy sends none of its alarms.
