# Notes

## Open questions about the spec
- **Should a fetch that ends in silence or a power cut count as fetched too?** A takeover from the disk
  is `fetched, no copy` only if a session that had to fetch *gave way*, as the owner asked. If that
  session ended another way, and a save then put enough on the disk, the handover `needed no copy`,
  though it waited for a fetch. Counting those could change runs in which no session gives way.

## Rules that must always hold
1. Every reading counts once, toward the trip it was taken on, whatever stations handled it.
2. A truck discards a reading only after a station confirms a saved state that includes it.
3. A station never holds more sessions and copies than its memory has room for.
4. A session's copies go to the turns that had been seen most when the session opened, and a copy
   never pushes out a truck that's being served.
5. Once the gaps and outages end, every trip finishes, however wrong the guesses were and however
   short the turns are.
6. Every preparation is counted in exactly one row, as used or under wasted.
7. A copy that was sent to the station where its trip really went next is never reported as a wrong
   guess, whatever the gaps, outages and losses.
8. The control room lists each alarm that a trip's readings call for exactly once, and no other,
   whatever the handovers, wrong guesses, gaps, outages, losses and repeats. No power cut loses an
   alarm, and a run doesn't end until all have arrived.
9. For the same seed, adding or removing `alarms` changes nothing in the report's other sections.
10. A value that a trip's `readings` don't give is just what it would have been without them.
11. A session gives way only to a truck that has waited at least `wait_seconds` at that station.
12. In a mine without `wait_seconds`, no session gives way. In any run in which none does, the rules
    for waits change nothing.
13. `wait_seconds` changes neither a trip's totals nor which alarms the control room lists.
14. Each time a session gives way, its station saves the state in the next answer to a fetch that it
    gets for that trip, unless it loses power first.

## Other rules that a user would notice
The owner has settled these six. README.md gives the limits that follow from them.
- Sensors make one reading a second. Its values are simulated, from the trip's load and the seed,
  except for those that the trip's `readings` give.
- Memory is counted in trip states, and unfinished saves take none.
- Disks never fail, and every outage ends. So a state is saved at just one station before it's
  confirmed.
- A truck that waits for a station that's down keeps its room, until another has waited `wait_seconds`.
- Stations learn only the turns that they get news of, and counts don't fade.
- A copy is used once a session starts from it, and one that nobody withdraws is expired, unless it's
  evicted first. So `wrong guess` can read low.

The rest are the program's own choices.
- A truck is near the station behind it for the first half of a road, and the one ahead after that.
- A road takes a whole number of seconds, and at least two. A station is never inside a dead zone.
- A truck drives its trips in order of `start`, and one that's due waits for the last to end. If it
  begins at another station, the truck is moved there, with no handover.
- A truck uploads one trip at a time, oldest first, and at most 64 readings in a message. It tries
  again each second, and stays in radio contact after it parks until everything is confirmed.
- A truck ignores a receipt from a station that it has left, and resends those readings instead.
- Tires are cold at the start of every trip, even one that follows another at once.
- Stations start out knowing no turns, and prepare only for those that they've seen. A tie goes to
  the turn that was seen first. Counts survive an outage.
- A station passes on a truck's latest turn whenever the truck asks it for a session, even if a new
  trip has begun since. Nothing confirms that news, or a withdrawal.
- When memory is full, an arriving truck pushes out the copy whose turn was seen the fewest times. If
  memory holds only sessions, the truck keeps its readings and waits.
- A station times a wait by when uploads arrive, and knows that a truck has left only from messages.
  So an upload that was under way when its truck left can still take a room.
- Of sessions that were opened in the same instant, the one whose upload was heard first gives way
  first. A truck that turns to its next trip, or gets a room back, has a newly opened session.
- Waits take no room in a station's memory, and nor does remembering to save an answer.
  `"wait_seconds": null` is the same as leaving it out.
- If a trip's sessions give way several times before an answer comes, that answer is saved just once.
- A takeover from the disk, after a fetch that gave way, is `fetched, no copy` even if the first
  session found a stale copy, or the power was cut in between.
- A session that's already waiting for a fetch goes on waiting when a fetched state's save finishes.
- A session ends after 10 seconds of silence, and a copy expires 10 minutes after its last refresh.
  Either may last up to a second longer. Copies that are left when the run ends count as expired.
- The backhaul joins every pair of stations, and gaps don't affect it.
- A message that's under way when a gap begins, or when the truck moves on, still arrives.
- A given reading's `from` has no upper limit. If entries have both 0 and 1, the second one already
  applies to the first reading.
- An empty `alarms` list is the same as none. `--alarms` prints its headings even with no rules.
- A power cut makes a station forget the alarms that aren't in a state on its disk, and they're raised
  again when the truck resends those readings. It sends the saved ones as soon as the power is back.
- A station knows that the control room has an alarm only from an answer of its own, and remembers
  that through an outage. A station that only holds a copy sends none of its alarms.
- Alarms that are waiting for an answer take no room in a station's memory.
