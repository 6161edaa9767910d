# Notes

## Open questions about the spec
- **Where do readings come from?** The spec gives the program roads, trips and gaps, but no
  readings. So simulated sensors make one a second, from the trip's load and the seed.
- **What is station memory measured in?** Every trip state is the same size, so it's a number of
  trip states. Saved states are on a disk, which has no limit and is never cleared.
- **What can a saved state survive?** The spec doesn't say why states are saved. Here a station can
  lose power, which empties its memory and leaves its disk. A disk never fails, so a state is saved
  at just one station before it's confirmed.
- **Do unfinished saves take up memory?** Here they don't, so with slow saves a station that has room
  for one state may be writing dozens. Otherwise saves would have to wait their turn.
- **Should a truck wait for a station that's down?** With no usable copy it waits for the station that
  has its saved state, however long that takes. It holds its room meanwhile, so at a full station
  other trucks wait too. It could give up its room, or states could be saved at two stations.
- **Must every turn be counted?** A turn is missed if its news is lost, if news of that truck's later
  turn at that station overtakes it, or if the truck turns again before any station has heard it. So
  gaps beyond a fork can hide its busiest turn. Otherwise trucks would keep turns until confirmed.
- **Should old turns fade?** They don't. With one copy, a fork that has seen 20 trucks go one way
  guesses wrong for the next 20 or so after the traffic moves.
- **What counts as wasted?** A withdrawn copy is a wrong guess, even if the truck did pass by, in a
  gap. A copy is used once a session starts from it, even if the truck never hears that. A wrong
  guess that nobody withdraws keeps its room, and counts as expired. That happens if the withdrawal is
  lost, or if a trip ends after its last station has dropped the session that sent the copies.
- **Does a station ever fail for good?** An outage has to end, and each second of a truck's wait is
  simulated. So a wait of a year takes a second or two for each truck, or more if it's in contact.

## Rules that must always hold
1. Every reading counts once, toward the trip it was taken on, whatever stations handled it.
2. A truck discards a reading only after a station confirms a saved state that includes it.
3. A station never holds more sessions and copies than its memory has room for.
4. Copies go to the turns that were observed most often, and a copy never pushes out a truck that's
   being served.
5. Once the gaps and outages end, every trip finishes, however wrong the guesses were.
6. Every preparation is counted in exactly one row, as used or under wasted.
7. A copy that was sent to the station where its trip really went next is never reported as a wrong
   guess, whatever the gaps, outages and losses.

## Other rules that a user would notice
- A truck is near the station behind it for the first half of a road, and the one ahead after that.
- A road takes a whole number of seconds, and at least two. A station is never inside a dead zone.
- A truck drives its trips in order of `start`, and one that's due waits for the last to end. If it
  begins at another station, the truck is moved there, with no handover.
- A truck uploads one trip at a time, oldest first, and at most 64 readings in a message. It tries
  again each second, and stays in radio contact after it parks until everything is confirmed.
- A truck ignores a receipt from a station that it has left, and resends those readings instead.
- Tires are cold at the start of every trip, even one that follows another at once.
- Stations start out knowing no turns, and prepare only for those that they've seen. A tie goes to
  the turn that was seen first. Counts survive an outage.
- A station passes on a truck's latest turn whenever the truck asks it for a session, even if a new
  trip has begun since. Nothing confirms that news, or a withdrawal.
- When memory is full, an arriving truck pushes out the copy whose turn was seen the fewest times. If
  memory holds only sessions, the truck keeps its readings and waits.
- A session ends after 10 seconds of silence, and a copy expires 10 minutes after its last refresh.
  Either may last up to a second longer. Copies that are left when the run ends count as expired.
- The backhaul joins every pair of stations, and gaps don't affect it.
- A message that's under way when a gap begins, or when the truck moves on, still arrives.
