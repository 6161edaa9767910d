# Notes

## Open questions about the spec
- **Where do readings come from?** The spec gives the program roads, trips and gaps, but no
  readings. So simulated sensors make one a second, from the trip's load and the seed.
- **What is station memory measured in?** Every trip state is the same size, so it's a number of
  trip states. Saved states are on a disk, which has no limit and is never cleared.
- **What can a saved state survive?** The spec doesn't say why states are saved. Here a station can
  lose power, which empties its memory and leaves its disk. A disk never fails, so a state is saved
  at just one station before it's confirmed.

## Rules that must always hold
1. Every reading counts once, toward the trip it was taken on, whatever stations handled it.
2. A truck discards a reading only after a station confirms a saved state that includes it.
3. A station never holds more trip states than its memory has room for.
4. Copies go to the turns that were observed most often, and a copy never pushes out a truck that's
   being served.
5. Once the gaps and outages end, every trip finishes, however wrong the guesses were.
6. Every preparation is reported, as used or as wasted.
