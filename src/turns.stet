// What a station has learned about where trucks go when they leave it.
import ./ids { StationId }

pub data Exit { to: StationId, times_seen: Size }

// The way a truck came in matters: on a two-way road, it's the best hint of the way it will leave.
// It's none for a trip that starts here.
pub type Turns { pub readonly exits: Map<StationId?, List<Exit>> = Map() }

pub fn Turns.new() -> Turns { Turns {} }

pub fn Turns.exits_after(self, from: StationId?) -> List<Exit> { @exits.get(from) else [] }

spec fn Turns.times_seen(self, from: StationId?, to: StationId) -> Int {
  (@exits.get(from) else []).sum(exit => if exit.to == to { exit.times_seen } else { 0 })
}

pub fn Turns.observe(edit self, from: StationId?, to: StationId) {
  claim every way_in: StationId?, way_out: StationId {
    @times_seen(way_in, way_out)
      == (old self).times_seen(way_in, way_out)
        + if way_in == from and way_out == to { 1 } else { 0 }
  }

  edit exits = @exits.get_or_insert(from, [])
  if edit exits.first_where(exit => exit.to == to) is some(exit) {
    exit.times_seen += 1
  } else {
    exits.push(Exit { to, times_seen: 1 })
  }
}

// Returns up to `limit` exits, the most often seen first. A tie goes to the one that was seen
// first.
pub fn Turns.likeliest(self, from: StationId?, limit: Size) -> List<Exit> {
  spec seen = @exits.get(from) else []
  claim result.size == min(limit, seen.size)
  claim every chosen in result { seen.has(chosen) }

  // No exit is passed over for one that was seen less often.
  claim every other in seen {
    result.has(other) or every chosen in result { chosen.times_seen >= other.times_seen }
  }

  var ranked = @exits_after(from).sorted_by(exit => -exit.times_seen)
  ranked.truncate(limit)
  ranked
}
