// What a station has learned about where trucks go when they leave it.
import ./ids { StationId }

pub data Exit { to: StationId, times_seen: Size }

// The way a truck came in matters: on a two-way road, it's the best hint of the way it will leave.
// It's none for a trip that starts here.
pub type Turns { pub readonly exits: Map<StationId?, List<Exit>> = Map() }
  // A turn's count is never split between two entries.
  claim every _, seen in @exits {
    every to: StationId { seen.count(exit => exit.to == to) <= 1 }
  }

pub fn Turns.new() -> Turns { Turns {} }

pub fn Turns.exits_after(self, from: StationId?) -> List<Exit> { @exits.get(from) else [] }

spec fn Turns.times_seen(self, from: StationId?, to: StationId) -> Int {
  (@exits.get(from) else []).sum(exit => if exit.to == to { exit.times_seen } else { 0 })
}

// This turn's count is one more than it was before, and every other is the same.
pub spec fn Turns.has_one_more(self, before: Turns, from: StationId?, to: StationId) -> Bool {
  every way_in: StationId?, way_out: StationId {
    @times_seen(way_in, way_out)
      == before.times_seen(way_in, way_out) + if way_in == from and way_out == to { 1 } else { 0 }
  }
}

pub fn Turns.observe(edit self, from: StationId?, to: StationId) {
  claim @has_one_more(old self, from, to)

  edit exits = @exits.get_or_insert(from, [])
  if edit exits.first_where(exit => exit.to == to) is some(exit) {
    exit.times_seen += 1
  } else {
    exits.push(Exit { to, times_seen: 1 })
  }
}

// As many exits are chosen as the limit allows, with no repeats, and none is passed over for one
// that was seen less often.
pub spec fn Turns.are_likeliest(self, chosen: [Exit], from: StationId?, limit: Size) -> Bool {
  seen = @exits.get(from) else []
  chosen.size == min(limit, seen.size)
    and (every exit in chosen {
      seen.has(exit) and chosen.count(one => one.to == exit.to) == 1
    })
    and every other in seen {
      chosen.has(other) or every exit in chosen { exit.times_seen >= other.times_seen }
    }
}

// Returns up to `limit` exits, the most often seen first. A tie goes to the one that was seen
// first.
pub fn Turns.likeliest(self, from: StationId?, limit: Size) -> List<Exit> {
  claim @are_likeliest(result, from, limit)

  var ranked = @exits_after(from).sorted_by(exit => -exit.times_seen)
  ranked.truncate(limit)
  ranked
}
