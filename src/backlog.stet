// The readings of one trip that a truck still has to keep, because no receipt covers them yet.
import ./analysis { Reading, Sample }
import ./disk { Receipt }
import ./ids { TripId }

pub type Backlog {
  pub readonly trip: TripId,
  pub readonly receipt: Receipt? = none,  // The one that covers the most readings.
  pub readonly discarded: Size = 0,
  pub readonly kept: Deque<Sample> = Deque(),
  taken: ProofOnly<List<Sample>> = proof_only([]),
}
  // Every reading that was taken is still here, unless a receipt for this trip covers it.
  claim @discarded == (@receipt?.count else 0)
  claim if @receipt is some(receipt) { receipt.trip == @trip }
  claim @taken.size == @discarded + @kept.size
  claim every at in 0..@kept.size { @kept[at] == @taken[@discarded + at] }

pub fn Backlog.new(trip: TripId) -> Backlog { Backlog { trip } }

pub spec fn Backlog.readings_taken(self) -> [Sample] { @taken }

pub spec fn Backlog.keeps(self, reading: Reading) -> Bool {
  reading.trip == @trip and @kept.items().get(reading.number - @discarded) == reading.sample
}

pub fn Backlog.taken_count(self) -> Size { @discarded + @kept.size }

pub fn Backlog.record(edit self, sample: Sample) {
  claim @taken == old @taken + [sample]

  @kept.push_back(sample)
  @taken = proof_only(@taken + [sample])
}

// Discards the readings that the receipt covers. An old receipt, or another trip's, does nothing.
pub fn Backlog.confirm(edit self, receipt: Receipt) {
  require receipt.trip != @trip or receipt.count <= @taken_count()
  claim @taken == old @taken
  claim @discarded
    == if receipt.trip == @trip { max(old @discarded, receipt.count) } else { old @discarded }

  if receipt.trip != @trip or receipt.count <= @discarded { return }
  for _ in @discarded..receipt.count { @kept.pop_front() }
  @discarded = receipt.count
  @receipt = receipt
}

// Returns up to `limit` readings, starting with number `first`.
pub fn Backlog.readings_from(self, first: Size, limit: Size) -> List<Reading> {
  require @discarded <= first <= @taken_count()
  claim result.size == min(limit, @taken.size - first)
  claim every at, reading in result {
    reading.trip == @trip and reading.number == first + at and reading.sample == @taken[first + at]
  }

  List.filled_by(min(limit, @taken_count() - first), at => {
    Reading { trip: @trip, number: first + at, sample: @kept[first + at - @discarded] }
  })
}
