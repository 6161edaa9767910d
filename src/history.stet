// What the trucks' sensors have really measured. No node knows this, and only proofs use it.
//
// A state, a message or a node "is true to" a history if it holds no reading that the history
// lacks. Each node proves that, given only such messages, it stays true and sends only such
// messages.
import ./analysis { Reading, Sample }
import ./ids { TripId }

pub spec data Measurement { trip: TripId, sample: Sample }
pub spec data History { measurements: List<Measurement> = [] }

pub spec fn History.samples(self, trip: TripId) -> [Sample] {
  opaque
  @measurements.filter(one => one.trip == trip).map(one => one.sample)
}

pub spec fn History.has(self, reading: Reading) -> Bool {
  samples = @samples(reading.trip)
  reading.number < samples.size and samples[reading.number] == reading.sample
}

pub spec fn History.including(self, trip: TripId, sample: Sample) -> History {
  claim every other: TripId {
    result.samples(other) == @samples(other) + if other == trip { [sample] } else { [] }
  }

  claim every reading: Reading {
    if @has(reading) { result.has(reading) }
  }

  History { measurements: @measurements + [Measurement { trip, sample }] }
}
