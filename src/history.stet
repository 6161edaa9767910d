// What the trucks' sensors have really measured. No node knows this, and only proofs use it.
//
// A state, a message or a node "is true to" a history if it holds no reading that the history
// lacks. Each node proves that, given only such messages, it stays true and sends only such
// messages.
import ./analysis { Reading, Sample }
import ./ids { TripId }

pub spec data History { trips: SpecMap<TripId, List<Sample>> = SpecMap() }

pub spec fn History.samples(self, trip: TripId) -> [Sample] { @trips.get(trip) else [] }

pub spec fn History.has(self, reading: Reading) -> Bool {
  samples = @samples(reading.trip)
  reading.number < samples.size and samples[reading.number] == reading.sample
}
