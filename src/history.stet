// What the trucks' sensors have really measured. No node knows this, and only proofs use it.
//
// A state, a message or a node "is true to" a history if it holds no reading that the history
// lacks, and no rule or alarm that isn't the history's. Each node proves that, given only such
// messages, it stays true and sends only such messages.
import ./alarms { Alarm, Rule, due_is_settled }
import ./analysis { Reading, Sample }
import ./ids { TripId }

pub spec data Measurement { trip: TripId, sample: Sample }
pub spec data History { rules: List<Rule>, measurements: List<Measurement> = [] }

pub spec fn History.samples(self, trip: TripId) -> [Sample] {
  opaque
  @measurements.filter(one => one.trip == trip).map(one => one.sample)
}

pub spec fn History.has(self, reading: Reading) -> Bool {
  samples = @samples(reading.trip)
  reading.number < samples.size and samples[reading.number] == reading.sample
}

pub spec fn History.calls_for(self, alarm: Alarm) -> Bool {
  @rules.get(alarm.rule) is some(rule) and rule.is_due_at(@samples(alarm.trip), alarm.number)
}

pub spec fn History.including(self, trip: TripId, sample: Sample) -> History {
  claim every other: TripId {
    result.samples(other) == @samples(other) + if other == trip { [sample] } else { [] }
  }

  claim every reading: Reading {
    if @has(reading) { result.has(reading) }
  }

  claim result.rules == @rules and every alarm: Alarm {
    if @calls_for(alarm) { result.calls_for(alarm) }
  } by {
    prove every rule in @rules {
      every number: Int {
        if rule.is_due_at(@samples(trip), number) {
          rule.is_due_at(@samples(trip) + [sample], number)
        }
      }
    } by {
      due_is_settled(rule, @samples(trip), @samples(trip) + [sample])
    }
  }

  History { rules: @rules, measurements: @measurements + [Measurement { trip, sample }] }
}
