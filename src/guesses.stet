// Whether the copies that stations gave up on had been sent the right way. A station can't tell,
// since a truck may pass it unheard. So this asks where the trucks really drove.
import ./simulation { Simulation }

// Withdrawn copies, by whether their trips went straight from the sender to the holder.
pub data Guesses { wrong: Size, passed_unused: Size }

// Copies are only sent for a trip that's being driven. So the visit that sent one lasts until that
// trip's next handover, if it has one.
pub fn judge(run: Simulation) -> Guesses {
  // Each withdrawn copy is in one of the two counts.
  claim result.wrong + result.passed_unused
    == run.stations.sum(station => station.memory.count_of(:withdrawn))

  driven = Set.of(run.handovers.map(handover => (handover.trip, handover.from_visit, handover.to)))
  var guesses = Guesses { wrong: 0, passed_unused: 0 }
  for done, station in run.stations {
    invariant guesses.wrong + guesses.passed_unused
      == run.stations[..done].sum(earlier => earlier.memory.count_of(:withdrawn))

    spec before = guesses.wrong + guesses.passed_unused
    for at, (trip, visit) in station.memory.withdrawn {
      invariant guesses.wrong + guesses.passed_unused == before + at

      if driven.has((trip, visit, station.id)) {
        guesses.passed_unused += 1
      } else {
        guesses.wrong += 1
      }
    }
  }

  guesses
}
