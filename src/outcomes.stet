// What became of each prepared copy. A station can't always tell, since a truck may pass it
// unheard. So this also asks where the trucks really drove.
import ./memory { Ending }
import ./simulation { Simulation }

// The rows of Preparations, in the report's order.
pub table Outcome | label: Str {
  used            | "used"
  wrong_guess     | "wrong guess"
  passed_unused   | "passed unused"
  stale           | "stale on arrival"
  evicted         | "evicted for room"
  expired         | "expired"
  lost_power      | "lost in an outage"
}

// A guess was right if the trip went straight from the copy's sender to its holder.
table outcome_of(ending: Ending, guess_was_right: Bool) -> Outcome {
  :used       | _     => :used
  :withdrawn  | false => :wrong_guess
  :withdrawn  | true  => :passed_unused
  :stale      | _     => :stale
  :evicted    | _     => :evicted
  :expired    | _     => :expired
  :lost_power | _     => :lost_power
}

// Returns an outcome for each copy that has ended, at any station.
pub fn judge(run: Simulation) -> List<Outcome> {
  claim result.size == run.stations.sum(station => station.memory.ended.size)

  // The wrong guesses and the passed copies add up to the withdrawn ones.
  claim result.count(outcome => outcome is :wrong_guess | :passed_unused)
    == run.stations.sum(station => station.memory.count_of(:withdrawn))

  // Copies are only sent for a trip that's being driven. So the visit that sent one lasts until
  // that trip's next handover, if it has one.
  driven = Set.of(run.handovers.map(handover => (handover.trip, handover.from_visit, handover.to)))
  var outcomes = List<Outcome>()
  for done, station in run.stations {
    invariant outcomes.size == run.stations[..done].sum(earlier => earlier.memory.ended.size)
    invariant outcomes.count(outcome => outcome is :wrong_guess | :passed_unused)
      == run.stations[..done].sum(earlier => earlier.memory.count_of(:withdrawn))

    outcomes.append(station.memory.ended.map(one => {
      outcome_of(one.ending, driven.has((one.trip, one.visit, station.id)))
    }))
  }

  outcomes
}
