// Judges withdrawn copies the slow way: it watches each leave memory, and reads its trip's route.
import ./ids { StationId, TripId }
import ./memory { Memory }
import ./messages { Preparation, Visit }
import ./scenario { Scenario }
import ./simulation { Simulation }

pub data PlainWithdrawals { wrong: Int = 0, passed: Int = 0 }

// Where each trip's route goes on to, from each of its visits. It's none at the route's end.
type NextStops = Map<(TripId, Visit), StationId?>

pub fn plain_withdrawals(plan: Scenario, seed: Int) -> PlainWithdrawals {
  var run = Simulation.new(plan, seed), next_stops: NextStops = Map(), counts = PlainWithdrawals {}
  var memories = run.stations.map(station => station.memory)
  while run.step() {
    note_next_stops(edit next_stops, run)
    for at, station in run.stations {
      if withdrawn_between(memories[at], station.memory) is some(gone) {
        is_right = next_stops[(gone.state.trip, gone.visit)] == station.id
        if is_right { counts.passed += 1 } else { counts.wrong += 1 }
      }

      memories[at] = station.memory
    }
  }

  counts
}

fn note_next_stops(edit next_stops: NextStops, run: Simulation) {
  for vehicle in run.vehicles {
    truck = vehicle.truck
    if not truck.is_driving { continue }
    trip = truck.backlogs[truck.backlogs.size - 1].trip
    stops_passed = run.handovers.count(handover => handover.trip == trip)
    next_stops[(trip, truck.visit)] = run.scenario.trip(trip).legs.get(stops_passed)?.to
  }
}

// One event withdraws at most one copy. Any others that went with it expired, so they're older.
fn withdrawn_between(before: Memory, after: Memory) -> Preparation? {
  count = after.count_of(:withdrawn) - before.count_of(:withdrawn)
  if count == 0 { return none }
  expect count == 1

  gone = before.copies.values().filter(held => {
    after.copies.get(held.preparation.truck)?.preparation.visit != held.preparation.visit
  })

  expect gone.size == 1 + after.count_of(:expired) - before.count_of(:expired)
  gone.max_by(held => held.refreshed_at)?.preparation
}
