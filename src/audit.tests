// Runs a scenario while watching it from outside, and fails the test if a rule is broken.
import ./ids { TripId }
import ./model { plain_alarms, plain_totals, steps_of }
import ./scenario { Scenario }
import ./simulation { Simulation }

// No test's mine needs nearly this many, so a run that gets here is stuck.
const max_events = 2_000_000

pub fn checked_run(plan: Scenario, seed: Int = 1) -> Simulation {
  var run = Simulation.new(plan, seed), event_count = 0
  while run.step() {
    event_count += 1
    expect event_count < max_events
    expect_discarded_readings_are_saved(run)
    expect_memory_fits(run)
    expect_one_station_serves_each_visit(run)
    expect_takeovers_need_no_later_fetch(run)
  }

  expect_true_totals(run, seed)
  expect_true_alarms(run, seed)
  expect run.handovers.size == plan.trips.sum(trip => trip.legs.size)
  expect run.stations.all(station => station.memory.copies.is_empty())
  run
}

fn expect_discarded_readings_are_saved(run: Simulation) {
  for vehicle in run.vehicles {
    for backlog in vehicle.truck.backlogs {
      gone = backlog.taken_count() - backlog.kept.size
      expect run.stations.any(
        station => (station.disk.states.get(backlog.trip)?.count else 0) >= gone
      )
    }
  }
}

fn expect_memory_fits(run: Simulation) {
  for at, station in run.stations {
    expect station.memory.sessions.size + station.memory.copies.size
      <= run.scenario.stations[at].memory
  }
}

fn expect_one_station_serves_each_visit(run: Simulation) {
  for vehicle in run.vehicles {
    truck = vehicle.truck
    for station in run.stations {
      if station.memory.session(truck.id)?.visit == truck.visit {
        expect station.id == truck.station
      }
    }
  }
}

// The report says that these took over without a fetch, so the truck must have all that they lack.
fn expect_takeovers_need_no_later_fetch(run: Simulation) {
  for station in run.stations {
    for _, session in station.memory.sessions {
      if session.source is :prepared | :local { expect not session.is_behind() }
    }
  }
}

fn expect_true_totals(run: Simulation, seed: Int) {
  states = run.saved_trips()
  expect states.size == run.scenario.trips.size
  for at, state in states {
    trip = run.scenario.trips[at]
    samples = steps_of(TripId(at), trip, seed).map(step => step.sample)
    expect state.count == samples.size and state.totals == plain_totals(samples)
    expect state.totals.metres == trip.legs.sum(leg => leg.metres)
  }
}

fn expect_true_alarms(run: Simulation, seed: Int) {
  var called_for = 0
  for at, trip in run.scenario.trips {
    samples = steps_of(TripId(at), trip, seed).map(step => step.sample)
    for alarm in plain_alarms(TripId(at), run.scenario.policy.rules, samples) {
      expect run.control_room.heard.has(alarm)
      called_for += 1
    }
  }

  expect run.control_room.heard.size == called_for
  expect run.stations.all(station => station.outbox.waiting.is_empty())
}
