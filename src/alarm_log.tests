// What the control room hears in random mines, and how soon.
import ./audit { checked_run }
import ./printed { printed, without_section }
import ./random_mine { random_mine_with_alarms, random_mine_with_waits }
import ./scenario { Outage, Scenario }
import ./scenario_file { Link }

test "each alarm is listed once, and no other, in any mine" (seed: u32) {
  set_time_limit(120s)
  _ = checked_run(random_mine_with_alarms(seed), seed)
}

// Saves are quick and alarms are slow to get through, so the power often fails between the two.
fn flickering_mine(seed: Int) -> Scenario {
  var plan = random_mine_with_alarms(seed)
  plan.save_time = 0s
  plan.backhaul.loss_percent = 90
  for at in 0..200 {
    from = 3s * at
    plan.outages.push(Outage { station: StationId(at % 5), from, until: from + 2s })
  }

  plan
}

test "no alarm is lost when the power keeps failing" (seed: u32) {
  set_time_limit(120s)
  _ = checked_run(flickering_mine(seed), seed)
}

fn expect_alarms_change_nothing_else(take plan: Scenario, seed: Int) {
  watched = printed(simulation.run(plan, seed))
  plan.alarm_names = []
  plan.policy.rules = []
  expect without_section(watched, "Alarms") == printed(simulation.run(plan, seed))
}

test "alarms change nothing in the other sections, in any mine" (seed: u32) {
  set_time_limit(120s)
  expect_alarms_change_nothing_else(random_mine_with_alarms(seed), seed)
}

test "alarms change nothing in the other sections when sessions give way" (seed: u32) {
  set_time_limit(120s)
  expect_alarms_change_nothing_else(random_mine_with_waits(seed), seed)
}

test "with nothing in its way, an alarm takes just one radio and one backhaul message" (seed: u32) {
  set_time_limit(120s)
  var plan = random_mine_with_alarms(seed)
  plan.gaps = []
  plan.outages = []
  plan.save_time = 50ms
  plan.radio = Link { delay_ms: 10, jitter_ms: 0 }
  plan.backhaul = Link { delay_ms: 200, jitter_ms: 0 }
  for edit station in plan.stations { station.memory = 8 }
  for edit trip in plan.trips {
    for edit leg in trip.legs { leg.dead_zones = [] }
  }

  // At a new station it waits for the takeover too, which may need a fetch.
  run = simulation.run(plan, seed)
  for one in entries(run) {
    allowed: List<Duration> = if is_at_new_station(run, one) { [230ms, 630ms] } else { [210ms] }
    expect allowed.has(one.delay)
  }
}

// In the alarm's second, its truck came near another station, or was moved to one for its next
// trip.
fn is_at_new_station(run: Simulation, one: Logged) -> Bool {
  trip = run.scenario.trip(one.alarm.trip)
  run.handovers.any(handover => handover.trip == one.alarm.trip and handover.at == one.due_at)
    or run.began_at.any((id, at) => {
      next = run.scenario.trip(id)
      at == one.due_at and next.truck == trip.truck and next.legs[0].from != trip.legs.last()?.to
    })
}
