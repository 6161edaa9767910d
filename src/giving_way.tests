// Random mines in which sessions give way.
import ./alarm_log
import ./audit { checked_run }
import ./printed { printed }
import ./random_mine { random_mine_with_waits, random_queue }
import ./scenario { Scenario }
import ./simulation

test "the rules hold in any mine whose sessions give way, and every trip finishes" (seed: u32) {
  set_time_limit(120s)
  _ = checked_run(random_mine_with_waits(seed), seed)
}

fn waits_change_report(take plan: Scenario, seed: Int) -> Bool {
  with_waits = printed(simulation.run(plan, seed))
  plan.policy.wait_limit = none
  printed(simulation.run(plan, seed)) != with_waits
}

test "wait_seconds changes nothing if every truck has room" (seed: u32) {
  set_time_limit(120s)
  var plan = random_mine_with_waits(seed)
  for edit station in plan.stations { station.memory = plan.truck_names.size }
  expect not waits_change_report(plan, seed)
}

test "sessions give way in plenty of the random mines" {
  set_time_limit(120s)
  seeds = List.filled_by(100, seed => seed)
  expect seeds.count(seed => waits_change_report(random_mine_with_waits(seed), seed)) >= 50
}

// Long enough to be kept out, wait, get a room, fetch, save and hear back.
fn longest_round(plan: Scenario) -> Duration {
  wait = plan.policy.wait_limit else panic("a queue always has wait_seconds")
  round_trips = Duration.from_ms(2 * (plan.radio.delay_ms + plan.backhaul.delay_ms))
  wait + 2s + round_trips + plan.save_time
}

// A truck may need two sessions to get its state onto the disk, one to learn where to resend from,
// and one to resend. A fifth is for the readings that it took meanwhile.
test "an alarm waits five rounds at most, however short the sessions are" (seed: u32) {
  set_time_limit(120s)
  plan = random_queue(seed)
  logged = alarm_log.entries(checked_run(plan, seed))
  expect logged.size == plan.trips.size
  for one in logged { expect one.delay <= longest_round(plan) * 5 }
}
