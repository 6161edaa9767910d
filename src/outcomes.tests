// Which row of the printed report a copy goes in, when its truck goes on without it.
import random
import ./audit { checked_run }
import ./ids { StationId }
import ./mines { gap, mine, trip }
import ./printed { lines_of, printed }
import ./random_mine { random_mine, random_mine_with_waits }
import ./scenario { Gap, Scenario, Trip }
import ./scenario_file { GapEntry }
import ./simulation
import ./withdrawal_model { PlainWithdrawals, plain_withdrawals }

// The rows of Preparations that aren't 0.
fn rows(plan: Scenario) -> Text {
  lines = lines_of(printed(checked_run(plan)), "Preparations")
  lines.filter(line => not line.ends_with(" 0")).join(", ")
}

test "on a road with no fork, a copy that's passed in a gap isn't a wrong guess" {
  route = "pit ramp crusher"
  trips = [trip(route), trip(route, 200, "T2"), trip(route, 400, "T3")]
  section = """
    Preparations
      prepared             2
      used                 0
      wasted               2
        wrong guess        0
        passed unused      2
        stale on arrival   0
        evicted for room   0
        expired            0
        lost in an outage  0
    """
  expect printed(checked_run(mine(trips, [gap("ramp", 200, 600)]))).contains("\n{section}\n\n")
}

test "at a fork, the copy on the road that was taken is passed, and the other is wrong" {
  trips = [
    trip("pit fork crusher park"),
    trip("pit fork dump", 300, "T2"),
    trip("pit fork crusher park", 600, "T3"),
  ]
  expect rows(mine(trips, [gap("crusher", 600, 900)]))
    == "prepared 5, used 2, wasted 3, wrong guess 1, passed unused 1, expired 1"
}

test "a guess is right even if no station hears of the turn" {
  (out, back) = ("pit ramp bend crusher", "crusher bend ramp pit")
  trips = [trip(out), trip(back, 250), trip(out, 600, "T2"), trip(back, 850, "T2")]
  expect rows(mine(trips, [gap("ramp", 600, 840), gap("bend", 600, 840)]))
    == "prepared 4, used 3, wasted 1, passed unused 1"
}

test "a guess is wrong if the trip ends at the sender, even if the next trip goes that way" {
  trips = [trip("pit ramp crusher"), trip("pit ramp", 200, "T2"), trip("ramp crusher", 260, "T2")]
  expect rows(mine(trips)) == "prepared 2, used 1, wasted 1, wrong guess 1"
}

test "a guess is wrong if the truck gets there only by way of another station" {
  trips = [trip("pit ramp crusher"), trip("pit bypass ramp crusher", 200, "T2")]
  expect rows(mine(trips, [gap("bypass", 200, 500), gap("ramp", 200, 500)]))
    == "prepared 1, wasted 1, wrong guess 1"
}

test "a right guess that expires is counted as expired" {
  trips = [trip("pit ramp crusher"), trip("pit ramp crusher", 200, "T2")]
  expect rows(mine(trips, [GapEntry { truck: "T2", from: 230, until: 1000 }]))
    == "prepared 1, wasted 1, expired 1"
}

test "a wrong guess isn't withdrawn if the next trip begins at once, at another station" {
  // The second trip ends at the fork at 400 s.
  (start, row) = each((400, "expired 1"), (401, "wrong guess 1"))
  trips = [trip("pit fork dump"), trip("pit fork", 340, "T2"), trip("crusher yard", start, "T2")]
  expect rows(mine(trips)) == "prepared 2, used 1, wasted 1, {row}"
}

test "a route that passes the sender twice has each copy judged by its own pass" {
  route = each("pit fork dump fork crusher park", "pit fork crusher fork dump")
  lessons = ["pit fork crusher", "dump fork crusher", "crusher fork crusher"]
  trips = List.filled_by(3, at => trip(lessons[at], at * 200)) + [trip(route, 600, "T2")]

  // The fork sends the crusher a copy on both passes, and the truck goes that way on one of them.
  expect rows(mine(trips, [gap("crusher", 600, 1000)]))
    == "prepared 3, used 1, wasted 2, wrong guess 1, passed unused 1"
}

test "a right guess that's still held when the truck comes on a later trip was passed unused" {
  trips = [trip("pit ramp"), trip("pit ramp", 200, "T2"), trip("dump ramp", 260, "T2")]
  expect rows(mine(trips, [gap("ramp", 200, 280)])) == "prepared 1, wasted 1, passed unused 1"
}

// Stations only guess once they've seen some traffic, and a truck only passes a copy in a gap. So
// this drives each trip of a random mine three times, and adds many short gaps.
fn busy_mine(seed: Int) -> Scenario {
  var plan = random_mine(seed), rng = random.new(seed)
  plan.trips = plan.trips.flat_map(one => {
    List.filled_by(3, lap => Trip { ..one, start: one.start + 200s * lap })
  })

  for _ in 0..20 {
    from = Duration.from_seconds(rng.below(800))
    station = StationId(rng.below(plan.stations.size))
    plan.gaps.push(Gap { from, until: from + 60s, station, truck: none })
  }

  plan
}

fn expect_true_withdrawals(plan: Scenario, seed: Int) -> PlainWithdrawals {
  lines = lines_of(printed(simulation.run(plan, seed)), "Preparations")
  truth = plain_withdrawals(plan, seed)
  expect lines.has("wrong guess {truth.wrong}")
  expect lines.has("passed unused {truth.passed}")
  truth
}

test "in any mine, a guess is reported as wrong only if its trip didn't go there next" (seed: u32) {
  set_time_limit(120s)
  _ = expect_true_withdrawals(busy_mine(seed), seed)
}

test "copies are judged by where their trips went, even if their sessions gave way" (seed: u32) {
  set_time_limit(120s)
  _ = expect_true_withdrawals(random_mine_with_waits(seed), seed)
}

test "busy mines have plenty of guesses of both kinds" {
  set_time_limit(120s)
  truths = List.filled_by(100, seed => expect_true_withdrawals(busy_mine(seed), seed))
  expect truths.sum(truth => truth.wrong) >= 50 and truths.sum(truth => truth.passed) >= 50
}
