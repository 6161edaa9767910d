// These tests run the real main on a simulated machine.
import server/scenarios { CommandResult, run_command }
import ./audit { checked_run }

with scenarios

const fork_mine: Str = embed "../examples/fork.json"
const fork_report: Str = embed "../test/fork.out"
const hot_tire_mine: Str = embed "../examples/hot_tire.json"
const pilbara_mine: Str = embed "../examples/pilbara.json"
const readme: Str = embed "../README.md"

// The owner's mines, each beside the report that's expected of it.
const cases = embed "../test/cases/"

fn with_tool(scene: fn()) {
  scenarios.run(main, autostart: false, files: [("fork.json", fork_mine)], scene)
}

fn case_file(name: Str) -> Text {
  (_, bytes) = cases.first_where(file => file.0 == name) else panic("there's no case {name}")
  bytes.utf8_lossy()
}

fn expect_case(name: Str, options: Str) {
  with_tool(() => {
    expect run_command("- {options}", input: case_file("{name}.json"))
      == CommandResult { stdout: case_file("{name}.out") }
  })
}

// The examples and the options

test "the report on a small mine" {
  with_tool(() => {
    expect run_command("fork.json --handovers") == CommandResult { stdout: fork_report }
    expect run_command("- --handovers", input: fork_mine) == CommandResult { stdout: fork_report }
    expect run_command("fork.json").stdout == fork_report.cut_text("\nEach handover").0
  })
}

test "README.md shows its two mines, and what they really print" {
  with_tool(() => {
    stdout = run_command("- --alarms", input: hot_tire_mine).stdout
    alarms = stdout.cut_text("\nAlarms\n").1 else panic("this mine has a rule")
    expect readme.contains(fork_mine) and readme.contains(fork_report)
    expect readme.contains(hot_tire_mine) and readme.contains(alarms)
  })
}

test "the larger example keeps the rules, and has the same totals with or without copies" {
  var mine = scenario.parse(pilbara_mine)
  with_copies = checked_run(mine).saved_trips()
  mine.policy.copies = 0
  expect checked_run(mine).saved_trips() == with_copies
}

test "a mine with nothing in it gets an empty report" {
  with_tool(() => {
    result = run_command("-", input: `{"stations": [], "roads": [], "trips": []}`)
    expect result.exit_code == 0 and result.stdout.contains("Handover delays")
  })
}

test "another seed gives other readings" {
  with_tool(() => {
    expect run_command("fork.json --seed 2").stdout != run_command("fork.json").stdout
  })
}

test "--copies 0 prepares nothing, and leaves the trip totals as they were" {
  with_tool(() => {
    stdout = run_command("fork.json --copies 0 --handovers").stdout
    expect stdout.cut_text("Handover delays").0 == fork_report.cut_text("Handover delays").0
    expect stdout.cut_text("Each handover").1?.count("fetched, no copy") == 6
    expect run_command("fork.json --copies -1").exit_code == 2
  })
}

test "with no alarms, --alarms adds only its headings" {
  with_tool(() => {
    mine = fork_mine.replace(`"radio"`, each(`"radio"`, `"alarms": [], "radio"`))
    expect run_command("- --alarms --handovers", input: mine).stdout
      == "{fork_report}\nEach alarm\n  trip  truck  alarm  station  at s  delay ms\n"
  })
}

// Input that's refused

test "a bad mine exits with 1, and a missing file with 2" {
  with_tool(() => {
    expect run_command("-", input: fork_mine.replace(`"to": "dump"`, `"to": "mill"`))
      == CommandResult { exit_code: 1, stderr: "haul: roads[2]: there's no station named mill\n" }
    expect run_command("absent.json")
      == CommandResult { exit_code: 2, stderr: "haul: \"absent.json\": no such file or folder\n" }
  })
}

test "a route with no road exits with 1" {
  with_tool(() => {
    why = "there's no road from pit to dump"
    expect run_command("-", input: case_file("route_without_road.json"))
      == CommandResult { exit_code: 1, stderr: "haul: trips[1]: {why}\n" }
  })
}

test "a rule with two limits exits with 1" {
  with_tool(() => {
    why = "must have exactly one of celsius_at_least, kpa_at_most and tonnes_at_least"
    expect run_command("-", input: case_file("two_limits.json"))
      == CommandResult { exit_code: 1, stderr: "haul: alarms[0]: {why}\n" }
  })
}

test "a wait of no seconds exits with 1" {
  with_tool(() => {
    mine = case_file("sharing_one_room.json").replace(`"wait_seconds": 15`, `"wait_seconds": 0`)
    result = run_command("-", input: mine)
    expect result.exit_code == 1 and result.stdout == "" and result.stderr.contains("wait_seconds")
  })
}

// The owner's cases: handovers and copies

test "a dead zone is in the same place whichever way it's driven" {
  expect_case("dead_zone_both_ways", "--handovers")
}

test "a slow backhaul leaves a copy stale, and the state is fetched" {
  expect_case("stale_copy", "--handovers")
}

test "a copy that's lost in an outage is prepared again with the next save" {
  expect_case("copy_lost_in_outage", "--handovers")
}

test "--copies overrides the file, at a fork where trips start" {
  expect_case("fork_at_start", "--copies 1 --handovers")
}

test "a fetch waits out outages that overlap and touch" {
  expect_case("overlapping_outages", "--handovers")
}

test "a takeover from the disk needed no copy if its fetch ended in silence" {
  expect_case("fetch_ends_in_silence", "--handovers")
}

test "a wrong copy that a gap keeps from being withdrawn may be evicted" {
  expect_case("wrong_copy_not_withdrawn", "--handovers")
}

test "copies keep to the turns that were seen most when their session opened" {
  expect_case("copy_along_rarer_turn", "--handovers")
}

// The owner's cases: given readings and alarms

test "given readings go into the totals, and add no section" {
  expect_case("readings_without_rules", "")
}

test "a spell carries on across a handover, and a rule with no alarm has a row" {
  expect_case("spell_across_handover", "--alarms")
}

test "only a trip's first spell gives an alarm, and ties go by trip and then rule" {
  expect_case("first_spell_and_order", "--alarms")
}

test "an alarm that's due at a handover waits for the takeover" {
  expect_case("due_at_handover", "--handovers --alarms")
}

test "an alarm waits for a gap, and for the last trip's readings" {
  expect_case("gap_across_trips", "--alarms")
}

test "an alarm is listed once, despite an outage and repeats" {
  expect_case("outage_and_repeats", "--alarms")
}

test "simulated readings raise alarms too, which wait for room" {
  expect_case("crowded_and_lossy", "--seed 7")
}

// The owner's cases: giving way

test "two trucks share a station's only room" { expect_case("sharing_one_room", "--handovers") }

test "a wait may end just as the other truck leaves" {
  expect_case("wait_ends_as_room_frees", "--handovers")
}

test "the earliest session gives way, and its truck's alarm is later" {
  expect_case("earliest_gives_way", "--handovers --alarms")
}

test "a session that's waiting for a station that's down gives way" {
  expect_case("gives_way_in_outage", "--handovers --alarms")
}

test "a power cut ends a wait" { expect_case("wait_lost_with_power", "--handovers") }

test "a wait begins with a refusal, and runs on through a gap" {
  expect_case("wait_through_gap", "--handovers")
}

test "a wait at one station doesn't count at the next" {
  expect_case("wait_at_each_station", "--handovers")
}

test "parked trucks' alarms don't wait for sessions that are too short for a fetch" {
  expect_case("parked_short_sessions", "--handovers --alarms")
}

test "driving trucks' alarms don't wait for sessions that are too short for a fetch" {
  expect_case("driving_short_sessions", "--handovers --alarms")
}

test "a fetched state is saved even if it comes several sessions after its fetch" {
  expect_case("fetch_outlasts_sessions", "--handovers --alarms")
}

test "a power cut makes a station forget to save a fetched state" {
  expect_case("owed_save_lost_with_power", "--handovers --alarms")
}

test "a takeover from a fetched state that was saved is reported as fetched" {
  expect_case("takeover_from_owed_save", "--handovers --alarms")
}

test "thirty trucks at one room all fetch, and their alarms take under 26 s" {
  expect_case("thirty_at_one_room", "")
}
