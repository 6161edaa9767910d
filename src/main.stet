import cli
import io
import system
import ./report
import ./scenario
import ./simulation

// Simulates roadside stations that pass each haul truck's trip analysis ahead along its route.
data Options {
  file: cli.FileOrDash,  // a mine, in JSON
  seed: Int = 1,         // decides the readings, and which messages are lost
  copies: Size?,         // prepare for N turns, whatever the file says
  handovers: Bool,       // also list each handover
  alarms: Bool,          // also list each alarm
}

Options is cli.Cli { file as "FILE" }

fn main() -> u8 {
  options = cli.read<Options>("haul") catch e { return cli.report(e) }
  bytes = io.reader_or_stdin(options.file.path()).read_all() catch e {
    return io.report(2, "haul: {e}")
  }

  var mine = scenario.parse(bytes) catch e {
    return io.report(1, "haul: {system.unquoted_line(e.message)}")
  }

  if options.copies is some(copies) { mine.policy.copies = copies }
  run = simulation.run(mine, options.seed)
  var text = report.summary(run)
  if options.handovers { text.add("\n{report.each_handover(run)}") }
  if options.alarms { text.add("\n{report.each_alarm(run)}") }
  io.with_stdout(add => add(text)) catch e { return io.report(3, "haul: output was lost: {e}") }

  0
}
