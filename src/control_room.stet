// The node that's told of alarms. It's always on, and answers every message that it hears.
import ./alarms { Alarm }
import ./ids { StationId }

// Who first told the control room of an alarm, and when that arrived.
pub data Hearing { station: StationId, at: Duration }

pub type ControlRoom { pub readonly heard: Map<Alarm, Hearing> = Map() }

pub fn ControlRoom.new() -> ControlRoom { ControlRoom {} }

pub fn ControlRoom.hear(edit self, alarm: Alarm, station: StationId, now: Duration) {
  if not @heard.has(alarm) { @heard[alarm] = Hearing { station, at: now } }
}
