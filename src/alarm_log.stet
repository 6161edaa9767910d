// How soon the control room knew of each alarm. Only the simulation knows when a reading was taken.
import ./alarms { Alarm }
import ./ids { StationId }
import ./simulation { Simulation }

pub data Logged { alarm: Alarm, station: StationId, due_at: Duration, delay: Duration }

// Returns the alarms in order of when they were due, and then of trip and rule.
pub fn entries(run: Simulation) -> List<Logged> {
  claim is_permutation(result.map(one => one.alarm), run.control_room.heard.keys())

  logged = run.control_room.heard.map((alarm, hearing) => {
    // Reading 0 is taken a second after its trip begins.
    due_at = run.began_at[alarm.trip] + 1s * (alarm.number + 1)
    Logged { alarm, station: hearing.station, due_at, delay: hearing.at - due_at }
  })

  logged.sorted_by(one => (one.due_at, Int(one.alarm.trip), one.alarm.rule))
}
