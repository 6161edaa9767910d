// The alarms that a station has come upon, and whether the control room has answered them.
import ./alarms { Alarm }
import ./disk { Disk }

pub type Outbox {
  pub readonly waiting: Set<Alarm> = Set(),
  pub readonly answered: Set<Alarm> = Set(),
}

pub fn Outbox.new() -> Outbox { Outbox {} }

// Returns whether the alarm is new here, and so has to be sent.
pub fn Outbox.raise(edit self, alarm: Alarm) -> Bool {
  if @answered.has(alarm) or @waiting.has(alarm) { return false }
  @waiting.add(alarm)
  true
}

pub fn Outbox.hear_answer(edit self, alarm: Alarm) {
  @waiting.swap_remove(alarm)
  @answered.add(alarm)
}

// A saved alarm has to be kept, since its truck may have discarded the readings and gone. Any other
// is raised again, by whichever station the trip goes on at.
pub fn Outbox.lose_power(edit self, disk: Disk) { @waiting.retain(alarm => disk.has_alarm(alarm)) }
