// The alarms that a station has come upon, and whether the control room has answered them.
import ./alarms { Alarm }
import ./disk { Disk }
import ./history { History }

pub type Outbox {
  pub readonly waiting: Set<Alarm> = Set(),
  pub readonly answered: Set<Alarm> = Set(),
}

pub fn Outbox.new() -> Outbox { Outbox {} }

pub spec fn Outbox.knows(self, alarm: Alarm) -> Bool { @waiting.has(alarm) or @answered.has(alarm) }

pub spec fn Outbox.is_true_to(self, history: History) -> Bool {
  every alarm in @waiting { history.calls_for(alarm) }
}

// Returns whether the alarm is new here, and so has to be sent.
pub fn Outbox.raise(edit self, alarm: Alarm) -> Bool {
  if @answered.has(alarm) or @waiting.has(alarm) { return false }
  @waiting.add(alarm)
  true
}

pub fn Outbox.hear_answer(edit self, alarm: Alarm) {
  @waiting.swap_remove(alarm)
  @answered.add(alarm)
}

// A saved alarm has to be kept, since its truck may have discarded the readings and gone. Any other
// is raised again, by whichever station the trip goes on at.
pub fn Outbox.lose_power(edit self, disk: Disk) { @waiting.retain(alarm => disk.has_alarm(alarm)) }
