// A station's work on one truck's trip, during one visit.
import ./analysis { TripState }
import ./messages { Source, Upload, Visit }

pub type Session {
  pub readonly visit: Visit,
  pub readonly source: Source,
  pub readonly state: TripState,
  pub readonly heard_at: Duration,
  pub readonly final_count: Size? = none,
  discarded: Size,     // The truck can no longer send readings below this number.
  saving_count: Size,  // The readings below this number are saved, or are being saved.
}

pub fn Session.new(
  upload: Upload,
  take state: TripState,
  source: Source,
  now: Duration,
) -> Session {
  require state.trip == upload.trip

  discarded = upload.discarded()
  Session { visit: upload.visit, source, state, heard_at: now, discarded, saving_count: discarded }
}

// Whether the state lacks readings that the truck has discarded, so that no resend can mend it.
pub fn Session.is_behind(self) -> Bool { @state.count < @discarded }

pub fn Session.hear(edit self, upload: Upload, now: Duration) {
  @heard_at = now
  @discarded = max(@discarded, upload.discarded())
  @final_count = upload.final_count else @final_count
  for reading in upload.readings { @state.offer(reading) }
}

// Switches to a saved state if this one is behind and that one isn't. Returns whether it did.
pub fn Session.catch_up(edit self, saved: TripState) -> Bool {
  if not @is_behind() or saved.trip != @state.trip or saved.count < @discarded { return false }
  @state = saved
  true
}

// Returns the state to save, if enough readings have come in, or the trip's last one has.
pub fn Session.start_save(edit self, save_every: Size) -> TripState? {
  unsaved = @state.count - @saving_count
  if unsaved <= 0 or (unsaved < save_every and @final_count != @state.count) { return none }
  @saving_count = @state.count
  @state
}
