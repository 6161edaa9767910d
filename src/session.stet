// A station's work on one truck's trip, during one visit.
import ./analysis { TripState }
import ./history { History }
import ./messages { Source, Upload, Visit }
import ./turns { Exit }

pub type Session {
  pub readonly number: Size,  // A station's sessions are numbered in the order that they open.
  pub readonly visit: Visit,
  pub readonly source: Source,
  pub readonly had_to_fetch: Bool,  // It was behind when it opened.
  pub readonly state: TripState,
  pub readonly guesses: List<Exit>,  // Fixed, so that the same copies are kept up to date.
  pub readonly heard_at: Duration,
  pub readonly final_count: Size? = none,
  discarded: Size,             // The truck can no longer send readings below this number.
  copied_count: Size? = none,  // How many readings the latest copies had.
  saving_count: Size,          // The readings below this number are saved, or are being saved.
}

pub fn Session.new(
  number: Size,
  upload: Upload,
  take state: TripState,
  source: Source,
  guesses: List<Exit>,
  now: Duration,
) -> Session {
  require state.trip == upload.trip

  discarded = upload.discarded()
  Session {
    number,
    visit: upload.visit,
    source,
    had_to_fetch: state.count < discarded,
    state,
    guesses,
    heard_at: now,
    discarded,
    saving_count: discarded,
  }
}

// Whether the state lacks readings that the truck has discarded, so that no resend can mend it.
pub fn Session.is_behind(self) -> Bool { @state.count < @discarded }

pub fn Session.hear(edit self, upload: Upload, now: Duration) {
  claim every history: History {
    if (old @state).is_true_to(history) and upload.is_true_to(history) {
      @state.is_true_to(history)
    }
  }

  @heard_at = now
  @discarded = max(@discarded, upload.discarded())
  @saving_count = max(@saving_count, @discarded)
  @final_count = upload.final_count else @final_count
  for reading in upload.readings { @state.offer(reading) }
}

// Switches to a saved state if this one is behind and that one isn't. Returns whether it did.
pub fn Session.catch_up(edit self, saved: TripState) -> Bool {
  if not @is_behind() or saved.trip != @state.trip or saved.count < @discarded { return false }
  @state = saved
  true
}

// Returns the state to save, if enough readings have come in, or the trip's last one has.
pub fn Session.start_save(edit self, save_every: Size) -> TripState? {
  unsaved = @state.count - @saving_count
  if unsaved <= 0 or (unsaved < save_every and @final_count != @state.count) { return none }
  @saving_count = @state.count
  @state
}

// Returns the state to send ahead, on taking over, and whenever a receipt is about to let the truck
// discard readings that the copies lack.
pub fn Session.start_copy(edit self, confirming: Size) -> TripState? {
  if @copied_count is some(copied) and copied >= min(confirming, @state.count) { return none }
  @copied_count = @state.count
  @state
}
