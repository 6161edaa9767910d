// The rules that a truck follows. It uploads its oldest unfinished trip to whichever station is
// near, starting from where that station says it has got to.
import ./analysis { Sample }
import ./backlog { Backlog }
import ./history { History }
import ./ids { StationId, TripId, TruckId }
import ./messages { Status, Turn, Upload, Visit }

pub const readings_per_upload = 64

pub type Truck {
  pub readonly id: TruckId,
  pub readonly station: StationId,
  pub readonly visit: Visit = 0,
  pub readonly backlogs: List<Backlog> = [],  // One for each trip so far, oldest first.
  pub readonly finished_count: Size = 0,
  pub readonly is_driving: Bool = false,
  pub readonly resent_count: Size = 0,
  came_from: StationId? = none,
  turn: Turn? = none,
  counted: Size? = none,       // How many readings this visit's station last said that it has.
  most_counted: Size? = none,  // The most that it has said.
  sent_count: Size = 0,        // How many of this trip's readings have been sent at least once.
}
  // It never moves on from a trip that still has unconfirmed readings.
  claim @finished_count <= @backlogs.size
  claim every at in 0..@finished_count { @backlogs[at].kept.is_empty() }
  claim if @is_driving { @finished_count < @backlogs.size }

  // It never drops or restarts a trip's backlog, so only a receipt can remove a reading.
  claim every method {
    @backlogs.size >= old @backlogs.size and every at, before in old @backlogs {
      @backlogs[at].trip == before.trip
        and before.readings_taken().is_prefix_of(@backlogs[at].readings_taken())
    }
  }

  // Only a reply can bring a receipt, and only `record` can add a reading.
  claim every method except [start_trip] { @backlogs.size == old @backlogs.size }
  claim every method except [hear] {
    every at, before in old @backlogs { @backlogs.get(at)?.receipt == before.receipt }
  }

  claim every method except [record] {
    every at, before in old @backlogs {
      @backlogs.get(at) is some(now) and now.readings_taken() == before.readings_taken()
    }
  }

pub fn Truck.new(id: TruckId, station: StationId) -> Truck { Truck { id, station } }

pub fn Truck.is_idle(self) -> Bool { @finished_count == @backlogs.size }

pub spec fn Truck.is_true_to(self, history: History) -> Bool {
  every backlog in @backlogs { backlog.readings_taken() == history.samples(backlog.trip) }
}

fn Truck.begin_visit(edit self, station: StationId) {
  @station = station
  @visit += 1
  @counted = none
  @most_counted = none
}

pub fn Truck.start_trip(edit self, trip: TripId, station: StationId) {
  require not @is_driving

  if station != @station { @begin_visit(station) }
  @backlogs.push(Backlog.new(trip))
  @is_driving = true
  @came_from = none
}

pub fn Truck.come_near(edit self, station: StationId) {
  left = @station
  @begin_visit(station)
  @turn = Turn { from: @came_from, at: left, to: station, visit: @visit }
  @came_from = left
}

pub fn Truck.record(edit self, sample: Sample, ends_trip: Bool) {
  require @is_driving

  // The sample goes to the trip that's being driven, even while an older one is being uploaded.
  claim every at, before in old @backlogs {
    @backlogs[at].readings_taken()
      == before.readings_taken() + if at == @backlogs.size - 1 { [sample] } else { [] }
  }

  @backlogs[@backlogs.size - 1].record(sample)
  @is_driving = not ends_trip
}

// The number of readings in the trip that's being uploaded, if that trip has ended.
fn Truck.final_count(self) -> Size? {
  if @is_driving and @finished_count == @backlogs.size - 1 { return none }
  @backlogs[@finished_count].taken_count()
}

// Returns what to send now. A truck sends this every second, which also repeats what was lost.
pub fn Truck.upload(edit self) -> Upload {
  require not @is_idle()

  // It carries readings just as they were taken, starting with the first that the station lacks.
  spec oldest = old @backlogs[@finished_count]
  claim every history: History {
    if @is_true_to(history) { result.is_true_to(history) }
  }

  claim result.trip == oldest.trip and result.receipt == oldest.receipt
  claim if old @counted is some(known) {
    start = max(known, oldest.discarded)
    result.readings.size == min(readings_per_upload, oldest.readings_taken().size - start)
      and every at, reading in result.readings {
        reading.trip == oldest.trip and reading.number == start + at
      }
  }

  backlog = @backlogs[@finished_count]
  var upload = Upload {
    truck: @id,
    visit: @visit,
    trip: backlog.trip,
    receipt: backlog.receipt,
    came_from: @came_from,
    turn: @turn,
    final_count: @final_count(),
  }

  if @counted is some(counted) {
    first = max(counted, backlog.discarded)
    upload.readings = backlog.readings_from(first, readings_per_upload)
    end = first + upload.readings.size
    @resent_count += min(end, @sent_count) - first
    @sent_count = max(@sent_count, end)
  }

  upload
}

// Returns whether to upload again at once. Only progress asks for that, so that repeated replies
// can't multiply the traffic.
pub fn Truck.hear(edit self, status: Status) -> Bool {
  claim every at, before in old @backlogs {
    @backlogs[at].receipt == before.receipt or @backlogs[at].receipt == status.receipt
  }

  // A receipt from an earlier visit is true, but it's too late to discard on it: this visit's
  // station may be taking over with a state that needs those readings resent.
  if @is_idle() or status.visit != @visit { return false }

  if status.receipt is some(receipt) { @backlogs[@finished_count].confirm(receipt) }
  if @final_count() is not none and @backlogs[@finished_count].kept.is_empty() {
    @finished_count += 1
    @sent_count = 0
    @begin_visit(@station)
    return not @is_idle()
  }

  // The count may go down, since a station that drops a session forgets what it hadn't saved.
  @counted = status.counted

  // Replies may be out of order, so only a count above all the earlier ones is progress.
  is_progress = status.counted > (@most_counted else -1)
  if is_progress { @most_counted = status.counted }
  is_progress and status.counted < @backlogs[@finished_count].taken_count()
}
