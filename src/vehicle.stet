// A truck as the simulation moves it: which trip it's driving, where it is, and its handovers.
import ./analysis { Sample }
import ./drive { Drive }
import ./history { History }
import ./ids { StationId, TripId, TruckId }
import ./messages { Source, Status, Upload, Visit }
import ./scenario { Scenario, Trip }
import ./truck { Truck }

// A truck has come near another station. The delay lasts until it hears that station take over.
pub data Handover {
  trip: TripId,
  from: StationId,
  from_visit: Visit,  // A route may pass a station more than once.
  to: StationId,
  at: Duration,
  takeover: Takeover? = none,  // It stays none if the truck moves on first.
}

pub data Takeover { source: Source, delay: Duration }

// The truck's computer, and all about the truck that the computer doesn't know.
pub type Vehicle {
  pub readonly truck: Truck,
  pub readonly trips_to_come: Deque<TripId> = Deque(),
  drive: Drive? = none,
  has_radio: Bool = true,
  pub readonly open_handover: Size? = none,  // An index into `handovers`.
  pub readonly itinerary: ProofOnly<List<TripId>>,
}
  // Each of its trips either has one backlog, or is still to come.
  claim has_no_repeats(@itinerary)
  claim @itinerary.size == @truck.backlogs.size + @trips_to_come.size
  claim every at, backlog in @truck.backlogs { backlog.trip == @itinerary[at] }
  claim @trips_to_come.items() == @itinerary[@truck.backlogs.size..]

  // The truck records to the backlog of the trip that's being driven.
  claim @truck.is_driving == (@drive is not none)
  claim if @drive is some(drive) { @truck.backlogs.last()?.trip == drive.id }

pub spec fn Vehicle.is_true_to(self, history: History) -> Bool {
  @truck.is_true_to(history)
    and every trip in @trips_to_come.items() { history.samples(trip).is_empty() }
}

pub spec fn Vehicle.is_finished(self) -> Bool { @truck.is_idle() and @trips_to_come.is_empty() }

spec fn has_no_repeats(trips: [TripId]) -> Bool { trips.all_distinct(trip => trip) }

// These are all of the trips that the scenario gives this truck, and no others.
pub spec fn are_trips_of(ids: [TripId], truck: Int, trips: [Trip]) -> Bool {
  has_all = every at, trip in trips { Int(trip.truck) != truck or ids.has(TripId(at)) }
  has_all and every id in ids {
    trips.get(Int(id)) is some(trip) and Int(trip.truck) == truck
  }
}

// Returns a vehicle for each of the scenario's trucks, in order of their ids.
pub fn new_vehicles(scenario: Scenario) -> List<Vehicle> {
  claim every trip in scenario.trips { 0 <= Int(trip.truck) < result.size }
  claim every at, vehicle in result {
    are_trips_of(vehicle.itinerary, at, scenario.trips) and vehicle.truck.backlogs.is_empty()
  }

  var trips_by_truck = List.filled(scenario.truck_names.size, List<TripId>())
  for at, trip in scenario.trips {
    invariant every done in scenario.trips[..at] { 0 <= Int(done.truck) < trips_by_truck.size }
    invariant every truck, ids in trips_by_truck {
      has_no_repeats(ids) and are_trips_of(ids, truck, scenario.trips[..at])
    }

    trips_by_truck[Int(trip.truck)].push(TripId(at))
  }

  List.filled_by(trips_by_truck.size, at => Vehicle.new(TruckId(at), trips_by_truck[at], scenario))
}

// A truck drives its trips in order of their start times.
fn Vehicle.new(id: TruckId, trips: List<TripId>, scenario: Scenario) -> Vehicle {
  proved require has_no_repeats(trips)
  claim is_permutation(result.itinerary, trips) and result.truck.backlogs.is_empty()

  in_order = trips.sorted_by(trip => scenario.trip(trip).start)
  truck = Truck.new(id, scenario.trip(in_order[0]).legs[0].from)
  Vehicle { truck, itinerary: proof_only(in_order), trips_to_come: Deque.of(in_order) }
}

// Begins the next trip, if it's due and the last has ended. Returns the trip that began.
pub fn Vehicle.start_due_trip(edit self, scenario: Scenario, seed: Int, now: Duration) -> TripId? {
  next = try @trips_to_come.first()
  trip = scenario.trip(next)
  if @drive is not none or trip.start > now { return none }

  origin = trip.legs[0].from
  if origin != @truck.station { @open_handover = none }
  @truck.start_trip(next, origin)
  @drive = Drive.new(next, trip, seed)
  @trips_to_come.pop_front()
  next
}

// Drives for a second, if a trip is under way. Returns that trip, and what its sensors measured.
pub fn Vehicle.drive_on(
  edit self,
  edit handovers: List<Handover>,
  now: Duration,
) -> (TripId, Sample)? {
  edit drive = @drive else return none
  trip = drive.id
  step = drive.advance()
  if step.near != @truck.station {
    @open_handover = handovers.size
    handovers.push(Handover {
      trip,
      from: @truck.station,
      from_visit: @truck.visit,
      to: step.near,
      at: now,
    })

    @truck.come_near(step.near)
  }

  @has_radio = step.has_radio
  @truck.record(step.sample, step.ends_trip)
  if step.ends_trip { @drive = none }
  (trip, step.sample)
}

pub fn Vehicle.is_in_range_of(self, station: StationId) -> Bool {
  @truck.station == station and @has_radio
}

pub fn Vehicle.upload(edit self) -> Upload { @truck.upload() }

// The first reply of a visit completes its handover. Returns whether to upload again at once.
pub fn Vehicle.hear(
  edit self,
  status: Status,
  edit handovers: List<Handover>,
  now: Duration,
) -> Bool {
  if status.visit == @truck.visit and @open_handover.take() is some(at) {
    edit handover = handovers[at]
    handover.takeover = Takeover { source: status.source, delay: now - handover.at }
  }

  @truck.hear(status)
}
