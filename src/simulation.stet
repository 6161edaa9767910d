// Runs a scenario, one event at a time. The simulation is all that the nodes share.
part simulation/delivery, simulation/proofs

import random
import ./agenda { Agenda }
import ./alarms { Alarm }
import ./analysis { Reading, TripState, alarms_are_right }
import ./backlog { Backlog }
import ./control_room { ControlRoom }
import ./disk { Receipt }
import ./history { History }
import ./ids { StationId, TripId, TruckId }
import ./memory { copy_lifetime }
import ./messages { Note, Status, Upload }
import ./network { Channel, Gaps }
import ./power { Power }
import ./scenario { Gap, Outage, Scenario }
import ./station { Action, Station, raises }
import ./vehicle { Handover, Vehicle, are_trips_of, new_vehicles }

type Event =
  | gap_begins(Gap)
  | gap_ends(Gap)
  | outage_begins(Outage)
  | tick(TruckId)
  | upload(StationId, Upload)
  | status(TruckId, Status)
  | note(StationId, Frozen<Note>)  // Held in place, a note would make every event larger.
  | written(StationId, began_at: Duration, TruckId, TripState)
  | alarm(StationId, Alarm)   // From that station to the control room.
  | answer(StationId, Alarm)  // From the control room to that station.
  | alarm_timer(StationId, Alarm)

pub type Simulation {
  pub readonly scenario: Scenario,
  pub readonly agenda: Agenda<Event> = Agenda.new(),
  pub readonly stations: List<Station>,
  pub readonly vehicles: List<Vehicle>,
  pub readonly handovers: List<Handover> = [],
  pub readonly began_at: Map<TripId, Duration> = Map(),  // A trip may have to wait for the last.
  pub readonly radio: Channel,
  pub readonly backhaul: Channel,
  pub readonly control_room: ControlRoom = ControlRoom.new(),

  // The backhaul again, with its own luck and counts, so that alarms change nothing else.
  alarm_backhaul: Channel,
  seed: Int,
  power: List<Power>,
  gaps: Gaps = Gaps.new(),
  history: ProofOnly<History>,  // Only `drive_on` adds to it.
}
  claim every method { identical(@scenario, old @scenario) }
  claim every at, station in @stations { Int(station.disk.station) == at }
  claim every at, vehicle in @vehicles { are_trips_of(vehicle.itinerary, at, @scenario.trips) }
  claim every trip in @scenario.trips { 0 <= Int(trip.truck) < @vehicles.size }

  // Each station has just the memory that the scenario gives it.
  claim @stations.size == @scenario.stations.size
  claim every at, station in @stations { station.memory.capacity == @scenario.stations[at].memory }

  // And each makes a truck wait for as long as the scenario says.
  claim every station in @stations { station.giving_way.wait_limit == @scenario.policy.wait_limit }

  // Every receipt that a truck holds, or that's on its way to one, is for a state that's on a disk.
  claim every vehicle in @vehicles {
    every backlog in vehicle.truck.backlogs { is_honored(backlog.receipt, @stations) }
  }

  claim every event in @agenda.events() {
    if event is :status(_, status) { is_honored(status.receipt, @stations) }
  }

  // The trucks have recorded just what their sensors measured, and there's no other reading in any
  // memory, disk, message or unfinished write.
  claim every vehicle in @vehicles { vehicle.is_true_to(@history) }
  claim every station in @stations { station.is_true_to(@history) }
  claim every event in @agenda.events() { event.is_true_to(@history) }
  claim every trip: TripId {
    0 <= Int(trip) < @scenario.trips.size or @history.samples(trip).is_empty()
  }

  // The control room has only alarms that the readings call for, by the mine's rules. It has each
  // one that a station has had an answer for, or will have.
  claim @history.rules == @scenario.policy.rules
  claim every alarm, _ in @control_room.heard { @history.calls_for(alarm) }
  claim every station in @stations {
    every alarm in station.outbox.answered { @control_room.heard.has(alarm) }
  }

  claim every event in @agenda.events() {
    if event is :answer(_, alarm) { @control_room.heard.has(alarm) }
  }

  // No event leaves a waiting alarm without its timer.
  claim every method {
    every id: StationId, alarm: Alarm {
      if (old self).will_repeat(id, alarm) { @will_repeat(id, alarm) }
    }
  }

  // No event leaves a truck that has work to do without its next second.
  claim every method {
    @vehicles.size == old @vehicles.size and every at in 0..@vehicles.size {
      if (old self).looks_after(TruckId(at)) { @looks_after(TruckId(at)) }
    }
  }

pub fn Simulation.new(scenario: Scenario, seed: Int) -> Simulation {
  claim identical(result.scenario, scenario)
  claim every at in 0..result.vehicles.size { result.looks_after(TruckId(at)) }
  claim every station in result.stations { station.outbox.waiting.is_empty() }

  var simulation = Simulation {
    scenario,
    stations: List.filled_by(scenario.stations.size, at => {
      Station.new(StationId(at), scenario.stations[at].memory, scenario.policy)
    }),
    vehicles: new_vehicles(scenario),

    // Each trip's sensors have the stream with that trip's number.
    radio: Channel.new(scenario.radio, random.stream(seed, -1)),
    backhaul: Channel.new(scenario.backhaul, random.stream(seed, -2)),
    alarm_backhaul: Channel.new(scenario.backhaul, random.stream(seed, -3)),
    seed,
    power: List.filled(scenario.stations.size, Power.new()),
    history: proof_only(History { rules: scenario.policy.rules }),
  }

  // These are added first, so that they come before all else that happens in the same instant.
  for gap in scenario.gaps {
    simulation.agenda.add(gap.from, :gap_begins(gap))
    simulation.agenda.add(gap.until, :gap_ends(gap))
  }

  for outage in scenario.outages { simulation.agenda.add(outage.from, :outage_begins(outage)) }

  for at in 0..simulation.vehicles.size {
    invariant every done in 0..at { simulation.looks_after(TruckId(done)) }

    simulation.agenda.add(0s, :tick(TruckId(at)))
  }

  simulation
}

// Runs until every trip is confirmed, every alarm is answered and the network is quiet.
pub fn run(scenario: Scenario, seed: Int) -> Simulation {
  claim identical(result.scenario, scenario) and result.is_finished()

  // The control room ends up with each alarm that the trips' readings call for, and no other.
  claim every alarm: Alarm {
    result.control_room.heard.has(alarm) == result.calls_for(alarm)
  }

  var simulation = Simulation.new(scenario, seed)
  while simulation.step() {
    invariant every at in 0..simulation.vehicles.size { simulation.looks_after(TruckId(at)) }
    invariant every id: StationId, alarm: Alarm { simulation.will_repeat(id, alarm) }
  }

  // No timer is left, so no alarm is waiting. And no truck has a reading, so each has been heard.
  prove every at, station in simulation.stations {
    every alarm in station.outbox.waiting { not simulation.will_repeat(StationId(at), alarm) }
  }

  prove every alarm: Alarm {
    if simulation.calls_for(alarm) { simulation.control_room.heard.has(alarm) }
  } by {
    if simulation.calls_for(alarm) { no_alarm_is_lost(simulation, alarm) }
  }

  simulation
}

// Handles the next event. Returns false if there are no more.
pub fn Simulation.step(edit self) -> Bool {
  claim result or @agenda.events().is_empty()

  event = @agenda.advance() else {
    // Nothing more will come for a copy that's still held.
    for edit station in @stations { station.expire(@agenda.now + copy_lifetime) }
    return false
  }

  match event {
    :gap_begins(gap) => @gaps.begin(gap)
    :gap_ends(gap) => @gaps.end(gap)
    :outage_begins(outage) => @cut_power(outage)
    :tick(truck) => @tick(truck)
    :status(truck, status) => @deliver_status(truck, status)
    :upload(id, upload) => @deliver_upload(id, upload)
    :note(id, note) => @deliver_note(id, note)
    :alarm(id, alarm) => @deliver_alarm(id, alarm)
    :answer(id, alarm) => if @has_power(id) { @stations[Int(id)].hear_answer(alarm) }
    :alarm_timer(id, alarm) => @repeat_alarm(id, alarm)

    // A write is lost if the power was cut while it was under way.
    :written(id, began_at, truck, state) => if @power[Int(id)].has_been_on_since(began_at) {
      @finish_write(id, truck, state)
    }
  }

  true
}

// One second in the life of a truck.
fn Simulation.tick(edit self, id: TruckId) {
  claim @looks_after(id)

  @drive_on(id)
  @start_due_trip(id)
  vehicle = @vehicles[Int(id)]
  if not vehicle.truck.is_idle() {
    @send_upload(id)
    @agenda.add(1s, :tick(id))
  } else if vehicle.trips_to_come.first() is some(next) {
    @agenda.add(@scenario.trip(next).start - @agenda.now, :tick(id))
  }
}

fn Simulation.drive_on(edit self, id: TruckId) {
  (trip, sample) = @vehicles[Int(id)].drive_on(edit @handovers, @agenda.now) else return
  @history = proof_only(@history.including(trip, sample))
}

fn Simulation.start_due_trip(edit self, id: TruckId) {
  trip = @vehicles[Int(id)].start_due_trip(@scenario, @seed, @agenda.now) else return
  @began_at[trip] = @agenda.now
}

fn Simulation.cut_power(edit self, outage: Outage) {
  @power[Int(outage.station)].cut_until(outage.until)
  @stations[Int(outage.station)].lose_power(@agenda.now)
}

fn Simulation.has_power(self, station: StationId) -> Bool {
  @power[Int(station)].is_on(@agenda.now)
}

// Returns each trip's state, in the scenario's order, from the disk that its last receipt names.
pub fn Simulation.saved_trips(self) -> List<TripState> {
  proved require @is_finished()

  // Every reading counts once, toward the trip that it was taken on, whatever stations handled it.
  claim result.size == @scenario.trips.size
  claim every at, state in result {
    state.trip == TripId(at) and state.has_counted(@history.samples(TripId(at)))
  }

  var states = List.filled_by(@scenario.trips.size, at => TripState.new(TripId(at), []))
  for done, vehicle in @vehicles {
    invariant every at, state in states { state.trip == TripId(at) }
    invariant every at, trip in @scenario.trips {
      if Int(trip.truck) < done { states[at].has_counted(@history.samples(TripId(at))) }
    }

    for backlogs_done, backlog in vehicle.truck.backlogs {
      invariant every at, trip in @scenario.trips {
        if Int(trip.truck) < done or vehicle.itinerary[..backlogs_done].has(TripId(at)) {
          states[at].has_counted(@history.samples(TripId(at)))
        }
      }

      states[Int(backlog.trip)] = @saved_state(backlog)
    }
  }

  states
}

// Returns the state on the disk that the backlog's receipt names.
fn Simulation.saved_state(self, backlog: Backlog) -> TripState {
  proved require is_honored(backlog.receipt, @stations), backlog.kept.is_empty()
  proved require backlog.readings_taken() == @history.samples(backlog.trip)
  claim result.trip == backlog.trip and result.has_counted(@history.samples(backlog.trip))

  receipt = backlog.receipt else panic("a run ends only when every trip is confirmed")
  @stations[Int(receipt.station)].disk.states[receipt.trip]
}
