// What's proved of the whole mine at every moment, and then the terms that Simulation's claims use.
part of simulation

// At any moment, each reading that was ever taken is still on a truck, or is counted in the state
// on the disk that the truck's receipt names.
pub proof fn no_reading_is_lost(mine: Simulation, reading: Reading) {
  require mine.history.has(reading)
  claim any vehicle in mine.vehicles {
    any backlog in vehicle.truck.backlogs {
      backlog.keeps(reading)
        or (backlog.receipt is some(receipt)
          and mine.stations.get(Int(receipt.station)) is some(station)
          and station.disk.states.get(reading.trip) is some(saved)
          and saved.includes(reading))
    }
  }

  owner = mine.vehicles[Int(mine.scenario.trips[Int(reading.trip)].truck)]
  prove owner.itinerary.has(reading.trip)
  prove any backlog in owner.truck.backlogs { backlog.trip == reading.trip }
}

// At any moment, each alarm that's due has reached the control room, or is waiting at a station
// that has saved it, or else its truck still has the reading that will raise it.
pub proof fn no_alarm_is_lost(mine: Simulation, alarm: Alarm) {
  require mine.calls_for(alarm)
  claim mine.control_room.heard.has(alarm)
    or (any station in mine.stations {
      station.disk.has_alarm(alarm) and station.outbox.waiting.has(alarm)
    })
    or any vehicle in mine.vehicles {
      any backlog in vehicle.truck.backlogs {
        backlog.trip == alarm.trip
          and backlog.discarded <= alarm.number < backlog.readings_taken().size
      }
    }

  samples = mine.history.samples(alarm.trip)
  no_reading_is_lost(mine, Reading {
    trip: alarm.trip,
    number: alarm.number,
    sample: samples[alarm.number],
  })

  prove every station in mine.stations {
    if station.disk.states.get(alarm.trip) is some(saved) and alarm.number < saved.count {
      station.disk.has_alarm(alarm)
    }
  } by {
    if station.disk.states.get(alarm.trip) is some(saved) { alarms_are_right(saved, mine.history) }
  }
}

spec fn Event.is_true_to(self, history: History) -> Bool {
  match self {
    :upload(_, upload) => upload.is_true_to(history)
    :note(_, note) => note.is_true_to(history)
    :written(_, _, _, state) => state.is_true_to(history)
    :alarm(_, alarm) => history.calls_for(alarm)
    else => true
  }
}

// The truck has finished, or has a tick to come.
spec fn Simulation.looks_after(self, id: TruckId) -> Bool {
  (@vehicles.get(Int(id)) is some(vehicle) and vehicle.is_finished())
    or any event in @agenda.events() { event is :tick(truck) and truck == id }
}

// If the alarm is waiting at this station, it has a timer to come.
spec fn Simulation.will_repeat(self, id: StationId, alarm: Alarm) -> Bool {
  not (@stations.get(Int(id)) is some(station) and station.outbox.waiting.has(alarm))
    or any event in @agenda.events() {
      event is :alarm_timer(owner, timed) and owner == id and timed == alarm
    }
}

// By the mine's rules, the readings that have been taken call for this alarm.
pub spec fn Simulation.calls_for(self, alarm: Alarm) -> Bool { @history.calls_for(alarm) }

// Every trip has been driven, and all of its readings are confirmed.
pub spec fn Simulation.is_finished(self) -> Bool {
  every vehicle in @vehicles { vehicle.is_finished() }
}

spec fn is_honored(receipt: Receipt?, stations: [Station]) -> Bool {
  held = receipt else return true
  stations.get(Int(held.station)) is some(station) and station.disk.honors(held)
}
