// Carries messages and alarms between the nodes, and does what a station's actions ask.
part of simulation

// This is asked as a message is sent, so one that's under way may arrive after the truck has left.
fn Simulation.in_contact(self, station: StationId, truck: TruckId) -> Bool {
  @vehicles[Int(truck)].is_in_range_of(station)
    and @has_power(station)
    and not @gaps.separate(station, truck)
}

fn Simulation.send_upload(edit self, id: TruckId) {
  station = @vehicles[Int(id)].truck.station
  if not @in_contact(station, id) { return }
  upload = @vehicles[Int(id)].upload()
  for delay in @radio.send() { @agenda.add(delay, :upload(station, upload)) }
}

fn Simulation.deliver_status(edit self, id: TruckId, status: Status) {
  proved require is_honored(status.receipt, @stations)

  if @vehicles[Int(id)].hear(status, edit @handovers, @agenda.now) { @send_upload(id) }
}

fn Simulation.deliver_upload(edit self, id: StationId, upload: Upload) {
  proved require upload.is_true_to(@history)

  if not @has_power(id) { return }
  actions = @stations[Int(id)].hear_upload(upload, @agenda.now)
  @carry_out(id, actions)
}

fn Simulation.deliver_note(edit self, id: StationId, note: Note) {
  proved require note.is_true_to(@history)

  if not @has_power(id) { return }
  actions = @stations[Int(id)].hear_note(note, @agenda.now)
  @carry_out(id, actions)
}

fn Simulation.finish_write(edit self, id: StationId, truck: TruckId, state: TripState) {
  proved require state.is_true_to(@history)

  actions = @stations[Int(id)].finish_write(truck, state, @agenda.now)
  @carry_out(id, actions)
}

fn Simulation.carry_out(edit self, id: StationId, actions: [Action]) {
  proved require every action in actions { is_honored(action.receipt(), @stations) }
  proved require every action in actions { action.is_true_to(@history) }
  claim every alarm: Alarm {
    if raises(actions, alarm) { @will_repeat(id, alarm) }
  }

  for action in actions {
    invariant every other: StationId, alarm: Alarm {
      if (old self).will_repeat(other, alarm) { @will_repeat(other, alarm) }
    }

    // The prover can find this by itself, but only slowly.
    invariant every truck: TruckId {
      if (old self).looks_after(truck) { @looks_after(truck) }
    }

    match action {
      :reply(truck, status) => if @in_contact(id, truck) {
        for delay in @radio.send() { @agenda.add(delay, :status(truck, status)) }
      }
      :tell(to, note) => for delay in @backhaul.send() {
        @agenda.add(delay, :note(to, Frozen.of(note)))
      }
      :write(truck, state) => {
        @agenda.add(@scenario.save_time, :written(id, @agenda.now, truck, state))
      }
      :raise(alarm) => @send_alarm(id, alarm)
    }
  }
}

fn Simulation.send_alarm(edit self, id: StationId, alarm: Alarm) {
  proved require @history.calls_for(alarm)
  claim @will_repeat(id, alarm)
  claim every truck: TruckId {
    if (old self).looks_after(truck) { @looks_after(truck) }
  }

  for delay in @alarm_backhaul.send() { @agenda.add(delay, :alarm(id, alarm)) }
  @agenda.add(1s, :alarm_timer(id, alarm))
}

// A station with no power sends nothing, and takes up its saved alarms as soon as it's back.
fn Simulation.repeat_alarm(edit self, id: StationId, alarm: Alarm) {
  claim @will_repeat(id, alarm)

  if not @stations[Int(id)].outbox.waiting.has(alarm) { return }
  if @has_power(id) {
    @send_alarm(id, alarm)
  } else {
    @agenda.add(@power[Int(id)].back_at - @agenda.now, :alarm_timer(id, alarm))
  }
}

fn Simulation.deliver_alarm(edit self, from: StationId, alarm: Alarm) {
  proved require @history.calls_for(alarm)

  @control_room.hear(alarm, from, @agenda.now)
  for delay in @alarm_backhaul.send() { @agenda.add(delay, :answer(from, alarm)) }
}
