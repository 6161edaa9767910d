import ./fixtures { other_trip, readings, receipt_for, sample, trip }

fn truck_with(count: Size) -> Truck {
  var truck = Truck.new(TruckId(0), StationId(0))
  truck.start_trip(trip, StationId(0))
  for _ in 0..count { truck.record(sample, ends_trip: false) }
  truck
}

fn Truck.status(self, counted: Size) -> Status { Status { visit: @visit, source: :local, counted } }

test "a truck sends no readings until a station says what it lacks" {
  var truck = truck_with(100)
  expect truck.upload().readings == []
  expect truck.hear(truck.status(0))
  expect truck.upload().readings == readings(0, 64)
  expect not truck.hear(truck.status(0))
  expect truck.hear(truck.status(64))
  expect truck.upload().readings == readings(64, 100)
  expect not truck.hear(truck.status(100))
  expect truck.resent_count == 0
}

test "a truck goes back to a lower count, but doesn't hurry again until it passes the highest" {
  var truck = truck_with(100)
  _ = truck.hear(truck.status(0))
  _ = truck.upload()
  expect truck.hear(truck.status(64))
  expect not truck.hear(truck.status(10))
  expect truck.upload().readings == readings(10, 74)
  expect not truck.hear(truck.status(64))
  expect truck.hear(truck.status(74))
}

test "readings that were counted but not saved are resent to the next station" {
  var truck = truck_with(10)
  _ = truck.hear(truck.status(0))
  _ = truck.upload()
  _ = truck.hear(Status { ..truck.status(10), receipt: receipt_for(4) })
  expect truck.backlogs[0].kept.size == 6

  truck.come_near(StationId(1))
  expect truck.upload().receipt == receipt_for(4)
  expect truck.hear(truck.status(7))
  expect truck.upload().readings == readings(7, 10) and truck.resent_count == 3
}

test "a late reply from the last station doesn't take over, or discard what the next may need" {
  var truck = truck_with(10)
  late = Status { ..truck.status(10), receipt: receipt_for(4) }
  truck.come_near(StationId(1))
  expect not truck.hear(late)
  expect truck.upload().readings == [] and truck.backlogs[0].discarded == 0
}

test "the next trip waits until the last one is wholly confirmed" {
  var truck = truck_with(2)
  truck.record(sample, ends_trip: true)
  truck.start_trip(other_trip, StationId(0))
  truck.record(sample, ends_trip: false)

  _ = truck.hear(truck.status(0))
  expect truck.upload().readings == readings(0, 3)
  _ = truck.hear(Status { ..truck.status(3), receipt: receipt_for(2) })
  expect truck.upload().trip == trip and truck.upload().final_count == 3

  last = Status { ..truck.status(3), receipt: receipt_for(3) }
  expect truck.hear(last)
  expect not truck.hear(last)
  expect truck.upload() == Upload { truck: TruckId(0), visit: truck.visit, trip: other_trip }
  expect truck.backlogs[1].kept.size == 1
}

test "a truck tells each station the turn that brought it there" {
  var truck = truck_with(1)
  truck.come_near(StationId(1))
  expect truck.upload().turn == Turn { from: none, at: StationId(0), to: StationId(1), visit: 1 }

  truck.come_near(StationId(2))
  expect truck.upload().turn
    == Turn { from: StationId(0), at: StationId(1), to: StationId(2), visit: 2 }

  // A new trip has no way in, but the last one's final turn may not have been heard yet.
  arrival = truck.upload()
  truck.record(sample, ends_trip: true)
  truck.start_trip(other_trip, StationId(2))
  expect arrival.came_from == StationId(1) and truck.upload().came_from is none
  expect truck.upload().turn == arrival.turn

  truck.come_near(StationId(1))
  expect truck.upload().turn == Turn { from: none, at: StationId(2), to: StationId(1), visit: 3 }
}

test "a new trip's readings aren't counted as resent" {
  var truck = truck_with(2)
  truck.record(sample, ends_trip: true)
  _ = truck.hear(truck.status(0))
  _ = truck.upload()
  _ = truck.hear(Status { ..truck.status(3), receipt: receipt_for(3) })

  truck.start_trip(other_trip, StationId(0))
  truck.record(sample, ends_trip: false)
  _ = truck.hear(truck.status(0))
  expect truck.upload().readings.size == 1 and truck.resent_count == 0
}
