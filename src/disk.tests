import ./fixtures { other_trip, state_with, trip }

test "a disk confirms only what was saved, and keeps the longer state" {
  var disk = Disk.new(StationId(7))
  expect disk.receipt(trip) is none

  disk.save(state_with(5))
  disk.save(state_with(3))
  expect disk.receipt(trip) == Receipt { station: StationId(7), trip, count: 5 }
  expect disk.receipt(other_trip) is none

  disk.save(state_with(6))
  expect disk.receipt(trip)?.count == 6
}
