import ./fixtures { other_trip, receipt_for, state_with, trip }

fn copy_for(truck: Int, times_seen: Size = 1, count: Size = 10) -> Preparation {
  Preparation { truck: TruckId(truck), visit: 1, state: state_with(count), times_seen }
}

fn arrival(truck: Int, discarded: Size = 10) -> Upload {
  Upload { truck: TruckId(truck), visit: 2, trip, receipt: receipt_for(discarded) }
}

fn Memory.admit(edit self, truck: Int) -> Bool {
  @open_session(arrival(truck), state_with(10), :local, [], 0s)
}

fn Memory.copy_owners(self) -> List<Int> { @copies.keys().map(truck => Int(truck)).sorted() }

test "a full memory gives up its least seen copy, and only for one that's been seen more" {
  var memory = Memory.new(2)
  memory.hold_copy(copy_for(0, times_seen: 5), 0s)
  memory.hold_copy(copy_for(1, times_seen: 3), 0s)
  memory.hold_copy(copy_for(2, times_seen: 3), 0s)
  expect memory.copy_owners() == [0, 1] and memory.refused_count == 1

  memory.hold_copy(copy_for(3, times_seen: 9), 0s)
  expect memory.copy_owners() == [0, 3] and memory.count_of(:evicted) == 1
}

test "a truck that's here pushes out a copy, and never the other way around" {
  var memory = Memory.new(1)
  memory.hold_copy(copy_for(0, times_seen: 99), 0s)
  expect memory.admit(1) and memory.copies.is_empty()

  memory.hold_copy(copy_for(0, times_seen: 99), 0s)
  expect memory.copies.is_empty() and not memory.admit(2) and memory.peak == 1
}

test "arriving trucks take free room first, and then push out copies from the least seen up" {
  var memory = Memory.new(4)
  for truck, times_seen in [5, 2, 9] { memory.hold_copy(copy_for(truck, times_seen), 0s) }
  expect memory.admit(10) and memory.copy_owners() == [0, 1, 2]
  expect memory.admit(11) and memory.copy_owners() == [0, 2]
  expect memory.admit(11) and memory.copy_owners() == [0, 2]
  expect memory.admit(12) and memory.copy_owners() == [2]
  expect memory.count_of(:evicted) == 2
}

test "refreshing a copy isn't a new preparation, and never sets it back" {
  var memory = Memory.new(1)
  for count in [10, 30, 20] { memory.hold_copy(copy_for(0, count: count), 0s) }
  expect memory.take_copy(arrival(0, discarded: 30)) == :usable(state_with(30))
  expect memory.prepared_count == 1 and memory.count_of(:used) == 1
}

test "a copy is no use if it lacks a discarded reading, or is for another trip" {
  var memory = Memory.new(2)
  for truck in 0..2 { memory.hold_copy(copy_for(truck), 0s) }
  expect memory.take_copy(arrival(0, discarded: 11)) == :stale
  expect memory.take_copy(Upload { truck: TruckId(1), visit: 2, trip: other_trip }) == :nothing
  expect memory.count_of(:stale) == 1 and memory.count_of(:withdrawn) == 1
}

test "a copy expires ten minutes after it was last refreshed" {
  var memory = Memory.new(1)
  memory.hold_copy(copy_for(0), 0s)
  memory.hold_copy(copy_for(0), 1m)
  memory.expire(11m - 1s)
  expect memory.copy_owners() == [0]

  memory.expire(11m)
  expect memory.copies.is_empty() and memory.count_of(:expired) == 1
}
