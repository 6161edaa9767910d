import ./fixtures { other_trip, readings, receipt_for, sample, trip }

fn backlog_with(count: Size) -> Backlog {
  var backlog = Backlog.new(trip)
  for _ in 0..count { backlog.record(sample) }
  backlog
}

test "a receipt discards just the readings that it covers" {
  var backlog = backlog_with(10)
  backlog.confirm(receipt_for(4))
  expect backlog.kept.size == 6 and backlog.taken_count() == 10
  expect backlog.readings_from(4, 99) == readings(4, 10)
  expect backlog.readings_from(7, 2) == readings(7, 9)
  expect backlog.readings_from(10, 2) == []
}

test "an old receipt and another trip's discard nothing" {
  var backlog = backlog_with(10)
  backlog.confirm(receipt_for(4))
  backlog.confirm(receipt_for(2))
  backlog.confirm(receipt_for(20, of: other_trip))
  expect backlog.kept.size == 6 and backlog.receipt == receipt_for(4)
}
