test "a channel loses, repeats and delays messages as its link says" {
  link = Link { delay_ms: 100, jitter_ms: 50, loss_percent: 30, repeat_percent: 50 }
  var channel = Channel.new(link, random.new(1))
  fates = List.filled_by(1000, _ => channel.send())
  expect fates.count(delays => delays.is_empty()) == channel.lost_count
  expect 250 < channel.lost_count < 350 and channel.sent_count == 1000
  expect 300 < fates.count(delays => delays.size == 2) < 400

  delays = fates.flat_map(fate => copy fate)
  expect delays.min() == 100ms and delays.max() == 150ms
}

test "a gap covers the station and the truck that it names, or all if it names none" {
  station = each(none, some(StationId(0)))
  truck = each(none, some(TruckId(0)))
  var gaps = Gaps.new()
  gaps.begin(Gap { from: 0s, until: 1s, station, truck })
  expect gaps.separate(StationId(0), TruckId(0))
  expect gaps.separate(StationId(1), TruckId(0)) == (station is none)
  expect gaps.separate(StationId(0), TruckId(1)) == (truck is none)
}

test "the radio stays silent until the last of two overlapping gaps ends" {
  gap = Gap { from: 0s, until: 1s, station: none, truck: none }
  var gaps = Gaps.new()
  gaps.begin(gap)
  gaps.begin(gap)
  gaps.end(gap)
  expect gaps.separate(StationId(0), TruckId(0))

  gaps.end(gap)
  expect not gaps.separate(StationId(0), TruckId(0))
}
