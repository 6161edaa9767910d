const pit = StationId(0)
const crusher = StationId(1)
const dump = StationId(2)
const workshop = StationId(3)

fn turns_from_pit(observed: [StationId]) -> Turns {
  var turns = Turns.new()
  for to in observed { turns.observe(pit, to) }
  turns
}

test "the turns seen most often come first" {
  turns = turns_from_pit([workshop, dump, crusher, crusher, dump, crusher])
  expect turns.likeliest(pit, 2)
    == [Exit { to: crusher, times_seen: 3 }, Exit { to: dump, times_seen: 2 }]
  expect turns.likeliest(pit, 9).size == 3 and turns.likeliest(pit, 0) == []
}

test "a tie goes to the turn that was seen first" {
  expect turns_from_pit([dump, crusher, crusher, dump]).likeliest(pit, 1)[0].to == dump
}

test "each way in has its own counts" {
  turns = turns_from_pit([crusher])
  expect turns.likeliest(crusher, 2) == [] and turns.likeliest(none, 2) == []
}
