// A trip's running analysis, which is the state that stations save and pass along.
//
// A state always covers the first readings of one trip, with none missing. So of two states for a
// trip, the one with more readings includes the other, and no two ever have to be merged.
import ./alarms { Alarm, Rule, Watch, watch_is_right }
import ./history { History }
import ./ids { TripId }

pub const hot_celsius = 85

// What the sensors measured during one second.
pub data Sample { metres: u32, load_kg: u32, tire_celsius: i16, tire_kpa: u16 }

// `number` counts from 0 within the trip.
pub data Reading { trip: TripId, number: Size, sample: Sample }

pub data Totals {
  metres: i128 = 0,
  kg_metres: i128 = 0,
  hottest_celsius: i16? = none,
  lowest_kpa: u16? = none,
  current_hot_seconds: Size = 0,
  longest_hot_seconds: Size = 0,
}

fn Totals.including(self, sample: Sample) -> Totals {
  hot_seconds = if sample.tire_celsius >= hot_celsius { @current_hot_seconds + 1 } else { 0 }
  Totals {
    metres: @metres + sample.metres,
    kg_metres: @kg_metres + i128(sample.load_kg) * sample.metres,
    hottest_celsius: max(@hottest_celsius else sample.tire_celsius, sample.tire_celsius),
    lowest_kpa: min(@lowest_kpa else sample.tire_kpa, sample.tire_kpa),
    current_hot_seconds: hot_seconds,
    longest_hot_seconds: max(@longest_hot_seconds, hot_seconds),
  }
}

pub type TripState {
  pub readonly trip: TripId,
  pub readonly count: Size = 0,
  pub readonly totals: Totals = Totals {},
  watches: List<Watch>,  // One for each of the mine's alarm rules.
  counted: ProofOnly<List<Reading>> = proof_only([]),
}
  // It has counted this trip's readings 0, 1, 2 and so on, once each, and nothing else.
  claim @counted.size == @count
  claim every at, reading in @counted { reading.trip == @trip and reading.number == at }

  // Its distance and its haulage come from exactly those readings.
  claim @totals.metres == @counted.sum(reading => reading.sample.metres)
  claim @totals.kg_metres
    == @counted.sum(reading => Int(reading.sample.load_kg) * reading.sample.metres)

  // So do its tire figures.
  claim if @totals.hottest_celsius is some(hottest) {
    (any reading in @counted { reading.sample.tire_celsius == hottest })
      and every reading in @counted { reading.sample.tire_celsius <= hottest }
  } else {
    @count == 0
  }

  claim if @totals.lowest_kpa is some(lowest) {
    (any reading in @counted { reading.sample.tire_kpa == lowest })
      and every reading in @counted { reading.sample.tire_kpa >= lowest }
  } else {
    @count == 0
  }

  claim @totals.current_hot_seconds == last_hot_spell(@counted)
  claim @totals.longest_hot_seconds == longest_hot_spell(@counted)

  // And so do its alarms.
  claim every watch in @watches { watch.samples() == @counted.map(reading => reading.sample) }

// How many readings at the end of the list are hot.
spec fn last_hot_spell(readings: [Reading]) -> Int {
  last_cool = readings.find_last_where(reading => reading.sample.tire_celsius < 85) else -1
  readings.size - 1 - last_cool
}

spec fn longest_hot_spell(readings: [Reading]) -> Int {
  if readings.is_empty() { return 0 }
  max(last_hot_spell(readings), longest_hot_spell(readings[..readings.size - 1]))
}

pub TripState is Equal {
  fn equals(self, other: TripState) -> Bool {
    @trip == other.trip
      and @count == other.count
      and @totals == other.totals
      and @watches == other.watches
  }
}

pub fn TripState.new(trip: TripId, rules: [Rule]) -> TripState {
  TripState { trip, watches: rules.map(rule => Watch.new(rule)) }
}

pub fn TripState.has_alarm(self, alarm: Alarm) -> Bool {
  alarm.trip == @trip and @watches.get(alarm.rule) is some(watch) and watch.due == alarm.number
}

// Returns the alarms that the counted readings call for, in the order of their rules.
pub fn TripState.alarms(self) -> List<Alarm> {
  claim every alarm: Alarm { result.has(alarm) == @has_alarm(alarm) }

  var found = List<Alarm>()
  for rule, watch in @watches {
    if watch.due is some(number) { found.push(Alarm { trip: @trip, rule, number }) }
  }

  found
}

pub spec fn TripState.is_true_to(self, history: History) -> Bool {
  @rules() == history.rules and every reading in @counted { history.has(reading) }
}

spec fn TripState.rules(self) -> [Rule] { @watches.map(watch => watch.rule) }

// A true state has just the alarms that were due at the readings that it has counted.
pub proof fn alarms_are_right(state: TripState, history: History) {
  require state.is_true_to(history)
  claim every alarm: Alarm {
    state.has_alarm(alarm)
      == (alarm.trip == state.trip and alarm.number < state.count and history.calls_for(alarm))
  }

  samples = history.samples(state.trip)
  prove every watch in state.watches {
    every number: Size {
      (watch.due == number) == (number < state.count and watch.rule.is_due_at(samples, number))
    }
  } by {
    watch_is_right(watch, samples)
  }
}

// It has counted just these samples, in this order.
pub spec fn TripState.has_counted(self, samples: [Sample]) -> Bool {
  @counted.map(reading => reading.sample) == samples
}

pub spec fn TripState.includes(self, reading: Reading) -> Bool {
  @counted.get(reading.number) == reading
}

// Counts the reading if it's the next one of this trip. A repeat, one that's early and one from
// another trip are all ignored, so a sender may safely offer any reading at any time.
pub fn TripState.offer(edit self, reading: Reading) {
  claim @trip == old @trip and @rules() == old @rules()
  claim if reading.trip == old @trip and reading.number == old @count {
    @counted == old @counted + [reading]
  } else {
    identical(self, old self)
  }

  if reading.trip != @trip or reading.number != @count { return }
  @totals = @totals.including(reading.sample)
  for edit watch in @watches { watch.observe(reading.number, reading.sample) }
  @count += 1
  @counted = proof_only(@counted + [reading])
}
