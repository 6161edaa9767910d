// A trip's totals and alarms, worked out the obvious way from all of its samples at once.
import ./alarms { Alarm, Rule }
import ./analysis { Sample, Totals }
import ./drive { Drive, Step }
import ./ids { TripId }
import ./scenario { Trip }

pub fn plain_totals(samples: [Sample]) -> Totals {
  hot_runs = samples.split_where(sample => sample.tire_celsius < 85).map(run => run.size)
  Totals {
    metres: samples.sum(sample => i128(sample.metres)),
    kg_metres: samples.sum(sample => i128(sample.load_kg) * sample.metres),
    hottest_celsius: samples.map(sample => sample.tire_celsius).max(),
    lowest_kpa: samples.map(sample => sample.tire_kpa).min(),
    current_hot_seconds: hot_runs.last() else 0,
    longest_hot_seconds: hot_runs.max() else 0,
  }
}

// Each rule's alarm is at the end of the first stretch of readings that all meet it.
pub fn plain_alarms(trip: TripId, rules: [Rule], samples: [Sample]) -> List<Alarm> {
  var found = List<Alarm>()
  for at, rule in rules {
    for end in rule.seconds..=samples.size {
      if samples[end - rule.seconds..end].all(sample => plainly_meets(sample, rule)) {
        found.push(Alarm { trip, rule: at, number: end - 1 })
        break
      }
    }
  }

  found
}

fn plainly_meets(sample: Sample, rule: Rule) -> Bool {
  match rule.limit {
    :celsius_at_least(least) => not (sample.tire_celsius < least)
    :kpa_at_most(most) => not (sample.tire_kpa > most)
    :tonnes_at_least(least) => not (sample.load_kg / 1000 < least)
  }
}

// Drives a trip with no truck computer, stations or network.
pub fn steps_of(id: TripId, trip: Trip, seed: Int) -> List<Step> {
  var drive = Drive.new(id, trip, seed), steps = List<Step>()
  while steps.last()?.ends_trip != true { steps.push(drive.advance()) }
  steps
}
