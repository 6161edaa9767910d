// A trip's totals, worked out the obvious way from all of its samples at once.
import ./analysis { Sample, Totals }
import ./drive { Drive, Step }
import ./ids { TripId }
import ./scenario { Trip }

pub fn plain_totals(samples: [Sample]) -> Totals {
  hot_runs = samples.split_where(sample => sample.tire_celsius < 85).map(run => run.size)
  Totals {
    metres: samples.sum(sample => i128(sample.metres)),
    kg_metres: samples.sum(sample => i128(sample.load_kg) * sample.metres),
    hottest_celsius: samples.map(sample => sample.tire_celsius).max(),
    lowest_kpa: samples.map(sample => sample.tire_kpa).min(),
    current_hot_seconds: hot_runs.last() else 0,
    longest_hot_seconds: hot_runs.max() else 0,
  }
}

// Drives a trip with no truck computer, stations or network.
pub fn steps_of(id: TripId, trip: Trip, seed: Int) -> List<Step> {
  var drive = Drive.new(id, trip, seed), steps = List<Step>()
  while steps.last()?.ends_trip != true { steps.push(drive.advance()) }
  steps
}
