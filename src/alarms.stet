// The mine's alarm rules, and when a trip's readings call for an alarm.
import ./analysis { Sample }
import ./ids { TripId }
import ./scenario_file { Celsius, Kpa, SpellSeconds, Tonnes }

pub type Limit = celsius_at_least(Celsius) | kpa_at_most(Kpa) | tonnes_at_least(Tonnes)

// An alarm is due once this many readings in a row have met the limit.
pub data Rule { limit: Limit, seconds: SpellSeconds }

// `rule` is a position among the mine's rules, and `number` is that of the reading at which the
// alarm was due. So every station that comes upon an alarm describes it in the same way.
pub data Alarm { trip: TripId, rule: Size, number: Size }

fn Limit.is_met_by(self, sample: Sample) -> Bool {
  match self {
    :celsius_at_least(celsius) => sample.tire_celsius >= celsius
    :kpa_at_most(kpa) => sample.tire_kpa <= kpa
    :tonnes_at_least(tonnes) => sample.load_kg >= tonnes * 1000
  }
}

// One rule's progress through one trip's readings. It's part of the trip's state, so a spell
// carries on across handovers.
pub type Watch {
  pub readonly rule: Rule,
  pub readonly due: Size? = none,  // The number of the first reading that completed a spell.
  spell: Size = 0,                 // How many of the latest readings have met the limit.
}

pub fn Watch.new(rule: Rule) -> Watch { Watch { rule } }

pub fn Watch.observe(edit self, number: Size, sample: Sample) {
  @spell = if @rule.limit.is_met_by(sample) { @spell + 1 } else { 0 }
  if @due is none and @spell >= @rule.seconds { @due = number }
}
