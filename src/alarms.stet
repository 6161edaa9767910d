// The mine's alarm rules, and when a trip's readings call for an alarm.
import ./scenario_file { Celsius, Kpa, SpellSeconds, Tonnes }

pub type Limit = celsius_at_least(Celsius) | kpa_at_most(Kpa) | tonnes_at_least(Tonnes)

// An alarm is due once this many readings in a row have met the limit.
pub data Rule { limit: Limit, seconds: SpellSeconds }
