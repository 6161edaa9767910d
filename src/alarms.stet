// The mine's alarm rules, and when a trip's readings call for an alarm.
import ./analysis { Sample }
import ./ids { TripId }
import ./scenario_file { Celsius, Kpa, SpellSeconds, Tonnes }

pub type Limit = celsius_at_least(Celsius) | kpa_at_most(Kpa) | tonnes_at_least(Tonnes)

// An alarm is due once this many readings in a row have met the limit.
pub data Rule { limit: Limit, seconds: SpellSeconds }

spec fn Rule.covers(self, sample: Sample) -> Bool {
  match @limit {
    :celsius_at_least(least) => least <= sample.tire_celsius
    :kpa_at_most(most) => most >= sample.tire_kpa
    :tonnes_at_least(least) => least <= sample.load_kg / 1000
  }
}

// The reading with this number is the last of `seconds` in a row that meet the rule.
spec fn Rule.completes_spell(self, samples: [Sample], number: Int) -> Bool {
  @seconds - 1 <= number < samples.size
    and every at in number + 1 - @seconds..number + 1 { @covers(samples[at]) }
}

// It's the first reading of the trip to do so.
pub spec fn Rule.is_due_at(self, samples: [Sample], number: Int) -> Bool {
  opaque
  @completes_spell(samples, number)
    and every earlier in 0..number { not @completes_spell(samples, earlier) }
}

// Later readings don't change whether an alarm was due.
pub proof fn due_is_settled(rule: Rule, first: [Sample], all: [Sample]) {
  require first.is_prefix_of(all)
  claim every number: Int {
    rule.is_due_at(first, number) == (number < first.size and rule.is_due_at(all, number))
  }
}

// `rule` is a position among the mine's rules, and `number` is that of the reading at which the
// alarm was due. So every station that comes upon an alarm describes it in the same way.
pub data Alarm { trip: TripId, rule: Size, number: Size }

fn Limit.is_met_by(self, sample: Sample) -> Bool {
  match self {
    :celsius_at_least(celsius) => sample.tire_celsius >= celsius
    :kpa_at_most(kpa) => sample.tire_kpa <= kpa
    :tonnes_at_least(tonnes) => sample.load_kg >= tonnes * 1000
  }
}

// One rule's progress through one trip's readings. It's part of the trip's state, so a spell
// carries on across handovers.
pub type Watch {
  pub readonly rule: Rule,
  pub readonly due: Size? = none,  // The number of the first reading that completed a spell.
  spell: Size = 0,                 // How many of the latest readings have met the limit.
  seen: ProofOnly<List<Sample>> = proof_only([]),
}
  claim @spell <= @seen.size
  claim every at in @seen.size - @spell..@seen.size { @rule.covers(@seen[at]) }
  claim @spell == @seen.size or not @rule.covers(@seen[@seen.size - @spell - 1])
  claim if @due is some(number) {
    @rule.is_due_at(@seen, number)
  } else {
    every number in 0..@seen.size { not @rule.completes_spell(@seen, number) }
  }

pub Watch is Equal {
  fn equals(self, other: Watch) -> Bool {
    @rule == other.rule and @due == other.due and @spell == other.spell
  }
}

pub fn Watch.new(rule: Rule) -> Watch { Watch { rule } }

pub spec fn Watch.samples(self) -> [Sample] { @seen }

// A watch that has seen the first of a trip's samples has an alarm just if one was due among them.
pub proof fn watch_is_right(watch: Watch, samples: [Sample]) {
  require watch.samples().is_prefix_of(samples)
  claim every number: Size {
    (watch.due == number)
      == (number < watch.samples().size and watch.rule.is_due_at(samples, number))
  }

  due_is_settled(watch.rule, watch.seen, samples)
}

pub fn Watch.observe(edit self, number: Size, sample: Sample) {
  proved require number == @samples().size
  claim @rule == old @rule and @samples() == old @samples() + [sample]

  @seen = proof_only(@seen + [sample])
  @spell = if @rule.limit.is_met_by(sample) { @spell + 1 } else { 0 }
  if @due is none and @spell >= @rule.seconds { @due = number }
}
