// A station's power supply. Outages may overlap or touch, so all that matters is when the last of
// those that have begun will end.
pub type Power { pub readonly back_at: Duration = 0s }

pub fn Power.new() -> Power { Power {} }

pub fn Power.cut_until(edit self, end: Duration) { @back_at = max(@back_at, end) }

pub fn Power.is_on(self, now: Duration) -> Bool { @has_been_on_since(now) }

// Whether it was on at that moment, and hasn't been cut from then until now.
pub fn Power.has_been_on_since(self, moment: Duration) -> Bool { @back_at <= moment }

test "the power is back when the longest of overlapping outages ends" {
  var power = Power.new()
  expect power.is_on(0s)

  for end in [50s, 35s] { power.cut_until(end) }
  expect not power.is_on(49_999ms) and power.is_on(50s)
}

test "an outage that has ended still interrupts what began before it" {
  var power = Power.new()
  power.cut_until(11s)
  expect not power.has_been_on_since(9s) and power.has_been_on_since(11s)
}
