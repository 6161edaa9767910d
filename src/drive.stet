// The physical side of a trip: where the truck is each second, and what its sensors read. None of
// it depends on the network, so a trip's true totals are the same whatever goes wrong there.
import random
import ./analysis { Sample }
import ./ids { StationId, TripId }
import ./scenario { Leg, Trip }
import ./scenario_file { Celsius, Kpa, Tonnes }

const cold_celsius = 40.0
const cold_kpa = 690.0

// One second of driving.
pub data Step { sample: Sample, near: StationId, has_radio: Bool, ends_trip: Bool }

// The values that the trip's `readings` have given so far.
data Given { celsius: Celsius? = none, kpa: Kpa? = none, tonnes: Tonnes? = none }

pub type Drive {
  pub readonly id: TripId,
  trip: Trip,
  noise: random.Rng,
  leg_index: Size = 0,
  seconds_on_leg: Size = 0,
  tire_celsius: F64 = cold_celsius,
  second: Size = 0,
  entries_used: Size = 0,
  given: Given = Given {},
}

pub fn Drive.new(id: TripId, trip: Trip, seed: Int) -> Drive {
  Drive { id, trip, noise: random.stream(seed, Int(id)) }
}

// A leg takes at least two seconds, so that the truck is near each of its ends for at least one.
fn seconds_for(leg: Leg, speed_kmh: Int) -> Int {
  max((leg.metres * 3600).ceil_div(speed_kmh * 1000), 2)
}

pub fn Drive.advance(edit self) -> Step {
  require @leg_index < @trip.legs.size

  leg = @trip.legs[@leg_index]
  duration = seconds_for(leg, @trip.speed_kmh)
  before = leg.metres * @seconds_on_leg / duration
  @seconds_on_leg += 1
  position = leg.metres * @seconds_on_leg / duration
  near = if 2 * @seconds_on_leg <= duration { leg.from } else { leg.to }

  // A zone's ends have radio, so a truck that parks at a station can always finish uploading.
  has_radio = not leg.dead_zones.any(zone => zone.from_metres < position < zone.to_metres)
  if @seconds_on_leg == duration {
    @leg_index += 1
    @seconds_on_leg = 0
  }

  @second += 1
  @use_due_entries()

  // The simulated sensors run on underneath, so that a given value changes no other.
  simulated = @sense(position - before)
  Step {
    sample: @given.laid_over(simulated),
    near,
    has_radio,
    ends_trip: @leg_index == @trip.legs.size,
  }
}

fn Drive.use_due_entries(edit self) {
  while @trip.readings.get(@entries_used) is some(entry) and entry.from <= @second {
    @given = Given {
      celsius: entry.celsius else @given.celsius,
      kpa: entry.kpa else @given.kpa,
      tonnes: entry.tonnes else @given.tonnes,
    }

    @entries_used += 1
  }
}

fn Given.laid_over(self, simulated: Sample) -> Sample {
  Sample {
    metres: simulated.metres,
    load_kg: @tonnes.map(tonnes => u32(tonnes * 1000)) else simulated.load_kg,
    tire_celsius: @celsius.map(celsius => i16(celsius)) else simulated.tire_celsius,
    tire_kpa: @kpa.map(kpa => u16(kpa)) else simulated.tire_kpa,
  }
}

// The load sways by up to 2%. Tires warm toward a temperature that depends on load and speed, and
// their pressure rises with it.
fn Drive.sense(edit self, metres: Int) -> Sample {
  load_kg = @trip.load_tonnes * (1000 + @noise.between(-20, 20))
  settles_at = cold_celsius + F64((@trip.load_tonnes + 100) * @trip.speed_kmh).sqrt() * 0.53
  @tire_celsius += (settles_at - @tire_celsius) / 240.0 + (@noise.float() - 0.5) * 0.4
  kpa = cold_kpa * (@tire_celsius + 273.0) / (cold_celsius + 273.0)
  Sample {
    metres: u32(metres),
    load_kg: u32(load_kg),
    tire_celsius: i16(rounded(@tire_celsius)),
    tire_kpa: u16(rounded(kpa) + @noise.between(-3, 3)),
  }
}

fn rounded(value: F64) -> Int {
  value.round().to_int() else panic("a tire's values are finite")
}
