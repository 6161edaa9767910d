// The simulated network: radio between trucks and stations, and a backhaul among the stations.
import random
import ./ids { StationId, TruckId }
import ./scenario { Gap }
import ./scenario_file { Link }

// Decides the fate of each message on one link.
pub type Channel {
  link: Link,
  luck: random.Rng,
  pub readonly sent_count: Size = 0,
  pub readonly lost_count: Size = 0,
}

pub fn Channel.new(link: Link, take luck: random.Rng) -> Channel { Channel { link, luck } }

// Returns the delay of each delivery: none if the message is lost, and two if it's repeated.
pub fn Channel.send(edit self) -> List<Duration> {
  @sent_count += 1
  if @luck.below(100) < @link.loss_percent {
    @lost_count += 1
    return []
  }

  if @luck.below(100) < @link.repeat_percent { [@delay(), @delay()] } else { [@delay()] }
}

fn Channel.delay(edit self) -> Duration {
  Duration.from_ms(@link.delay_ms + @luck.between(0, @link.jitter_ms))
}

// The radio gaps that are in force. They're counted, since they may overlap.
pub type Gaps { counts: Map<(StationId?, TruckId?), Int> = Map() }

pub fn Gaps.new() -> Gaps { Gaps {} }

pub fn Gaps.begin(edit self, gap: Gap) { @counts.increment((gap.station, gap.truck)) }

pub fn Gaps.end(edit self, gap: Gap) {
  key = (gap.station, gap.truck)
  @counts[key] -= 1
  if @counts[key] == 0 { @counts.swap_remove(key) }
}

pub fn Gaps.separate(self, station: StationId, truck: TruckId) -> Bool {
  @counts.has((station, truck))
    or @counts.has((station, none))
    or @counts.has((none, truck))
    or @counts.has((none, none))
}
