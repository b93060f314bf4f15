// The times at which the connection is broken.
import ./ticks { ScheduledTick, Tick, Ticks }

pub data Outage { start: ScheduledTick, length: Ticks }

pub type Schedule {
  upcoming: List<Outage>,  // soonest last
  pub readonly broken_until: Tick = 0,
}

// The outages may overlap, and be in any order.
pub fn Schedule.new(outages: [Outage]) -> Schedule {
  Schedule { upcoming: outages.sorted_by(outage => -outage.start) }
}

// Returns whether the connection works at this tick. The ticks mustn't go backward.
pub fn Schedule.advance_to(edit self, now: Tick) -> Bool {
  while @upcoming.last() is some(outage) and outage.start <= now {
    @broken_until = max(@broken_until, outage.start + outage.length)
    @upcoming.pop()
  }

  now >= @broken_until
}

// Returns the next tick at which the connection may break or come back.
pub fn Schedule.next_change(self, now: Tick) -> Tick? {
  if now < @broken_until { @broken_until } else { (try @upcoming.last()).start }
}

test "the connection is broken exactly while some outage lasts" (spans: List<(u8, u8)>) {
  outages = spans.map(((start, length)) => Outage { start, length: 1 + Int(length) })
  var schedule = Schedule(outages)
  for now in 0..520 {
    is_broken = outages.any(outage => outage.start <= now < outage.start + outage.length)
    expect schedule.advance_to(now) != is_broken
  }
}
