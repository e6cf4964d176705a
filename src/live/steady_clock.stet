// The time of day, as it was at the start plus the time since. Setting the clock moves no deadline.
pub type SteadyClock { pub readonly start: Moment, start_reading: MonotonicTime }

pub fn SteadyClock.new(start: Moment) -> SteadyClock {
  SteadyClock { start, start_reading: Clock.monotonic() }
}

pub fn SteadyClock.now(self) -> Moment { @start + (Clock.monotonic() - @start_reading) }
