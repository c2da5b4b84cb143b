// Adds up the time for which something was so, over any number of spells.
pub type Stopwatch { earlier: Duration = 0s, running_since: MonotonicTime? = none }

pub fn Stopwatch.new() -> Stopwatch { Stopwatch {} }

pub fn Stopwatch.is_running(self) -> Bool { @running_since is not none }

pub fn Stopwatch.total(self, now: MonotonicTime) -> Duration {
  @earlier + (now - (@running_since else now))
}

pub fn Stopwatch.set_running(edit self, is_running: Bool, now: MonotonicTime) {
  @earlier = @total(now)
  @running_since = if is_running { now } else { none }
}
