// Adds up the time for which something was so, over any number of spells.
pub type Stopwatch { earlier: Duration = 0s, running_since: MonotonicTime? = none }

pub fn Stopwatch.new() -> Stopwatch {
  claim not result.is_running()
  claim every time: MonotonicTime { result.total(time) == 0s }

  Stopwatch {}
}

pub fn Stopwatch.is_running(self) -> Bool { @running_since is not none }

pub fn Stopwatch.total(self, now: MonotonicTime) -> Duration {
  @earlier + (now - (@running_since else now))
}

pub fn Stopwatch.set_running(edit self, is_running: Bool, now: MonotonicTime) {
  claim @is_running() == is_running

  // It keeps what it has counted, and from now on it either follows the clock or stands still.
  claim every later: MonotonicTime {
    @total(later) == (old self).total(now) + if is_running { later - now } else { 0s }
  }

  @earlier = @total(now)
  @running_since = if is_running { now } else { none }
}

// Forgets some of the time that it has counted.
pub fn Stopwatch.take_off(edit self, amount: Duration, now: MonotonicTime) {
  claim @is_running() == (old self).is_running()
  claim @total(now) == (old self).total(now) - amount

  @set_running(@is_running(), now)
  @earlier -= amount
}
