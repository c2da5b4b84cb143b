// The rule for dropping a slow board. The relay says which transfers are in the others' way, and
// this decides how long they may be.
//
// Two times count against a transfer, and both run while it's in the way:
// - Its own, some of which it can get back after a lost packet.
// - Its address's, over all of that address's transfers. Otherwise a board would get fresh patience
//   by asking again. A transfer shares this only until it has kept up through its first buffer.
import addr { Addr }
import ./stopwatch { Stopwatch }

// One transfer's patience.
pub type Patience {
  pub readonly limit: Duration,
  pub readonly used: Stopwatch = Stopwatch(),  // its own time, less what it has got back
  pub readonly refund: Refund = Refund(),
}

pub fn Patience.new(limit: Duration) -> Patience { Patience { limit } }

pub fn Patience.set_in_the_way(edit self, is_in_the_way: Bool, now: MonotonicTime) {
  @used.set_running(is_in_the_way, now)
}

fn Patience.own_time_left(self, now: MonotonicTime) -> Duration { @limit - @used.total(now) }

// The time that's left by whichever count is further on. `shared` is its address's time, or none if
// the transfer no longer shares that.
pub fn Patience.time_left(self, shared: Duration?, now: MonotonicTime) -> Duration {
  address_time = shared else return @own_time_left(now)
  min(@own_time_left(now), @limit - (address_time - @refund.given_back))
}

// Whether a transfer that's in the way has to go. Its own time is final. Its address's only counts
// once none of those in the way has any `time_left`, since until then dropping it would help
// nobody.
pub fn Patience.calls_for_drop(self, has_any_time_left: Bool, now: MonotonicTime) -> Bool {
  @own_time_left(now) <= 0s or not has_any_time_left
}

// When the next of its two times will run out, if it stays in the way.
pub fn Patience.next_deadline(self, shared: Duration?, now: MonotonicTime) -> MonotonicTime {
  left = @time_left(shared, now)
  now + if left > 0s { left } else { @own_time_left(now) }
}

// A packet is being sent for the first time.
pub fn Patience.start_packet(edit self, now: MonotonicTime) {
  @refund.start_packet(@used.total(now))
}

// The board has acknowledged that packet. Its own time may have run out a moment before the relay
// comes to drop it, and then it gets nothing back.
pub fn Patience.finish_packet(edit self, was_resent: Bool, now: MonotonicTime) {
  if was_resent and @own_time_left(now) > 0s { @used.take_off(@refund.draw(@used.total(now)), now) }
  @refund.finish_packet()
}

const max_allowance = 10s       // This is as long as one packet's ten tries can take.
const earned_per_packet = 20ms  // This makes up for losing one packet in 50.

// How much of its own time a transfer gets back for a packet that had to be sent again.
//
// A board that takes over a second to answer looks just like one that lost the packet. If all of
// that time came back, it could hold the others to its pace for the whole file. So what comes back
// is taken from an allowance, which a board earns by getting on with its file.
pub type Refund {
  pub readonly used_before: Duration = 0s,  // the patience used when the packet was first sent
  pub readonly allowance: Duration = max_allowance,
  pub readonly given_back: Duration = 0s,  // in all
}
  claim 0s <= @allowance <= 10s

fn Refund.new() -> Refund { Refund {} }

fn Refund.start_packet(edit self, used: Duration) { @used_before = used }

// Returns what comes back to a board that has now used this much patience in all.
fn Refund.draw(edit self, used: Duration) -> Duration {
  amount = (used - @used_before).clamp(0s, @allowance)
  @allowance -= amount
  @given_back += amount
  amount
}

fn Refund.finish_packet(edit self) {
  @allowance = min(@allowance + earned_per_packet, max_allowance)
}

// Each address's time on one upload. That lasts when its transfers have ended, and nothing is given
// back to it.
pub type Holdups { boards: Map<Addr, Stopwatch> = Map() }

pub fn Holdups.new() -> Holdups { Holdups {} }

pub fn Holdups.by(self, board: Addr) -> Stopwatch { @boards.get(board) else Stopwatch() }

// From now on, the time counts for just these boards.
pub fn Holdups.set_holders(edit self, holders: Set<Addr>, now: MonotonicTime) {
  claim every board: Addr {
    @by(board).is_running() == holders.has(board)
      and @by(board).total(now) == (old self).by(board).total(now)
  }

  for board in holders { _ = @boards.get_or_insert(board, Stopwatch()) }

  for board, edit stopwatch in @boards { stopwatch.set_running(holders.has(board), now) }
}
