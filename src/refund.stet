// Works out how much patience a board gets back for a packet that had to be sent again.
//
// A board that takes over a second to answer looks just like one that lost the packet. If all of
// that time came back, it could hold the others to its pace for the whole file. So what comes back
// is taken from an allowance, which a board earns by getting on with its file.

const max_allowance = 10s       // This is as long as one packet's ten tries can take.
const earned_per_packet = 20ms  // This makes up for losing one packet in 50.

pub type Refund {
  pub readonly used_before: Duration = 0s,  // the patience used when the packet was first sent
  pub readonly allowance: Duration = max_allowance,
  pub readonly given_back: Duration = 0s,  // in all
}
  claim 0s <= @allowance <= 10s

pub fn Refund.new() -> Refund { Refund {} }

pub fn Refund.start_packet(edit self, used: Duration) { @used_before = used }

// Returns what comes back to a board that has now used this much patience in all.
pub fn Refund.draw(edit self, used: Duration) -> Duration {
  amount = (used - @used_before).clamp(0s, @allowance)
  @allowance -= amount
  @given_back += amount
  amount
}

pub fn Refund.finish_packet(edit self) {
  @allowance = min(@allowance + earned_per_packet, max_allowance)
}
