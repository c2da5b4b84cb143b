// Works out how much patience a board gets back for a packet that had to be sent again.

pub type Refund {
  pub readonly used_before: Duration = 0s,  // the patience used when the packet was first sent
}

pub fn Refund.new() -> Refund { Refund {} }

pub fn Refund.start_packet(edit self, used: Duration) { @used_before = used }

// What's due when the packet is acknowledged, by a board that has now used this much in all.
pub fn Refund.amount(self, used: Duration) -> Duration { max(used - @used_before, 0s) }
