// The timer for an upload's last acknowledgment. Nothing answers that one, so there's no telling
// whether it was lost, and curl would only ask for it again after 73 s. So it's repeated unasked.
import ./transfer { resend_after }

const max_repeats = 2

pub type Repeats {
  pub readonly first_sent_at: MonotonicTime? = none,
  pub readonly sent: Size = 0,
  pub readonly is_stopped: Bool = false,
}

pub fn Repeats.new() -> Repeats { Repeats {} }

// The times count from the first acknowledgment, so answering a repeated block doesn't move them.
pub fn Repeats.start(edit self, now: MonotonicTime) { @first_sent_at = @first_sent_at else now }

// This is none if there are no more to send.
pub fn Repeats.next_repeat_at(self) -> MonotonicTime? {
  if @is_stopped or @sent >= max_repeats { return none }
  (try @first_sent_at) + resend_after * (@sent + 1)
}

pub fn Repeats.count_one(edit self) { @sent += 1 }

// Another acknowledgment is now the last. Repeats that were stopped stay stopped.
pub fn Repeats.restart(edit self) { self = Repeats { is_stopped: @is_stopped } }

pub fn Repeats.stop(edit self) { @is_stopped = true }
