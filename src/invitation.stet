// The timer for asking the laptop for one block. When none comes, there's no telling which packet
// was lost. If it was the acknowledgment, that has to be repeated. If it was the block, many
// clients send it again only after a few seconds in which they hear nothing, so each repeat puts
// them off. The repeats therefore leave two silences, and come at 0, 1, 2, 8, 14, 15, 16, 17, 18
// and 19 s.
import ./transfer { max_attempts, resend_after }

// This outlasts a client's wait of 5 s, with a second to spare for the network.
const silence = 6s
const give_up_after = 19.5s

pub type Invitation {
  pub readonly first_sent_at: MonotonicTime? = none,
  sent_at: MonotonicTime? = none,
  attempts: Size = 0,
  was_missed: Bool = false,
}
  claim (@first_sent_at is none) == (@sent_at is none) and (@sent_at is none) == (@attempts == 0)

pub fn Invitation.new() -> Invitation { Invitation {} }

// Returns when to look again, or none if it's time to act.
pub fn Invitation.next_due(self, now: MonotonicTime) -> MonotonicTime? {
  deadline = (try @first_sent_at) + give_up_after
  gap = if @attempts is 3 | 4 and not @was_missed { silence } else { resend_after }
  due = if @attempts < max_attempts { min((try @sent_at) + gap, deadline) } else { deadline }
  if now < due { due } else { none }
}

// Counts an attempt, or returns false if the laptop's time is up.
pub fn Invitation.attempt(edit self, now: MonotonicTime) -> Bool {
  first_sent_at = @first_sent_at else now
  if @attempts >= max_attempts or now >= first_sent_at + give_up_after { return false }
  self = Invitation { first_sent_at, sent_at: now, attempts: @attempts + 1 }
  true
}

// The laptop has shown that it hasn't heard, so there's no block to keep silent for.
pub fn Invitation.mark_missed(edit self) { @was_missed = true }
