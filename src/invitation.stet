// The timer for asking the laptop for one block. When none comes, there's no telling which packet
// was lost. If it was the acknowledgment, that has to be repeated. If it was the block, many
// clients send it again only after a few seconds in which they hear nothing, so each repeat puts
// them off. So the laptop is asked three times, left in silence, and then asked seven times more.
import ./transfer { max_attempts, resend_after }

// The last of these is at 2 s, so a client that waits for 5 s sends its block again at 7 s.
const attempts_before_silence = 3

// Both count from the first attempt. The silence outlasts two such waits, with a second to spare.
const silence_ends_after = 13s
const give_up_after = 19.5s

pub type Invitation {
  pub readonly first_sent_at: MonotonicTime? = none,
  sent_at: MonotonicTime? = none,
  pub readonly attempts: Size = 0,
  was_missed: Bool = false,
}
  claim (@first_sent_at is none) == (@sent_at is none) and (@sent_at is none) == (@attempts == 0)

pub fn Invitation.new() -> Invitation { Invitation {} }

// Returns when the wait ends, or none if there's no need to wait.
pub fn Invitation.waits_until(self, now: MonotonicTime) -> MonotonicTime? {
  start = try @first_sent_at
  var due = (try @sent_at) + resend_after
  if @attempts >= attempts_before_silence and not @was_missed {
    due = max(due, start + silence_ends_after)
  }

  deadline = start + give_up_after
  if @attempts >= max_attempts or due > deadline { due = deadline }
  if now < due { due } else { none }
}

// Counts an attempt, or returns false if the laptop's time is up.
pub fn Invitation.attempt(edit self, now: MonotonicTime) -> Bool {
  first_sent_at = @first_sent_at else now
  if @attempts >= max_attempts or now >= first_sent_at + give_up_after { return false }
  self = Invitation { first_sent_at, sent_at: now, attempts: @attempts + 1 }
  true
}

// The laptop has shown that it hasn't heard, so it's asked once more even during the silence.
pub fn Invitation.mark_missed(edit self) { @was_missed = true }
