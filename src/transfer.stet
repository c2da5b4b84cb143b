// What a board's transfer and a laptop's have in common. Each is a state machine that's told about
// the packets that arrive, and is asked for its next step. Only a step can send anything.
import ./packet { Packet }
import ./problem { Problem }

pub const resend_after = 1s
pub const max_attempts = 10

pub type Step =
  | send(Packet)
  | wait(until: MonotonicTime)  // Ask again at that time, or sooner if anything has changed.
  | end(Outcome)

pub type Outcome =
  | finished
  | went_silent
  | moved_on  // The client began another transfer from its port, which an error could disturb.
  | gave_up(message: Text)  // The client sent an error.
  | failed(Problem)  // The client has to be told.

pub fn wait_for_change() -> Step { :wait(MonotonicTime.distant_future()) }

// The timer for one packet, which is sent again until it's answered.
pub type Retry { pub readonly sent_at: MonotonicTime? = none, pub readonly attempts: Size = 0 }

pub fn Retry.new() -> Retry { Retry {} }

// Returns when the wait ends, or none if there's no need to wait.
pub fn Retry.waits_until(self, now: MonotonicTime) -> MonotonicTime? {
  due = (try @sent_at) + resend_after
  if now < due { due } else { none }
}

// When the last attempt's time would be up, if the rest were all made. It's none before the first.
pub fn Retry.give_up_at(self) -> MonotonicTime? {
  (try @sent_at) + resend_after * (max_attempts - @attempts + 1)
}

// Counts an attempt, or returns false if there have been too many.
pub fn Retry.attempt(edit self, now: MonotonicTime) -> Bool {
  if @attempts >= max_attempts { return false }
  @attempts += 1
  @sent_at = now
  true
}

// Block numbers have 16 bits. In a long file they go on from 65,535 to 0, as common clients expect.
pub fn block_number(count: Int) -> u16 { u16.wrap(count) }
