// The terms that a download's claims are written in. The server runs none of this.
part of download

// Block `index` of a file, counting from 0, as TFTP defines it.
pub spec fn block_of(file: [u8], size: Int, index: Int) -> [u8] {
  start = index * size
  if 0 <= start <= file.size and size >= 0 { file[start..min(start + size, file.size)] } else { [] }
}

// The window still has all that the board needs, and the board has only been told that the file
// ends where it really does.
pub spec fn Download.follows(self, window: Window) -> Bool {
  is_in_window = window.start <= @position <= window.uploaded.size
  is_at_last_block = @position <= window.uploaded.size < @position + @block_size
  match @phase {
    :offering(_) | :ready => is_in_window
    :sent(false) => is_in_window and not is_at_last_block
    :sent(true) => is_in_window and is_at_last_block and window.is_complete
    :ended(:finished) => is_at_last_block and window.is_complete
    :ended(_) => true
  }
}

// The rules for a step, which takes a transfer from `self` to `after`. The relay and the hub claim
// these too, of the step that they pass on.
pub spec fn Download.steps_to(
  self,
  after: Download,
  step: Step,
  window: Window,
  now: MonotonicTime,
  is_muted: Bool,
) -> Bool {
  // A muted transfer sends nothing again, and ends with no message when ten tries would have.
  if is_muted and @phase is not :ended(_) and @retry.sent_at is some(earlier) {
    deadline = earlier + 1s * (11 - @retry.attempts)
    return if now < deadline {
      step == :wait(deadline) and after == self
    } else {
      step is :end(:went_silent) and after.phase is :ended(:went_silent)
    }
  }

  has_block = window.is_complete or @position + @block_size <= window.uploaded.size

  // Only the timer causes a resend.
  is_due = if @retry.sent_at is some(earlier) { now >= earlier + 1s } else { true }
  is_counted = after.retry.sent_at == now and after.retry.attempts == @retry.attempts + 1
  is_allowed = match step {
    // Each block has the right number and the right bytes, and only the file's last one is short.
    :send(:block(number, bytes)) => @phase is :ready | :sent(_)
      and number == (@blocks_done + 1) % 65_536
      and bytes == block_of(window.uploaded, @block_size, @blocks_done)
      and (bytes.size == @block_size or window.is_complete)
      and after.phase == :sent(bytes.size < @block_size)
    :send(:agreed(options)) => @phase == :offering(options) and after.phase == @phase
    :send(_) => false

    // A block that has arrived isn't held back, and a resend isn't put off.
    :wait(until) => after.phase == @phase
      and if is_due {
        @phase is :ready | :sent(_) and not has_block
      } else {
        @retry.sent_at is some(earlier) and until == earlier + 1s
      }

    // A board is given up only when ten tries have gone unanswered.
    :end(outcome) => after.phase == :ended(outcome)
      and (after.phase == @phase or (outcome is :went_silent and is_due and @retry.attempts >= 10))
  }

  is_allowed
    and (if step is :send(_) {
      is_due and is_counted and @retry.attempts < 10
    } else {
      after.retry == @retry
    })
    and (@phase is not :ended(_) or after.phase == @phase)
    and after.blocks_done == @blocks_done
    and after.block_size == @block_size
    and after.patience.used == @patience.used
    and after.address == @address
    and after.patience.refund.allowance == @patience.refund.allowance
    and after.patience.refund.given_back == @patience.refund.given_back
    and after.patience.refund.used_before
      == if step is :send(_) and @retry.attempts == 0 {
        @patience.used.total(now)
      } else {
        @patience.refund.used_before
      }
}

// The rules for a packet from the board, which takes its transfer from `self` to `after`.
pub spec fn Download.hears_to(self, after: Download, received: Packet, now: MonotonicTime) -> Bool {
  :ack(number) = received else {
    return if @phase is :ended(_) {
      after == self
    } else {
      after.phase is :ended(:gave_up(_) | :failed(:unexpected))
    }
  }

  is_in_flight = match @phase {
    :offering(_) => number == 0
    :sent(_) => number == (@blocks_done + 1) % 65_536
    :ready | :ended(_) => false
  }

  // An acknowledgment of anything but the packet that's in flight changes nothing, not even the
  // timer. Answering each duplicate would double the traffic for the rest of the file.
  if not is_in_flight { return after == self }

  // The timer starts afresh only for a new packet.
  after.retry.sent_at is none
    and after.retry.attempts == 0
    and after.address == @address
    and after.block_size == @block_size
    and @is_refunded_to(after, now)
    and match @phase {
      :sent(false) => after.phase is :ready and after.blocks_done == @blocks_done + 1
      :sent(true) => after.phase is :ended(:finished) and after.blocks_done == @blocks_done
      else => after.phase is :ready and after.blocks_done == @blocks_done
    }
}

// The rule for a board's patience when it acknowledges the packet that's in flight. If that was
// sent more than once, and the patience hasn't run out, it gets back what it used on that packet,
// as far as its allowance goes.
spec fn Download.is_refunded_to(self, after: Download, now: MonotonicTime) -> Bool {
  used = @patience.used.total(now)
  refund = @patience.refund
  is_owed = @retry.attempts >= 2 and refund.used_before <= used < @patience.limit
  amount = if is_owed { min(used - refund.used_before, refund.allowance) } else { 0s }
  after.patience.used.is_running() == @patience.used.is_running()
    and after.patience.used.total(now) == used - amount
    and after.patience.refund.given_back == refund.given_back + amount
    and after.patience.refund.allowance == min(refund.allowance - amount + 20ms, 10s)
}

// What a board has once it has put its first `count` blocks together.
spec fn first_blocks(file: [u8], size: Int, count: Int) -> [u8] {
  if count <= 0 {
    []
  } else {
    first_blocks(file, size, count - 1) + block_of(file, size, count - 1)
  }
}

proof fn blocks_join_up(file: [u8], size: Int, count: Int) {
  require size > 0 and count >= 0 and count * size <= file.size
  claim first_blocks(file, size, count) == file[..count * size]

  if count > 0 { blocks_join_up(file, size, count - 1) }
}

// The blocks that a finished board has acknowledged make up the whole upload.
pub proof fn finished_board_has_the_file(download: Download, window: Window) {
  require download.follows(window) and download.phase is :ended(:finished)
  claim window.is_complete
  claim first_blocks(window.uploaded, download.block_size, download.blocks_done + 1)
    == window.uploaded

  blocks_join_up(window.uploaded, download.block_size, download.blocks_done)
}
