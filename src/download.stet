// One board's transfer, which reads an upload's window in blocks of the board's own size.
import addr { Addr }
import ./packet { BlockSize, Options, Packet }
import ./refund { Refund }
import ./stopwatch { Stopwatch }
import ./transfer { Outcome, Retry, Step, block_number }
import ./window { Window }

pub type Phase =
  | offering(Options)    // The board has to acknowledge the options, as block 0.
  | ready                // The next block hasn't been sent yet.
  | sent(is_last: Bool)  // It has been sent, and not yet acknowledged.
  | ended(Outcome)

pub type Download {
  pub readonly address: Addr,
  pub readonly block_size: BlockSize,
  pub readonly phase: Phase,
  pub readonly blocks_done: Size = 0,  // how many full blocks the board has acknowledged
  pub readonly position: Size = 0,     // where the next block starts
  pub readonly retry: Retry = Retry(),
  pub delay: Stopwatch = Stopwatch(),  // how long it has kept other boards waiting
  pub readonly refund: Refund = Refund(),
}
  claim @position == @blocks_done * @block_size
  claim if @phase is :sent(false) { @position + @block_size <= Size.largest() }

  // The board is told the size that its blocks are cut to, or it would misjudge the file's end.
  claim if @phase is :offering(options) { (options.block_size else 512) == @block_size }

pub fn Download.new(address: Addr, agreed: Options) -> Download {
  claim result.phase is :offering(_) or (result.phase is :ready and result.block_size == 512)

  Download {
    address,
    block_size: agreed.block_size else packet.default_block_size,
    phase: if agreed == Options {} { :ready } else { :offering(agreed) },
  }
}

pub fn Download.is_active(self) -> Bool { @phase is not :ended(_) }

// Whether the board can't go on until more is uploaded.
pub fn Download.is_starved(self, window: Window) -> Bool {
  @is_active() and not window.is_complete and window.end() - @position < @block_size
}

// Whether the board still needs any of the bytes before this position.
pub fn Download.needs_before(self, position: Int) -> Bool { @is_active() and @position < position }

// Block `index` of a file, counting from 0, as TFTP defines it.
pub spec fn block_of(file: [u8], size: Int, index: Int) -> [u8] {
  start = index * size
  if 0 <= start <= file.size and size >= 0 { file[start..min(start + size, file.size)] } else { [] }
}

// The window still has all that the board needs, and the board has only been told that the file
// ends where it really does.
pub spec fn Download.follows(self, window: Window) -> Bool {
  is_in_window = window.start <= @position <= window.uploaded.size
  is_at_last_block = @position <= window.uploaded.size < @position + @block_size
  match @phase {
    :offering(_) | :ready => is_in_window
    :sent(false) => is_in_window and not is_at_last_block
    :sent(true) => is_in_window and is_at_last_block and window.is_complete
    :ended(:finished) => is_at_last_block and window.is_complete
    :ended(_) => true
  }
}

// The rules for a step, which takes a transfer from `self` to `after`. The relay and the hub claim
// these too, of the step that they pass on.
pub spec fn Download.steps_to(
  self,
  after: Download,
  step: Step,
  window: Window,
  now: MonotonicTime,
  is_muted: Bool,
) -> Bool {
  // A muted transfer sends nothing again, and ends with no message when ten tries would have.
  if is_muted and @phase is not :ended(_) and @retry.sent_at is some(earlier) {
    deadline = earlier + 1s * (11 - @retry.attempts)
    return if now < deadline {
      step == :wait(deadline) and after == self
    } else {
      step is :end(:went_silent) and after.phase is :ended(:went_silent)
    }
  }

  has_block = window.is_complete or @position + @block_size <= window.uploaded.size

  // Only the timer causes a resend.
  is_due = if @retry.sent_at is some(earlier) { now >= earlier + 1s } else { true }
  is_counted = after.retry.sent_at == now and after.retry.attempts == @retry.attempts + 1
  is_allowed = match step {
    // Each block has the right number and the right bytes, and only the file's last one is short.
    :send(:block(number, bytes)) => @phase is :ready | :sent(_)
      and number == (@blocks_done + 1) % 65_536
      and bytes == block_of(window.uploaded, @block_size, @blocks_done)
      and (bytes.size == @block_size or window.is_complete)
      and after.phase == :sent(bytes.size < @block_size)
    :send(:agreed(options)) => @phase == :offering(options) and after.phase == @phase
    :send(_) => false

    // A block that has arrived isn't held back, and a resend isn't put off.
    :wait(until) => after.phase == @phase
      and if is_due {
        @phase is :ready | :sent(_) and not has_block
      } else {
        @retry.sent_at is some(earlier) and until == earlier + 1s
      }

    // A board is given up only when ten tries have gone unanswered.
    :end(outcome) => after.phase == :ended(outcome)
      and (after.phase == @phase or (outcome is :went_silent and is_due and @retry.attempts >= 10))
  }

  is_allowed
    and (if step is :send(_) {
      is_due and is_counted and @retry.attempts < 10
    } else {
      after.retry == @retry
    })
    and (@phase is not :ended(_) or after.phase == @phase)
    and after.blocks_done == @blocks_done
    and after.block_size == @block_size
    and after.delay == @delay
    and after.address == @address
    and after.refund.allowance == @refund.allowance
    and after.refund.given_back == @refund.given_back
    and after.refund.used_before
      == if step is :send(_) and @retry.attempts == 0 {
        @delay.total(now)
      } else {
        @refund.used_before
      }
}

// The rules for a packet from the board, which takes its transfer from `self` to `after`.
pub spec fn Download.hears_to(
  self,
  after: Download,
  received: Packet,
  patience: Duration,
  now: MonotonicTime,
) -> Bool {
  :ack(number) = received else {
    return if @phase is :ended(_) {
      after == self
    } else {
      after.phase is :ended(:gave_up(_) | :failed(:unexpected))
    }
  }

  is_in_flight = match @phase {
    :offering(_) => number == 0
    :sent(_) => number == (@blocks_done + 1) % 65_536
    :ready | :ended(_) => false
  }

  // An acknowledgment of anything but the packet that's in flight changes nothing, not even the
  // timer. Answering each duplicate would double the traffic for the rest of the file.
  if not is_in_flight { return after == self }

  // The timer starts afresh only for a new packet.
  after.retry.sent_at is none
    and after.retry.attempts == 0
    and after.address == @address
    and after.block_size == @block_size
    and @is_refunded_to(after, patience, now)
    and match @phase {
      :sent(false) => after.phase is :ready and after.blocks_done == @blocks_done + 1
      :sent(true) => after.phase is :ended(:finished) and after.blocks_done == @blocks_done
      else => after.phase is :ready and after.blocks_done == @blocks_done
    }
}

// The rule for a board's patience when it acknowledges the packet that's in flight. If that was
// sent more than once, and the patience hasn't run out, it gets back what it used on that packet,
// as far as its allowance goes.
spec fn Download.is_refunded_to(
  self,
  after: Download,
  patience: Duration,
  now: MonotonicTime,
) -> Bool {
  used = @delay.total(now)
  is_owed = @retry.attempts >= 2 and @refund.used_before <= used < patience
  amount = if is_owed { min(used - @refund.used_before, @refund.allowance) } else { 0s }
  after.delay.is_running() == @delay.is_running()
    and after.delay.total(now) == used - amount
    and after.refund.given_back == @refund.given_back + amount
    and after.refund.allowance == min(@refund.allowance - amount + 20ms, 10s)
}

pub fn Download.next_step(
  edit self,
  window: Window,
  now: MonotonicTime,
  is_muted: Bool = false,
) -> Step {
  proved require @follows(window)
  claim @follows(window)
  claim (old self).steps_to(self, result, window, now, is_muted)

  if @phase is :ended(outcome) { return :end(outcome) }
  if is_muted and @retry.give_up_at() is some(deadline) {
    return if now < deadline { :wait(deadline) } else { @time_out() }
  }

  if @retry.next_due(now) is some(due) { return :wait(due) }
  if @phase is :offering(options) {
    return if @attempt(now) { :send(:agreed(options)) } else { @time_out() }
  }

  bytes = window.block_at(@position, @block_size) else return transfer.wait_for_change()
  if not @attempt(now) { return @time_out() }
  @phase = :sent(bytes.size < @block_size)
  :send(:block(block_number(@blocks_done + 1), bytes))
}

// Counts a sending of the packet, or returns false if there have been too many.
fn Download.attempt(edit self, now: MonotonicTime) -> Bool {
  if @retry.attempts == 0 { @refund.start_packet(@delay.total(now)) }
  @retry.attempt(now)
}

fn Download.time_out(edit self) -> Step {
  @phase = :ended(:went_silent)
  :end(:went_silent)
}

pub fn Download.acknowledge(edit self, number: u16, patience: Duration, now: MonotonicTime) {
  claim (old self).hears_to(self, :ack(number), patience, now)

  match @phase {
    :offering(_) if number == 0 => @phase = :ready
    :sent(is_last) if number == block_number(@blocks_done + 1) => {
      if is_last {
        @phase = :ended(:finished)
      } else {
        @phase = :ready
        @blocks_done += 1
        @position += @block_size
      }
    }
    else => return
  }

  // A board's patience may have run out a moment before the relay comes to drop it.
  used = @delay.total(now)
  if @retry.attempts > 1 and used < patience { @delay.take_off(@refund.draw(used), now) }
  @refund.finish_packet()
  @retry = Retry()
}

// Ends the transfer early, unless it's over already.
pub fn Download.stop(edit self, take outcome: Outcome) {
  proved require outcome is not :finished

  if @is_active() { @phase = :ended(outcome) }
}

// What a board has once it has put its first `count` blocks together.
spec fn first_blocks(file: [u8], size: Int, count: Int) -> [u8] {
  if count <= 0 {
    []
  } else {
    first_blocks(file, size, count - 1) + block_of(file, size, count - 1)
  }
}

proof fn blocks_join_up(file: [u8], size: Int, count: Int) {
  require size > 0 and count >= 0 and count * size <= file.size
  claim first_blocks(file, size, count) == file[..count * size]

  if count > 0 { blocks_join_up(file, size, count - 1) }
}

// The blocks that a finished board has acknowledged make up the whole upload.
pub proof fn finished_board_has_the_file(download: Download, window: Window) {
  require download.follows(window) and download.phase is :ended(:finished)
  claim window.is_complete
  claim first_blocks(window.uploaded, download.block_size, download.blocks_done + 1)
    == window.uploaded

  blocks_join_up(window.uploaded, download.block_size, download.blocks_done)
}
