// One board's transfer, which reads an upload's window in blocks of the board's own size.
part download_terms

import addr { Addr }
import ./packet { BlockSize, Options, Packet }
import ./patience { Patience }
import ./transfer { Outcome, Retry, Step, block_number }
import ./window { Window }

pub type Phase =
  | offering(Options)    // The board has to acknowledge the options, as block 0.
  | ready                // The next block hasn't been sent yet.
  | sent(is_last: Bool)  // It has been sent, and not yet acknowledged.
  | ended(Outcome)

pub type Download {
  pub readonly address: Addr,
  pub readonly block_size: BlockSize,
  pub readonly phase: Phase,
  pub readonly blocks_done: Size = 0,  // how many full blocks the board has acknowledged
  pub readonly position: Size = 0,     // where the next block starts
  pub readonly retry: Retry = Retry(),
  pub patience: Patience,
}
  claim @position == @blocks_done * @block_size
  claim if @phase is :sent(false) { @position + @block_size <= Size.largest() }

  // The board is told the size that its blocks are cut to, or it would misjudge the file's end.
  claim if @phase is :offering(options) { (options.block_size else 512) == @block_size }

pub fn Download.new(address: Addr, agreed: Options, patience: Duration) -> Download {
  claim result.phase is :offering(_) or (result.phase is :ready and result.block_size == 512)

  Download {
    address,
    block_size: agreed.block_size else packet.default_block_size,
    phase: if agreed == Options {} { :ready } else { :offering(agreed) },
    patience: Patience(limit: patience),
  }
}

pub fn Download.is_active(self) -> Bool { @phase is not :ended(_) }

// Whether the board can't go on until more is uploaded.
pub fn Download.is_starved(self, window: Window) -> Bool {
  @is_active() and not window.is_complete and window.end() - @position < @block_size
}

// Whether the board still needs any of the bytes before this position.
pub fn Download.needs_before(self, position: Int) -> Bool { @is_active() and @position < position }

pub fn Download.next_step(
  edit self,
  window: Window,
  now: MonotonicTime,
  is_muted: Bool = false,
) -> Step {
  proved require @follows(window)
  claim @follows(window)
  claim (old self).steps_to(self, result, window, now, is_muted)

  if @phase is :ended(outcome) { return :end(outcome) }
  if is_muted and @retry.give_up_at() is some(deadline) {
    return if now < deadline { :wait(deadline) } else { @time_out() }
  }

  if @retry.waits_until(now) is some(due) { return :wait(due) }
  if @phase is :offering(options) {
    return if @attempt(now) { :send(:agreed(options)) } else { @time_out() }
  }

  bytes = window.block_at(@position, @block_size) else return transfer.wait_for_change()
  if not @attempt(now) { return @time_out() }
  @phase = :sent(bytes.size < @block_size)
  :send(:block(block_number(@blocks_done + 1), bytes))
}

// Counts a sending of the packet, or returns false if there have been too many.
fn Download.attempt(edit self, now: MonotonicTime) -> Bool {
  if @retry.attempts == 0 { @patience.start_packet(now) }
  @retry.attempt(now)
}

fn Download.time_out(edit self) -> Step {
  @phase = :ended(:went_silent)
  :end(:went_silent)
}

pub fn Download.acknowledge(edit self, number: u16, now: MonotonicTime) {
  claim (old self).hears_to(self, :ack(number), now)

  match @phase {
    :offering(_) if number == 0 => @phase = :ready
    :sent(is_last) if number == block_number(@blocks_done + 1) => {
      if is_last {
        @phase = :ended(:finished)
      } else {
        @phase = :ready
        @blocks_done += 1
        @position += @block_size
      }
    }
    else => return
  }

  @patience.finish_packet(was_resent: @retry.attempts > 1, now)
  @retry = Retry()
}

// Ends the transfer early, unless it's over already.
pub fn Download.stop(edit self, take outcome: Outcome) {
  proved require outcome is not :finished

  if @is_active() { @phase = :ended(outcome) }
}
