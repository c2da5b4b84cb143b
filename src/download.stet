// One board's transfer, which reads an upload's window in blocks of the board's own size.
import ./packet { BlockSize, Options }
import ./stopwatch { Stopwatch }
import ./transfer { Outcome, Retry, Step, block_number }
import ./window { Window }

pub type Phase =
  | offering(Options)    // The board has to acknowledge the options, as block 0.
  | ready                // The next block hasn't been sent yet.
  | sent(is_last: Bool)  // It has been sent, and not yet acknowledged.
  | ended(Outcome)

pub type Download {
  pub readonly block_size: BlockSize,
  pub readonly phase: Phase,
  pub readonly blocks_done: Size = 0,  // how many full blocks the board has acknowledged
  pub readonly position: Size = 0,     // where the next block starts
  pub readonly retry: Retry = Retry(),
  pub delay: Stopwatch = Stopwatch(),  // how long it has kept other boards waiting
}
  claim @position == @blocks_done * @block_size
  claim if @phase is :sent(false) { @position + @block_size <= Size.largest() }

pub fn Download.new(agreed: Options) -> Download {
  Download {
    block_size: agreed.block_size else packet.default_block_size,
    phase: if agreed == Options {} { :ready } else { :offering(agreed) },
  }
}

pub fn Download.is_active(self) -> Bool { @phase is not :ended(_) }

// Whether the board can't go on until more is uploaded.
pub fn Download.is_starved(self, window: Window) -> Bool {
  @is_active() and not window.is_complete and window.end() - @position < @block_size
}

// Whether the board still needs any of the bytes before this position.
pub fn Download.needs_before(self, position: Int) -> Bool { @is_active() and @position < position }

// Block `index` of a file, counting from 0, as TFTP defines it.
pub spec fn block_of(file: [u8], size: Int, index: Int) -> [u8] {
  start = index * size
  if 0 <= start <= file.size and size >= 0 { file[start..min(start + size, file.size)] } else { [] }
}

// The window still has all that the board needs, and the board has only been told that the file
// ends where it really does.
pub spec fn Download.follows(self, window: Window) -> Bool {
  is_in_window = window.start <= @position <= window.uploaded.size
  is_at_last_block = @position <= window.uploaded.size < @position + @block_size
  match @phase {
    :offering(_) | :ready => is_in_window
    :sent(false) => is_in_window and not is_at_last_block
    :sent(true) => is_in_window and is_at_last_block and window.is_complete
    :ended(:finished) => is_at_last_block and window.is_complete
    :ended(_) => true
  }
}

pub fn Download.next_step(edit self, window: Window, now: MonotonicTime) -> Step {
  proved require @follows(window)
  claim @follows(window)

  // Each block has the right number and the right bytes, and only the file's last one is short.
  claim if result is :send(:block(number, bytes)) {
    number == (@blocks_done + 1) % 65_536
      and bytes == block_of(window.uploaded, @block_size, @blocks_done)
      and (bytes.size == @block_size or window.is_complete)
      and @phase == :sent(bytes.size < @block_size)
  }

  // Only the timer causes a resend.
  claim if result is :send(_) { @retry.sent_at == now }
  claim if result is :send(_) and (old @retry).sent_at is some(earlier) {
    now >= earlier + transfer.resend_after
  }

  claim if result is not :send(_) { @retry == old @retry }
  claim @blocks_done == old @blocks_done

  // A block that has arrived isn't held back.
  claim if old @phase is :ready and old @retry == Retry() and not (old self).is_starved(window) {
    result is :send(:block(_, _))
  }

  if @phase is :ended(outcome) { return :end(outcome) }
  if @retry.next_due(now) is some(due) { return :wait(due) }
  if @phase is :offering(options) {
    return if @retry.attempt(now) { :send(:agreed(options)) } else { @time_out() }
  }

  bytes = window.block_at(@position, @block_size) else return transfer.wait_for_change()
  if not @retry.attempt(now) { return @time_out() }
  @phase = :sent(bytes.size < @block_size)
  :send(:block(block_number(@blocks_done + 1), bytes))
}

fn Download.time_out(edit self) -> Step {
  @phase = :ended(:went_silent)
  :end(:went_silent)
}

pub fn Download.acknowledge(edit self, number: u16) {
  // An acknowledgment of anything but the packet that's in flight changes nothing, not even the
  // timer. Answering each duplicate would double the traffic for the rest of the file.
  claim identical(self, old self) == not match old @phase {
    :offering(_) => number == 0
    :sent(_) => number == (old @blocks_done + 1) % 65_536
    :ready | :ended(_) => false
  }

  // The timer starts afresh only for a new packet.
  claim identical(self, old self) or match old @phase {
    :sent(false) => @phase is :ready and @blocks_done == old @blocks_done + 1
    :sent(true) => @phase is :ended(:finished) and @blocks_done == old @blocks_done
    else => @phase is :ready and @blocks_done == old @blocks_done
  }

  match @phase {
    :offering(_) if number == 0 => @phase = :ready
    :sent(is_last) if number == block_number(@blocks_done + 1) => {
      if is_last {
        @phase = :ended(:finished)
      } else {
        @phase = :ready
        @blocks_done += 1
        @position += @block_size
      }
    }
    else => return
  }

  @retry = Retry()
}

// Ends the transfer early, unless it's over already.
pub fn Download.stop(edit self, take outcome: Outcome) {
  proved require outcome is not :finished

  if @is_active() { @phase = :ended(outcome) }
}

// What a board has once it has put its first `count` blocks together.
spec fn first_blocks(file: [u8], size: Int, count: Int) -> [u8] {
  if count <= 0 {
    []
  } else {
    first_blocks(file, size, count - 1) + block_of(file, size, count - 1)
  }
}

proof fn blocks_join_up(file: [u8], size: Int, count: Int) {
  require size > 0 and count >= 0 and count * size <= file.size
  claim first_blocks(file, size, count) == file[..count * size]

  if count > 0 { blocks_join_up(file, size, count - 1) }
}

// The blocks that a finished board has acknowledged make up the whole upload.
pub proof fn finished_board_has_the_file(download: Download, window: Window) {
  require download.follows(window) and download.phase is :ended(:finished)
  claim window.is_complete
  claim first_blocks(window.uploaded, download.block_size, download.blocks_done + 1)
    == window.uploaded

  blocks_join_up(window.uploaded, download.block_size, download.blocks_done)
}
