// The laptop's transfer, which fills a window. A TFTP client sends a block only when its last one
// has been acknowledged, so holding back that acknowledgment makes it wait for the boards.
import ./invitation { Invitation }
import ./packet { BlockSize, Options, Packet }
import ./repeats { Repeats }
import ./transfer { Outcome, Step, block_number }
import ./window { Window }

// curl starts its block numbers again whenever it hears the options, but reads on in its file. If
// they come late and twice, it can send its first seven blocks under numbers that the server
// acknowledges for others. If one of those ended the file, it would take that for success.
const min_blocks_for_options = 8

pub type Phase =
  | inviting              // The next block has been asked for, and the window has room for it.
  | paused                // The latest block hasn't been acknowledged yet.
  | complete(owed: u16?)  // The file has ended, and this block may still need an answer.
  | ended(Outcome)

pub type Upload {
  pub readonly block_size: BlockSize,
  pub readonly phase: Phase = :inviting,
  pub readonly blocks_done: Size = 0,
  pub readonly latest_start: Size = 0,  // where in the file the latest block starts
  pub readonly invitation: Invitation = Invitation(),
  pub readonly repeats: Repeats = Repeats(),
  agreed: Options,

  // The number of the furthest empty block that has followed the file's end.
  pub readonly padding: u16? = none,

  // Whether the request has been answered both with the options and without them. The laptop
  // follows whichever answer it hears first, so its blocks may be of the default size.
  is_size_in_doubt: Bool = false,

  // Whether a block 1 has come since a later one was asked for.
  has_started_over: Bool = false,
}
  claim if @is_size_in_doubt { @blocks_done == 0 }
  claim if @phase is :paused { @blocks_done > 0 }
  claim @phase is :complete(_) or (@repeats == Repeats() and @padding is none)
  claim if @phase is :complete(none) { @repeats.first_sent_at is not none }
  claim if @phase is :complete(some(owed)) { @may_acknowledge_at_end(owed) }
  claim if @padding is some(number) { @may_follow_end(number) }
  claim if @agreed.file_size is some(size) and @block_size != 512 {
    has_eight_blocks(size, @block_size)
  }
  claim if @blocks_done == 0 and @phase is :inviting {
    @block_size == (@agreed.block_size else 512)
  }

pub fn Upload.new(asked: Options) -> Upload {
  agreed = if needs_default_blocks(asked) { Options { ..asked, block_size: none } } else { asked }
  Upload { block_size: agreed.block_size else packet.default_block_size, agreed }
}

// A pipe announces a size of 0, so it counts as a short file.
fn needs_default_blocks(asked: Options) -> Bool {
  file_size = asked.file_size else return false
  block_size = asked.block_size else return false
  file_size < min_blocks_for_options * max(block_size, packet.default_block_size)
}

spec fn has_eight_blocks(file_size: Int, block_size: Int) -> Bool {
  file_size >= 8 * block_size and file_size >= 8 * 512
}

// A client that's reading from a pipe announces a size of 0, so that means that it's unknown.
pub fn Upload.announced_size(self) -> Size? {
  size = try @agreed.file_size
  if size > 0 { size } else { none }
}

pub spec fn Upload.fills(self, window: Window) -> Bool {
  (@blocks_done > 0 or window.uploaded.size == 0) and match @phase {
    :inviting => not window.is_complete and window.room() >= @block_size
    :paused | :ended(_) => not window.is_complete
    :complete(_) => window.is_complete
      and window.start <= @latest_start <= window.uploaded.size < @latest_start + @block_size
  }
}

// How large the laptop's full blocks are, if its next block has this size.
pub spec fn Upload.full_size(self, size: Int) -> Int {
  if @is_size_in_doubt and size == 512 { 512 } else { @block_size }
}

// Whether this is the block that was asked for, and keeps to the sizes that were agreed.
pub spec fn Upload.accepts(self, window: Window, number: u16, size: Int) -> Bool {
  total = window.uploaded.size + size
  is_as_announced = match @announced_size() {
    some(announced) => if size < @full_size(size) { total == announced } else { total <= announced }
    none => true
  }

  @phase is :inviting
    and number == (@blocks_done + 1) % 65_536
    and size <= @full_size(size)
    and is_as_announced
}

spec fn Upload.is_latest(self, window: Window, number: u16, bytes: [u8]) -> Bool {
  number == @blocks_done % 65_536
    and @latest_start <= window.uploaded.size
    and bytes == window.uploaded[@latest_start..]
}

// Whether an empty block with this number may be acknowledged, though it's past the file's end.
pub spec fn Upload.may_follow_end(self, number: u16) -> Bool {
  last = @blocks_done % 65_536
  (last == 65_535 and number <= 1) or (last == 0 and number == 1)
}

pub spec fn Upload.may_acknowledge_at_end(self, number: u16) -> Bool {
  number == @blocks_done % 65_536 or @may_follow_end(number)
}

// The rules for a packet from the laptop, which takes its transfer from `self` to `after`, and the
// window from `held` to `now_held`. The relay and the hub claim these too.
pub spec fn Upload.hears_to(
  self,
  after: Upload,
  received: Packet,
  held: Window,
  now_held: Window,
) -> Bool {
  is_padding = @phase is :complete(_)
    and received is :block(number, bytes)
    and bytes.size == 0
    and @may_follow_end(number)

  // Only a further empty block changes which acknowledgment is repeated, and it has two of its own.
  has_right_repeats = match received {
    :block(number, _) if is_padding and (@padding is none or (@padding == 0 and number == 1)) =>
      after.padding == number
        and after.repeats.first_sent_at is none
        and after.repeats.sent == 0
        and after.repeats.is_stopped == @repeats.is_stopped
    :read_request(_) | :write_request(_) => after.padding == @padding
    else => after.padding == @padding and after.repeats == @repeats
  }

  if not has_right_repeats { return false }

  // Each block is added once and in order, and the first short one ends the file.
  if received is :block(number, bytes) and @accepts(held, number, bytes.size) {
    return now_held.uploaded == held.uploaded + bytes
      and now_held.start == held.start
      and now_held.is_complete == (bytes.size < after.block_size)
      and after.block_size == @full_size(bytes.size)
      and after.blocks_done == @blocks_done + 1
      and after.latest_start == held.uploaded.size
      and after.phase == if now_held.is_complete { :complete(number) } else { :paused }
  }

  // A repeat of the last block is owed an answer, as is padding. No stray block ends the upload.
  is_kept = after.blocks_done == @blocks_done and after.latest_start == @latest_start
  is_kept and identical(now_held, held) and match (@phase, received) {
    (:complete(_), :block(number, bytes)) if is_padding or @is_latest(held, number, bytes) =>
      after.phase == :complete(number)
    (:inviting, :block(number, _)) if number == (@blocks_done + 1) % 65_536 =>
      after.phase is :ended(:failed(_))
    (:complete(_) | :ended(_), _) | (_, :block(_, _)) => after.phase == @phase
    else => after.phase is :ended(_)
  }
}

// Only the latest block that was stored is acknowledged, except that where the numbers wrap it may
// be the one before, or padding. The options give the size in use. Any packet may arrive twice, and
// curl skips a block if the options do. So they never go to a pipe, whose size can't show that a
// block is missing, or to a file that's too short for the server to see that in time.
pub spec fn Upload.may_send(self, sent: Packet) -> Bool {
  match sent {
    :ack(number) => match @phase {
      :inviting =>
        number == @blocks_done % 65_536 or (@blocks_done % 65_536 == 65_535 and number == 65_534)
      :complete(_) => @may_acknowledge_at_end(number)
      :paused | :ended(_) => false
    }
    :agreed(options) => @blocks_done == 0
      and (options.block_size else 512) == @block_size
      and if @agreed.file_size is some(size) { has_eight_blocks(size, @block_size) }
    else => false
  }
}

// The rules for a step of a complete upload, which takes it from `self` to `after`. An answer
// that's owed goes at once. Two more go unasked, 1 s and 2 s after the first, unless they've been
// stopped.
pub spec fn Upload.closes_to(self, after: Upload, step: Step, now: MonotonicTime) -> Bool {
  first_sent_at = @repeats.first_sent_at else now
  is_wanted = not @repeats.is_stopped and @repeats.sent < 2
  due = first_sent_at + if @repeats.sent == 0 { 1s } else { 2s }
  is_owed = @phase is :complete(some(_))
  is_repeat = not is_owed and is_wanted and now >= due
  is_allowed = match step {
    :send(:ack(number)) => if is_owed {
      @phase == :complete(number)
    } else {
      is_repeat
        and if @padding is some(furthest) {
          number == furthest
        } else {
          number == @blocks_done % 65_536
        }
    }
    :send(_) => false
    :wait(until) => not is_owed and not is_repeat and (not is_wanted or until <= due)
    :end(_) => not is_owed and not is_repeat
  }

  is_allowed
    and after.phase is :complete(none)
    and after.padding == @padding
    and after.repeats.first_sent_at == first_sent_at
    and after.repeats.sent == @repeats.sent + Int(is_repeat)
    and after.repeats.is_stopped == @repeats.is_stopped
}

pub fn Upload.receive_block(edit self, edit window: Window, number: u16, bytes: [u8]) {
  proved require @fills(window)
  claim @fills(window)
  claim (old self).hears_to(self, :block(number, bytes), old window, window)

  // A block is never owed an answer unless its bytes, if it has any, are the end of what's stored.
  claim if old @phase is not :complete(some(_)) and @phase is :complete(some(_)) {
    window.uploaded.ends_with(bytes)
  }

  match @phase {
    :inviting if number == block_number(@blocks_done + 1) => {
      usual = packet.default_block_size
      block_size = if @is_size_in_doubt and bytes.size == usual { usual } else { @block_size }
      if bytes.size > block_size { return @stop(:failed(:block_too_large)) }
      is_last = bytes.size < block_size
      if @announced_size() is some(size) {
        left = size - window.end()
        if bytes.size > left or (is_last and bytes.size < left) {
          return @stop(:failed(:wrong_size))
        }
      }

      @latest_start = window.end()
      window.add(bytes, is_last)
      @block_size = block_size
      @is_size_in_doubt = false
      @blocks_done += 1
      @phase = if is_last { :complete(number) } else { :paused }
    }

    // Only a repeat of the last block is answered at once. Other duplicates are left to the timer,
    // because some clients send a block again for each duplicate acknowledgment.
    :complete(_) if number == block_number(@blocks_done) => {
      // Other bytes are from the laptop's next upload, if it took a repeat for that one's answer.
      if window.block_at(@latest_start, @block_size) == bytes { @phase = :complete(number) }
    }
    :inviting if number == block_number(@blocks_done) => @invitation.mark_missed()
    :inviting if number == 1 => @has_started_over = true

    :complete(_) if bytes.is_empty() and is_padding(number, last: block_number(@blocks_done)) => {
      @phase = :complete(number)
      if @padding is some(furthest) and furthest >= number { return }
      @padding = number
      @repeats.restart()
    }
    else => {}
  }
}

// curl won't stop at a block that's numbered 65,535 or 0, so it pads its file with empty ones. Its
// block 1 may come without block 0, since it takes a repeat of 65,535 for an answer to that one.
table is_padding(number: u16, last: u16) -> Bool {
  0 or 1 | 65_535 => true
  1      | 0      => true
  _      | _      => false
}

// The laptop has sent its request again, so it hasn't heard the answer.
pub fn Upload.receive_request_again(edit self) { @invitation.mark_missed() }

// The laptop has gone on to another request, and could take a repeat of this upload's last
// acknowledgment for the answer.
pub fn Upload.stop_repeats(edit self) {
  if @phase is :complete(_) { @repeats.stop() }
}

// Asks for the next block, if the upload is paused and there's room for one.
pub fn Upload.resume(edit self, window: Window) {
  if @phase is :paused and window.room() >= @block_size {
    @phase = :inviting
    @invitation = Invitation()
    @has_started_over = false
  }
}

pub fn Upload.next_step(edit self, now: MonotonicTime) -> Step {
  // A laptop that has been asked for a block is given up no sooner than 10 s later, and by 20 s.
  claim if old @phase is :inviting {
    asked_at = (old @invitation).first_sent_at else now
    match result {
      :send(_) => now <= asked_at + 20s and @invitation.first_sent_at == asked_at
      :wait(until) => now < until <= asked_at + 20s and @invitation == old @invitation
      :end(_) => now >= asked_at + 10s
    }
  }

  claim if result is :send(sent) { @may_send(sent) }
  claim if old @phase is :complete(_) { (old self).closes_to(self, result, now) }

  // A laptop that announces a size is told the options only once.
  claim if result is :send(:agreed(options)) and options.file_size is not none {
    @blocks_done == 0 and (old @invitation).first_sent_at is none
  }

  latest = block_number(@blocks_done)
  match @phase {
    :inviting => {
      if @invitation.next_due(now) is some(due) { return :wait(due) }
      is_repeat = @invitation.first_sent_at is not none
      if not @invitation.attempt(now) {
        // A curl that has lost its place is still there, and would otherwise wait for a long time.
        outcome: Outcome = if @has_started_over { :failed(:started_over) } else { :went_silent }
        @stop(outcome)
        return :end(outcome)
      }

      // curl would take a repeat of 65,535 for an acknowledgment of the next block, which may have
      // been lost. An older number makes it send whichever of the two it has got to.
      if latest == 65_535 and @invitation.attempts == 2 and @may_be_curl() {
        return :send(:ack(latest - 1))
      }

      if @blocks_done > 0 or not @needs_options() { return :send(:ack(latest)) }
      if not is_repeat or not @may_be_curl() { return :send(:agreed(@agreed)) }

      // A plain acknowledgment makes curl send its first block again, and doesn't make it skip one.
      @is_size_in_doubt = true
      :send(:ack(0))
    }
    :complete(some(owed)) => {
      @phase = :complete(none)
      @repeats.start(now)
      :send(:ack(owed))
    }
    :complete(none) => {
      due = @repeats.next_due() else return transfer.wait_for_change()
      if now < due { return :wait(due) }
      @repeats.count_one()
      :send(:ack(@padding else latest))
    }
    :paused => transfer.wait_for_change()
    :ended(outcome) => :end(outcome)
  }
}

// curl announces a size unless it's told to use no options.
fn Upload.may_be_curl(self) -> Bool { @agreed.file_size is not none }

// curl skips a block of its file if it hears the options twice. So it's only told them if they
// change the size of its blocks.
fn Upload.needs_options(self) -> Bool {
  if @may_be_curl() { @block_size != packet.default_block_size } else { @agreed != Options {} }
}

// Ends the transfer early, unless it's over already.
pub fn Upload.stop(edit self, take outcome: Outcome) {
  if @phase is :inviting | :paused { @phase = :ended(outcome) }
}
