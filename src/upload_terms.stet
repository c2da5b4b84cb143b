// The terms that an upload's claims are written in. The server runs none of this.
part of upload

spec fn has_eight_blocks(file_size: Int, block_size: Int) -> Bool {
  file_size >= 8 * block_size and file_size >= 8 * 512
}

pub spec fn Upload.fills(self, window: Window) -> Bool {
  (@blocks_done > 0 or window.uploaded.size == 0) and match @phase {
    :inviting => not window.is_complete and window.room() >= @block_size
    :paused | :ended(_) => not window.is_complete
    :complete(_) => window.is_complete
      and window.start <= @latest_start <= window.uploaded.size < @latest_start + @block_size
  }
}

// How large the laptop's full blocks are, if its next block has this size.
pub spec fn Upload.full_size(self, size: Int) -> Int {
  if @is_size_in_doubt and size == 512 { 512 } else { @block_size }
}

// Whether this is the block that was asked for, and keeps to the sizes that were agreed.
pub spec fn Upload.accepts(self, window: Window, number: u16, size: Int) -> Bool {
  total = window.uploaded.size + size
  is_as_announced = match @announced_size() {
    some(announced) => if size < @full_size(size) { total == announced } else { total <= announced }
    none => true
  }

  @phase is :inviting
    and number == (@blocks_done + 1) % 65_536
    and size <= @full_size(size)
    and is_as_announced
}

spec fn Upload.is_latest(self, window: Window, number: u16, bytes: [u8]) -> Bool {
  number == @blocks_done % 65_536
    and @latest_start <= window.uploaded.size
    and bytes == window.uploaded[@latest_start..]
}

// Whether an empty block with this number may be acknowledged, though it's past the file's end.
pub spec fn Upload.may_follow_end(self, number: u16) -> Bool {
  last = @blocks_done % 65_536
  (last == 65_535 and number <= 1) or (last == 0 and number == 1)
}

pub spec fn Upload.may_acknowledge_at_end(self, number: u16) -> Bool {
  number == @blocks_done % 65_536 or @may_follow_end(number)
}

// The rules for a packet from the laptop, which takes its transfer from `self` to `after`, and the
// window from `held` to `now_held`. The relay and the hub claim these too.
pub spec fn Upload.hears_to(
  self,
  after: Upload,
  received: Packet,
  held: Window,
  now_held: Window,
) -> Bool {
  is_padding = @phase is :complete(_)
    and received is :block(number, bytes)
    and bytes.size == 0
    and @may_follow_end(number)

  // Only a further empty block changes which acknowledgment is repeated, and it has two of its own.
  has_right_repeats = match received {
    :block(number, _) if is_padding and (@padding is none or (@padding == 0 and number == 1)) =>
      after.padding == number
        and after.repeats.first_sent_at is none
        and after.repeats.sent == 0
        and after.repeats.is_stopped == @repeats.is_stopped
    :read_request(_) | :write_request(_) => after.padding == @padding
    else => after.padding == @padding and after.repeats == @repeats
  }

  if not has_right_repeats { return false }

  // Each block is added once and in order, and the first short one ends the file.
  if received is :block(number, bytes) and @accepts(held, number, bytes.size) {
    return now_held.uploaded == held.uploaded + bytes
      and now_held.start == held.start
      and now_held.is_complete == (bytes.size < after.block_size)
      and after.block_size == @full_size(bytes.size)
      and after.blocks_done == @blocks_done + 1
      and after.latest_start == held.uploaded.size
      and after.phase == if now_held.is_complete { :complete(number) } else { :paused }
  }

  // A repeat of the last block is owed an answer, as is padding. No stray block ends the upload.
  is_kept = after.blocks_done == @blocks_done and after.latest_start == @latest_start
  is_kept and identical(now_held, held) and match (@phase, received) {
    (:complete(_), :block(number, bytes)) if is_padding or @is_latest(held, number, bytes) =>
      after.phase == :complete(number)
    (:inviting, :block(number, _)) if number == (@blocks_done + 1) % 65_536 =>
      after.phase is :ended(:failed(_))
    (:complete(_) | :ended(_), _) | (_, :block(_, _)) => after.phase == @phase
    else => after.phase is :ended(_)
  }
}

// Only the latest block that was stored is acknowledged, except that where the numbers wrap it may
// be the one before, or padding. The options give the size in use. Any packet may arrive twice, and
// curl skips a block if the options do. So they never go to a pipe, whose size can't show that a
// block is missing, or to a file that's too short for the server to see that in time.
pub spec fn Upload.may_send(self, sent: Packet) -> Bool {
  match sent {
    :ack(number) => match @phase {
      :inviting =>
        number == @blocks_done % 65_536 or (@blocks_done % 65_536 == 65_535 and number == 65_534)
      :complete(_) => @may_acknowledge_at_end(number)
      :paused | :ended(_) => false
    }
    :agreed(options) => @blocks_done == 0
      and (options.block_size else 512) == @block_size
      and if @agreed.file_size is some(size) { has_eight_blocks(size, @block_size) }
    else => false
  }
}

// The rules for a step of a complete upload, which takes it from `self` to `after`. An answer
// that's owed goes at once. Two more go unasked, 1 s and 2 s after the first, unless they've been
// stopped.
pub spec fn Upload.closes_to(self, after: Upload, step: Step, now: MonotonicTime) -> Bool {
  first_sent_at = @repeats.first_sent_at else now
  is_wanted = not @repeats.is_stopped and @repeats.sent < 2
  due = first_sent_at + if @repeats.sent == 0 { 1s } else { 2s }
  is_owed = @phase is :complete(some(_))
  is_repeat = not is_owed and is_wanted and now >= due
  is_allowed = match step {
    :send(:ack(number)) => if is_owed {
      @phase == :complete(number)
    } else {
      is_repeat
        and if @padding is some(furthest) {
          number == furthest
        } else {
          number == @blocks_done % 65_536
        }
    }
    :send(_) => false
    :wait(until) => not is_owed and not is_repeat and (not is_wanted or until <= due)
    :end(_) => not is_owed and not is_repeat
  }

  is_allowed
    and after.phase is :complete(none)
    and after.padding == @padding
    and after.repeats.first_sent_at == first_sent_at
    and after.repeats.sent == @repeats.sent + Int(is_repeat)
    and after.repeats.is_stopped == @repeats.is_stopped
}
