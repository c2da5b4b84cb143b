// The laptop's transfer, which fills a window. A TFTP client sends a block only when its last one
// has been acknowledged, so holding back that acknowledgment makes it wait for the boards.
//
// This file has plain TFTP, and upload_curl.stet has what curl needs besides.
part upload_curl, upload_terms

import ./grant
import ./invitation { Invitation }
import ./packet { BlockSize, Options, Packet }
import ./repeats { Repeats }
import ./transfer { Outcome, Step, block_number }
import ./window { Window }

pub type Phase =
  | inviting              // The next block has been asked for, and the window has room for it.
  | paused                // The latest block hasn't been acknowledged yet.
  | complete(owed: u16?)  // The file has ended, and this block may still need an answer.
  | ended(Outcome)

pub type Upload {
  pub readonly block_size: BlockSize,
  pub readonly phase: Phase = :inviting,
  pub readonly blocks_done: Size = 0,
  pub readonly latest_start: Size = 0,  // where in the file the latest block starts
  pub readonly invitation: Invitation = Invitation(),
  pub readonly repeats: Repeats = Repeats(),
  agreed: Options,

  // The rest are for curl.

  // The number of the furthest empty block that has followed the file's end.
  pub readonly padding: u16? = none,

  // Whether the request has been answered both with the options and without them. The laptop
  // follows whichever answer it hears first, so its blocks may be of the default size.
  is_size_in_doubt: Bool = false,

  // Whether a block 1 has come since a later one was asked for.
  has_started_over: Bool = false,
}
  claim if @is_size_in_doubt { @blocks_done == 0 }
  claim if @phase is :paused { @blocks_done > 0 }
  claim @phase is :complete(_) or (@repeats == Repeats() and @padding is none)
  claim if @phase is :complete(none) { @repeats.first_sent_at is not none }
  claim if @phase is :complete(some(owed)) { @may_acknowledge_at_end(owed) }
  claim if @padding is some(number) { @may_follow_end(number) }
  claim if @agreed.file_size is some(size) and @block_size != 512 {
    has_eight_blocks(size, @block_size)
  }
  claim if @blocks_done == 0 and @phase is :inviting {
    @block_size == (@agreed.block_size else 512)
  }

pub fn Upload.new(agreed: Options) -> Upload {
  proved require if agreed.file_size is some(file_size) and agreed.block_size is some(block_size) {
    has_eight_blocks(file_size, block_size)
  }

  Upload { block_size: agreed.block_size else packet.default_block_size, agreed }
}

// A client that's reading from a pipe announces a size of 0, so that means that it's unknown.
pub fn Upload.announced_size(self) -> Size? {
  size = try @agreed.file_size
  if size > 0 { size } else { none }
}

pub fn Upload.receive_block(edit self, edit window: Window, number: u16, bytes: [u8]) {
  proved require @fills(window)
  claim @fills(window)
  claim (old self).hears_to(self, :block(number, bytes), old window, window)

  // A block is never owed an answer unless its bytes, if it has any, are the end of what's stored.
  claim if old @phase is not :complete(some(_)) and @phase is :complete(some(_)) {
    window.uploaded.ends_with(bytes)
  }

  latest = block_number(@blocks_done)
  match @phase {
    :inviting if number == block_number(@blocks_done + 1) => @store(edit window, number, bytes)

    // Only a repeat of the last block is answered at once. Other duplicates are left to the timer,
    // because some clients send a block again for each duplicate acknowledgment.
    :inviting if number == latest => @invitation.mark_missed()
    :complete(_) if number == latest => {
      // Other bytes are from the laptop's next upload, if it took a repeat for that one's answer.
      if window.block_at(@latest_start, @block_size) == bytes { @phase = :complete(number) }
    }
    else => @receive_stray_block(number, bytes)
  }
}

// Adds the block that was asked for to the window, or ends the upload if it has the wrong size.
fn Upload.store(edit self, edit window: Window, number: u16, bytes: [u8]) {
  proved require @fills(window) and @phase is :inviting and number == (@blocks_done + 1) % 65_536

  block_size = @block_size_shown_by(bytes)
  if bytes.size > block_size { return @stop(:failed(:block_too_large)) }
  is_last = bytes.size < block_size
  if @announced_size() is some(size) {
    left = size - window.end()
    if bytes.size > left or (is_last and bytes.size < left) { return @stop(:failed(:wrong_size)) }
  }

  @latest_start = window.end()
  window.add(bytes, is_last)
  @block_size = block_size
  @is_size_in_doubt = false
  @blocks_done += 1
  @phase = if is_last { :complete(number) } else { :paused }
}

// The laptop has sent its request again, so it hasn't heard the answer.
pub fn Upload.receive_request_again(edit self) { @invitation.mark_missed() }

// The laptop has gone on to another request, and could take a repeat of this upload's last
// acknowledgment for the answer.
pub fn Upload.stop_repeats(edit self) {
  if @phase is :complete(_) { @repeats.stop() }
}

// Asks for the next block, if the upload is paused and there's room for one.
pub fn Upload.resume(edit self, window: Window) {
  if @phase is :paused and window.room() >= @block_size {
    @phase = :inviting
    @invitation = Invitation()
    @has_started_over = false
  }
}

pub fn Upload.next_step(edit self, now: MonotonicTime) -> Step {
  // A laptop that has been asked for a block is given up no sooner than 10 s later, and by 20 s.
  claim if old @phase is :inviting {
    asked_at = (old @invitation).first_sent_at else now
    match result {
      :send(_) => now <= asked_at + 20s and @invitation.first_sent_at == asked_at
      :wait(until) => now < until <= asked_at + 20s and @invitation == old @invitation
      :end(_) => now >= asked_at + 10s
    }
  }

  claim if result is :send(sent) { @may_send(sent) }
  claim if old @phase is :complete(_) { (old self).closes_to(self, result, now) }

  // A laptop that announces a size is told the options only once.
  claim if result is :send(:agreed(options)) and options.file_size is not none {
    @blocks_done == 0 and (old @invitation).first_sent_at is none
  }

  latest = block_number(@blocks_done)
  match @phase {
    :inviting => {
      if @invitation.waits_until(now) is some(due) { return :wait(due) }
      if not @invitation.attempt(now) {
        outcome = @outcome_of_silence()
        @stop(outcome)
        return :end(outcome)
      }

      is_for_options = @blocks_done == 0 and grant.is_told_to_laptop(@agreed)
      :send(@adapt_for_curl(if is_for_options { :agreed(@agreed) } else { :ack(latest) }))
    }
    :complete(some(owed)) => {
      @phase = :complete(none)
      @repeats.start(now)
      :send(:ack(owed))
    }
    :complete(none) => {
      due = @repeats.next_repeat_at() else return transfer.wait_for_change()
      if now < due { return :wait(due) }
      @repeats.count_one()
      :send(:ack(@padding else latest))
    }
    :paused => transfer.wait_for_change()
    :ended(outcome) => :end(outcome)
  }
}

// Ends the transfer early, unless it's over already.
pub fn Upload.stop(edit self, take outcome: Outcome) {
  if @phase is :inviting | :paused { @phase = :ended(outcome) }
}
