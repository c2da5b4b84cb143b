// What an upload does beyond plain TFTP, to get on with curl 7.88. What curl is granted is decided
// in grant.stet.
part of upload

// Returns the packet that asks for the next block, in place of the one that TFTP would use. Only a
// repeat is ever changed.
fn Upload.adapt_for_curl(edit self, take plain: Packet) -> Packet {
  proved require if plain is :agreed(_) { @blocks_done == 0 }

  if @invitation.attempts == 1 or not grant.may_be_curl(@agreed) { return plain }
  match plain {
    // A plain acknowledgment makes curl send its first block again, and doesn't make it skip one.
    :agreed(_) => {
      @is_size_in_doubt = true
      :ack(0)
    }

    // curl would take a repeat of 65,535 for an acknowledgment of the next block, which may have
    // been lost. An older number makes it send whichever of the two it has got to.
    :ack(65_535) if @invitation.attempts == 2 => :ack(65_534)
    else => plain
  }
}

// The size of the laptop's full blocks. If that's in doubt, its first block settles it.
fn Upload.block_size_shown_by(self, bytes: [u8]) -> BlockSize {
  usual = packet.default_block_size
  if @is_size_in_doubt and bytes.size == usual { usual } else { @block_size }
}

// TFTP would ignore a block that's neither the next nor the latest, but two such mean something.
// They count from any laptop, since curl pads its file even when it announces no size.
fn Upload.receive_stray_block(edit self, number: u16, bytes: [u8]) {
  match @phase {
    :inviting if number == 1 => @has_started_over = true
    :complete(_) if bytes.is_empty() and is_padding(number, last: block_number(@blocks_done)) => {
      @phase = :complete(number)
      if @padding is some(furthest) and furthest >= number { return }
      @padding = number
      @repeats.restart()
    }
    else => {}
  }
}

// curl won't stop at a block that's numbered 65,535 or 0, so it pads its file with empty ones. Its
// block 1 may come without block 0, since it takes a repeat of 65,535 for an answer to that one.
table is_padding(number: u16, last: u16) -> Bool {
  0 or 1 | 65_535 => true
  1      | 0      => true
  _      | _      => false
}

// A silent laptop isn't told that it's given up. But a curl that has lost its place is still there,
// and would otherwise wait for a long time.
fn Upload.outcome_of_silence(self) -> Outcome {
  if @has_started_over { :failed(:started_over) } else { :went_silent }
}
