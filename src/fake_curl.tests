// Plays curl 7.88 as a laptop, with each of its quirks. Its timer is left to the test.
import ./packet { BlockSize, Packet }

pub type Curl {
  file: List<u8>,
  block_size: BlockSize = 512,
  number: u16 = 0,          // that of its latest block
  bytes: List<u8>? = none,  // that block's bytes, or none before its first
  bytes_sent: Size = 0,
  pub readonly has_skipped_a_block: Bool = false,
  pub readonly has_succeeded: Bool = false,
}

pub fn Curl.new(file: [u8]) -> Curl { Curl { file: copy file } }

// A curl that has sent this many full blocks before the given bytes.
pub fn Curl.partway(blocks_done: Size, block_size: BlockSize, rest: [u8]) -> Curl {
  Curl { file: copy rest, block_size, number: u16.wrap(blocks_done) }
}

// Returns the block that it sends in answer to the options or an acknowledgment.
pub fn Curl.hear(edit self, received: Packet) -> Packet? {
  match received {
    // It starts its numbers again whenever it hears the options, but reads on in its file.
    :agreed(options) => {
      @block_size = options.block_size else 512
      @number = 1
      if @bytes is not none { @has_skipped_a_block = true }
    }

    // It takes an acknowledgment of 65,535 for one of block 0.
    :ack(number) if number == @number or (number == 65_535 and @number == 0) => @number +%= 1

    // It sends its latest block again for any other.
    :ack(_) => return :block(@number, try @bytes)
    else => panic("it expects only the options or an acknowledgment")
  }

  // It only looks for its file's end when the next block would be numbered 2 or more.
  if @number > 1 and @bytes is some(latest) and latest.size < @block_size {
    @has_succeeded = true
    return none
  }

  next = copy @file[@bytes_sent..].first_items(@block_size)
  @bytes_sent += next.size
  @bytes = next
  :block(@number, next)
}
