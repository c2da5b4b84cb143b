// Decides what a client gets of the options that it asks for.
import ./packet { BlockSize, Options }
import ./window { Capacity }

// The window moves by a whole upload block. So a board that a loss has left a buffer behind holds
// up the others until it has read that much, and that time isn't given back.
const max_upload_block_size = 8192

// curl starts its block numbers again whenever it hears the options, but reads on in its file. If
// they come late and twice, it can send its first seven blocks under numbers that the server
// acknowledges for others. If one of those ended the file, it would take that for success.
const min_blocks_for_curl = 8

// curl announces a size unless it's told to use no options.
pub fn may_be_curl(options: Options) -> Bool { options.file_size is not none }

pub fn for_board(asked: Options, buffer: Capacity, file_size: Size?) -> Options {
  Options {
    block_size: block_size_within(asked, buffer, limit: packet.max_block_size),
    file_size: if asked.file_size is none { none } else { file_size },
  }
}

// A request that's the same as an earlier upload's, from the same port, may be only a late copy.
pub fn for_laptop(asked: Options, buffer: Capacity, may_be_a_copy: Bool = false) -> Options {
  block_size = block_size_within(asked, buffer, limit: max_upload_block_size) else return asked

  // curl listens to any port, so options in answer to a copy would make it skip a block.
  is_risky = may_be_curl(asked) and (may_be_a_copy or is_short(asked, block_size))
  Options { ..asked, block_size: if is_risky { none } else { block_size } }
}

// A block from each side has to fit in the buffer.
fn block_size_within(asked: Options, buffer: Capacity, limit: BlockSize) -> BlockSize? {
  min(min(try asked.block_size, limit), buffer / 2)
}

// A pipe announces a size of 0, so it counts as a short file.
fn is_short(asked: Options, block_size: BlockSize) -> Bool {
  asked.file_size is some(size)
    and size < min_blocks_for_curl * max(block_size, packet.default_block_size)
}

// Whether a laptop is told what it was granted, or just asked for its first block. curl skips a
// block if it hears the options twice, so it's only told them if they change its block size.
pub fn is_told_to_laptop(granted: Options) -> Bool {
  if not may_be_curl(granted) { return granted != Options {} }
  granted.block_size is some(size) and size != packet.default_block_size
}
