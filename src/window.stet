// The part of an upload that's in memory. Bytes are added at its end and discarded from its start,
// and every position counts from the beginning of the file.
import ./packet

// There has to be room for two of the protocol's usual blocks.
pub type Capacity = Int where 2 * packet.default_block_size <= it <= 1 << 30

pub type Window {
  pub readonly capacity: Capacity,
  pub readonly start: Size = 0,
  pub readonly is_complete: Bool = false,  // whether the file's last byte has been added
  held: Deque<u8> = Deque(),

  // Every byte that was ever added. It's only for proofs, and isn't stored.
  pub readonly uploaded: ProofOnly<List<u8>> = proof_only([]),
}
  claim @held.size <= @capacity
  claim @uploaded.size <= Size.largest()
  claim @start + @held.size == @uploaded.size
  claim every i in 0..@held.size { @held[i] == @uploaded[@start + i] }

pub fn Window.new(capacity: Capacity) -> Window { Window { capacity } }

pub fn Window.end(self) -> Int {
  claim result == @uploaded.size

  @start + @held.size
}

pub fn Window.room(self) -> Int { @capacity - @held.size }

pub fn Window.holds_beginning(self) -> Bool { @start == 0 }

pub fn Window.bytes(self) -> List<u8> {
  claim result == @uploaded[@start..]

  List.filled_by(@held.size, i => @held[i])
}

pub fn Window.add(edit self, bytes: [u8], is_last: Bool) {
  proved require not @is_complete and bytes.size <= @room()
  claim @uploaded == old @uploaded + bytes
  claim @is_complete == is_last

  if Size.of(@end() + bytes.size) is none { panic("no upload lasts for 2^56 bytes") }
  for byte in bytes { @held.push_back(byte) }
  @uploaded = proof_only(@uploaded + bytes)
  @is_complete = is_last
}

pub fn Window.discard_before(edit self, position: Int) {
  proved require @start <= position <= @end()
  claim @start == position

  for _ in @start..position { @held.pop_front() }
  @start = position
}

// Returns the block of `size` bytes at `position`, or none if it hasn't all arrived yet. A short
// block tells its reader that the file is over, so only a complete file has one.
pub fn Window.block_at(self, position: Int, size: Size) -> List<u8>? {
  proved require @start <= position <= @end()
  claim (result is not none) == (@is_complete or position + size <= @uploaded.size)
  claim if result is some(bytes) {
    bytes == @uploaded[position..min(position + size, @uploaded.size)]
  }

  available = @end() - position
  if available < size and not @is_complete { return none }
  List.filled_by(min(size, available), i => @held[position - @start + i])
}
