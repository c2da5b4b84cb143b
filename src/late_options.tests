// Plays curl 7.88 against an upload, on a network that may deliver the options twice, and at any
// time. Any packet may be lost or repeated, and blocks come in any order. Acknowledgments may be
// late, but don't overtake each other.
import random
import ./fake_curl { Curl }
import ./grant
import ./helpers { at, sample_file }
import ./packet { BlockSize, Options, Packet }
import ./upload { Upload }
import ./window { Window }

// Returns none if curl doesn't succeed, and otherwise what the server has stored.
fn try_upload(edit rng: random.Rng, file: [u8], block_size: BlockSize) -> Window? {
  var window = Window(1 << 20)
  var upload =
    Upload(grant.for_laptop(Options { block_size, file_size: file.size }, window.capacity))
  var curl = Curl(file), now = at(0s)
  var options = List<Packet>(), acks = Deque<Packet>(), blocks = List<Packet>()
  for _ in 0..200 {
    var heard: Packet? = none
    match rng.below(8) {
      0 | 1 => {
        upload.resume(window)
        match upload.next_step(now) {
          :send(sent) if sent is :agreed(_) => options.extend(List.filled(rng.below(3), sent))
          :send(sent) => for _ in 0..rng.below(4) { acks.push_back(sent) }
          :wait(_) => if rng.below(3) == 0 { now += 1s }
          :end(_) => {}  // curl may miss the error.
        }
      }
      2 => if rng.below(2) == 0 { heard = options.pop() }
      3 | 4 | 5 => heard = acks.pop_front()
      else => {
        if blocks.is_empty() { continue }
        :block(number, bytes) = blocks.swap_remove(rng.below(blocks.size)) else continue
        upload.receive_block(edit window, number, bytes)
      }
    }

    sent = curl.hear(heard else continue)
    if curl.has_succeeded { return window }
    if sent is some(block) { blocks.extend(List.filled(rng.below(3), block)) }
  }

  none
}

// Most files end at or next to the end of a block, after some blocks of each size.
test "whenever its options come, curl succeeds only if the server has had its whole file" (
  seed: u32,
) {
  var rng = random.new(u64(seed))
  block_size = each<BlockSize>(100, 511, 513, 1428)
  for _ in 0..50 {
    extra = if rng.below(4) == 0 { rng.below(512) } else { rng.below(2) }
    file = sample_file(512 * rng.below(4) + block_size * rng.below(10) + extra)
    stored = try_upload(edit rng, file, block_size) else continue
    expect stored.is_complete and stored.bytes() == file
  }
}
