import ./fake_curl { Curl }
import ./helpers { at, sample_file }

// Returns an upload with blocks of 8 bytes, which has stored its first one.
fn started(edit window: Window) -> Upload {
  var upload = Upload(Options { block_size: 8 })
  expect upload.next_step(at(0s)) == :send(:agreed(Options { block_size: 8 }))
  upload.receive_block(edit window, 1, "12345678")
  upload
}

test "an upload with no options begins with an acknowledgment of block 0" {
  var upload = Upload(Options {})
  expect upload.next_step(at(0s)) == :send(:ack(0))
}

test "a block isn't acknowledged until there's room for the next" {
  var window = Window(1024)
  window.add("a".repeat(1009), is_last: false)
  var upload = started(edit window)
  upload.resume(window)
  expect upload.next_step(at(1h)) == transfer.wait_for_change()

  window.discard_before(1)
  upload.resume(window)
  expect upload.next_step(at(1h)) == :send(:ack(1))
}

test "a duplicate or stray block isn't stored or answered" {
  var window = Window(1024)
  var upload = started(edit window)
  upload.resume(window)
  expect upload.next_step(at(0s)) == :send(:ack(1))

  upload.receive_block(edit window, each(0, 1, 3), "abc")
  expect window.end() == 8 and not window.is_complete
  expect upload.next_step(at(0s)) == :wait(at(1s))
}

// Returns the seconds at which a laptop is asked for block 2 before it's given up, if all that it
// sends is block 1 again, just before each of the given seconds.
fn seconds_asked(repeats: [Int]) -> List<Int> {
  var window = Window(1024), asked = List<Int>()
  var upload = started(edit window)
  upload.resume(window)
  for second in 0..20 {
    if repeats.has(second) { upload.receive_block(edit window, 1, "12345678") }
    if upload.next_step(at(1s * second)) == :send(:ack(1)) { asked.push(second) }
  }

  expect upload.next_step(at(19s)) == :wait(at(19.5s))
  expect upload.next_step(at(19.5s)) == :end(:went_silent)
  asked
}

test "a silent laptop is tried ten times, with a silence in which it can send its block again" {
  expect seconds_asked([]) == [0, 1, 2, 13, 14, 15, 16, 17, 18, 19]
}

test "a laptop that repeats its previous block in the silence doesn't have to wait for its end" {
  expect seconds_asked([5]) == [0, 1, 2, 5, 13, 14, 15, 16, 17, 18]
  expect seconds_asked([3, 4, 5, 6, 7, 8, 9]) == [0, 1, 2, 3, 4, 5, 6, 7, 8, 9]
}

test "a repeat that has been answered doesn't break the silence" {
  expect seconds_asked([each(0, 1, 2)]) == seconds_asked([])
}

test "a laptop is always tried ten times, whatever it repeats" (repeats: [Bool; 20]) {
  seconds = List.filled_by(20, second => second).filter(second => repeats[second])
  expect seconds_asked(seconds).size == 10
}

test "a laptop that goes back to block 1, and never sends the next, is told when it's given up" {
  var window = Window(1024)
  var upload = started(edit window)
  goes_on = each(false, true)
  for number in if goes_on { [2, 1, 3] } else { [2, 1, 1] } {
    upload.resume(window)
    upload.receive_block(edit window, u16(number), "12345678")
  }

  upload.resume(window)
  expect upload.next_step(at(0s)) is :send(_)
  expect upload.next_step(at(19.5s))
    == :end(if goes_on { :went_silent } else { :failed(:started_over) })
}

test "a short block ends the file, and is acknowledged each time that it comes" {
  var window = Window(1024)
  var upload = started(edit window)
  upload.resume(window)
  last = each("", "abc")
  for time in [0s, 500ms] {
    upload.receive_block(edit window, 2, last)
    expect window.is_complete and window.end() == 8 + last.size
    expect upload.next_step(at(time)) == :send(:ack(2))
    expect upload.next_step(at(time)) == :wait(at(1s))
  }

  for time in [1s, 2s] { expect upload.next_step(at(time)) == :send(:ack(2)) }

  expect upload.next_step(at(1h)) == transfer.wait_for_change()
}

test "a block that's larger than agreed ends the upload" {
  var window = Window(1024), upload = Upload(Options { block_size: 8 })
  upload.receive_block(edit window, 1, "123456789")
  expect upload.next_step(at(0s)) == :end(:failed(:block_too_large))
  expect window.end() == 0 and not window.is_complete
}

test "an upload has to be the size that it announced, unless that was 0" {
  (file_size, last_size, is_accepted) = each(
    (515, 3, true),
    (512, 0, true),
    (0, 3, true),
    (514, 3, false),
    (516, 3, false),
    (1023, 512, false),
  )
  var window = Window(1024), upload = Upload(Options { file_size })
  upload.receive_block(edit window, 1, "a".repeat(512))
  upload.resume(window)
  upload.receive_block(edit window, 2, "a".repeat(last_size))
  expect window.is_complete == is_accepted
  expect upload.next_step(at(0s))
    == if is_accepted { :send(:ack(2)) } else { :end(:failed(:wrong_size)) }
}

// Returns an upload that has had to answer its request twice.
fn answered_twice(block_size: BlockSize, file_size: Size) -> Upload {
  options = Options { block_size, file_size }
  var upload = Upload(options)
  expect upload.next_step(at(0s)) == :send(:agreed(options))
  expect upload.next_step(at(1s)) == :send(:ack(0))
  upload
}

test "after both answers to a request, the first block shows which one the laptop heard" {
  (asked, first_size, is_full) = each(
    (1428, 1428, true),
    (1428, 513, false),
    (1428, 512, true),
    (1428, 511, false),
    (100, 512, true),
    (100, 101, false),
    (100, 100, true),
    (100, 99, false),
  )
  var window = Window(4096), upload = answered_twice(asked, file_size: 20_000)
  upload.receive_block(edit window, 1, "a".repeat(first_size))
  expect not window.is_complete
  if is_full {
    expect upload.block_size == first_size and window.end() == first_size
  } else {
    expect upload.phase is :ended(:failed(_)) and window.end() == 0
  }
}

test "a later block of 512 bytes is just a short one" {
  var window = Window(16_384), upload = answered_twice(1428, file_size: 8 * 1428 + 512)
  for number in 1..=8 {
    upload.receive_block(edit window, u16(number), "a".repeat(1428))
    upload.resume(window)
  }

  upload.receive_block(edit window, 9, "a".repeat(512))
  expect window.is_complete
}

test "the options are repeated to a laptop that announces no size" {
  options = Options { block_size: 1428 }
  var upload = Upload(options)
  for second in 0..3 {
    expect upload.next_step(at(1s * second)) == :send(:agreed(options))
  }
}

// Plays curl until it exits, with blocks of 8 bytes, as if it had sent `skipped` of them already.
// Packets are counted from 0 in both directions, and those in `lost` don't arrive. Returns how long
// it took, which is a minute if curl was left to its own timer.
fn time_curl(skipped: Size, file: [u8], lost: [Int]) -> Duration {
  agreed = Options { block_size: 8, file_size: file.size }
  var upload = Upload { block_size: 8, blocks_done: skipped, agreed }
  var window = Window(1024), now = at(0s), packets = 0
  var curl = Curl.partway(blocks_done: skipped, block_size: 8, rest: file)
  while now < at(1m) {
    upload.resume(window)
    match upload.next_step(now) {
      :send(:ack(acknowledged)) => {
        packets += 1
        if lost.has(packets - 1) { continue }
        :block(number, bytes) = curl.hear(:ack(acknowledged)) else {
          expect curl.has_succeeded and window.is_complete and window.block_at(0, 1024) == file
          return now - at(0s)
        }

        packets += 1
        if not lost.has(packets - 1) { upload.receive_block(edit window, number, bytes) }
      }
      :wait(until) => now = until
      else => break
    }
  }

  1m
}

// After either of these, files of up to 51 bytes end at each number from 65,533 to 3.
fn before_a_wrap() -> Size { each(65_532, 131_068) }

test "with nothing lost, curl exits at once, whatever its last block's number" {
  expect time_curl(before_a_wrap(), sample_file(each(0..=51)), lost: []) == 0s
}

test "curl gets over any one lost packet within 2 s, wherever the block numbers wrap" {
  file = sample_file(8 * each(0..=6) + each(0, 3))
  expect time_curl(before_a_wrap(), file, lost: [each(0..15)]) <= 2s
}

test "past a file's end, only an empty block between 65,535 and 1 is ever acknowledged" {
  blocks = each(1, 2, 65_534, 65_535, 65_536, 65_537, 131_071, 131_072)
  last = block_number(blocks)
  var upload = Upload { block_size: 8, blocks_done: blocks - 1, agreed: Options { block_size: 8 } }
  var window = Window(1024)
  upload.receive_block(edit window, last, "end")
  expect upload.next_step(at(0s)) == :send(:ack(last))

  for _ in 0..2 {
    number = block_number(blocks + each(-1, 1, 2, 3))
    bytes = each("", "abc")
    upload.receive_block(edit window, number, bytes)
    is_allowed = bytes == "" and (last, number) is (65_535, 0) | (65_535, 1) | (0, 1)
    expect upload.next_step(at(0s)) == if is_allowed { :send(:ack(number)) } else { :wait(at(1s)) }
  }

  expect window.block_at(0, 1024) == "end".bytes
}

test "any two lost packets cost curl at most a second each, from its second block to its exit" {
  lost = [each(0..14), each(0..14)]
  file = sample_file(each(0, 7, 8, 35))
  expect time_curl(skipped: 1, file, lost) <= 1s * Set.of(lost).size
}

test "it's the furthest empty block whose acknowledgment is repeated, unless a request has come" {
  var upload = Upload { block_size: 8, blocks_done: 65_534, agreed: Options { block_size: 8 } }
  var window = Window(1024)
  upload.receive_block(edit window, 65_535, "end")
  for time in [0s, 1s, 2s] { expect upload.next_step(at(time)) == :send(:ack(65_535)) }

  has_moved_on = each(false, true)
  if has_moved_on { upload.stop_repeats() }
  for (number, bytes) in [(0, ""), (1, ""), (0, ""), (65_535, "end")] {
    upload.receive_block(edit window, u16(number), bytes)
    expect upload.next_step(at(2s)) == :send(:ack(u16(number)))
  }

  if not has_moved_on {
    for time in [3s, 4s] {
      expect upload.next_step(at(time - 1ms)) == :wait(at(time))
      expect upload.next_step(at(time)) == :send(:ack(1))
    }
  }

  expect upload.next_step(at(1h)) == transfer.wait_for_change()
}
