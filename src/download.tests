import ./helpers { address, at, sample_file }

fn window_with(bytes: [u8], is_last: Bool = true) -> Window {
  var window = Window(1 << 20)
  window.add(bytes, is_last)
  window
}

fn send_block(number: u16, bytes: [u8]) -> Step { :send(:block(number, copy bytes)) }

// Returns a download with blocks of 8 bytes, whose options have been acknowledged.
fn started(window: Window) -> Download {
  var download = Download(address(1), Options { block_size: 8 }, patience: 3s)
  expect download.next_step(window, at(0s)) == :send(:agreed(Options { block_size: 8 }))
  download.acknowledge(0, at(0s))
  download
}

test "a board that asks for no options gets blocks of 512 bytes at once" {
  file = sample_file(513)
  window = window_with(file)
  var download = Download(address(1), Options {}, patience: 3s)
  expect download.next_step(window, at(0s)) == send_block(1, file[..512])
  download.acknowledge(1, at(0s))
  expect download.next_step(window, at(0s)) == send_block(2, file[512..])
  download.acknowledge(2, at(0s))
  expect download.next_step(window, at(0s)) == :end(:finished)
}

test "a full last block is followed by an empty one, once the upload is known to be over" {
  var window = window_with("12345678", is_last: false)
  var download = started(window)
  expect download.next_step(window, at(0s)) == send_block(1, "12345678")
  download.acknowledge(1, at(0s))
  expect download.next_step(window, at(1h)) == transfer.wait_for_change()

  window.add("", is_last: true)
  expect download.next_step(window, at(1h)) == send_block(2, "")
  download.acknowledge(2, at(1h))
  expect download.next_step(window, at(1h)) == :end(:finished)
}

test "a duplicate or stray acknowledgment doesn't cause a resend, or put one off" {
  window = window_with("12345678abc")
  var download = started(window)
  _ = download.next_step(window, at(0s))
  download.acknowledge(1, at(0s))
  expect download.next_step(window, at(0s)) == send_block(2, "abc")

  download.acknowledge(each(0, 1, 3), at(0s))
  expect download.next_step(window, at(999ms)) == :wait(at(1s))
  expect download.next_step(window, at(1s)) == send_block(2, "abc")
}

test "a silent board is tried once a second, ten times" {
  window = window_with("abc")
  var download = started(window)
  for second in 0..10 {
    expect download.next_step(window, at(1s * second)) == send_block(1, "abc")
  }

  expect download.next_step(window, at(10s)) == :end(:went_silent)
}

test "a board that never acknowledges its options is given up in the same way" {
  window = window_with("abc")
  options = Options { block_size: 8 }
  var download = Download(address(1), options, patience: 3s)
  for second in 0..10 {
    expect download.next_step(window, at(1s * second)) == :send(:agreed(options))
  }

  expect download.next_step(window, at(10s)) == :end(:went_silent)
}

test "block numbers go on from 65,535 to 0" {
  file = sample_file(8 * 65_537)
  window = window_with(file)
  var download = started(window), numbers = List<u16>(), received = List<u8>()
  while download.next_step(window, at(0s)) is :send(:block(number, bytes)) {
    numbers.push(number)
    received.extend(bytes)
    download.acknowledge(number, at(0s))
  }

  expect numbers[65_534..] == [65_535, 0, 1, 2]
  expect received == file and download.phase == :ended(:finished)
}
