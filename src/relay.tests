import ./helpers { address, at, sample_file }
import ./packet { BlockSize }

const settings = Settings { buffer: 1024, keep: 5m, patience: 3s }
const first = DownloadId(1)
const second = DownloadId(2)

// Joins a board that has an address to itself.
fn Relay.add(edit self, id: DownloadId, asked: Options) { @join(id, address(Int(id)), asked) }

// A relay with a laptop that answers at once, in blocks of 100 bytes.
type Bench { relay: Relay, file: List<u8>, now: MonotonicTime = at(0s) }

fn Bench.new(file_size: Size) -> Bench {
  relay = Relay(settings, Options { block_size: 100 }, at(0s))
  var bench = Bench { relay, file: sample_file(file_size) }
  _ = bench.run_laptop()
  bench
}

// Uploads as much as the relay will take, and returns the step that follows.
fn Bench.run_laptop(edit self) -> Step {
  loop {
    step = @relay.laptop_step(@now)
    :send(sent) = step else return step
    done = if sent is :ack(number) { Int(number) } else { 0 }
    if done * 100 <= @file.size {
      @relay.hear_laptop(:block(u16(done + 1), copy @file[done * 100..].first_items(100)), @now)
    }
  }
}

// Has a board read until it has to wait, or for at most this many packets.
fn Bench.read(edit self, id: DownloadId, max_packets: Int = 1000) -> List<u8> {
  var received = List<u8>()
  for _ in 0..max_packets {
    :send(sent) = @relay.board_step(id, @now) else break
    if sent is :block(_, bytes) { received.extend(bytes) }
    @relay.hear_board(id, :ack(if sent is :block(number, _) { number } else { 0 }), @now)
    _ = @run_laptop()
  }

  received
}

test "a file is recut for the board, whatever its length" {
  var bench = Bench(each(0, 1, 99, 100, 511, 512, 513, 1024, 12_800, 12_801))
  bench.relay.add(first, Options { block_size: each<BlockSize?>(none, 16, 100, 333) })
  expect bench.read(first) == bench.file
  expect bench.relay.board_step(first, bench.now) == :end(:finished)
}

test "neither side's blocks may be over half of the buffer" {
  var relay = Relay(settings, Options { block_size: 1428 }, at(0s))
  expect relay.laptop_step(at(0s)) == :send(:agreed(Options { block_size: 512 }))
  relay.add(first, Options { block_size: 513 })
  expect relay.board_step(first, at(0s)) == :send(:agreed(Options { block_size: 512 }))
}

test "the laptop's blocks are 8,192 bytes at most, and a board's may be larger" {
  options = Options { block_size: each<BlockSize>(8192, 8193, 65_464) }
  var relay = Relay(Settings { ..settings, buffer: 262_144 }, options, at(0s))
  expect relay.laptop_step(at(0s)) == :send(:agreed(Options { block_size: 8192 }))
  relay.add(first, options)
  expect relay.board_step(first, at(0s)) == :send(:agreed(options))
}

test "a laptop keeps to the default block size if another could hide its file's end or a gap" {
  (file_size, asked, block_size) = each<(Size, BlockSize, BlockSize?)>(
    (512, 1428, none),
    (100, 100, none),
    (0, 100, none),
    (513, 1428, none),
    (101, 100, none),
    (11_423, 1428, none),
    (11_424, 1428, 1428),
    (4095, 100, none),
    (4096, 100, 100),
    (16_384, 65_464, 2048),
    (0, 1428, none),
    (5000, 512, none),
  )
  options = Options { block_size: asked, file_size }
  var relay = Relay(Settings { ..settings, buffer: 4096 }, options, at(0s))
  expect relay.laptop_step(at(0s))
    == :send(if block_size is none { :ack(0) } else { :agreed(Options { block_size, file_size }) })
}

test "a board that asks is told the size that the laptop announced" {
  announced = Options { file_size: 5000 }
  var relay = Relay(settings, announced, at(0s))
  expect relay.laptop_step(at(0s)) == :send(:ack(0))
  relay.hear_laptop(:block(1, sample_file(512)), at(0s))
  relay.add(first, Options { file_size: 0 })
  relay.add(second, Options {})
  expect relay.board_step(first, at(0s)) == :send(:agreed(announced))
  expect relay.board_step(second, at(0s)) == :send(:block(1, sample_file(512)))
}

test "a size that wasn't announced is only reported once the whole file has come" {
  var small = Bench(50), large = Bench(5000), empty = Bench(0)
  small.relay.add(first, Options { file_size: 0 })
  large.relay.add(first, Options { file_size: 0 })
  empty.relay.add(first, Options { file_size: 0 })
  expect small.relay.board_step(first, at(0s)) == :send(:agreed(Options { file_size: 50 }))
  expect large.relay.board_step(first, at(0s)) == :send(:block(1, sample_file(512)))
  expect empty.relay.board_step(first, at(0s)) == :send(:block(1, []))
}

test "the beginning is held until a board is halfway through the window" {
  var bench = Bench(5000)
  expect bench.relay.window.end() == 1000
  bench.relay.add(first, Options { block_size: 100 })
  _ = bench.read(first, max_packets: 5)
  expect bench.relay.takes_boards()

  _ = bench.read(first, max_packets: 1)
  expect not bench.relay.takes_boards()
}

test "a fast board waits for a slow one" {
  var bench = Bench(5000)
  bench.relay.add(first, Options { block_size: 100 })
  bench.relay.add(second, Options {})
  expect bench.read(first) == bench.file[..1000]
  expect bench.read(second, max_packets: 1) == bench.file[..512]
  expect bench.read(first) == bench.file[1000..1500]
}

test "a board that's a window behind is dropped once it has kept another waiting for 3 s in all" {
  var bench = Bench(5000)
  bench.relay.add(first, Options { block_size: 100 })
  bench.relay.add(second, Options {})
  expect bench.read(first).size == 1000 and bench.run_laptop() == :wait(at(3s))

  // It moves after 2 s, and then the first board takes a minute to catch up with the upload.
  bench.now = at(2s)
  expect bench.read(second, max_packets: 1).size == 512
  bench.now = at(62s)
  expect bench.read(first).size == 500 and bench.run_laptop() == :wait(at(63s))

  bench.now = at(63s)
  _ = bench.run_laptop()
  expect bench.relay.board_step(second, bench.now) == :end(:failed(:fell_behind))
  expect bench.read(first) == bench.file[1500..]
}

// The first board has read all that there is, and each of these holds it up from the start.
fn held_up_by(ids: [DownloadId], asked: Options = Options {}) -> Bench {
  var bench = Bench(5000)
  bench.relay.add(first, Options { block_size: 100 })
  for id in ids { bench.relay.add(id, asked) }
  expect bench.read(first).size == 1000
  bench
}

fn Bench.send_at(edit self, id: DownloadId, times: [Duration]) {
  for time in times { expect @relay.board_step(id, at(time)) is :send(_) }
}

fn Bench.patience_used(self, id: DownloadId, time: Duration) -> Duration {
  @relay.downloads[id].patience.used.total(at(time))
}

test "a board gets back what it used since a resent packet's first sending, and no more" {
  (asked, number) = each<(Options, u16)>((Options {}, 1), (Options { block_size: 8 }, 0))
  var bench = held_up_by([second], asked)
  bench.send_at(second, each<List<Duration>>([300ms, 1300ms], [300ms, 1300ms, 2300ms]))
  bench.relay.hear_board(second, :ack(7), at(2400ms))
  expect bench.patience_used(second, 2400ms) == 2400ms

  bench.relay.hear_board(second, :ack(number), at(2500ms))
  expect bench.patience_used(second, 2500ms) == 300ms

  bench.relay.hear_board(second, :ack(number), at(2600ms))
  expect bench.patience_used(second, 2600ms) == 400ms
}

test "a board gets nothing back for a packet that was sent once, even just after a resent one" {
  var bench = held_up_by([second], Options { block_size: 8 })
  bench.send_at(second, [0s, 1s])
  bench.relay.hear_board(second, :ack(0), at(1s))
  bench.send_at(second, [1s])
  bench.relay.hear_board(second, :ack(1), at(1800ms))
  expect bench.patience_used(second, 1800ms) == 800ms
}

test "one board's loss gives nothing back to another" {
  third = DownloadId(3)
  var bench = held_up_by([second, third])
  for id in [second, third] { bench.send_at(id, [0s, 1s]) }

  bench.relay.hear_board(second, :ack(1), at(1s))
  expect bench.patience_used(second, 1s) == 0s and bench.patience_used(third, 1s) == 1s
}

test "an acknowledgment doesn't bring back a board whose patience has run out" {
  var bench = held_up_by([second], Options { block_size: 8 })
  bench.send_at(second, [0s, 1s, 2s])
  bench.now = at(3s)
  is_dropped_first = each(false, true)
  if is_dropped_first { _ = bench.run_laptop() }
  bench.relay.hear_board(second, :ack(0), bench.now)
  _ = bench.run_laptop()
  expect bench.relay.board_step(second, bench.now) == :end(:failed(:fell_behind))
}

test "a board that holds nobody up may be as slow as it likes" {
  var bench = Bench(2048)
  bench.relay.add(first, Options {})
  for _ in 0..5 {
    bench.now += 1h
    _ = bench.run_laptop()
    _ = bench.read(first, max_packets: 1)
  }

  expect bench.relay.board_step(first, bench.now) == :end(:finished)
}

test "an upload outlasts a board that gives up at the start" {
  var bench = Bench(5000)
  bench.relay.add(first, Options {})
  bench.relay.hear_board(first, :error(8, "later"), bench.now)
  expect bench.relay.board_step(first, bench.now) == :end(:gave_up("later"))
  bench.relay.leave(first)
  expect bench.run_laptop() == :wait(at(5m))

  bench.relay.add(second, Options {})
  expect bench.read(second) == bench.file
}

test "an upload fails when its beginning and its boards are gone" {
  var bench = Bench(5000)
  bench.relay.add(first, Options {})
  _ = bench.read(first, max_packets: 3)
  bench.relay.leave(first)
  expect bench.run_laptop() == :end(:failed(:boards_gone))
}

test "an upload that no board wants ends in time" {
  var large = Bench(5000), small = Bench(50)
  expect large.relay.laptop_step(at(5m)) == :end(:failed(:unwanted))
  for time in [1s, 2s] { expect small.relay.laptop_step(at(time)) == :send(:ack(1)) }

  expect small.relay.laptop_step(at(299s)) == :wait(at(5m))
  expect small.relay.laptop_step(at(5m)) == :end(:finished)
}

test "a complete upload takes no boards after a short --keep, but still answers the laptop" {
  var relay = Relay(Settings { ..settings, keep: 10s }, Options {}, at(0s))
  relay.hear_laptop(:block(1, ['k']), at(0s))
  for time in [0s, 1s, 2s] { expect relay.laptop_step(at(time)) == :send(:ack(1)) }

  expect relay.laptop_step(at(9s)) == :wait(at(10s)) and relay.takes_boards()
  expect relay.laptop_step(at(10s)) == :wait(at(4m)) and not relay.takes_boards()

  relay.hear_laptop(:block(1, ['k']), at(239s))
  expect relay.laptop_step(at(239s)) == :send(:ack(1))
  expect relay.laptop_step(at(4m)) == :end(:finished)
}

test "a packet of the wrong kind ends a transfer" {
  var bench = Bench(5000)
  bench.relay.add(first, Options {})
  bench.relay.hear_board(first, :block(1, []), bench.now)
  expect bench.relay.board_step(first, bench.now) == :end(:failed(:unexpected))
  bench.relay.hear_laptop(:ack(1), bench.now)
  expect bench.run_laptop() == :end(:failed(:unexpected))
  expect not bench.relay.takes_boards()
}

// Uploads a whole file while a board reads it, and returns the relay with what the board has had.
fn finished_upload(file: [u8], block_size: BlockSize?) -> (Relay, List<u8>) {
  var relay = Relay(settings, Options { block_size }, at(0s)), received = List<u8>()
  relay.add(first, Options {})
  size = block_size else packet.default_block_size
  for index in 0..=file.size / size {
    expect relay.laptop_step(at(0s)) is :send(_)
    bytes = file[index * size..].first_items(size)
    relay.hear_laptop(:block(u16.wrap(index + 1), copy bytes), at(0s))
    if not relay.window.is_complete { read_on(edit relay, edit received) }
  }

  expect relay.laptop_step(at(0s)) == :send(:ack(u16.wrap(file.size / size + 1)))
  (relay, received)
}

fn read_on(edit relay: Relay, edit received: List<u8>) {
  while relay.board_step(first, at(0s)) is :send(:block(number, bytes)) {
    received.extend(bytes)
    relay.hear_board(first, :ack(number), at(0s))
  }
}

test "after a last block that's numbered 65,535 or 0, curl's empty blocks are acknowledged" {
  (file_size, numbers) = each<(Size, List<u16>)>((524_272, [0, 1]), (524_287, [1]))
  file = sample_file(file_size)
  var (relay, received) = finished_upload(file, block_size: 8)
  for number in numbers {
    relay.hear_laptop(:block(number, []), at(0s))
    expect relay.laptop_step(at(0s)) == :send(:ack(number))
  }

  read_on(edit relay, edit received)
  expect received == file and relay.board_step(first, at(0s)) == :end(:finished)
}

test "any other block past a file's end isn't acknowledged, and adds nothing" {
  (file_size, block_size, extra) = each<(Size, BlockSize?, Packet)>(
    (524_287, 8, :block(1, ['a', 'b', 'c'])),
    (5000, none, :block(11, [])),
  )
  file = sample_file(file_size)
  var (relay, received) = finished_upload(file, block_size)
  relay.hear_laptop(extra, at(0s))
  expect relay.laptop_step(at(0s)) == :wait(at(1s))

  read_on(edit relay, edit received)
  expect received == file and relay.board_step(first, at(0s)) == :end(:finished)
}
