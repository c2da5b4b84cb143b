// Boots a loader that counts its ports up from power-on, after earlier boots have left requests
// waiting from those same ports.
import net { Peer }
import random
import ./driver { Driver }
import ./helpers { at, sample_file, sender }
import ./packet { BlockSize, Options, Packet, Request }
import ./relay { Settings }

const tick = 100ms

type Bench {
  server: Driver = Driver(Settings { buffer: 8192, keep: 5m, patience: 3s }),
  now: Duration = 0s,
}

fn port(count: Int) -> Peer { sender(1, 2070 + count) }

fn Bench.ask(edit self, peer: Peer, request: Request) {
  expect @server.hub.request(peer, :read_request(request), at(@now)) is none
  _ = @server.start_transfers()
}

fn Bench.upload(edit self, name: Str, file: [u8]) {
  request = Request { name, options: Options { block_size: 4096 } }
  expect @server.hub.request(sender(100), :write_request(request), at(@now)) is none
  laptop = @server.hub.next_transfer() else panic("the upload didn't start")
  @server.hub.hear(laptop, :block(1, copy file), at(@now))
  _ = @server.start_transfers()
}

// Lets a tick pass, and returns what was sent to one of the board's ports, with the port that it
// came from. The board isn't listening on any other.
fn Bench.listen(edit self, peer: Peer) -> (Size, Packet)? {
  var heard: (Size, Packet)? = none
  for (from, step) in @server.step_each(@now) {
    expect step is not :end(:failed(_))
    if step is :send(sent) and @server.transfers[from].peer == peer { heard = (from, sent) }
  }

  @now += tick
  heard
}

// Takes whatever comes to a port for the file. Returns none if nothing has come by the deadline.
fn Bench.read(edit self, peer: Peer, deadline: Duration) -> List<u8>? {
  var file = List<u8>(), block_size = 512, has_heard = false
  while has_heard or @now < deadline {
    expect @now < deadline + 1m
    (from, sent) = @listen(peer) else continue
    has_heard = true
    if sent is :agreed(options) { block_size = options.block_size else 512 }
    @server.hear(from, :ack(if sent is :block(number, _) { number } else { 0 }), @now)
    :block(_, bytes) = sent else continue
    file.extend(bytes)
    if bytes.size < block_size { return file }
  }

  none
}

// Once the board has had its first file, half of its requests are lost. It tries again from the
// same port or the next.
test "whatever earlier boots left waiting, each read that finishes has the file that it asked for" (
  seed: u32,
) {
  var rng = random.new(u64(seed)), bench = Bench {}
  options = Options { block_size: each<BlockSize?>(none, 100, 1468) }
  files = Map.of_pairs([("config", sample_file(rng.below(1200))), ("kernel", sample_file(2000))])
  bench.upload("boot.list", "again config\nagain kernel")
  for _ in 0..=rng.below(3) {
    for count in 0..rng.below(12) { bench.ask(port(count), Request { name: "config", options }) }

    bench.now += 1s * rng.below(60)
  }

  bench.ask(port(0), Request { name: "config", options })
  for name, file in files { bench.upload(name, file) }

  expect bench.read(port(0), bench.now + 1s) == files["config"]
  var count = 1
  while count < 12 {
    name = if rng.below(2) == 0 { "config" } else { "kernel" }
    var received: List<u8>? = none
    while received is none {
      if rng.below(2) == 0 { bench.ask(port(count), Request { name, options }) }
      received = bench.read(port(count), bench.now + tick * (11 + rng.below(40)))
      if received is not none or rng.below(2) == 0 { count += 1 }
    }

    expect received == files[name]
  }
}
