// The helpers for the tests of the hub's parts, and the tests of which upload a board gets.
import ./helpers { at, sender }

fn new_hub() -> Hub { Hub(Settings { buffer: 1024, keep: 5m, patience: 3s }) }

// Sends a board's request, and returns its transfer if one starts.
fn Hub.ask(edit self, board: Peer, name: Str) -> Transfer? {
  expect @request(board, :read_request(Request { name }), at(0s)) is none
  @next_transfer()
}

fn Hub.announce(edit self, laptop: Peer, name: Str) -> Transfer? {
  expect @request(laptop, :write_request(Request { name }), at(0s)) is none
  @next_transfer()
}

// Starts an upload and sends its first block, which is also its last if it's short.
fn Hub.upload(edit self, name: Str, contents: Str, laptop: Peer = sender(100)) -> Transfer {
  transfer = @announce(laptop, name) else panic("the upload didn't start")
  expect @next_step(transfer, at(0s)) == :send(:ack(0))
  @hear(transfer, :block(1, copy contents.bytes), at(0s))
  transfer
}

// Sends a file's blocks until the hub stops asking for them, and returns its last step.
fn Hub.send_file(
  edit self,
  laptop: Transfer,
  file: Str,
  from: Size = 0,
  block_size: Size = 512,
) -> Step {
  var step = transfer.wait_for_change()
  for index in from..=file.size / block_size {
    bytes = file.bytes[index * block_size..].first_items(block_size)
    @hear(laptop, :block(u16(index + 1), copy bytes), at(0s))
    step = @next_step(laptop, at(0s))
    if step is not :send(_) { break }
  }

  step
}

fn Hub.upload_whole(edit self, name: Str, file: Str) {
  laptop = @announce(sender(100), name) else panic("the upload didn't start")
  expect @send_file(laptop, file) == :send(:ack(u16(file.size / 512 + 1)))
}

// Uploads a list, and returns the reason if it's refused.
fn Hub.send_list(edit self, file: Str, name: Str = "boot.list") -> Problem? {
  laptop = @announce(sender(99), name) else panic("the upload didn't start")
  expect @next_step(laptop, at(0s)) == :send(:ack(0))
  step = @send_file(laptop, file)
  if step == :send(:ack(u16(file.size / 512 + 1))) { return none }
  :end(:failed(problem)) = step else panic("the laptop was left waiting")
  @close(laptop)
  problem
}

fn Hub.set_list(edit self, file: Str, name: Str = "boot.list") {
  expect @send_list(file, name) is none
}

// Returns the boards' transfers that have started since the last call.
fn Hub.started(edit self) -> List<Transfer> {
  var transfers = List<Transfer>()
  while @next_transfer() is some(transfer) { transfers.push(transfer) }

  transfers
}

// Reads a file to its end, all of which has arrived.
fn Hub.read(edit self, started: Transfer?) -> Text {
  transfer = started else panic("the board is still waiting")
  var file = "", blocks = 0
  while @next_step(transfer, at(0s)) is :send(:block(number, bytes)) {
    expect number == blocks + 1 and file.size == 512 * blocks
    blocks += 1
    file.add(bytes.utf8_lossy())
    @hear(transfer, :ack(number), at(0s))
  }

  expect @next_step(transfer, at(0s)) == :end(:finished)
  @close(transfer)
  file
}

test "requests are held until an upload with their name arrives" {
  var hub = new_hub()
  for host in 1..=2 { expect hub.ask(sender(host), "kernel") is none }

  _ = hub.upload("config", "c")
  expect hub.next_transfer() is none

  _ = hub.upload("kernel", "k")
  for _ in 1..=2 { expect hub.read(hub.next_transfer()) == "k" }

  expect hub.next_transfer() is none
}

test "an upload waits for a board" {
  var hub = new_hub()
  _ = hub.upload("kernel", "k")
  expect hub.read(hub.ask(sender(1), "kernel")) == "k"
}

test "an upload that's addressed to a board comes first, and no other board gets it" {
  var hub = new_hub()
  for name in each(["kernel", "kernel@10.0.0.1"], ["kernel@10.0.0.1", "kernel"]) {
    _ = hub.upload(name, name)
  }

  expect hub.read(hub.ask(sender(1), "kernel")) == "kernel@10.0.0.1"
  expect hub.read(hub.ask(sender(2), "/kernel")) == "kernel"
  expect hub.ask(sender(3), "kernel@10.0.0.1") is none
}

test "an addressed upload leaves other boards waiting" {
  var hub = new_hub()
  for host in 1..=3 { expect hub.ask(sender(host), "kernel") is none }

  _ = hub.upload("kernel@10.0.0.2", "k")
  expect hub.next_transfer()?.peer == sender(2)
  expect hub.next_transfer() is none
}

test "a board isn't joined to an upload that hasn't sent a block" {
  var hub = new_hub()
  _ = hub.announce(sender(100), "kernel")
  expect hub.ask(sender(1), "kernel") is none
}

test "a board that has had an upload waits for the next, while other boards may still have it" {
  var hub = new_hub()
  _ = hub.upload("kernel", "old")
  expect hub.read(hub.ask(sender(1), "kernel")) == "old"
  expect hub.ask(sender(1, port: 2001), "kernel") is none
  expect hub.read(hub.ask(sender(2), "kernel")) == "old"

  _ = hub.upload("kernel", "new")
  expect hub.read(hub.next_transfer()) == "new"
}

test "a board that gave up may ask again" {
  var hub = new_hub()
  _ = hub.upload("kernel", "k")
  probe = hub.ask(sender(1), "kernel") else panic("the board is still waiting")
  _ = hub.next_step(probe, at(0s))
  hub.hear(probe, :error(0, "I only wanted the size"), at(0s))
  hub.close(probe)
  expect hub.read(hub.ask(sender(1), "kernel")) == "k"
}

test "a board that comes after the beginning is gone waits for the next upload" {
  var hub = new_hub()
  laptop = hub.upload("kernel", "k".repeat(512))
  expect hub.next_step(laptop, at(0s)) == :send(:ack(1))
  hub.hear(laptop, :block(2, copy "k".repeat(512).bytes), at(0s))
  early = hub.ask(sender(1), "kernel") else panic("the board is still waiting")
  for number in 1..=2 {
    _ = hub.next_step(early, at(0s))
    hub.hear(early, :ack(u16(number)), at(0s))
  }

  expect hub.next_step(laptop, at(0s)) == :send(:ack(2))
  expect hub.ask(sender(2), "kernel") is none

  _ = hub.upload("kernel", "new", laptop: sender(101))
  expect hub.read(hub.next_transfer()) == "new"
}
