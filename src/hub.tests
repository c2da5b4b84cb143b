import random
import ./helpers { at, sender }
import ./packet { Options }
import ./window

fn new_hub() -> Hub { Hub(Settings { buffer: 1024, keep: 5m, patience: 3s }) }

// Sends a board's request, and returns its transfer if one starts.
fn Hub.ask(edit self, board: Peer, name: Str) -> Transfer? {
  expect @request(board, :read_request(Request { name }), at(0s)) is none
  @next_transfer()
}

fn Hub.announce(edit self, laptop: Peer, name: Str) -> Transfer? {
  expect @request(laptop, :write_request(Request { name }), at(0s)) is none
  @next_transfer()
}

// Starts an upload and sends its first block, which is also its last if it's short.
fn Hub.upload(edit self, name: Str, contents: Str, laptop: Peer = sender(100)) -> Transfer {
  transfer = @announce(laptop, name) else panic("the upload didn't start")
  expect @next_step(transfer, at(0s)) == :send(:ack(0))
  @hear(transfer, :block(1, copy contents.bytes), at(0s))
  transfer
}

// Reads a file to its end, all of which has arrived.
fn Hub.read(edit self, started: Transfer?) -> Text {
  transfer = started else panic("the board is still waiting")
  var file = "", blocks = 0
  while @next_step(transfer, at(0s)) is :send(:block(number, bytes)) {
    expect number == blocks + 1 and file.size == 512 * blocks
    blocks += 1
    file.add(bytes.utf8_lossy())
    @hear(transfer, :ack(number), at(0s))
  }

  expect @next_step(transfer, at(0s)) == :end(:finished)
  @close(transfer)
  file
}

test "requests are held until an upload with their name arrives" {
  var hub = new_hub()
  for host in 1..=2 { expect hub.ask(sender(host), "kernel") is none }

  _ = hub.upload("config", "c")
  expect hub.next_transfer() is none

  _ = hub.upload("kernel", "k")
  for _ in 1..=2 { expect hub.read(hub.next_transfer()) == "k" }

  expect hub.next_transfer() is none
}

test "an upload waits for a board" {
  var hub = new_hub()
  _ = hub.upload("kernel", "k")
  expect hub.read(hub.ask(sender(1), "kernel")) == "k"
}

test "an upload that's addressed to a board comes first, and no other board gets it" {
  var hub = new_hub()
  for name in each(["kernel", "kernel@10.0.0.1"], ["kernel@10.0.0.1", "kernel"]) {
    _ = hub.upload(name, name)
  }

  expect hub.read(hub.ask(sender(1), "kernel")) == "kernel@10.0.0.1"
  expect hub.read(hub.ask(sender(2), "/kernel")) == "kernel"
  expect hub.ask(sender(3), "kernel@10.0.0.1") is none
}

test "an addressed upload leaves other boards waiting" {
  var hub = new_hub()
  for host in 1..=3 { expect hub.ask(sender(host), "kernel") is none }

  _ = hub.upload("kernel@10.0.0.2", "k")
  expect hub.next_transfer()?.peer == sender(2)
  expect hub.next_transfer() is none
}

test "a repeated request starts only one transfer" {
  var hub = new_hub()
  for _ in 0..3 { expect hub.ask(sender(1), "kernel") is none }

  laptop = hub.announce(sender(100), "kernel") else panic("the upload didn't start")
  expect hub.announce(sender(100), "kernel") is none
  hub.hear(laptop, :block(1, ['k']), at(0s))
  board = hub.next_transfer()
  expect hub.ask(sender(1), "kernel") is none
  expect hub.read(board) == "k"
}

test "a board isn't joined to an upload that hasn't sent a block" {
  var hub = new_hub()
  _ = hub.announce(sender(100), "kernel")
  expect hub.ask(sender(1), "kernel") is none
}

test "a request for another file takes the place of the last one from that port" {
  var hub = new_hub()
  expect hub.ask(sender(1), "kernel") is none
  expect hub.ask(sender(1), "config") is none
  _ = hub.upload("kernel", "k")
  expect hub.next_transfer() is none

  _ = hub.upload("config", "c")
  abandoned = hub.next_transfer() else panic("the board is still waiting")
  current = hub.ask(sender(1), "kernel")
  expect hub.next_step(abandoned, at(0s)) == :end(:moved_on)
  hub.close(abandoned)
  expect hub.read(current) == "k"
}

type ShortBlock = Int where 8 <= it <= 80
type Answers = Int where 1 <= it <= 7
type Downtime = Duration where 2s <= it <= 12s

test "a board that's reset partway, and asks again from its port, hears only the file's start" (
  block_size: ShortBlock,
  answers: Answers,
  downtime: Downtime,
) {
  var hub = new_hub()
  _ = hub.upload("kernel", "k".repeat(500))
  options = Options { block_size }
  request = Packet.read_request(Request { name: "kernel", options })
  expect hub.request(sender(1), request, at(0s)) is none
  interrupted = hub.next_transfer() else panic("the board is still waiting")
  for number in 0..answers {
    expect hub.next_step(interrupted, at(0s)) is :send(_)
    hub.hear(interrupted, :ack(u16(number)), at(0s))
  }

  for second in 0..=downtime / 1s {
    if hub.next_step(interrupted, at(1s * second)) is :end(_) { hub.close(interrupted) }
  }

  expect hub.request(sender(1), request, at(downtime)) is none
  expect hub.next_step(interrupted, at(downtime + 1s)) is :end(:moved_on)
  restarted = hub.next_transfer() else panic("the request was lost")
  hub.close(interrupted)
  expect hub.next_step(restarted, at(downtime)) == :send(:agreed(options))
}

test "a repeated request doesn't restart a board that hasn't answered yet, or has just answered" {
  var hub = new_hub()
  _ = hub.upload("kernel", "k".repeat(512))
  board = hub.ask(sender(1), "kernel") else panic("the board is still waiting")
  repeat = Packet.read_request(Request { name: "kernel" })
  expect hub.next_step(board, at(0s)) is :send(:block(1, _))
  expect hub.request(sender(1), repeat, at(5s)) is none
  for heard_at in [5s, 7s] {
    hub.hear(board, :ack(1), at(heard_at))
    expect hub.request(sender(1), repeat, at(heard_at + 1999ms)) is none
  }

  expect hub.next_transfer() is none and hub.next_step(board, at(9s)) is :wait(_)
}

test "a request that follows its transfer's end is a new one, even before that's closed" {
  var hub = new_hub()
  hub.set_list("again k")
  _ = hub.upload("k", "k")
  ended = hub.send_first_block(sender(1))
  hub.hear(ended, each<Packet>(:ack(1), :error(0, "stop")), at(0s))
  next = hub.ask(sender(1), "k")
  hub.close(ended)
  expect hub.read(next) == "k"
}

// Returns the seconds at which a transfer that was sent its first block at 0 s sends it again.
fn Hub.resends(edit self, transfer: Transfer, from: Int = 1) -> List<Int> {
  var seconds = List<Int>()
  for second in from..10 {
    step = @next_step(transfer, at(1s * second))
    expect step is not :end(_)
    if step is :send(_) { seconds.push(second) }
  }

  seconds
}

fn Hub.send_first_block(edit self, board: Peer, name: Str = "k") -> Transfer {
  transfer = @ask(board, name) else panic("the board is still waiting")
  expect @next_step(transfer, at(0s)) is :send(:block(1, _))
  transfer
}

test "a board that finishes mutes only its earlier transfers of that upload that it never answered" {
  var hub = new_hub()
  for name in ["k", "j"] { _ = hub.upload(name, name) }

  left = hub.send_first_block(sender(1, 1))
  answered = hub.send_first_block(sender(1, 2))
  hub.hear(answered, :ack(0), at(0s))
  repeated = hub.send_first_block(sender(1, 3))
  other_file = hub.send_first_block(sender(1, 4), "j")
  other_board = hub.send_first_block(sender(2, 1))
  finished = hub.send_first_block(sender(1, 5))
  later = hub.send_first_block(sender(1, 6))
  expect hub.ask(repeated.peer, "k") is none
  hub.hear(finished, :ack(1), at(0s))

  expect hub.resends(left) == [] and hub.next_step(left, at(10s)) == :end(:went_silent)
  for transfer in [answered, repeated, other_file, other_board, later] {
    expect hub.resends(transfer) == [1, 2, 3, 4, 5, 6, 7, 8, 9]
  }
}

test "a muted transfer goes on as usual once it's answered, or its request is repeated" {
  var hub = new_hub()
  hub.upload_whole("k", "k".repeat(700))
  muted = hub.send_first_block(sender(1, 1))
  _ = hub.read(hub.ask(sender(1, 2), "k"))
  expect hub.next_step(muted, at(5s)) == :wait(at(10s))
  if each(true, false) {
    hub.hear(muted, :ack(1), at(5s))
  } else {
    expect hub.request(muted.peer, :read_request(Request { name: "k" }), at(5s)) is none
  }

  expect hub.resends(muted, from: 5) == [5, 6, 7, 8, 9]
}

test "a board is told when its upload fails" {
  var hub = new_hub()
  laptop = hub.upload("kernel", "k".repeat(512))
  board = hub.ask(sender(1), "kernel") else panic("the board is still waiting")
  hub.hear(laptop, :error(0, "oops"), at(0s))
  expect hub.next_step(laptop, at(0s)) == :end(:gave_up("oops"))
  hub.close(laptop)
  expect hub.next_step(board, at(0s)) == :end(:failed(:upload_failed))
}

test "a board that has had an upload waits for the next, while other boards may still have it" {
  var hub = new_hub()
  _ = hub.upload("kernel", "old")
  expect hub.read(hub.ask(sender(1), "kernel")) == "old"
  expect hub.ask(sender(1, port: 2001), "kernel") is none
  expect hub.read(hub.ask(sender(2), "kernel")) == "old"

  _ = hub.upload("kernel", "new")
  expect hub.read(hub.next_transfer()) == "new"
}

test "a board that gave up may ask again" {
  var hub = new_hub()
  _ = hub.upload("kernel", "k")
  probe = hub.ask(sender(1), "kernel") else panic("the board is still waiting")
  _ = hub.next_step(probe, at(0s))
  hub.hear(probe, :error(0, "I only wanted the size"), at(0s))
  hub.close(probe)
  expect hub.read(hub.ask(sender(1), "kernel")) == "k"
}

test "a newer upload replaces an older one, except for a board that has started on it" {
  var hub = new_hub()
  _ = hub.upload("kernel", "old")
  early = hub.ask(sender(1), "kernel")
  newer = hub.upload("kernel", "new", laptop: sender(101))
  expect hub.read(hub.ask(sender(2), "kernel")) == "new"
  expect hub.read(early) == "old"

  hub.close(newer)
  expect hub.ask(sender(3), "kernel") is none
}

test "a laptop whose upload is replaced is told, unless it's using that port for the new one" {
  var hub = new_hub()
  older = hub.upload("kernel", "k".repeat(512), laptop: sender(100))
  expect hub.next_step(older, at(0s)) == :send(:ack(1))
  laptop = sender(100, port: each(2000, 2001))
  _ = hub.upload("kernel", "new", laptop)
  expect hub.next_step(older, at(0s))
    == :end(if laptop == sender(100) { :moved_on } else { :failed(:replaced) })
}

test "a late copy of the laptop's request doesn't replace its upload" {
  var hub = new_hub()
  _ = hub.upload("kernel", "k")
  _ = hub.announce(sender(100), "kernel")
  expect hub.read(hub.ask(sender(1), "kernel")) == "k"
}

test "a laptop that sends the same request again from its port can upload in default blocks" {
  var hub = Hub(Settings { buffer: 8192, keep: 5m, patience: 3s })
  options = Options { block_size: 100, file_size: 4200 }
  for (word, answer, size) in [("old", Packet.agreed(options), 100), ("new", :ack(0), 512)] {
    request = Request { name: "kernel", options }
    expect hub.request(sender(100), :write_request(request), at(0s)) is none
    laptop = hub.next_transfer() else panic("the upload didn't start")
    expect hub.next_step(laptop, at(0s)) == :send(answer)
    expect hub.send_file(laptop, word.repeat(1400), block_size: size) is :send(:ack(_))
  }

  expect hub.read(hub.ask(sender(1), "kernel")) == "new".repeat(1400)
}

test "a late copy of the laptop's request can't capture its next upload under the wrong name" {
  var hub = new_hub()
  _ = hub.upload("kernel", "k")
  stale = hub.announce(sender(100), "kernel") else panic("the upload didn't start")
  _ = hub.announce(sender(100), "config")
  expect hub.next_step(stale, at(0s)) == :end(:moved_on)
}

test "a board that comes after the beginning is gone waits for the next upload" {
  var hub = new_hub()
  laptop = hub.upload("kernel", "k".repeat(512))
  expect hub.next_step(laptop, at(0s)) == :send(:ack(1))
  hub.hear(laptop, :block(2, copy "k".repeat(512).bytes), at(0s))
  early = hub.ask(sender(1), "kernel") else panic("the board is still waiting")
  for number in 1..=2 {
    _ = hub.next_step(early, at(0s))
    hub.hear(early, :ack(u16(number)), at(0s))
  }

  expect hub.next_step(laptop, at(0s)) == :send(:ack(2))
  expect hub.ask(sender(2), "kernel") is none

  _ = hub.upload("kernel", "new", laptop: sender(101))
  expect hub.read(hub.next_transfer()) == "new"
}

// Returns the boards' transfers that have started since the last call.
fn Hub.started(edit self) -> List<Transfer> {
  var transfers = List<Transfer>()
  while @next_transfer() is some(transfer) { transfers.push(transfer) }

  transfers
}

fn has_ports(transfers: [Transfer], host: u8, ports: [u16]) -> Bool {
  Set.of(transfers.map(transfer => transfer.peer)) == Set.of(ports.map(port => sender(host, port)))
}

test "a board that was left asking from new ports doesn't lock out another" {
  var hub = new_hub()
  _ = hub.upload("other", "o")
  for port in 1..=600 { expect hub.ask(sender(1, port), "k") is none }

  _ = hub.upload("k", "k")
  transfers = hub.started()
  expect hub.read(hub.ask(sender(2), "other")) == "o"
  expect has_ports(transfers, 1, [593, 594, 595, 596, 597, 598, 599, 600])
}

test "a ninth request for a name pushes out the one that has been silent longest" {
  var hub = new_hub()
  for port in [1, 2, 3, 4, 5, 6, 7, 8, 1] { expect hub.ask(sender(1, port), "k") is none }

  expect hub.ask(sender(1, 9), "/k") is none
  _ = hub.upload("k", "k")
  transfers = hub.started()
  expect has_ports(transfers, 1, [1, 3, 4, 5, 6, 7, 8, 9])
  for transfer in transfers { expect hub.read(transfer) == "k" }
}

test "each address may wait for each name from eight ports" {
  var hub = new_hub()
  for port in 1..=8 {
    expect hub.ask(sender(1, port), "k") is none
    expect hub.ask(sender(1, 8 + port), "dtb") is none
    expect hub.ask(sender(2, port), "k") is none
  }

  for (name, count) in [("k", 16), ("dtb", 8)] {
    _ = hub.upload(name, name)
    transfers = hub.started()
    expect transfers.size == count
    for transfer in transfers { expect transfer.name == name and hub.read(transfer) == name }
  }
}

data Asker { host: u8, port: u16, name: Text }

// Ports repeat their requests and change their names, and the clock often stands still.
test "an upload answers just the eight ports of each address that asked for it last" (seed: u32) {
  var hub = new_hub(), rng = random.new(u64(seed)), held = List<Asker>(), now = at(0s)
  for _ in 0..rng.below(200) {
    name = if rng.below(3) == 0 { "dtb" } else { "k" }
    asker = Asker { host: u8(1 + rng.below(2)), port: u16(rng.below(24)), name }
    request = Request { name: "/".repeat(rng.below(2)) + name }
    now += 1s * rng.below(2)
    expect hub.request(sender(asker.host, asker.port), :read_request(request), now) is none

    held.retain(other => (other.host, other.port) != (asker.host, asker.port))
    held.push(asker)
    alike = held.filter(other => other.host == asker.host and other.name == name)
    if alike.size > 8 { held.retain(other => other != alike[0]) }
  }

  for name in ["k", "dtb"] {
    _ = hub.upload(name, name)
    expected = held.filter(asker => asker.name == name).map(asker => sender(asker.host, asker.port))
    expect Set.of(hub.started().map(transfer => transfer.peer)) == Set.of(expected)
  }
}

test "a board that fills the server with requests pushes out only its own oldest" {
  var hub = new_hub()
  expect hub.ask(sender(1), "kernel") is none
  for port in 1..=600 {
    request = Request { name: "file-{port}" }
    expect hub.request(sender(2, port), :read_request(request), at(1s * port)) is none
  }

  expect hub.waiting.size == max_boards and hub.waiting.has(sender(1))
  expect not hub.waiting.has(sender(2, 89)) and hub.waiting.has(sender(2, 90))
}

test "on a full server, a ninth request pushes out only one of its own eight" {
  var hub = new_hub()
  for port in 1..=504 { expect hub.ask(sender(1, port), "file-{port}") is none }

  for port in 1..=9 { expect hub.ask(sender(2, port), "k") is none }

  expect hub.waiting.size == max_boards and hub.waiting.has(sender(1, 1))
  _ = hub.upload("k", "k")
  expect has_ports(hub.started(), 2, [2, 3, 4, 5, 6, 7, 8, 9])
}

test "a ninth request leaves a transfer that's under way alone" {
  var hub = new_hub()
  _ = hub.upload("k", "old")
  readers = List.filled_by(9, port => hub.ask(sender(1, port), "k"))
  expect hub.read(readers[8]) == "old"
  for port in 10..=19 { expect hub.ask(sender(1, port), "k") is none }

  for reader in readers[..8] { expect hub.read(reader) == "old" }
}

test "a board is refused only when every place is taken by one that's reading" {
  var hub = new_hub()
  _ = hub.upload("kernel", "k")
  readers = List.filled_by(max_boards, port => hub.ask(sender(1, port), "kernel"))
  expect hub.request(sender(2), :read_request(Request { name: "kernel" }), at(0s)) == :busy

  expect hub.read(readers[0]) == "k"
  expect hub.read(hub.ask(sender(2), "kernel")) == "k"
}

test "when uploads are at their limit, only one that has been delivered makes way" {
  var hub = new_hub()
  uploads = List.filled_by(max_uploads, i => hub.upload("file-{i}", "x"))
  expect hub.request(sender(100), :write_request(Request { name: "more" }), at(0s)) == :busy

  expect hub.read(hub.ask(sender(1), "file-7")) == "x"
  _ = hub.upload("more", "y")
  expect hub.next_step(uploads[7], at(0s)) == :end(:finished)
  expect hub.read(hub.ask(sender(1), "file-0")) == "x"
  expect hub.read(hub.ask(sender(1), "more")) == "y"
}

// Sends a file's blocks until the hub stops asking for them, and returns its last step.
fn Hub.send_file(
  edit self,
  laptop: Transfer,
  file: Str,
  from: Size = 0,
  block_size: Size = 512,
) -> Step {
  var step = transfer.wait_for_change()
  for index in from..=file.size / block_size {
    bytes = file.bytes[index * block_size..].first_items(block_size)
    @hear(laptop, :block(u16(index + 1), copy bytes), at(0s))
    step = @next_step(laptop, at(0s))
    if step is not :send(_) { break }
  }

  step
}

// Uploads a list, and returns the reason if it's refused.
fn Hub.send_list(edit self, file: Str, name: Str = "boot.list") -> Problem? {
  laptop = @announce(sender(99), name) else panic("the upload didn't start")
  expect @next_step(laptop, at(0s)) == :send(:ack(0))
  step = @send_file(laptop, file)
  if step == :send(:ack(u16(file.size / 512 + 1))) { return none }
  :end(:failed(problem)) = step else panic("the laptop was left waiting")
  @close(laptop)
  problem
}

fn Hub.set_list(edit self, file: Str, name: Str = "boot.list") {
  expect @send_list(file, name) is none
}

fn padded(line: Str, size: Size) -> Text { "{line}\n".pad_end(size, '#') }

test "no board is sent a list" {
  var hub = new_hub()
  expect hub.ask(sender(1), "boot.list") is none
  hub.set_list("# none", each("boot.list", "/boot.list@10.0.0.1"))
  expect hub.next_transfer() is none and hub.ask(sender(1, port: 2001), "boot.list") is none
}

test "a list is taken or refused by its size, and never waits for room" {
  (buffer, size, problem) = each<(window.Capacity, Size, Problem?)>(
    (1024, 1023, none),
    (1024, 1024, :list_does_not_fit),
    (1100, 1050, :list_does_not_fit),
    (16_384, 16_384, :list_does_not_fit),
    (262_144, 16_384, none),
    (262_144, 16_385, :list_too_large),
    (262_144, 300_000, :list_too_large),
  )
  var hub = Hub(Settings { buffer, keep: 5m, patience: 3s })
  hub.set_list("once k")
  expect hub.send_list(padded("once j", size)) == problem
  expect hub.lists.for_all == boot_list.parse(if problem is none { "once j" } else { "once k" })
}

test "of two lists that arrive at once, the one that ends last stays" {
  var hub = new_hub()
  slow = padded("once slow", 600)
  laptop = hub.upload("boot.list", slow[..512])
  expect hub.next_step(laptop, at(0s)) == :send(:ack(1)) and hub.lists.for_all is none
  hub.set_list("once fast")
  expect hub.lists.for_all == boot_list.parse("once fast")
  expect hub.send_file(laptop, slow, from: 1) == :send(:ack(2))
  expect hub.lists.for_all == boot_list.parse("once slow")
}

test "a repeat of an old list's last block is answered, and doesn't bring it back" {
  var hub = new_hub()
  laptop = hub.upload("boot.list", "once old")
  expect hub.next_step(laptop, at(0s)) == :send(:ack(1))
  hub.set_list("once new")
  expect hub.send_file(laptop, "once old") == :send(:ack(1))
  expect hub.lists.for_all == boot_list.parse("once new")
}

test "a 257th board gets no list of its own, until another's is removed" {
  var hub = new_hub()
  for host in 0..256 { hub.set_list("once k", "boot.list@10.0.1.{host}") }

  expect hub.send_list("once k", "boot.list@10.0.0.2") == :too_many_lists
  hub.set_list("", "boot.list@10.0.0.2")
  hub.set_list("once j", "boot.list@10.0.1.0")
  hub.set_list("once j")
  hub.set_list("", "boot.list@10.0.1.7")
  hub.set_list("once k", "boot.list@10.0.0.2")
}

test "a list keeps no upload out, and isn't pushed out by them" {
  var hub = new_hub()
  hub.set_list("once file-0")
  for index in 0..max_uploads { _ = hub.upload("file-{index}", "x") }

  expect hub.lists.for_all == boot_list.parse("once file-0")
  expect hub.read(hub.ask(sender(1), "file-0")) == "x"
}

fn Hub.is_refused(edit self, board: Peer, name: Str) -> Bool {
  @request(board, :read_request(Request { name }), at(0s)) == :not_listed(name)
    and not @waiting.has(board)
    and @next_transfer() is none
}

// Returns the waiting requests that have been refused since the last call.
fn Hub.refused(edit self) -> List<Refusal> {
  var refusals = List<Refusal>()
  while @next_refusal() is some(refusal) { refusals.push(refusal) }

  refusals
}

test "a board's own list applies at once to its waiting requests, and to no other board's" {
  var hub = new_hub()
  for (board, name) in [(sender(1), "x"), (sender(2), "x"), (sender(1, port: 2001), "k")] {
    expect hub.ask(board, name) is none
  }

  hub.set_list("once k", "boot.list@10.0.0.1")
  expect hub.refused() == [Refusal { peer: sender(1), name: "x" }] and hub.started().is_empty()
  for (name, board) in [("x", sender(2)), ("k", sender(1, port: 2001))] {
    _ = hub.upload(name, name)
    [transfer] = hub.started()[..] else panic("just one board should start")
    expect transfer.peer == board and hub.read(transfer) == name
  }

  expect hub.is_refused(sender(1, port: 2002), "x")
}

test "lists aren't merged, and one with no names removes the earlier one" {
  var hub = new_hub()
  hub.set_list("once k")
  hub.set_list("once dtb", "boot.list@10.0.0.1")
  expect hub.is_refused(sender(1, 1), "k") and hub.ask(sender(1, 2), "dtb") is none

  hub.set_list("", "boot.list@10.0.0.1")
  expect hub.refused() == [Refusal { peer: sender(1, 2), name: "dtb" }]
  expect hub.ask(sender(1, 3), "k") is none

  hub.set_list("# none")
  expect hub.ask(sender(1, 4), "dtb") is none and hub.refused().is_empty()
}

test "a name that's left out is refused by a full server too, and pushes out nothing" {
  var hub = new_hub()
  hub.set_list("once k\nonce x", "boot.list@10.0.0.1")
  hub.set_list("once k")
  _ = hub.upload("x", "x")
  name = each("k", "x")
  for port in 0..max_boards {
    board = if name == "k" { sender(port / 8 + 1, port) } else { sender(1, port) }
    _ = hub.ask(board, name)
  }

  expect hub.is_refused(sender(200), "x")
  expect hub.waiting.size + hub.reading.size == max_boards
}

test "a request for a name that's left out still ends its port's earlier one" {
  var hub = new_hub()
  hub.set_list("once k")
  expect hub.ask(sender(1), "k") is none and hub.is_refused(sender(1), "x")
  _ = hub.upload("k", "k")
  expect hub.next_transfer() is none

  abandoned = hub.ask(sender(1), "k") else panic("the board is still waiting")
  expect hub.is_refused(sender(1), "x") and hub.next_step(abandoned, at(0s)) == :end(:moved_on)
}

test "a refusal that hasn't gone yet isn't sent to a port that has asked for something else" {
  var hub = new_hub()
  expect hub.ask(sender(1), "x") is none
  hub.set_list("once k")
  expect hub.ask(sender(1), "k") is none and hub.refused().is_empty()
}

test "a board that was reset partway goes by the new list" {
  var hub = new_hub()
  _ = hub.upload("k", "k".repeat(512))
  board = hub.ask(sender(1), "k") else panic("the board is still waiting")
  _ = hub.next_step(board, at(0s))
  hub.hear(board, :ack(1), at(0s))
  hub.set_list("once j")
  expect hub.request(sender(1), :read_request(Request { name: "k" }), at(2s)) == :not_listed("k")
  expect hub.next_step(board, at(2s)) == :end(:moved_on)
}

test "a transfer goes on when its name is left out, even if the board repeats its request" {
  var hub = new_hub()
  laptop = hub.upload("k", "k".repeat(512))
  board = hub.ask(sender(1), "k") else panic("the board is still waiting")
  expect hub.next_step(board, at(0s)) == :send(:block(1, copy "k".repeat(512).bytes))
  hub.hear(board, :ack(1), at(0s))
  hub.set_list("once j")
  expect hub.ask(sender(1), "k") is none and hub.refused().is_empty()

  expect hub.next_step(laptop, at(0s)) == :send(:ack(1))
  hub.hear(laptop, :block(2, ['!']), at(0s))
  expect hub.next_step(board, at(0s)) == :send(:block(2, ['!']))
}

fn Hub.upload_whole(edit self, name: Str, file: Str) {
  laptop = @announce(sender(100), name) else panic("the upload didn't start")
  expect @send_file(laptop, file) == :send(:ack(u16(file.size / 512 + 1)))
}

test "a board may read an `again` upload any number of times, and its own comes first each time" {
  var hub = new_hub()
  hub.set_list("again c")
  hub.upload_whole("c", "b".repeat(600))
  hub.upload_whole("c@10.0.0.1", "a".repeat(700))
  for port in 1..=3 {
    expect hub.read(hub.ask(sender(1, port), "c")) == "a".repeat(700)
    expect hub.read(hub.ask(sender(2, port), "c")) == "b".repeat(600)
  }
}

test "a read counts as having had the upload, whichever word the list had then" {
  var hub = new_hub()
  file = "c".repeat(700)
  hub.set_list("once c")
  hub.upload_whole("c", file)
  expect hub.read(hub.ask(sender(1), "c")) == file
  expect hub.ask(sender(1, port: 2001), "c") is none

  hub.set_list("again c")
  expect hub.read(hub.next_transfer()) == file
  expect hub.read(hub.ask(sender(2), "c")) == file

  hub.set_list(each("once c", ""))
  expect hub.ask(sender(2, port: 2001), "c") is none
}

test "an `again` upload can't be read once it has been kept for long enough" {
  var hub = Hub(Settings { buffer: 1024, keep: 10s, patience: 3s })
  hub.set_list("again c")
  laptop = hub.upload("c", "c")
  expect hub.read(hub.ask(sender(1), "c")) == "c"
  while hub.next_step(laptop, at(10s)) is :send(_) {}

  expect hub.ask(sender(1), "c") is none
}

test "an upload that may be read again is the last to make way, but keeps no other out" {
  var hub = new_hub()
  hub.set_list("again c")
  _ = hub.upload("c", "c")
  expect hub.read(hub.ask(sender(1), "c")) == "c"
  for _ in 0..300 { _ = hub.upload("k", "k") }

  expect hub.read(hub.ask(sender(1), "c")) == "c"
  for index in 1..max_uploads { _ = hub.upload("file-{index}", "x") }

  expect hub.ask(sender(1), "c") is none
}
