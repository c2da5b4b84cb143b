import ./helpers { at, sender }
import ./window

fn padded(line: Str, size: Size) -> Text { "{line}\n".pad_end(size, '#') }

fn Hub.is_refused(edit self, board: Peer, name: Str) -> Bool {
  @request(board, :read_request(Request { name }), at(0s)) == :not_listed(name)
    and not @waiting.has(board)
    and @next_transfer() is none
}

// Returns the waiting requests that have been refused since the last call.
fn Hub.refused(edit self) -> List<Refusal> {
  var refusals = List<Refusal>()
  while @next_refusal() is some(refusal) { refusals.push(refusal) }

  refusals
}

test "no board is sent a list" {
  var hub = new_hub()
  expect hub.ask(sender(1), "boot.list") is none
  hub.set_list("# none", each("boot.list", "/boot.list@10.0.0.1"))
  expect hub.next_transfer() is none and hub.ask(sender(1, port: 2001), "boot.list") is none
}

test "a list is taken or refused by its size, and never waits for room" {
  (buffer, size, problem) = each<(window.Capacity, Size, Problem?)>(
    (1024, 1023, none),
    (1024, 1024, :list_does_not_fit),
    (1100, 1050, :list_does_not_fit),
    (16_384, 16_384, :list_does_not_fit),
    (262_144, 16_384, none),
    (262_144, 16_385, :list_too_large),
    (262_144, 300_000, :list_too_large),
  )
  var hub = Hub(Settings { buffer, keep: 5m, patience: 3s })
  hub.set_list("once k")
  expect hub.send_list(padded("once j", size)) == problem
  expect hub.lists.for_all == boot_list.parse(if problem is none { "once j" } else { "once k" })
}

test "of two lists that arrive at once, the one that ends last stays" {
  var hub = new_hub()
  slow = padded("once slow", 600)
  laptop = hub.upload("boot.list", slow[..512])
  expect hub.next_step(laptop, at(0s)) == :send(:ack(1)) and hub.lists.for_all is none
  hub.set_list("once fast")
  expect hub.lists.for_all == boot_list.parse("once fast")
  expect hub.send_file(laptop, slow, from: 1) == :send(:ack(2))
  expect hub.lists.for_all == boot_list.parse("once slow")
}

test "a repeat of an old list's last block is answered, and doesn't bring it back" {
  var hub = new_hub()
  laptop = hub.upload("boot.list", "once old")
  expect hub.next_step(laptop, at(0s)) == :send(:ack(1))
  hub.set_list("once new")
  expect hub.send_file(laptop, "once old") == :send(:ack(1))
  expect hub.lists.for_all == boot_list.parse("once new")
}

test "a 257th board gets no list of its own, until another's is removed" {
  var hub = new_hub()
  for host in 0..256 { hub.set_list("once k", "boot.list@10.0.1.{host}") }

  expect hub.send_list("once k", "boot.list@10.0.0.2") == :too_many_lists
  hub.set_list("", "boot.list@10.0.0.2")
  hub.set_list("once j", "boot.list@10.0.1.0")
  hub.set_list("once j")
  hub.set_list("", "boot.list@10.0.1.7")
  hub.set_list("once k", "boot.list@10.0.0.2")
}

test "a list keeps no upload out, and isn't pushed out by them" {
  var hub = new_hub()
  hub.set_list("once file-0")
  for index in 0..max_uploads { _ = hub.upload("file-{index}", "x") }

  expect hub.lists.for_all == boot_list.parse("once file-0")
  expect hub.read(hub.ask(sender(1), "file-0")) == "x"
}

test "a board's own list applies at once to its waiting requests, and to no other board's" {
  var hub = new_hub()
  for (board, name) in [(sender(1), "x"), (sender(2), "x"), (sender(1, port: 2001), "k")] {
    expect hub.ask(board, name) is none
  }

  hub.set_list("once k", "boot.list@10.0.0.1")
  expect hub.refused() == [Refusal { peer: sender(1), name: "x" }] and hub.started().is_empty()
  for (name, board) in [("x", sender(2)), ("k", sender(1, port: 2001))] {
    _ = hub.upload(name, name)
    [transfer] = hub.started()[..] else panic("just one board should start")
    expect transfer.peer == board and hub.read(transfer) == name
  }

  expect hub.is_refused(sender(1, port: 2002), "x")
}

test "lists aren't merged, and one with no names removes the earlier one" {
  var hub = new_hub()
  hub.set_list("once k")
  hub.set_list("once dtb", "boot.list@10.0.0.1")
  expect hub.is_refused(sender(1, 1), "k") and hub.ask(sender(1, 2), "dtb") is none

  hub.set_list("", "boot.list@10.0.0.1")
  expect hub.refused() == [Refusal { peer: sender(1, 2), name: "dtb" }]
  expect hub.ask(sender(1, 3), "k") is none

  hub.set_list("# none")
  expect hub.ask(sender(1, 4), "dtb") is none and hub.refused().is_empty()
}

test "a name that's left out is refused by a full server too, and pushes out nothing" {
  var hub = new_hub()
  hub.set_list("once k\nonce x", "boot.list@10.0.0.1")
  hub.set_list("once k")
  _ = hub.upload("x", "x")
  name = each("k", "x")
  for port in 0..max_boards {
    board = if name == "k" { sender(port / 8 + 1, port) } else { sender(1, port) }
    _ = hub.ask(board, name)
  }

  expect hub.is_refused(sender(200), "x")
  expect hub.waiting.size + hub.reading.size == max_boards
}

test "a request for a name that's left out still ends its port's earlier one" {
  var hub = new_hub()
  hub.set_list("once k")
  expect hub.ask(sender(1), "k") is none and hub.is_refused(sender(1), "x")
  _ = hub.upload("k", "k")
  expect hub.next_transfer() is none

  abandoned = hub.ask(sender(1), "k") else panic("the board is still waiting")
  expect hub.is_refused(sender(1), "x") and hub.next_step(abandoned, at(0s)) == :end(:moved_on)
}

test "a refusal that hasn't gone yet isn't sent to a port that has asked for something else" {
  var hub = new_hub()
  expect hub.ask(sender(1), "x") is none
  hub.set_list("once k")
  expect hub.ask(sender(1), "k") is none and hub.refused().is_empty()
}

test "a board that was reset partway goes by the new list" {
  var hub = new_hub()
  _ = hub.upload("k", "k".repeat(512))
  board = hub.ask(sender(1), "k") else panic("the board is still waiting")
  _ = hub.next_step(board, at(0s))
  hub.hear(board, :ack(1), at(0s))
  hub.set_list("once j")
  expect hub.request(sender(1), :read_request(Request { name: "k" }), at(2s)) == :not_listed("k")
  expect hub.next_step(board, at(2s)) == :end(:moved_on)
}

test "a transfer goes on when its name is left out, even if the board repeats its request" {
  var hub = new_hub()
  laptop = hub.upload("k", "k".repeat(512))
  board = hub.ask(sender(1), "k") else panic("the board is still waiting")
  expect hub.next_step(board, at(0s)) == :send(:block(1, copy "k".repeat(512).bytes))
  hub.hear(board, :ack(1), at(0s))
  hub.set_list("once j")
  expect hub.ask(sender(1), "k") is none and hub.refused().is_empty()

  expect hub.next_step(laptop, at(0s)) == :send(:ack(1))
  hub.hear(laptop, :block(2, ['!']), at(0s))
  expect hub.next_step(board, at(0s)) == :send(:block(2, ['!']))
}

test "a board may read an `again` upload any number of times, and its own comes first each time" {
  var hub = new_hub()
  hub.set_list("again c")
  hub.upload_whole("c", "b".repeat(600))
  hub.upload_whole("c@10.0.0.1", "a".repeat(700))
  for port in 1..=3 {
    expect hub.read(hub.ask(sender(1, port), "c")) == "a".repeat(700)
    expect hub.read(hub.ask(sender(2, port), "c")) == "b".repeat(600)
  }
}

test "a read counts as having had the upload, whichever word the list had then" {
  var hub = new_hub()
  file = "c".repeat(700)
  hub.set_list("once c")
  hub.upload_whole("c", file)
  expect hub.read(hub.ask(sender(1), "c")) == file
  expect hub.ask(sender(1, port: 2001), "c") is none

  hub.set_list("again c")
  expect hub.read(hub.next_transfer()) == file
  expect hub.read(hub.ask(sender(2), "c")) == file

  hub.set_list(each("once c", ""))
  expect hub.ask(sender(2, port: 2001), "c") is none
}

test "an `again` upload can't be read once it has been kept for long enough" {
  var hub = Hub(Settings { buffer: 1024, keep: 10s, patience: 3s })
  hub.set_list("again c")
  laptop = hub.upload("c", "c")
  expect hub.read(hub.ask(sender(1), "c")) == "c"
  while hub.next_step(laptop, at(10s)) is :send(_) {}

  expect hub.ask(sender(1), "c") is none
}

test "an upload that may be read again is the last to make way, but keeps no other out" {
  var hub = new_hub()
  hub.set_list("again c")
  _ = hub.upload("c", "c")
  expect hub.read(hub.ask(sender(1), "c")) == "c"
  for _ in 0..300 { _ = hub.upload("k", "k") }

  expect hub.read(hub.ask(sender(1), "c")) == "c"
  for index in 1..max_uploads { _ = hub.upload("file-{index}", "x") }

  expect hub.ask(sender(1), "c") is none
}
