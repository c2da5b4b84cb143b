import random
import ./helpers { at, sender }

test "a repeated request starts only one transfer" {
  var hub = new_hub()
  for _ in 0..3 { expect hub.ask(sender(1), "kernel") is none }

  laptop = hub.announce(sender(100), "kernel") else panic("the upload didn't start")
  expect hub.announce(sender(100), "kernel") is none
  hub.hear(laptop, :block(1, ['k']), at(0s))
  board = hub.next_transfer()
  expect hub.ask(sender(1), "kernel") is none
  expect hub.read(board) == "k"
}

test "a request for another file takes the place of the last one from that port" {
  var hub = new_hub()
  expect hub.ask(sender(1), "kernel") is none
  expect hub.ask(sender(1), "config") is none
  _ = hub.upload("kernel", "k")
  expect hub.next_transfer() is none

  _ = hub.upload("config", "c")
  abandoned = hub.next_transfer() else panic("the board is still waiting")
  current = hub.ask(sender(1), "kernel")
  expect hub.next_step(abandoned, at(0s)) == :end(:moved_on)
  hub.close(abandoned)
  expect hub.read(current) == "k"
}

fn has_ports(transfers: [Transfer], host: u8, ports: [u16]) -> Bool {
  Set.of(transfers.map(transfer => transfer.peer)) == Set.of(ports.map(port => sender(host, port)))
}

test "a board that was left asking from new ports doesn't lock out another" {
  var hub = new_hub()
  _ = hub.upload("other", "o")
  for port in 1..=600 { expect hub.ask(sender(1, port), "k") is none }

  _ = hub.upload("k", "k")
  transfers = hub.started()
  expect hub.read(hub.ask(sender(2), "other")) == "o"
  expect has_ports(transfers, 1, [593, 594, 595, 596, 597, 598, 599, 600])
}

test "a ninth request for a name pushes out the one that has been silent longest" {
  var hub = new_hub()
  for port in [1, 2, 3, 4, 5, 6, 7, 8, 1] { expect hub.ask(sender(1, port), "k") is none }

  expect hub.ask(sender(1, 9), "/k") is none
  _ = hub.upload("k", "k")
  transfers = hub.started()
  expect has_ports(transfers, 1, [1, 3, 4, 5, 6, 7, 8, 9])
  for transfer in transfers { expect hub.read(transfer) == "k" }
}

test "each address may wait for each name from eight ports" {
  var hub = new_hub()
  for port in 1..=8 {
    expect hub.ask(sender(1, port), "k") is none
    expect hub.ask(sender(1, 8 + port), "dtb") is none
    expect hub.ask(sender(2, port), "k") is none
  }

  for (name, count) in [("k", 16), ("dtb", 8)] {
    _ = hub.upload(name, name)
    transfers = hub.started()
    expect transfers.size == count
    for transfer in transfers { expect transfer.name == name and hub.read(transfer) == name }
  }
}

data Asker { host: u8, port: u16, name: Text }

// Ports repeat their requests and change their names, and the clock often stands still.
test "an upload answers just the eight ports of each address that asked for it last" (seed: u32) {
  var hub = new_hub(), rng = random.new(u64(seed)), held = List<Asker>(), now = at(0s)
  for _ in 0..rng.below(200) {
    name = if rng.below(3) == 0 { "dtb" } else { "k" }
    asker = Asker { host: u8(1 + rng.below(2)), port: u16(rng.below(24)), name }
    request = Request { name: "/".repeat(rng.below(2)) + name }
    now += 1s * rng.below(2)
    expect hub.request(sender(asker.host, asker.port), :read_request(request), now) is none

    held.retain(other => (other.host, other.port) != (asker.host, asker.port))
    held.push(asker)
    alike = held.filter(other => other.host == asker.host and other.name == name)
    if alike.size > 8 { held.retain(other => other != alike[0]) }
  }

  for name in ["k", "dtb"] {
    _ = hub.upload(name, name)
    expected = held.filter(asker => asker.name == name).map(asker => sender(asker.host, asker.port))
    expect Set.of(hub.started().map(transfer => transfer.peer)) == Set.of(expected)
  }
}

test "a board that fills the server with requests pushes out only its own oldest" {
  var hub = new_hub()
  expect hub.ask(sender(1), "kernel") is none
  for port in 1..=600 {
    request = Request { name: "file-{port}" }
    expect hub.request(sender(2, port), :read_request(request), at(1s * port)) is none
  }

  expect hub.waiting.size == max_boards and hub.waiting.has(sender(1))
  expect not hub.waiting.has(sender(2, 89)) and hub.waiting.has(sender(2, 90))
}

test "on a full server, a ninth request pushes out only one of its own eight" {
  var hub = new_hub()
  for port in 1..=504 { expect hub.ask(sender(1, port), "file-{port}") is none }

  for port in 1..=9 { expect hub.ask(sender(2, port), "k") is none }

  expect hub.waiting.size == max_boards and hub.waiting.has(sender(1, 1))
  _ = hub.upload("k", "k")
  expect has_ports(hub.started(), 2, [2, 3, 4, 5, 6, 7, 8, 9])
}

test "a ninth request leaves a transfer that's under way alone" {
  var hub = new_hub()
  _ = hub.upload("k", "old")
  readers = List.filled_by(9, port => hub.ask(sender(1, port), "k"))
  expect hub.read(readers[8]) == "old"
  for port in 10..=19 { expect hub.ask(sender(1, port), "k") is none }

  for reader in readers[..8] { expect hub.read(reader) == "old" }
}

test "a board is refused only when every place is taken by one that's reading" {
  var hub = new_hub()
  _ = hub.upload("kernel", "k")
  readers = List.filled_by(max_boards, port => hub.ask(sender(1, port), "kernel"))
  expect hub.request(sender(2), :read_request(Request { name: "kernel" }), at(0s)) == :busy

  expect hub.read(readers[0]) == "k"
  expect hub.read(hub.ask(sender(2), "kernel")) == "k"
}
