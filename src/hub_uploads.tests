import ./helpers { at, sender }
import ./packet { Options }

test "a newer upload replaces an older one, except for a board that has started on it" {
  var hub = new_hub()
  _ = hub.upload("kernel", "old")
  early = hub.ask(sender(1), "kernel")
  newer = hub.upload("kernel", "new", laptop: sender(101))
  expect hub.read(hub.ask(sender(2), "kernel")) == "new"
  expect hub.read(early) == "old"

  hub.close(newer)
  expect hub.ask(sender(3), "kernel") is none
}

test "a laptop whose upload is replaced is told, unless it's using that port for the new one" {
  var hub = new_hub()
  older = hub.upload("kernel", "k".repeat(512), laptop: sender(100))
  expect hub.next_step(older, at(0s)) == :send(:ack(1))
  laptop = sender(100, port: each(2000, 2001))
  _ = hub.upload("kernel", "new", laptop)
  expect hub.next_step(older, at(0s))
    == :end(if laptop == sender(100) { :moved_on } else { :failed(:replaced) })
}

test "a late copy of the laptop's request doesn't replace its upload" {
  var hub = new_hub()
  _ = hub.upload("kernel", "k")
  _ = hub.announce(sender(100), "kernel")
  expect hub.read(hub.ask(sender(1), "kernel")) == "k"
}

test "a laptop that sends the same request again from its port can upload in default blocks" {
  var hub = Hub(Settings { buffer: 8192, keep: 5m, patience: 3s })
  options = Options { block_size: 100, file_size: 4200 }
  for (word, answer, size) in [("old", Packet.agreed(options), 100), ("new", :ack(0), 512)] {
    request = Request { name: "kernel", options }
    expect hub.request(sender(100), :write_request(request), at(0s)) is none
    laptop = hub.next_transfer() else panic("the upload didn't start")
    expect hub.next_step(laptop, at(0s)) == :send(answer)
    expect hub.send_file(laptop, word.repeat(1400), block_size: size) is :send(:ack(_))
  }

  expect hub.read(hub.ask(sender(1), "kernel")) == "new".repeat(1400)
}

test "a late copy of the laptop's request can't capture its next upload under the wrong name" {
  var hub = new_hub()
  _ = hub.upload("kernel", "k")
  stale = hub.announce(sender(100), "kernel") else panic("the upload didn't start")
  _ = hub.announce(sender(100), "config")
  expect hub.next_step(stale, at(0s)) == :end(:moved_on)
}

test "when uploads are at their limit, only one that has been delivered makes way" {
  var hub = new_hub()
  uploads = List.filled_by(max_uploads, i => hub.upload("file-{i}", "x"))
  expect hub.request(sender(100), :write_request(Request { name: "more" }), at(0s)) == :busy

  expect hub.read(hub.ask(sender(1), "file-7")) == "x"
  _ = hub.upload("more", "y")
  expect hub.next_step(uploads[7], at(0s)) == :end(:finished)
  expect hub.read(hub.ask(sender(1), "file-0")) == "x"
  expect hub.read(hub.ask(sender(1), "more")) == "y"
}
