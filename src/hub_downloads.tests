import ./helpers { at, sender }
import ./packet { Options }

fn Hub.send_first_block(edit self, board: Peer, name: Str = "k") -> Transfer {
  transfer = @ask(board, name) else panic("the board is still waiting")
  expect @next_step(transfer, at(0s)) is :send(:block(1, _))
  transfer
}

// Returns the seconds at which a transfer that was sent its first block at 0 s sends it again.
fn Hub.resends(edit self, transfer: Transfer, from: Int = 1) -> List<Int> {
  var seconds = List<Int>()
  for second in from..10 {
    step = @next_step(transfer, at(1s * second))
    expect step is not :end(_)
    if step is :send(_) { seconds.push(second) }
  }

  seconds
}

type ShortBlock = Int where 8 <= it <= 80
type Answers = Int where 1 <= it <= 7
type Downtime = Duration where 2s <= it <= 12s

test "a board that's reset partway, and asks again from its port, hears only the file's start" (
  block_size: ShortBlock,
  answers: Answers,
  downtime: Downtime,
) {
  var hub = new_hub()
  _ = hub.upload("kernel", "k".repeat(500))
  options = Options { block_size }
  request = Packet.read_request(Request { name: "kernel", options })
  expect hub.request(sender(1), request, at(0s)) is none
  interrupted = hub.next_transfer() else panic("the board is still waiting")
  for number in 0..answers {
    expect hub.next_step(interrupted, at(0s)) is :send(_)
    hub.hear(interrupted, :ack(u16(number)), at(0s))
  }

  for second in 0..=downtime / 1s {
    if hub.next_step(interrupted, at(1s * second)) is :end(_) { hub.close(interrupted) }
  }

  expect hub.request(sender(1), request, at(downtime)) is none
  expect hub.next_step(interrupted, at(downtime + 1s)) is :end(:moved_on)
  restarted = hub.next_transfer() else panic("the request was lost")
  hub.close(interrupted)
  expect hub.next_step(restarted, at(downtime)) == :send(:agreed(options))
}

test "a repeated request doesn't restart a board that hasn't answered yet, or has just answered" {
  var hub = new_hub()
  _ = hub.upload("kernel", "k".repeat(512))
  board = hub.ask(sender(1), "kernel") else panic("the board is still waiting")
  repeat = Packet.read_request(Request { name: "kernel" })
  expect hub.next_step(board, at(0s)) is :send(:block(1, _))
  expect hub.request(sender(1), repeat, at(5s)) is none
  for heard_at in [5s, 7s] {
    hub.hear(board, :ack(1), at(heard_at))
    expect hub.request(sender(1), repeat, at(heard_at + 1999ms)) is none
  }

  expect hub.next_transfer() is none and hub.next_step(board, at(9s)) is :wait(_)
}

test "a request that follows its transfer's end is a new one, even before that's closed" {
  var hub = new_hub()
  hub.set_list("again k")
  _ = hub.upload("k", "k")
  ended = hub.send_first_block(sender(1))
  hub.hear(ended, each<Packet>(:ack(1), :error(0, "stop")), at(0s))
  next = hub.ask(sender(1), "k")
  hub.close(ended)
  expect hub.read(next) == "k"
}

test "a board that finishes mutes only its earlier transfers of that upload that it never answered" {
  var hub = new_hub()
  for name in ["k", "j"] { _ = hub.upload(name, name) }

  left = hub.send_first_block(sender(1, 1))
  answered = hub.send_first_block(sender(1, 2))
  hub.hear(answered, :ack(0), at(0s))
  repeated = hub.send_first_block(sender(1, 3))
  other_file = hub.send_first_block(sender(1, 4), "j")
  other_board = hub.send_first_block(sender(2, 1))
  finished = hub.send_first_block(sender(1, 5))
  later = hub.send_first_block(sender(1, 6))
  expect hub.ask(repeated.peer, "k") is none
  hub.hear(finished, :ack(1), at(0s))

  expect hub.resends(left) == [] and hub.next_step(left, at(10s)) == :end(:went_silent)
  for transfer in [answered, repeated, other_file, other_board, later] {
    expect hub.resends(transfer) == [1, 2, 3, 4, 5, 6, 7, 8, 9]
  }
}

test "a muted transfer goes on as usual once it's answered, or its request is repeated" {
  var hub = new_hub()
  hub.upload_whole("k", "k".repeat(700))
  muted = hub.send_first_block(sender(1, 1))
  _ = hub.read(hub.ask(sender(1, 2), "k"))
  expect hub.next_step(muted, at(5s)) == :wait(at(10s))
  if each(true, false) {
    hub.hear(muted, :ack(1), at(5s))
  } else {
    expect hub.request(muted.peer, :read_request(Request { name: "k" }), at(5s)) is none
  }

  expect hub.resends(muted, from: 5) == [5, 6, 7, 8, 9]
}

test "a board is told when its upload fails" {
  var hub = new_hub()
  laptop = hub.upload("kernel", "k".repeat(512))
  board = hub.ask(sender(1), "kernel") else panic("the board is still waiting")
  hub.hear(laptop, :error(0, "oops"), at(0s))
  expect hub.next_step(laptop, at(0s)) == :end(:gave_up("oops"))
  hub.close(laptop)
  expect hub.next_step(board, at(0s)) == :end(:failed(:upload_failed))
}
