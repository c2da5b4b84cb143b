// A laptop that loses packets, misses its last acknowledgment, goes silent or is kept waiting.
import tasks
import server/scenarios { checkpoint, udp_connect_to, wait, write_bytes }
import ../helpers { is_lost, sample_file }
import ../main {
  ask, download, exchange, hear_repeats, now, port_of, read_request, receive, send, server_port,
  stall_upload, upload, with_flags, with_server, write_request,
}
import ../packet { Packet, Request }
import ../problem { Problem }

with scenarios

// An upload of `k`, with the numbers of the packets that the network loses. A number is listed once
// for each time that it's lost.
type LossyUpload {
  file_size: Size = 5000,
  block_size: packet.BlockSize? = none,
  lost_blocks: List<Int> = [],
  lost_acks: List<Int> = [],
  wait: Duration = 5s,
}

// This laptop ignores a repeated acknowledgment, as RFC 1123 asks. It sends its block again once it
// has heard nothing for its `wait`.
fn LossyUpload.send_block(edit self, number: u16, bytes: [u8]) {
  for _ in 0..5 {
    var datagram = Packet.block(number, copy bytes).encode(), due = now() + @wait
    if is_lost(edit @lost_blocks, number) { datagram.clear() }
    while exchange("laptop", replace(edit datagram, []), limit: due - now()) is some(heard) {
      if heard is :ack(acknowledged) and is_lost(edit @lost_acks, acknowledged) { continue }
      if heard == :ack(number) { return }
      due = now() + @wait
    }
  }

  panic("the laptop never got an answer")
}

fn LossyUpload.run(take self) {
  options = packet.Options { block_size: @block_size }
  expect ask("laptop", write_request("k", @block_size))
    == if @block_size is none { :ack(0) } else { :agreed(options) }
  file = sample_file(@file_size)
  size = @block_size else packet.default_block_size
  for index in 0..=file.size / size {
    @send_block(u16(index + 1), file[index * size..].first_items(size))
  }

  expect @lost_blocks.is_empty() and @lost_acks.is_empty()
}

// Expects boards that are already waiting to get the file, and returns how long all sides took.
fn time_to_relay(lossy: LossyUpload, board_sizes: List<packet.BlockSize> = [512]) -> Duration {
  start = now() + 1s
  (copies, _) = tasks.all(
    () => tasks.map(board_sizes, size => download("board-{size}", "k", size)),
    () => {
      wait(1s)
      lossy.run()
    },
  )
  for received in copies { expect received == sample_file(lossy.file_size) }

  now() - start
}

test "an upload goes on within 8 s of a lost block, even the first or an empty last one" {
  lossy = each(
    LossyUpload { lost_blocks: [3] },
    LossyUpload { block_size: 1024, lost_blocks: [1] },
    LossyUpload { file_size: 1024, lost_blocks: [3] },
  )
  with_flags([], () => { expect time_to_relay(lossy) < 8s })
}

test "an upload finishes though a block is lost twice running" {
  with_flags([], () => { _ = time_to_relay(LossyUpload { lost_blocks: [3, 3] }) })
}

test "no board is dropped while the laptop gets over one lost block after another" {
  with_flags([], () => {
    expect time_to_relay(LossyUpload { lost_blocks: [2, 5, 7, 10] }, [512, 1468]) < 32s
  })
}

test "a lost acknowledgment costs about a second" {
  with_flags([], () => { expect time_to_relay(LossyUpload { lost_acks: [3] }) < 2s })
}

test "a short --keep doesn't end an upload whose first block was lost twice" {
  with_flags(["--keep", "10s"], () => { _ = time_to_relay(LossyUpload { lost_blocks: [1, 1] }) })
}

test "a laptop that repeats its request in the silence is answered" {
  with_server(() => {
    expect ask("laptop", write_request("kernel")) == :ack(0)
    for _ in 0..2 { expect receive("laptop", limit: 2s) == :ack(0) }

    expect receive("laptop", limit: 2s) is none
    expect ask("laptop", write_request("kernel")) == :ack(0)
    expect send("laptop", :block(1, ['k'])) == :ack(1)
  })
}

test "a lost last acknowledgment costs curl a second each time, and its board nothing" {
  losses = each(1, 2)
  with_flags([], () => {
    start = now() + 1s
    _ = tasks.all(
      () => {
        expect download("board", "k", block_size: 512) == sample_file(5000)
        expect now() - start < 1s
      },
      () => {
        wait(1s)
        LossyUpload { lost_acks: List.filled(losses, 10), wait: 73s }.run()
        expect now() - start < 1s * (losses + 1)
      },
    )
  })
}

test "the last acknowledgment is sent again after 1 s and 2 s, and then no more" {
  with_flags([], () => {
    LossyUpload {}.run()
    start = now()
    for elapsed in [1s, 2s] {
      expect receive("laptop", limit: 2s) == :ack(10)
      expect elapsed - 50ms <= now() - start <= elapsed + 50ms
    }

    expect receive("laptop", limit: 10m) is none
  })
}

test "a laptop that starts its next upload from the same port hears no more of the last one" {
  with_flags([], () => {
    LossyUpload {}.run()
    expect receive("laptop", limit: 500ms) is none
    expect ask("laptop", write_request("j")) == :ack(0)
    expect receive("laptop", limit: 900ms) is none
    expect send("laptop", :block(1, ['j'])) == :ack(1)
    hear_repeats("laptop", 1)
    expect receive("laptop", limit: 10s) is none
    expect download("board", "j", block_size: 8) == "j".bytes
  })
}

test "any request from the laptop's port stops the repeats, but its last block is still answered" {
  text_mode = Request { name: "j", is_binary: false }
  (request, is_to_transfer, expected) = each<(Packet, Bool, Packet?)>(
    (read_request("j"), false, none),
    (:write_request(text_mode), false, Problem.not_binary.packet()),
    (write_request("j"), true, none),
  )
  with_flags([], () => {
    udp_connect_to("laptop", server_port)
    reply = write_bytes("laptop", write_request("k").encode(), 100ms)
    transfer_port = port_of(reply) else panic("an address ends with its port")
    udp_connect_to("laptop", transfer_port)
    expect send("laptop", :block(1, ['k'])) == :ack(1)
    expect receive("laptop", limit: 2s) == :ack(1)

    answer = if is_to_transfer { send("laptop", request) } else { ask("laptop", request) }
    expect answer == expected
    udp_connect_to("laptop", transfer_port)
    expect send("laptop", :block(1, ['k'])) == :ack(1)
    expect receive("laptop", limit: 10s) is none
  })
}

test "the repeats aren't stopped by another port's request, or one from before the last block" {
  with_flags([], () => {
    for _ in 0..2 {
      expect ask("laptop", write_request("k"), limit: 2s) == :ack(0)
    }

    expect send("laptop", :block(1, ['k'])) == :ack(1)
    expect ask("other", write_request("j")) == :ack(0)
    hear_repeats("laptop", 1)
  })
}

// curl keeps to the first port that it hears, which may be that of a repeat that crossed its
// request.
test "a finished upload doesn't acknowledge the next one's block for its own last" {
  with_flags([], () => {
    expect ask("laptop", write_request("k")) == :ack(0)
    expect send("laptop", :block(1, copy "old".bytes)) == :ack(1)
    hear_repeats("laptop", 1)
    expect send("laptop", :block(1, copy "newer".bytes)) is none
    expect send("laptop", :block(1, copy "old".bytes)) == :ack(1)
  })
}

// The first three losses are of the acknowledgment and the repeats that come unasked.
test "a laptop hears that its upload is complete, though it has to ask twice" {
  lossy = LossyUpload { lost_acks: [10, 10, 10, 10] }
  with_flags(each(["--buffer", "1024"], ["--keep", "10s"]), () => { _ = time_to_relay(lossy) })
}

test "a laptop that waits for 73 s, as curl does, hears that its upload is complete" {
  lossy = LossyUpload { lost_acks: List.filled(each(3, 5), 10), wait: 73s }
  with_flags(each(["--buffer", "1024"], ["--keep", "10s"]), () => { _ = time_to_relay(lossy) })
}

test "a laptop that goes silent is retried, and then its board is told" {
  with_server(() => {
    file = sample_file(512)
    expect ask("laptop", write_request("kernel")) == :ack(0)
    expect send("laptop", :block(1, file)) == :ack(1)
    expect ask("board", read_request("kernel")) == :block(1, file)
    expect send("board", :ack(1)) is none
    for limit in [2s, 2s, 12s, 2s, 2s, 2s, 2s, 2s, 2s] {
      expect receive("laptop", limit) == :ack(1)
    }

    expect receive("board", limit: 2s) == Problem.upload_failed.packet()
    expect receive("laptop") is none
  })
}

test "a board is told in 10 to 20 s that the laptop was switched off, and gets no short block" {
  with_flags([], () => {
    file = sample_file(1024)
    expect ask("board", read_request("k")) is none
    expect ask("laptop", write_request("k")) == :ack(0)
    expect send("laptop", :block(1, copy file[..512])) == :ack(1)
    expect send("laptop", :block(2, copy file[512..])) == :ack(2)
    switched_off = now()
    expect receive("board") == :block(1, copy file[..512])
    expect send("board", :ack(1)) == :block(2, copy file[512..])
    expect send("board", :ack(2), limit: 1m) == Problem.upload_failed.packet()
    expect 10s <= now() - switched_off <= 20s
  })
}

test "a waiting laptop is told when its last board goes silent" {
  with_server(() => {
    stall_upload("laptop", "kernel")
    expect ask("board", read_request("kernel")) is some(:block(1, _))
    expect send("board", :ack(1)) is some(:block(2, _))
    expect send("board", :ack(2)) is none
    expect receive("laptop") == :ack(2)
    expect send("laptop", :block(3, sample_file(512))) is none  // The buffer is full again.
    expect receive("laptop", limit: 11s) == Problem.boards_gone.packet()
  })
}

test "a waiting laptop is told when its upload is replaced, or when no board comes" {
  with_server(() => {
    stall_upload("older", "kernel")
    stall_upload("newer", "kernel")
    expect receive("older") == Problem.replaced.packet()
    expect receive("newer", limit: 299s) is none
    expect receive("newer", limit: 2s) == Problem.unwanted.packet()
  })
}

test "an upload that makes way for another gives up its socket at once" {
  with_server(() => {
    for index in 0..256 { upload("laptop", "file-{index}", "x", block_size: 8) }

    expect download("board", "file-7", block_size: 8) == "x".bytes
    since = checkpoint()
    expect ask("laptop", write_request("more")) == :ack(0)
    expect since.log_lines().has("the upload of file-7 by 127.0.0.1 is no longer held")
  })
}
