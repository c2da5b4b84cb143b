// These tests run the real main on a simulated network and clock.
import server/scenarios { checkpoint, send_sigterm, udp_connect_to, wait, write_bytes }
import ./helpers { is_lost, sample_file }
import ./packet { Packet, Request }
import ./problem { Problem }

with scenarios

const server_port: net.Port = 8090

fn with_flags(flags: List<Text>, scene: fn()) {
  address: List<Text> = ["--host", "127.0.0.1", "--port", "8090"]
  scenarios.run(main, settings: address + flags, scene)
}

fn with_server(scene: fn()) { with_flags(["--buffer", "1024"], scene) }

fn read_request(name: Str, block_size: packet.BlockSize? = none) -> Packet {
  :read_request(Request { name, options: packet.Options { block_size } })
}

fn write_request(name: Str, block_size: packet.BlockSize? = none) -> Packet {
  :write_request(Request { name, options: packet.Options { block_size } })
}

fn port_of(reply: scenarios.Reply) -> net.Port? {
  net.Port.of(try (try reply.header("from").cut_last(':').1).to_int())
}

// Sends a datagram unless it's empty, and returns the next packet that arrives in time. As a TFTP
// client does, it then talks to the port that the packet came from.
fn exchange(client: Str, datagram: [u8], limit: Duration) -> Packet? {
  reply = write_bytes(client, datagram, limit)
  received = try packet.parse(reply.bytes())
  udp_connect_to(client, port_of(reply) else panic("an address ends with its port"))
  received
}

fn send(client: Str, sent: Packet, limit: Duration = 100ms) -> Packet? {
  exchange(client, sent.encode(), limit)
}

fn receive(client: Str, limit: Duration = 100ms) -> Packet? { exchange(client, [], limit) }

// Sends a packet to the server's own port.
fn ask(client: Str, request: Packet, limit: Duration = 100ms) -> Packet? {
  udp_connect_to(client, server_port)
  send(client, request, limit)
}

// These two clients never resend, and fail the test if the server does.
fn upload(client: Str, name: Str, file: [u8], block_size: packet.BlockSize) {
  expect ask(client, write_request(name, block_size)) == :agreed(packet.Options { block_size })
  for index in 0..=file.size / block_size {
    number = u16(index + 1)
    bytes = file[index * block_size..].first_items(block_size)
    expect send(client, :block(number, copy bytes), limit: 1m) == :ack(number)
  }
}

// Reads the two repeats of an upload's last acknowledgment.
fn hear_repeats(client: Str, number: u16) {
  for _ in 0..2 { expect receive(client, limit: 2s) == :ack(number) }
}

fn download(client: Str, name: Str, block_size: packet.BlockSize) -> List<u8> {
  agreed = ask(client, read_request(name, block_size), limit: 1m)
  expect agreed == :agreed(packet.Options { block_size })
  var file = List<u8>(), done = u16(0)
  loop {
    :block(number, bytes) = send(client, :ack(done), limit: 1m) else panic("no block came")
    done += 1
    expect number == done
    file.extend(bytes)
    if bytes.size < block_size {
      expect send(client, :ack(done)) is none
      return file
    }
  }
}

test "a request is held for as long as it takes, and answered when the upload comes" {
  with_server(() => {
    expect ask("board", read_request("config")) is none
    wait(1h, jumps: 5)
    upload("laptop", "config", "hello", block_size: 8)
    expect receive("board") == :block(1, copy "hello".bytes)
  })
}

test "a board is known by the address that it sends from" {
  with_server(() => {
    upload("first", "config@127.0.0.1", "mine", block_size: 8)
    upload("second", "config@127.0.0.2", "theirs", block_size: 8)
    upload("third", "config", "anyone's", block_size: 8)
    expect download("board", "config", block_size: 8) == "mine".bytes
  })
}

test "boards with different block sizes share an upload that's larger than the buffer" {
  with_server(() => {
    file = sample_file(2400)
    sizes: List<packet.BlockSize> = [300, 400, 512]
    (copies, _) = simulate(
      only: [],
      () => tasks.all(
        () => tasks.map(sizes, size => download("board-{size}", "kernel", size)),
        () => {
          wait(1s)
          upload("laptop", "kernel", file, block_size: 480)
        },
      ),
    )
    expect copies == [file, file, file]
  })
}

test "a board that falls too far behind is told so, and the other one finishes" {
  with_server(() => {
    file = sample_file(2000)
    expect ask("slow", read_request("kernel")) is none
    (received, _) = tasks.all(
      () => download("fast", "kernel", block_size: 400),
      () => {
        wait(1s)
        upload("laptop", "kernel", file, block_size: 480)
      },
    )
    expect received == file

    var heard = List<Packet>()
    while receive("slow", limit: 2s) is some(next) { heard.push(next) }

    heard.dedup()
    expect heard == [:block(1, copy file[..512]), Problem.fell_behind.packet()]
  })
}

test "a board's block is resent by the timer, and never for a duplicate acknowledgment" {
  with_server(() => {
    file = sample_file(600)
    upload("laptop", "kernel", file, block_size: 400)
    expect ask("board", read_request("kernel")) == :block(1, copy file[..512])
    expect send("board", :ack(1)) == :block(2, copy file[512..])
    expect send("board", :ack(1), limit: 500ms) is none
    expect receive("board", limit: 1s) == :block(2, copy file[512..])
    expect send("board", :ack(2), limit: 3s) is none
    hear_repeats("laptop", 2)
    expect receive("laptop") is none
  })
}

test "a laptop that goes silent is retried, and then its board is told" {
  with_server(() => {
    file = sample_file(512)
    expect ask("laptop", write_request("kernel")) == :ack(0)
    expect send("laptop", :block(1, file)) == :ack(1)
    expect ask("board", read_request("kernel")) == :block(1, file)
    expect send("board", :ack(1)) is none
    for limit in [2s, 2s, 12s, 2s, 2s, 2s, 2s, 2s, 2s] {
      expect receive("laptop", limit) == :ack(1)
    }

    expect receive("board", limit: 2s) == Problem.upload_failed.packet()
    expect receive("laptop") is none
  })
}

test "a laptop that repeats its request in the silence is answered" {
  with_server(() => {
    expect ask("laptop", write_request("kernel")) == :ack(0)
    for _ in 0..2 { expect receive("laptop", limit: 2s) == :ack(0) }

    expect receive("laptop", limit: 2s) is none
    expect ask("laptop", write_request("kernel")) == :ack(0)
    expect send("laptop", :block(1, ['k'])) == :ack(1)
  })
}

// An upload of `k`, with the numbers of the packets that the network loses. A number is listed once
// for each time that it's lost.
type LossyUpload {
  file_size: Size = 5000,
  block_size: packet.BlockSize? = none,
  lost_blocks: List<Int> = [],
  lost_acks: List<Int> = [],
  wait: Duration = 5s,
}

fn now() -> Duration { Duration.from_ms(checkpoint().at) }

// This laptop ignores a repeated acknowledgment, as RFC 1123 asks. It sends its block again once it
// has heard nothing for its `wait`.
fn LossyUpload.send_block(edit self, number: u16, bytes: [u8]) {
  for _ in 0..5 {
    var datagram = Packet.block(number, copy bytes).encode(), due = now() + @wait
    if is_lost(edit @lost_blocks, number) { datagram.clear() }
    while exchange("laptop", replace(edit datagram, []), limit: due - now()) is some(heard) {
      if heard is :ack(acknowledged) and is_lost(edit @lost_acks, acknowledged) { continue }
      if heard == :ack(number) { return }
      due = now() + @wait
    }
  }

  panic("the laptop never got an answer")
}

fn LossyUpload.run(take self) {
  options = packet.Options { block_size: @block_size }
  expect ask("laptop", write_request("k", @block_size))
    == if @block_size is none { :ack(0) } else { :agreed(options) }
  file = sample_file(@file_size)
  size = @block_size else packet.default_block_size
  for index in 0..=file.size / size {
    @send_block(u16(index + 1), file[index * size..].first_items(size))
  }

  expect @lost_blocks.is_empty() and @lost_acks.is_empty()
}

// Expects boards that are already waiting to get the file, and returns how long all sides took.
fn time_to_relay(lossy: LossyUpload, board_sizes: List<packet.BlockSize> = [512]) -> Duration {
  start = now() + 1s
  (copies, _) = tasks.all(
    () => tasks.map(board_sizes, size => download("board-{size}", "k", size)),
    () => {
      wait(1s)
      lossy.run()
    },
  )
  for received in copies { expect received == sample_file(lossy.file_size) }

  now() - start
}

test "an upload goes on within 8 s of a lost block, even the first or an empty last one" {
  lossy = each(
    LossyUpload { lost_blocks: [3] },
    LossyUpload { block_size: 1024, lost_blocks: [1] },
    LossyUpload { file_size: 1024, lost_blocks: [3] },
  )
  with_flags([], () => { expect time_to_relay(lossy) < 8s })
}

test "an upload finishes though a block is lost twice running" {
  with_flags([], () => { _ = time_to_relay(LossyUpload { lost_blocks: [3, 3] }) })
}

test "no board is dropped while the laptop gets over one lost block after another" {
  with_flags([], () => {
    expect time_to_relay(LossyUpload { lost_blocks: [2, 5, 7, 10] }, [512, 1468]) < 32s
  })
}

test "a lost acknowledgment costs about a second" {
  with_flags([], () => { expect time_to_relay(LossyUpload { lost_acks: [3] }) < 2s })
}

test "a lost last acknowledgment costs curl a second each time, and its board nothing" {
  losses = each(1, 2)
  with_flags([], () => {
    start = now() + 1s
    _ = tasks.all(
      () => {
        expect download("board", "k", block_size: 512) == sample_file(5000)
        expect now() - start < 1s
      },
      () => {
        wait(1s)
        LossyUpload { lost_acks: List.filled(losses, 10), wait: 73s }.run()
        expect now() - start < 1s * (losses + 1)
      },
    )
  })
}

test "the last acknowledgment is sent again after 1 s and 2 s, and then no more" {
  with_flags([], () => {
    LossyUpload {}.run()
    start = now()
    for elapsed in [1s, 2s] {
      expect receive("laptop", limit: 2s) == :ack(10)
      expect elapsed - 50ms <= now() - start <= elapsed + 50ms
    }

    expect receive("laptop", limit: 10m) is none
  })
}

test "a laptop that starts its next upload from the same port hears no more of the last one" {
  with_flags([], () => {
    LossyUpload {}.run()
    expect receive("laptop", limit: 500ms) is none
    expect ask("laptop", write_request("j")) == :ack(0)
    expect receive("laptop", limit: 900ms) is none
    expect send("laptop", :block(1, ['j'])) == :ack(1)
    hear_repeats("laptop", 1)
    expect receive("laptop", limit: 10s) is none
    expect download("board", "j", block_size: 8) == "j".bytes
  })
}

test "any request from the laptop's port stops the repeats, but its last block is still answered" {
  text_mode = Request { name: "j", is_binary: false }
  (request, is_to_transfer, expected) = each<(Packet, Bool, Packet?)>(
    (read_request("j"), false, none),
    (:write_request(text_mode), false, Problem.not_binary.packet()),
    (write_request("j"), true, none),
  )
  with_flags([], () => {
    udp_connect_to("laptop", server_port)
    reply = write_bytes("laptop", write_request("k").encode(), 100ms)
    transfer_port = port_of(reply) else panic("an address ends with its port")
    udp_connect_to("laptop", transfer_port)
    expect send("laptop", :block(1, ['k'])) == :ack(1)
    expect receive("laptop", limit: 2s) == :ack(1)

    answer = if is_to_transfer { send("laptop", request) } else { ask("laptop", request) }
    expect answer == expected
    udp_connect_to("laptop", transfer_port)
    expect send("laptop", :block(1, ['k'])) == :ack(1)
    expect receive("laptop", limit: 10s) is none
  })
}

test "the repeats aren't stopped by another port's request, or one from before the last block" {
  with_flags([], () => {
    for _ in 0..2 {
      expect ask("laptop", write_request("k"), limit: 2s) == :ack(0)
    }

    expect send("laptop", :block(1, ['k'])) == :ack(1)
    expect ask("other", write_request("j")) == :ack(0)
    hear_repeats("laptop", 1)
  })
}

// curl keeps to the first port that it hears, which may be that of a repeat that crossed its
// request.
test "a finished upload doesn't acknowledge the next one's block for its own last" {
  with_flags([], () => {
    expect ask("laptop", write_request("k")) == :ack(0)
    expect send("laptop", :block(1, copy "old".bytes)) == :ack(1)
    hear_repeats("laptop", 1)
    expect send("laptop", :block(1, copy "newer".bytes)) is none
    expect send("laptop", :block(1, copy "old".bytes)) == :ack(1)
  })
}

// The first three losses are of the acknowledgment and the repeats that come unasked.
test "a laptop hears that its upload is complete, though it has to ask twice" {
  lossy = LossyUpload { lost_acks: [10, 10, 10, 10] }
  with_flags(each(["--buffer", "1024"], ["--keep", "10s"]), () => { _ = time_to_relay(lossy) })
}

test "a laptop that waits for 73 s, as curl does, hears that its upload is complete" {
  lossy = LossyUpload { lost_acks: List.filled(each(3, 5), 10), wait: 73s }
  with_flags(each(["--buffer", "1024"], ["--keep", "10s"]), () => { _ = time_to_relay(lossy) })
}

test "a short --keep doesn't end an upload whose first block was lost twice" {
  with_flags(["--keep", "10s"], () => { _ = time_to_relay(LossyUpload { lost_blocks: [1, 1] }) })
}

test "a board is told in 10 to 20 s that the laptop was switched off, and gets no short block" {
  with_flags([], () => {
    file = sample_file(1024)
    expect ask("board", read_request("k")) is none
    expect ask("laptop", write_request("k")) == :ack(0)
    expect send("laptop", :block(1, copy file[..512])) == :ack(1)
    expect send("laptop", :block(2, copy file[512..])) == :ack(2)
    switched_off = now()
    expect receive("board") == :block(1, copy file[..512])
    expect send("board", :ack(1)) == :block(2, copy file[512..])
    expect send("board", :ack(2), limit: 1m) == Problem.upload_failed.packet()
    expect 10s <= now() - switched_off <= 20s
  })
}

// Fills the buffer, so that the laptop has to wait.
fn stall_upload(client: Str, name: Str) {
  expect ask(client, write_request(name)) == :ack(0)
  expect send(client, :block(1, sample_file(512))) == :ack(1)
  expect send(client, :block(2, sample_file(512))) is none
}

test "a waiting laptop is told when its last board goes silent" {
  with_server(() => {
    stall_upload("laptop", "kernel")
    expect ask("board", read_request("kernel")) is some(:block(1, _))
    expect send("board", :ack(1)) is some(:block(2, _))
    expect send("board", :ack(2)) is none
    expect receive("laptop") == :ack(2)
    expect send("laptop", :block(3, sample_file(512))) is none  // The buffer is full again.
    expect receive("laptop", limit: 11s) == Problem.boards_gone.packet()
  })
}

test "a waiting laptop is told when its upload is replaced, or when no board comes" {
  with_server(() => {
    stall_upload("older", "kernel")
    stall_upload("newer", "kernel")
    expect receive("older") == Problem.replaced.packet()
    expect receive("newer", limit: 299s) is none
    expect receive("newer", limit: 2s) == Problem.unwanted.packet()
  })
}

test "a board is told that it's dropped when its patience runs out, and not at its next resend" {
  with_flags(["--buffer", "1024", "--patience", "300ms"], () => {
    stall_upload("laptop", "kernel")
    expect ask("fast", read_request("kernel")) is some(:block(1, _))
    expect send("fast", :ack(1)) is some(:block(2, _))
    expect ask("slow", read_request("kernel")) is some(:block(1, _))
    expect send("fast", :ack(2)) is none
    expect receive("slow", limit: 400ms) == Problem.fell_behind.packet()
    expect receive("laptop") == :ack(2)
  })
}

test "a waiting board that asks for another file gives up its transfer at once" {
  with_server(() => {
    expect ask("laptop", write_request("kernel")) == :ack(0)
    expect send("laptop", :block(1, sample_file(512))) == :ack(1)
    expect ask("board", read_request("kernel")) is some(:block(1, _))
    expect send("board", :ack(1)) is none
    since = checkpoint()
    expect ask("board", read_request("config")) is none
    expect since.log_lines()
      .has("the download of kernel by 127.0.0.1 was dropped for a new request")
  })
}

// The board is off for three of its transfer's resends, which are lost.
fn reset(client: Str) {
  for _ in 0..3 { expect receive(client, limit: 2s) is some(:block(_, _)) }
}

test "a board that's reset and asks from the same port doesn't take an old block for its file" {
  with_server(() => {
    file = sample_file(250)
    upload("laptop", "kernel", file, block_size: 400)
    expect ask("board", read_request("kernel", block_size: 100)) is some(:agreed(_))
    expect send("board", :ack(0)) == :block(1, copy file[..100])
    reset("board")
    expect download("board", "kernel", block_size: 100) == file
  })
}

test "a board that's reset after the beginning has gone has its request held for the next upload" {
  with_server(() => {
    stall_upload("laptop", "kernel")
    expect ask("board", read_request("kernel")) is some(:block(1, _))
    expect send("board", :ack(1)) is some(:block(2, _))
    expect send("board", :ack(2)) is none
    expect receive("laptop") == :ack(2)
    expect send("laptop", :block(3, ['k'])) == :ack(3)
    expect receive("board") == :block(3, ['k'])
    reset("board")
    expect ask("board", read_request("kernel"), limit: 20s) is none

    hear_repeats("laptop", 3)
    upload("laptop", "kernel", "new", block_size: 8)
    expect receive("board") == :block(1, copy "new".bytes)
  })
}

test "a board that counts its ports from power-on isn't sent one file when it wants the next" {
  with_flags([], () => {
    config = sample_file(700)
    for port in ["2070", "2071", "2072"] { expect ask(port, read_request("config")) is none }

    wait(each(1s, 1m))
    expect ask("2070", read_request("config")) is none
    upload("laptop", "config", config, block_size: 1024)
    for unused in ["2071", "2072"] { expect receive(unused) is some(:block(1, _)) }

    expect receive("2070") == :block(1, copy config[..512])
    read_second_block("2070", config)
    expect ask("2071", read_request("config"), limit: 1s) == :block(1, copy config[..512])
    read_second_block("2071", config)

    // Its first request for the kernel is lost.
    upload("other", "kernel", "k", block_size: 8)
    expect receive("2072", limit: each(3s, 1m)) is none
    expect ask("2072", read_request("kernel")) == :block(1, ['k'])
  })
}

fn read_second_block(client: Str, file: [u8]) {
  expect send(client, :ack(1)) == :block(2, copy file[512..])
  expect send(client, :ack(2)) is none
}

test "of two boards at one address, the first still finishes if it answers late or asks again" {
  is_late = each(true, false)
  with_flags([], () => {
    file = sample_file(700)
    for board in ["first", "second"] { expect ask(board, read_request("k")) is none }

    upload("laptop", "k", file, block_size: 1024)
    for board in ["first", "second"] { expect receive(board) == :block(1, copy file[..512]) }

    read_second_block("second", file)
    if is_late {
      wait(400ms)
    } else {
      missed_until = now() + 2s
      while now() < missed_until { _ = receive("first", limit: missed_until - now()) }

      expect ask("first", read_request("k"), limit: 1s) == :block(1, copy file[..512])
    }

    read_second_block("first", file)
  })
}

test "a board that has finished an `again` file, and asks from a new port, is sent resends" {
  with_flags([], () => {
    file = sample_file(700)
    upload("laptop", "boot.list", "again k", block_size: 8)
    upload("other", "k", file, block_size: 1024)
    expect download("earlier", "k", block_size: 512) == file
    expect ask("later", read_request("k")) == :block(1, copy file[..512])
    expect receive("later", limit: 2s) == :block(1, copy file[..512])
  })
}

test "an upload that makes way for another gives up its socket at once" {
  with_server(() => {
    for index in 0..256 { upload("laptop", "file-{index}", "x", block_size: 8) }

    expect download("board", "file-7", block_size: 8) == "x".bytes
    since = checkpoint()
    expect ask("laptop", write_request("more")) == :ack(0)
    expect since.log_lines().has("the upload of file-7 by 127.0.0.1 is no longer held")
  })
}

test "a stranger can't take part in a transfer" {
  with_server(() => {
    udp_connect_to("laptop", server_port)
    reply = write_bytes("laptop", write_request("kernel").encode(), 100ms)
    for client in ["laptop", "stranger"] {
      udp_connect_to(client, port_of(reply) else panic("an address ends with its port"))
    }

    expect send("stranger", :block(1, copy "forged".bytes)) is none
    expect send("stranger", :error(0, "stop")) is none
    expect send("laptop", :block(1, copy "real".bytes)) == :ack(1)
    expect download("board", "kernel", block_size: 8) == "real".bytes
  })
}

test "text mode is refused, since it would change the bytes" {
  with_server(() => {
    request = Request { name: "kernel", is_binary: false }
    expect ask("board", :read_request(request)) == Problem.not_binary.packet()
    expect ask("laptop", :write_request(request)) == Problem.not_binary.packet()
  })
}

test "a datagram that isn't a request gets no reply" {
  with_server(() => {
    expect ask("stranger", :error(4, "no")) is none
    expect ask("stranger", :block(1, ['x'])) is none
    expect ask("stranger", :ack(0)) is none
    expect write_bytes("stranger", [0], 100ms).bytes().is_empty()
  })
}

test "the log says who is waiting for what, and how each transfer went" {
  with_server(() => {
    since = checkpoint()
    for _ in 0..2 { expect ask("board", read_request("config")) is none }

    upload("laptop", "config", "hi", block_size: 8)
    expect receive("board") == :block(1, ['h', 'i'])
    expect send("board", :ack(1)) is none
    wait(6m)
    expect since.log_lines() == [
      "board 127.0.0.1 is waiting for config",
      "the upload of config by 127.0.0.1 started",
      "the download of config by 127.0.0.1 started",
      "the download of config by 127.0.0.1 finished",
      "the upload of config by 127.0.0.1 is no longer held",
    ]
  })
}

test "a shutdown doesn't wait for a transfer" {
  with_server(() => {
    expect ask("laptop", write_request("kernel")) == :ack(0)
    since = checkpoint()
    send_sigterm()
    expect since.exit_codes() == [0] and checkpoint().at - since.at < 1000
  })
}

test "the laptop and the log are told what became of a list" {
  with_server(() => {
    since = checkpoint()
    upload("laptop", "boot.list", "once k", block_size: 8)
    expect ask("other", write_request("boot.list")) == :ack(0)
    reason = "the list is invalid: line 3 isn't once or again, followed by a name"
    expect send("other", :block(1, copy "once j\n\ntwice k".bytes)) == :error(0, reason)
    wait(6m)
    expect since.log_lines() == [
      "the upload of boot.list by 127.0.0.1 started",
      "the list boot.list from 127.0.0.1 has taken effect",
      "the upload of boot.list by 127.0.0.1 started",
      "the upload of boot.list by 127.0.0.1 failed: \"{reason}\"",
      "the upload of boot.list by 127.0.0.1 has closed its port",
    ]
  })
}

const not_found = Packet.error(1, "file not found")

test "the log gives the board and the name that its list leaves out, whenever it asked" {
  with_server(() => {
    expect ask("early", read_request("/x")) is none
    since = checkpoint()
    upload("laptop", "boot.list", "once k", block_size: 8)
    expect receive("early") == not_found and ask("late", read_request("y")) == not_found
    expect receive("early", limit: 1m) is none
    expect since.log_lines().last_items(2) == [
      "board 127.0.0.1 asked for x, which its list leaves out",
      "board 127.0.0.1 asked for y, which its list leaves out",
    ]
  })
}

// Sends a file in blocks of 512 bytes, and returns the error if there's one.
fn refusal_of(client: Str, name: Str, file: [u8]) -> Text? {
  expect ask(client, write_request(name)) == :ack(0)
  for index in 0..=file.size / 512 {
    answer = send(client, :block(u16(index + 1), copy file[index * 512..].first_items(512)))
    if answer is some(:error(_, message)) { return message }
    expect answer == :ack(u16(index + 1))
  }

  none
}

test "a list that's refused or breaks off changes nothing" {
  with_flags([], () => {
    largest = "once j\n".pad_end(16_384, '#')
    upload("laptop", "boot.list", "once k", block_size: 8)
    for index, (file, reason) in [
      ("once j\n\ntwice k\n", "line 3 "),
      ("once j\r\nagain /j\r\n", "line 2 "),
      ("once j@127.0.0.2", "line 1 "),
      (largest + "#", "over 16,384 bytes"),
    ] {
      expect refusal_of("laptop-{index}", "boot.list", file)?.contains(reason) == true
      expect ask("j-{index}", read_request("j")) == not_found
      expect ask("k-{index}", read_request("k"), limit: 1s) is none
    }

    expect ask("stopped", write_request("boot.list")) == :ack(0)
    expect send("stopped", :block(1, copy largest.bytes[..512])) == :ack(1)
    wait(each(0s, 1m))
    expect ask("j-4", read_request("j")) == not_found
    expect ask("k-4", read_request("k"), limit: 1s) is none

    expect refusal_of("whole", "boot.list", largest) is none
    for index in 0..=4 { expect receive("k-{index}") == not_found }

    expect ask("j-5", read_request("j"), limit: 1m) is none
  })
}

test "a list outlasts --keep" {
  with_flags(["--keep", "10s"], () => {
    upload("laptop", "boot.list", "once k", block_size: 8)
    wait(1h, jumps: 5)
    expect ask("board", read_request("x")) == not_found
  })
}
