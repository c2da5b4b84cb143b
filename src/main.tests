// These tests run the real main on a simulated network and clock. So do those in scenes/, which
// use the helpers here.
import server/scenarios { checkpoint, send_sigterm, udp_connect_to, wait, write_bytes }
import ./helpers { sample_file }
import ./packet { Packet, Request }
import ./problem { Problem }

with scenarios

pub const server_port: net.Port = 8090

pub fn with_flags(flags: List<Text>, scene: fn()) {
  address: List<Text> = ["--host", "127.0.0.1", "--port", "8090"]
  scenarios.run(main, settings: address + flags, scene)
}

pub fn with_server(scene: fn()) { with_flags(["--buffer", "1024"], scene) }

pub fn read_request(name: Str, block_size: packet.BlockSize? = none) -> Packet {
  :read_request(Request { name, options: packet.Options { block_size } })
}

pub fn write_request(name: Str, block_size: packet.BlockSize? = none) -> Packet {
  :write_request(Request { name, options: packet.Options { block_size } })
}

pub fn now() -> Duration { Duration.from_ms(checkpoint().at) }

pub fn port_of(reply: scenarios.Reply) -> net.Port? {
  net.Port.of(try (try reply.header("from").cut_last(':').1).to_int())
}

// Sends a datagram unless it's empty, and returns the next packet that arrives in time. As a TFTP
// client does, it then talks to the port that the packet came from.
pub fn exchange(client: Str, datagram: [u8], limit: Duration) -> Packet? {
  reply = write_bytes(client, datagram, limit)
  received = try packet.parse(reply.bytes())
  udp_connect_to(client, port_of(reply) else panic("an address ends with its port"))
  received
}

pub fn send(client: Str, sent: Packet, limit: Duration = 100ms) -> Packet? {
  exchange(client, sent.encode(), limit)
}

pub fn receive(client: Str, limit: Duration = 100ms) -> Packet? { exchange(client, [], limit) }

// Sends a packet to the server's own port.
pub fn ask(client: Str, request: Packet, limit: Duration = 100ms) -> Packet? {
  udp_connect_to(client, server_port)
  send(client, request, limit)
}

// These two clients never resend, and fail the test if the server does.
pub fn upload(client: Str, name: Str, file: [u8], block_size: packet.BlockSize) {
  expect ask(client, write_request(name, block_size)) == :agreed(packet.Options { block_size })
  for index in 0..=file.size / block_size {
    number = u16(index + 1)
    bytes = file[index * block_size..].first_items(block_size)
    expect send(client, :block(number, copy bytes), limit: 1m) == :ack(number)
  }
}

// Reads the two repeats of an upload's last acknowledgment.
pub fn hear_repeats(client: Str, number: u16) {
  for _ in 0..2 { expect receive(client, limit: 2s) == :ack(number) }
}

pub fn download(client: Str, name: Str, block_size: packet.BlockSize) -> List<u8> {
  agreed = ask(client, read_request(name, block_size), limit: 1m)
  expect agreed == :agreed(packet.Options { block_size })
  var file = List<u8>(), done = u16(0)
  loop {
    :block(number, bytes) = send(client, :ack(done), limit: 1m) else panic("no block came")
    done += 1
    expect number == done
    file.extend(bytes)
    if bytes.size < block_size {
      expect send(client, :ack(done)) is none
      return file
    }
  }
}

// Fills the buffer, so that the laptop has to wait.
pub fn stall_upload(client: Str, name: Str) {
  expect ask(client, write_request(name)) == :ack(0)
  expect send(client, :block(1, sample_file(512))) == :ack(1)
  expect send(client, :block(2, sample_file(512))) is none
}

test "a request is held for as long as it takes, and answered when the upload comes" {
  with_server(() => {
    expect ask("board", read_request("config")) is none
    wait(1h, jumps: 5)
    upload("laptop", "config", "hello", block_size: 8)
    expect receive("board") == :block(1, copy "hello".bytes)
  })
}

test "a board is known by the address that it sends from" {
  with_server(() => {
    upload("first", "config@127.0.0.1", "mine", block_size: 8)
    upload("second", "config@127.0.0.2", "theirs", block_size: 8)
    upload("third", "config", "anyone's", block_size: 8)
    expect download("board", "config", block_size: 8) == "mine".bytes
  })
}

test "a stranger can't take part in a transfer" {
  with_server(() => {
    udp_connect_to("laptop", server_port)
    reply = write_bytes("laptop", write_request("kernel").encode(), 100ms)
    for client in ["laptop", "stranger"] {
      udp_connect_to(client, port_of(reply) else panic("an address ends with its port"))
    }

    expect send("stranger", :block(1, copy "forged".bytes)) is none
    expect send("stranger", :error(0, "stop")) is none
    expect send("laptop", :block(1, copy "real".bytes)) == :ack(1)
    expect download("board", "kernel", block_size: 8) == "real".bytes
  })
}

test "text mode is refused, since it would change the bytes" {
  with_server(() => {
    request = Request { name: "kernel", is_binary: false }
    expect ask("board", :read_request(request)) == Problem.not_binary.packet()
    expect ask("laptop", :write_request(request)) == Problem.not_binary.packet()
  })
}

test "a datagram that isn't a request gets no reply" {
  with_server(() => {
    expect ask("stranger", :error(4, "no")) is none
    expect ask("stranger", :block(1, ['x'])) is none
    expect ask("stranger", :ack(0)) is none
    expect write_bytes("stranger", [0], 100ms).bytes().is_empty()
  })
}

test "the log says who is waiting for what, and how each transfer went" {
  with_server(() => {
    since = checkpoint()
    for _ in 0..2 { expect ask("board", read_request("config")) is none }

    upload("laptop", "config", "hi", block_size: 8)
    expect receive("board") == :block(1, ['h', 'i'])
    expect send("board", :ack(1)) is none
    wait(6m)
    expect since.log_lines() == [
      "board 127.0.0.1 is waiting for config",
      "the upload of config by 127.0.0.1 started",
      "the download of config by 127.0.0.1 started",
      "the download of config by 127.0.0.1 finished",
      "the upload of config by 127.0.0.1 is no longer held",
    ]
  })
}

test "a shutdown doesn't wait for a transfer" {
  with_server(() => {
    expect ask("laptop", write_request("kernel")) == :ack(0)
    since = checkpoint()
    send_sigterm()
    expect since.exit_codes() == [0] and checkpoint().at - since.at < 1000
  })
}
