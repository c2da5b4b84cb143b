// Runs the hub against clients that are written from RFC 1350, on a network that loses, repeats and
// reorders datagrams.
import addr { Addr }
import net { Peer }
import random
import ./driver { Driver }
import ./fake_curl { Curl }
import ./helpers { at, sample_file, sender }
import ./hub { UploadId }
import ./packet { BlockSize, Options, Packet, Request }
import ./problem { Problem }
import ./relay { Settings }
import ./target { address_of }
import ./transfer { Step }
import ./window { Capacity }

const tick = 50ms
const block_sizes: List<BlockSize> = [96, 128, 200, 511, 512]
const again_name = "config.txt"  // Only a world with lists has these two.
const optional_name = "recovery.elf"
const own_port = -1  // what a client takes the server's own port to be
const laptop = 0     // In a world with one upload, the other clients are boards.

type Wait = Duration where tick <= it <= 5s

// When a client sends its latest packet again.
type Timer { wait: Wait, restarts_at_any_packet: Bool }

const steady_timer = Timer { wait: 1500ms, restarts_at_any_packet: false }

type Client {
  peer: Peer,
  name: Text,
  file: List<u8>?,  // what it uploads, or none if it's a board
  starts_at: Duration,
  block_size: BlockSize,
  latest: Packet,  // what it sends again if it hears nothing
  timer: Timer = steady_timer,
  curl: Curl? = none,  // This is none if it does as the RFCs ask.
  timer_started_at: Duration? = none,
  server_port: Int? = none,
  heard_at: Duration? = none,
  blocks_done: Size = 0,
  bytes_sent: Size = 0,
  received: List<u8> = [],
  state: State = :running,
}

type State = running | finished | refused | switched_off

// The port is a transfer's, or none for the server's own.
data Datagram { client: Size, port: Int?, is_to_server: Bool, bytes: List<u8>, due: Duration }

type Network =
  | occasional  // It may lose each block twice, and the laptop's acknowledgment of it once.
  | poor        // No link loses two datagrams in a row.
  | terrible

type World {
  server: Driver,
  clients: List<Client> = [],
  rng: random.Rng,
  network: Network,
  now: Duration = 0s,
  in_flight: List<Datagram> = [],
  just_lost: Set<(Int, Int?, Bool)> = Set(),
  lost_blocks: List<u16> = [],
  sent_acks: Set<u16> = Set(),
  resend_due: Duration? = none,  // when the laptop has to have made up for a lost block
  blocks_sent_at: Map<(Int, u16), Duration> = Map(),
  served: Set<(Addr, UploadId)> = Set(),  // the downloads that the server saw finish
}

// Each client has a port of its own. Returns its position.
fn World.add_client(
  edit self,
  host: Int,
  name: Str,
  starts_at: Duration,
  block_size: BlockSize,
  file: List<u8>? = none,
) -> Size {
  options = Options { block_size: if block_size == 512 { none } else { block_size } }
  request = Request { name, options }
  index = @clients.size
  @clients.push(Client {
    peer: sender(host, 2000 + index),
    name,
    file,
    starts_at,
    block_size,
    latest: if file is none { :read_request(request) } else { :write_request(request) },
  })

  index
}

fn draw_block_size(edit rng: random.Rng) -> BlockSize { block_sizes[rng.below(block_sizes.size)] }

// Decides whether the occasional network loses a packet to or from the laptop.
fn World.loses(edit self, sent: Packet) -> Bool {
  is_unlucky = @rng.below(2) == 0
  :block(number, _) = sent
    else return sent is :ack(_) | :agreed(_)
      and @sent_acks.add(if sent is :ack(acknowledged) { acknowledged } else { 0 })
      and is_unlucky

  @resend_due = none
  if not is_unlucky or @lost_blocks.count(lost => lost == number) == 2 { return false }
  @lost_blocks.push(number)
  @resend_due = @now + 8s - tick
  true
}

fn World.post(edit self, client: Size, port: Int?, is_to_server: Bool, sent: Packet) {
  if @network is :occasional {
    if client == laptop and @loses(sent) { return }
    return @in_flight.push(Datagram { client, port, is_to_server, bytes: sent.encode(), due: @now })
  }

  link = (client, port, is_to_server)
  may_lose = @just_lost.swap_remove(link) == false or @network is :terrible
  if may_lose and @rng.below(100) < if @network is :terrible { 40 } else { 10 } {
    @just_lost.add(link)
    return
  }

  for _ in 0..if @rng.below(5) == 0 { 2 } else { 1 } {
    delay = tick * @rng.below(if @rng.below(10) == 0 { 30 } else { 2 })
    @in_flight.push(Datagram {
      client,
      port,
      is_to_server,
      bytes: sent.encode(),
      due: @now + delay,
    })
  }
}

fn World.client_sends(edit self, index: Size) {
  @clients[index].timer_started_at = @now
  @post(index, @clients[index].server_port, is_to_server: true, @clients[index].latest)
}

// curl sends only to the port that it heard first, but it listens to any until it exits.
fn Client.listens_to(self, port: Int) -> Bool {
  if @curl is not none { return @state is :running }
  (@server_port else port) == port and @state is :running | :finished
}

fn Client.has_skipped_a_block(self) -> Bool { @curl?.has_skipped_a_block == true }

// A board acknowledges duplicates too, which is what a server mustn't answer.
fn World.client_hears(edit self, index: Size, port: Int, received: Packet) {
  edit client = @clients[index]
  if not client.listens_to(port) { return }
  client.server_port = client.server_port else port
  client.heard_at = @now
  if client.timer.restarts_at_any_packet { client.timer_started_at = @now }
  if client.blocks_done == 0 {
    if received is :agreed(options) { client.block_size = options.block_size else 512 }
    if received is :ack(0) or (received is :block(1, _) and client.latest is :read_request(_)) {
      client.block_size = 512
    }
  }

  size = client.block_size
  match received {
    :error(_, _) => {
      if client.state is :running { client.state = :refused }
      return
    }
    :agreed(_) | :ack(_) if edit client.curl is some(curl) => {
      if curl.hear(received) is some(block) { client.latest = block }
      if curl.has_succeeded {
        client.state = :finished
        return
      }
    }
    :agreed(_) | :ack(_) if client.file is some(file) => {
      number = if received is :ack(acknowledged) { Int(acknowledged) } else { 0 }
      if number != client.blocks_done { return }
      if number > 0 and client.latest is :block(_, bytes) and bytes.size < size {
        client.state = :finished
        return
      }

      bytes = file[client.bytes_sent..].first_items(size)
      client.blocks_done += 1
      client.bytes_sent += bytes.size
      client.latest = :block(u16(number + 1), copy bytes)
    }
    :agreed(_) => if client.blocks_done == 0 { client.latest = :ack(0) }
    :block(number, bytes) => {
      if number == client.blocks_done + 1 {
        expect client.state is :running and bytes.size <= size
        client.blocks_done += 1
        client.received.extend(bytes)
        client.latest = :ack(number)
        if bytes.size < size { client.state = :finished }
      }
    }
    else => panic("a server never sends that")
  }

  @client_sends(index)
}

fn World.deliver(edit self, datagram: Datagram) {
  received = packet.parse(datagram.bytes) else panic("it isn't a packet")
  port = datagram.port else {
    if not datagram.is_to_server { return @client_hears(datagram.client, own_port, received) }
    problem = @server.hub.request(@clients[datagram.client].peer, received, at(@now)) else return
    expect problem is :not_listed(name) and name == optional_name
    return @post(datagram.client, none, is_to_server: false, problem.packet())
  }

  if not datagram.is_to_server { return @client_hears(datagram.client, port, received) }
  @server.hear(port, received, @now)
}

fn World.follow(edit self, port: Size, step: Step) {
  transfer = @server.transfers[port]
  client =
    @clients.find_last_where(other => other.peer == transfer.peer) else panic("no such client")
  match step {
    :send(sent) => {
      if sent is :block(number, _) and @blocks_sent_at.put((port, number), @now) is some(earlier) {
        expect @now - earlier >= 1s
      }

      @post(client, port, is_to_server: false, sent)
    }
    :wait(_) => {}
    :end(outcome) => {
      if outcome is :finished and transfer.direction is :download(_) {
        @served.add((address_of(transfer.peer), transfer.upload))
      }

      // Only a terrible network makes the server give up on a laptop that's still there, and
      // hasn't lost its place in its file.
      if outcome is :went_silent and transfer.direction is :upload and @network is not :terrible {
        silent = @clients[client]
        expect silent.state is not :running
          or silent.server_port != port
          or silent.has_skipped_a_block()
      }

      if outcome is :failed(problem) { @post(client, port, is_to_server: false, problem.packet()) }
    }
  }
}

fn World.advance(edit self) {
  for index in 0..@clients.size {
    due = if @clients[index].timer_started_at is some(started_at) {
      started_at + if @clients[index].curl is not none { 73s } else { @clients[index].timer.wait }
    } else {
      @clients[index].starts_at
    }

    if @clients[index].state is :running and @now >= due {
      // After an occasional loss, it's the server that gets curl going again.
      if @clients[index].curl is not none and @network is :occasional {
        expect @clients[index].timer_started_at is none
      }

      @client_sends(index)
    }
  }

  for datagram in replace(edit @in_flight, []) {
    if datagram.due <= @now { @deliver(datagram) } else { @in_flight.push(datagram) }
  }

  for transfer in @server.start_transfers() {
    expect transfer.name == again_name
      or not @served.has((address_of(transfer.peer), transfer.upload))
  }

  while @server.hub.next_refusal() is some(refusal) {
    expect refusal.name == optional_name
    client = @clients.find_last_where(other => other.peer == refusal.peer) else panic("no client")
    @post(client, none, is_to_server: false, Problem.not_listed(refusal.name).packet())
  }

  for (port, step) in @server.step_each(@now) { @follow(port, step) }

  @now += tick
}

fn World.is_busy(self) -> Bool { @clients.any(client => client.state is :running) }

fn World.run_until(edit self, limit: Duration) {
  while @now < limit and @is_busy() { @advance() }
}

fn World.file(self, index: Size = laptop) -> List<u8> {
  @clients[index].file else panic("it's a board")
}

fn empty_world(
  take rng: random.Rng,
  network: Network,
  keep: Duration = 5m,
  patience: Duration = 1h,
  buffer: Capacity = 1024,
) -> World {
  World { server: Driver(Settings { buffer, keep, patience }), rng, network }
}

// Has one upload, which starts once the boards have had time to ask. Half of the files are an exact
// number of some client's blocks.
fn new_world(seed: u32, network: Network, keep: Duration = 5m) -> World {
  var rng = random.new(u64(seed))
  sizes = List.filled_by(2 + rng.below(3), _ => draw_block_size(edit rng))
  whole_blocks = sizes[rng.below(sizes.size)] * rng.below(16)
  file = sample_file(if rng.below(2) == 0 { whole_blocks } else { rng.below(4000) })
  var world = empty_world(rng, network, keep, patience: if network is :terrible { 3s } else { 1h })
  _ = world.add_client(0, "kernel", 5s, sizes[laptop], file)
  for host in 1..sizes.size { _ = world.add_client(host, "kernel", 0s, sizes[host]) }

  world
}

test "occasional losses never end the upload of a laptop that's still there" (
  seed: u32,
  timer: Timer,
  is_keep_short: Bool,
) {
  var world = new_world(seed, :occasional, keep: if is_keep_short { 10s } else { 5m })
  world.clients[laptop].timer = timer
  while world.now < 30m and world.is_busy() {
    world.advance()
    if world.resend_due is some(due) { expect world.now <= due }
  }

  expect world.clients.all(client => client.state is :finished)
  for board in world.clients[1..] { expect board.received == world.file() }
}

type Source = file | pipe

// Has the laptop upload with curl, which always asks for a block size and announces a size.
fn World.use_curl(edit self, source: Source) {
  file = @file()
  edit client = @clients[laptop]
  options = Options {
    block_size: client.block_size,
    file_size: if source is :pipe { 0 } else { file.size },
  }

  client.curl = Curl(file)
  client.latest = :write_request(Request { name: client.name, options })
}

test "occasional losses never end curl's upload, or make it skip a block" (
  seed: u32,
  is_piped: Bool,
) {
  var world = new_world(seed, :occasional)
  world.use_curl(if is_piped { :pipe } else { :file })
  world.run_until(30m)

  expect world.clients.all(client => client.state is :finished)
  for board in world.clients[1..] { expect board.received == world.file() }
}

type CurlBlocks = small | usual | large

table CurlBlocks.size(self) -> BlockSize {
  :small => 100
  :usual => 512
  :large => 1428
}

// curl uploads to one waiting board. Most files end at or next to the end of a block, and half are
// long enough to be granted their block size.
fn curl_world(seed: u32, network: Network, source: Source, blocks: CurlBlocks) -> World {
  var world = empty_world(random.new(u64(seed)), network, buffer: 4096)
  unit = if world.rng.below(2) == 0 { 512 } else { blocks.size() }
  fewest = if world.rng.below(2) == 0 { 0 } else { 8 * max(blocks.size(), 512) / unit + 1 }
  file = sample_file(max(0, unit * (fewest + world.rng.below(6)) + world.rng.below(3) - 1))
  _ = world.add_client(0, "kernel", 5s, blocks.size(), file)
  _ = world.add_board(1, "kernel", 0s)
  world.use_curl(source)
  world
}

test "whatever the network does to curl's packets, a board that finishes has its file" (seed: u32) {
  source = each(Source.all)
  blocks = each(CurlBlocks.all)
  var world = curl_world(seed, each(:poor, :terrible), source, blocks)
  world.run_until(1m)

  // Only a file with a block size of its own is told any options, and its size shows the gap.
  if world.clients[laptop].has_skipped_a_block() { expect source is :file and blocks is not :usual }

  board = world.clients[1]
  if board.state is :finished { expect board.received == world.file() }
}

test "occasional losses never keep curl's file from its board, at any block size" (seed: u32) {
  var world = curl_world(seed, :occasional, each(Source.all), each(CurlBlocks.all))
  world.run_until(10m)

  expect world.clients.all(client => client.state is :finished)
  expect world.clients[1].received == world.file()
}

test "late copies of curl's request never disturb its upload" (seed: u32) {
  var world = curl_world(seed, :occasional, each(Source.all), each(CurlBlocks.all))
  bytes = world.clients[laptop].latest.encode()
  for _ in 0..=world.rng.below(3) {
    due = world.draw_time(5s, 10s)
    world.in_flight.push(Datagram { client: laptop, port: none, is_to_server: true, bytes, due })
  }

  world.run_until(10m)
  expect world.clients.all(client => client.state is :finished)
  expect world.clients[1].received == world.file()
}

fn finish_on_poor_network(seed: u32, laptop_timer: Timer) {
  var world = new_world(seed, :poor)
  world.clients[laptop].timer = laptop_timer
  world.run_until(5m)

  expect world.clients.all(client => client.state is :finished)
  for board in world.clients[1..] { expect board.received == world.file() }
}

test "on a poor network, the laptop and every board finish with the same file" (
  seed: u32,
  timer: Timer,
) {
  finish_on_poor_network(seed, each(steady_timer, timer))
}

test "acknowledgments that come over a second late still leave time to send a lost block again" {
  finish_on_poor_network(523, Timer { wait: 5s, restarts_at_any_packet: true })
}

test "on a terrible network, a board has the whole file or knows that it doesn't" (seed: u32) {
  var world = new_world(seed, :terrible)
  world.run_until(3m)

  for board in world.clients[1..] {
    expect world.file().starts_with(board.received)
    if board.state is :finished { expect board.received == world.file() }
  }
}

// Adds an upload whose first byte is the laptop's position, so that no two files are alike. Half of
// the files are an exact number of some block size.
fn World.add_upload(edit self, name: Str, starts_at: Duration, max_size: Size) -> Size {
  block_size = draw_block_size(edit @rng)
  unit = if @rng.below(2) == 0 { 1 } else { draw_block_size(edit @rng) }
  var file = sample_file(unit * (1 + @rng.below(max_size / unit)))
  file[0] = u8(@clients.size)
  @add_client(0, name, starts_at, block_size, file)
}

fn World.add_board(edit self, host: Int, name: Str, starts_at: Duration) -> Size {
  block_size = draw_block_size(edit @rng)
  @add_client(host, name, starts_at, block_size)
}

fn World.draw_time(edit self, from: Duration, to: Duration) -> Duration {
  from + tick * @rng.below((to - from) / tick)
}

test "with several uploads at once, each board gets the one that's meant for it" (
  seed: u32,
  are_boards_late: Bool,
) {
  var world = empty_world(random.new(u64(seed)), :poor), meant = Map<Size, Size>()
  for name in ["kernel", "config"] {
    // A waiting board takes the first upload that comes, and late ones can only share a small one.
    addressee = 1 + world.rng.below(3)
    start = world.draw_time(10s, 15s)
    addressed = world.add_upload("{name}@10.0.0.{addressee}", start, max_size: 3000)
    for_anyone = if are_boards_late {
      world.add_upload(name, 12s, max_size: 512)
    } else {
      world.add_upload(name, 30s, max_size: 3000)
    }

    for host in 1..=3 {
      asks_at = if are_boards_late { world.draw_time(30s, 40s) } else { 0s }
      meant[world.add_board(host, name, asks_at)] = if host == addressee {
        addressed
      } else {
        for_anyone
      }
    }
  }

  world.run_until(5m)
  expect world.clients.all(client => client.state is :finished)
  for board, upload in meant { expect world.clients[board].received == world.file(upload) }
}

// A board that needs a file, with the client that's fetching it now.
data Boot { host: Int, name: Text, client: Size, reset_after: Int? }

// A reset takes 2 s. A board that had got past its first block may keep its port. One that hadn't
// could take a resend of that block for the answer to a request that was lost, as README.md says.
fn World.restart(edit self, edit boot: Boot) {
  before = copy @clients[boot.client]
  if before.state is :running { @clients[boot.client].state = :switched_off }
  boot.client = @add_client(boot.host, boot.name, @now + 2s, before.block_size)
  if before.blocks_done >= 2 and @rng.below(2) == 0 { @clients[boot.client].peer = before.peer }
}

// An error is sent only once, so a client that misses it has to give up by itself.
fn World.has_failed(self, index: Size) -> Bool {
  client = @clients[index]
  client.state is :refused
    or (client.state is :running and client.heard_at is some(heard_at) and @now > heard_at + 40s)
}

fn World.keep_booting(edit self, edit boot: Boot) {
  client = @clients[boot.client]
  if boot.reset_after is some(blocks)
      and (client.blocks_done >= blocks or client.state is :finished) {
    boot.reset_after = none
    @restart(edit boot)
  } else if @has_failed(boot.client) {
    @restart(edit boot)
  }
}

// Whether a client has the start of an upload that it may have, or all of one if it has finished.
fn World.has_fair_bytes(self, board: Client) -> Bool {
  names = [board.name, "{board.name}@{address_of(board.peer)}"]
  board.received.is_empty() and board.state is not :finished
    or @clients.any(
      uploader => uploader.file is some(file)
        and names.has(uploader.name)
        and if board.state is :finished {
          board.received == file
        } else {
          file.starts_with(board.received)
        }
    )
}

// Uploads overlap and replace each other, and boards ask at any time. About half of the boards are
// reset, either partway or once they've finished. A new build of each file comes every minute.
fn boot_everything(seed: u32, network: Network, limit: Duration) -> Bool {
  var world = empty_world(random.new(u64(seed)), network, keep: 30s, patience: 3s)
  var boots = List<Boot>()
  for name in ["kernel", "config"] {
    for suffix in ["", "", "@10.0.0.1", "@10.0.0.2"] {
      start = world.draw_time(0s, 20s)
      _ = world.add_upload("{name}{suffix}", start, max_size: 3000)
    }

    for host in 1..=3 {
      asks_at = world.draw_time(0s, 30s)
      reset_after = if world.rng.below(2) == 0 { world.rng.below(12) } else { none }
      boots.push(Boot { host, name, client: world.add_board(host, name, asks_at), reset_after })
    }
  }

  var next_build = 1m, has_booted = false
  while world.now < limit and not has_booted {
    world.advance()
    for edit boot in boots { world.keep_booting(edit boot) }

    if world.now >= next_build {
      for name in ["kernel", "config"] { _ = world.add_upload(name, world.now, max_size: 3000) }
      next_build += 1m
    }

    has_booted = boots.all(boot => world.clients[boot.client].state is :finished)
  }

  expect world.clients.all(client => client.file is not none or world.has_fair_bytes(client))
  has_booted
}

test "on a poor network, boards that are late, slow or reset all boot from a whole upload" (
  seed: u32,
) {
  expect boot_everything(seed, :poor, limit: 10m)
}

test "on a terrible network, no board gets bytes that weren't meant for it" (seed: u32) {
  _ = boot_everything(seed, :terrible, limit: 3m)
}

// Three boards each read one name over and over, and probe for another. Meanwhile its uploads
// replace each other, and two laptops send lists of several blocks. Part of a list would leave the
// name out, which `deliver` and `advance` would notice.
test "while lists and builds overlap, each read that finishes has one whole upload" (seed: u32) {
  network = each(Network.poor, Network.terrible)
  var world = empty_world(random.new(u64(seed)), network, patience: 3s)
  for _ in 0..2 {
    list = "once kernel\n".pad_end(world.rng.below(500), '#') + "\nagain {again_name}"
    start = world.draw_time(0s, 10s)
    block_size = draw_block_size(edit world.rng)
    _ = world.add_client(0, "boot.list", start, block_size, list.into_bytes())
  }

  for _ in 0..3 {
    start = world.draw_time(0s, 20s)
    _ = world.add_upload(again_name, start, max_size: 512)
  }

  probes = List.filled_by(3, host => world.add_board(1 + host, optional_name, 0s))
  var readers = List.filled_by(3, host => world.add_board(1 + host, again_name, 0s))
  var reads = [0; 3]
  while world.now < 3m and (world.now < 25s or reads.any(count => count < 3)) {
    world.advance()
    for host in 0..3 {
      if world.clients[readers[host]].state is not :finished { continue }
      reads[host] += 1
      readers[host] = world.add_board(1 + host, again_name, world.now + 2s)
    }
  }

  expect world.clients.all(client => client.file is not none or world.has_fair_bytes(client))
  if network is :poor {
    world.run_until(world.now + 30s)
    expect reads.all(count => count >= 3)
    expect probes.all(probe => world.clients[probe].state is :refused)
  }
}
