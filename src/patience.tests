// Most of these run whole uploads through the hub, to boards that lose chosen packets, are slow to
// answer them or keep asking. The options count as block 0.
import net
import random
import ./driver { Driver }
import ./helpers { at, is_lost, sample_file, sender }
import ./packet { BlockSize, Options, Packet, Request }
import ./relay { Settings }
import ./transfer { Outcome, Step }

const round_trip = 100us
const fell_behind = Outcome.failed(:fell_behind)
const defaults = Settings { buffer: 262_144, keep: 5m, patience: 3s }

// One request, and what its board does next. Each loss is of one copy, so a block is listed twice
// to lose it twice.
type Board {
  host: Int? = none,  // It has an address to itself if this is none.
  port: Int = 2000,
  asks_at: Duration = 0s,  // The upload starts at 0 s, after any requests that are made then.
  hangs_at: Int? = none,   // the first block that it never acknowledges
  block_size: BlockSize? = none,
  lost_blocks: List<Int> = [],
  lost_acks: List<Int> = [],
  slow_blocks: List<Int> = [],
  slowness: Duration = 0s,  // how long it takes to acknowledge each of those
  pace: (Duration, Duration) = (round_trip, round_trip),  // the least and most for any other
  received: List<u8> = [],
  first_sent_at: Map<Int, Duration> = Map(),
  blocks_done: Int = 0,
  outcome: Outcome? = none,
  ended_at: Duration = 0s,
}

// Returns the answer, and when it reaches the server.
fn Board.hear(edit self, sent: Packet, now: Duration, edit rng: random.Rng) -> (Packet, Duration)? {
  block = if sent is :block(number, _) { Int(number) } else { 0 }
  _ = @first_sent_at.get_or_insert(block, now)
  if @hangs_at is some(last) and block >= last { return none }
  if is_lost(edit @lost_blocks, block) { return none }
  if sent is :block(_, bytes) and block == @blocks_done + 1 {
    @received.extend(bytes)
    @blocks_done += 1
  }

  if is_lost(edit @lost_acks, block) { return none }
  (least, most) = @pace
  usual = least + (most - least) * rng.below(1001) / 1000
  (:ack(u16(block)), now + if @slow_blocks.has(block) { @slowness } else { usual })
}

data Answer { port: Size, packet: Packet, due: Duration }

type Run {
  file: List<u8>,
  boards: List<Board>,
  server: Driver,
  unasked: List<Size>,
  rng: random.Rng,
  upload_block_size: BlockSize = 512,
  asked: Map<net.Peer, Size> = Map(),  // the latest request from each port
  board_at: List<Size?> = [],          // for each of the server's ports, the board that it serves
  answers: List<Answer> = [],
  is_uploaded: Bool = false,
  now: Duration = 0s,
}

// Sends the boards' requests that are due.
fn Run.ask(edit self) {
  for index in @unasked {
    board = @boards[index]
    if board.asks_at > @now { continue }
    from = sender(board.host else index + 1, board.port)
    request = Request { name: "k", options: Options { block_size: board.block_size } }
    expect @server.hub.request(from, :read_request(request), at(@now)) is none
    @asked[from] = index
  }

  @unasked = @unasked.filter(index => @boards[index].asks_at > @now)
}

fn Run.laptop_hears(edit self, sent: Packet) -> (Packet, Duration)? {
  if sent is :agreed(options) { @upload_block_size = options.block_size else 512 }
  done = if sent is :ack(number) { Int(number) } else { 0 }
  start = done * @upload_block_size
  if start > @file.size {
    @is_uploaded = true
    return none
  }

  (:block(u16(done + 1), copy @file[start..].first_items(@upload_block_size)), @now + round_trip)
}

// Acts on a transfer's step, and returns when its next one is due.
fn Run.follow(edit self, port: Size, step: Step) -> Duration {
  match step {
    :wait(until) => return until - at(0s)
    :send(sent) => {
      answer = if @board_at[port] is some(index) {
        @boards[index].hear(sent, @now, edit @rng)
      } else {
        @laptop_hears(sent)
      }

      if answer is some((reply, due)) { @answers.push(Answer { port, packet: reply, due }) }
    }
    :end(outcome) => {
      edit ended = @boards[@board_at[port] else panic("the upload ended before its boards")]
      ended.outcome = outcome
      ended.ended_at = @now
    }
  }

  @now
}

// Goes on to the next request, answer or timer.
fn Run.advance(edit self) {
  @ask()
  for transfer in @server.start_transfers() { @board_at.push(@asked.get(transfer.peer)) }

  var next = 24h
  for (port, step) in @server.step_each(@now) { next = min(next, @follow(port, step)) }

  for answer in @answers { next = min(next, answer.due) }

  for index in @unasked { next = min(next, @boards[index].asks_at) }

  @now = next
  for answer in replace(edit @answers, []) {
    if answer.due <= @now {
      @server.hear(answer.port, answer.packet, @now)
    } else {
      @answers.push(answer)
    }
  }
}

// Uploads a file to boards, and returns them once all but those that hang have ended.
fn upload_to(
  take boards: List<Board>,
  file_size: Size = 4_000_000,
  settings: Settings = defaults,
  upload_block_size: BlockSize = 1428,
  seed: u32 = 0,
) -> List<Board> {
  unasked: List<Size> = List.filled_by(boards.size, index => index)
  var run = Run {
    file: sample_file(file_size),
    boards,
    server: Driver(settings),
    unasked,
    rng: random.new(u64(seed)),
  }

  run.ask()
  request = Request { name: "k", options: Options { block_size: upload_block_size } }
  expect run.server.hub.request(sender(0, 2000), :write_request(request), at(0s)) is none
  while run.boards.any(board => board.outcome is none and board.hangs_at is none) {
    expect run.now < 1h
    run.advance()
  }

  expect run.is_uploaded
  for board in run.boards {
    if board.outcome == :finished {
      expect board.received == run.file
        and board.lost_blocks.is_empty()
        and board.lost_acks.is_empty()
    }
  }

  run.boards
}

// Returns what became of a board that shared its upload with a faultless one, which has to finish.
fn beside_a_good_board(take board: Board, file_size: Size = 4_000_000) -> Board {
  boards = upload_to([Board {}, board], file_size)
  expect boards[0].outcome == :finished
  boards[1]
}

test "a board finishes in 15 s though seven of its blocks, or their acknowledgments, are lost" {
  losses = List.filled_by(7, index => 1000 * (index + 1))
  board = beside_a_good_board(each(Board { lost_blocks: losses }, Board { lost_acks: losses }))
  expect board.outcome == :finished and board.ended_at < 15s
}

test "a board finishes though three of its blocks are each lost twice" {
  board = beside_a_good_board(Board { lost_blocks: [1000, 1000, 3000, 3000, 5000, 5000] })
  expect board.outcome == :finished
}

test "a board finishes though its options and a block are each lost twice" {
  board = beside_a_good_board(Board { block_size: 1468, lost_blocks: [0, 0, 1000, 1000] })
  expect board.outcome == :finished
}

test "a board that dies after two losses has all of its patience, and no more" {
  board = beside_a_good_board(Board { lost_blocks: [1000, 2000], lost_acks: List.filled(10, 3000) })
  expect board.outcome == fell_behind
  expect 2.5s <= board.ended_at - board.first_sent_at[3000] <= 4s
}

test "a loss doesn't give back what a board used by being slow" {
  board = beside_a_good_board(Board {
    slow_blocks: [1000, 2000, 4000, 5000, 6000],
    slowness: 800ms,
    lost_blocks: [3000],
  })

  expect board.outcome == fell_behind
  expect board.first_sent_at.has(5000) and not board.first_sent_at.has(6001)
}

test "a board that loses one packet in 2,000 gets a 10 MB kernel" {
  board = Board { lost_blocks: List.filled_by(9, index => 2000 * (index + 1)) }
  expect beside_a_good_board(board, 10_000_000).outcome == :finished
}

// Two boards that are as quick as each other, one of which misses one block in 2,000.
fn both_finish(pace: (Duration, Duration), upload_block_size: BlockSize, seed: u32 = 0) -> Bool {
  lossy = Board { pace, lost_blocks: List.filled_by(9, index => 2000 * (index + 1)) }
  boards = upload_to([Board { pace }, lossy], 10_000_000, defaults, upload_block_size, seed)
  boards.all(board => board.outcome == :finished)
}

test "so does one that takes some milliseconds, though the laptop asks for the largest blocks" {
  expect both_finish(each((2ms, 10ms), (10ms, 10ms)), upload_block_size: 65_464)
}

test "the laptop's block size never decides whether such a board finishes" {
  set_time_limit(120s)
  size = each<BlockSize>(512, 1428, 4096, 8192, 8193, 16_384, 32_768, 50_000, 65_463)
  expect both_finish(each((2ms, 10ms), (8ms, 12ms), (10ms, 10ms)), size, seed: u32(size))
}

test "boards that lose the same packets, or different ones, all finish" {
  losses = List.filled_by(7, index => 1000 * (index + 1))
  boards = upload_to([
    Board {},
    Board { lost_blocks: losses },
    Board { lost_acks: losses },
    Board { block_size: 1468, lost_blocks: [0, 359, 360, 1500, 2500] },
  ])
  expect boards.all(board => board.outcome == :finished)
}

test "a board that needs a resend for every block, or every few, doesn't stop the others" {
  gap = each(1, 2, 10)
  blocks = List.filled_by(600, index => 1000 + gap * index)
  board = beside_a_good_board(
    each(
      Board { lost_blocks: blocks },
      Board { slow_blocks: blocks, slowness: 1100ms },
      Board { slow_blocks: blocks, slowness: 2900ms },
    )
  )
  expect board.outcome == fell_behind and board.ended_at - board.first_sent_at[1000] < 20s
}

test "a board finishes though it loses ten blocks running, or one in 50 throughout" {
  losses =
    each(List.filled_by(10, index => 1000 + index), List.filled_by(156, index => 50 * (index + 1)))
  expect beside_a_good_board(Board { lost_blocks: losses }).outcome == :finished
}

const broken = 200  // the address of a board that gives up its requests

// A board that asks from a new port each time, for a minute, and does the same with each request.
fn keeps_asking(
  period: Duration,
  first: Board = Board { host: broken, hangs_at: 0 },
) -> List<Board> {
  List.filled_by(1m / period, count => Board {
    ..first,
    port: count,
    asks_at: first.asks_at + period * count,
  })
}

// Returns how long a faultless board takes over 1 MB.
fn time_beside(others: List<Board>, settings: Settings = defaults) -> Duration {
  good = upload_to([Board {}] + others, 1_000_000, settings)[0]
  expect good.outcome == :finished
  good.ended_at
}

test "a board that keeps asking, and acknowledges no block, holds up another only for its patience" {
  requests = each(
    keeps_asking(2s),
    keeps_asking(1s),
    keeps_asking(2s, Board { host: broken, block_size: 1468, hangs_at: 1 }),
  )
  expect 3s <= time_beside(requests) < 3.5s
}

test "so do boards that ask less often, if there are two or their patience is long" {
  second = Board { host: broken + 1, asks_at: 2.5s, hangs_at: 0 }
  expect time_beside(keeps_asking(5s) + keeps_asking(5s, second)) < 6s
  expect 10s <= time_beside(keeps_asking(5s), Settings { ..defaults, patience: 10s }) < 10.5s
}

fn given_up(ports: Int) -> List<Board> {
  List.filled_by(ports, port => Board { host: broken, port, hangs_at: 0 })
}

test "a board that has given up seven ports still gets over a lost block on its eighth" {
  latest = Board { host: broken, lost_blocks: [1000] }
  boards = upload_to([Board {}, latest] + given_up(7), 1_000_000)
  for board in boards[..2] { expect board.outcome == :finished and board.ended_at < 4.5s }
}

const small_buffer = Settings { ..defaults, buffer: 16_384 }

// Each request comes from a new port or an old one. It gets some way into the first buffer, quickly
// or slowly, and then hangs.
fn draw_requests(edit rng: random.Rng, host: Int) -> List<Board> {
  var requests = List<Board>(), asks_at = 0s
  while asks_at < 30s {
    is_plain = rng.below(2) == 0
    hangs_at = if rng.below(2) == 0 {
      rng.below(3)
    } else {
      rng.below(if is_plain { 29 } else { 10 })
    }

    requests.push(Board {
      host,
      port: rng.below(20),
      asks_at,
      hangs_at,
      block_size: if is_plain { none } else { 1468 },
      slow_blocks: List.filled_by(hangs_at, block => block),
      slowness: round_trip + 300ms * rng.below(4),
    })

    if rng.below(3) > 0 { asks_at += 100ms * rng.below(30) }
  }

  requests
}

test "however a board asks again, it keeps the others waiting for no more than its patience" (
  seed: u32,
) {
  var rng = random.new(u64(seed)), boards: List<Board> = [Board {}]
  count = each(1, 2)
  for index in 0..count { boards.append(draw_requests(edit rng, broken + index)) }

  patience = 1s * (1 + rng.below(12))
  good = upload_to(boards, 50_000, Settings { ..small_buffer, patience })[0]
  expect good.outcome == :finished and good.ended_at < patience * count + 100ms
}

test "asking again gets a board no more back for resent packets than one request would" {
  each_time = Board { host: broken, block_size: 1468, lost_blocks: [0], hangs_at: 1 }
  expect time_beside(keeps_asking(each(500ms, 1s, 2s), each_time)) < 4.5s
}

// It asks while the beginning is still held, by its own requests or by another board's.
test "a board that keeps up has all of its patience, whatever requests it has given up" (
  seed: u32,
) {
  var rng = random.new(u64(seed)), others = given_up(1 + rng.below(7)), held_for = 3s
  if each(false, true) {
    others.push(Board { host: broken + 1, asks_at: 2.5s, hangs_at: 0 })
    held_for = 5.5s
  }

  lost = 32 + rng.below(60)
  latest = Board {
    host: broken,
    asks_at: 100ms * rng.below(held_for / 100ms),
    lost_blocks: List.filled(1 + rng.below(2), lost),
  }

  boards = upload_to([Board {}, latest] + others, 100_000, small_buffer)
  expect boards[0].outcome == :finished and boards[1].outcome == :finished
}

// Returns what comes back for a packet on which a board used this much.
fn Refund.lose(edit self, cost: Duration) -> Duration {
  @start_packet(500ms)
  amount = @draw(500ms + cost)
  @finish_packet()
  amount
}

test "10 s can come back in a burst, however long the board has gone without a loss" {
  var refund = Refund()
  for _ in 0..each(0, 10_000) { refund.finish_packet() }
  for _ in 0..4 { expect refund.lose(2500ms) == 2500ms }

  expect refund.lose(2500ms) == 80ms
}

test "50 packets earn a second" {
  var refund = Refund()
  expect refund.lose(10s) == 10s
  for _ in 0..49 { refund.finish_packet() }

  expect refund.lose(2s) == 1s
}

test "a loss that held nobody up takes nothing from the allowance" {
  var refund = Refund()
  for _ in 0..100 { expect refund.lose(0s) == 0s }

  expect refund.allowance == 10s
}
