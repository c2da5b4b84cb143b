// The meeting point, which holds boards' requests and joins each one to an upload. Every transfer
// has a task, which tells the hub what it hears and asks what to do next.
part hub_terms

import addr { Addr }
import net { Peer }
import tasks
import ./boot_list { Lists }
import ./download { Download }
import ./packet { Options, Packet, Request }
import ./problem { Problem }
import ./relay { DownloadId, Relay, Settings }
import ./target { Target, address_of }
import ./transfer { Step }

// Each transfer has a socket, and together these stay under the usual limit of 1,024 open files.
const max_boards = 512
const max_uploads = 256

// How many requests for one name may wait from one address. Boards may share an address.
const max_waiters_alike = 8

// A late copy of a request comes sooner than this after its board's other packets.
const reset_after = 2s

pub const transfer_added = tasks.Notify.new()
pub const refusal_added = tasks.Notify.new()
const laptop_news = tasks.Notify.new()
const board_news = tasks.Notify.new()

pub type UploadId = distinct Int

pub type Direction = upload | download(DownloadId)

// What one task serves. That's the laptop's side of an upload, or one board's download of it.
pub data Transfer { peer: Peer, name: Text, upload: UploadId, direction: Direction }

// This is woken when the transfer's next step may have changed.
pub fn Transfer.news(self) -> tasks.Notify {
  (if @direction is :upload { laptop_news } else { board_news }).derive(Int(@upload))
}

fn wake_laptop(upload: UploadId) { laptop_news.derive(Int(upload)).wake_all() }

fn wake_boards(upload: UploadId) { board_news.derive(Int(upload)).wake_all() }

type Verdict = taken | refused(Problem)

// An upload, from the laptop's request until the hub lets go of it.
type HeldUpload {
  laptop: Peer,
  request: Request,
  target: Target,
  relay: Relay,

  // The boards that have had all of it. If one asks again, it has been reset for the next build,
  // unless its list says otherwise.
  served: Set<Addr> = Set(),

  // What became of a list. It has none while it's still arriving, and nor has any other file.
  verdict: Verdict? = none,
}

fn HeldUpload.is_list(self) -> Bool { @target.name == boot_list.file_name }

// No board reads a list, so nothing would ever make room for more of it.
fn HeldUpload.list_overflow(self) -> Problem? {
  window = @relay.window
  if window.end() > boot_list.max_size { return :list_too_large }
  is_stuck = @relay.upload.phase is :paused and window.room() < @relay.upload.block_size
  if is_stuck { :list_does_not_fit } else { none }
}

fn HeldUpload.suits(self, name: Str, board: Addr, lists: Lists) -> Bool {
  claim result == @is_open_to(name, board, lists)

  @target.name == name
    and not @is_list()
    and (@target.board else board) == board
    and @relay.takes_boards()
    and (not @served.has(board) or lists.reads(name, board) == :again)
}

fn HeldUpload.may_be_read_again(self, lists: Lists) -> Bool {
  @served.any(board => @suits(@target.name, board, lists))
}

// Whether the laptop has finished, and the upload has done its job or can't do it any longer.
fn HeldUpload.is_spent(self) -> Bool {
  @relay.window.is_complete
    and @relay.downloads.is_empty()
    and (@is_list() or not @served.is_empty() or not @relay.takes_boards())
}

// Puts a list into effect if all of it has arrived, or refuses it. Either is done only once, so a
// repeat of its last block can't bring it back. Returns true if it has just taken effect.
fn HeldUpload.judge_list(edit self, edit lists: Lists) -> Bool {
  proved require if @is_list() { @relay.window.start == 0 }
  claim identical(self, HeldUpload { ..old self, verdict: @verdict })
  claim result == (old @verdict is none and @verdict == :taken)
  claim if old @verdict is not none or not @is_list() {
    @verdict == old @verdict
  } else {
    @is_judged()
  }

  claim if result { @makes(old lists, lists) } else { identical(lists, old lists) }

  if not @is_list() or @verdict is not none { return false }
  if @list_overflow() is some(problem) {
    @verdict = :refused(problem)
    return false
  }

  if not @relay.window.is_complete { return false }
  lists.replace(@target.board, boot_list.parse(@relay.window.bytes())) catch problem {
    @verdict = :refused(problem)
    return false
  }

  @verdict = :taken
  Log.line("the list {@request.name} from {address_of(@laptop)} has taken effect")
  true
}

// A request that was heard later has a higher turn, even if the clock hadn't moved.
type Waiter { request: Request, address: Addr, turn: Size }

// A request that was waiting until its board's list changed.
pub data Refusal { peer: Peer, name: Text }

type Reader {
  request: Request,
  upload: UploadId,
  download: DownloadId,
  turn: Size,  // that of its request, or of the latest repeat
  heard_at: MonotonicTime? = none,  // when the board last answered its transfer
  is_muted: Bool = false,  // whether it gets no resends, since its board seems to have left it
}

fn Reader.transfer(self, peer: Peer) -> Transfer {
  Transfer { peer, name: @request.name, upload: @upload, direction: :download(@download) }
}

// Whether a repeat of the request shows that the board has forgotten its transfer. It would then
// take a block that's numbered 1 for the start of its file, in blocks of the default size.
fn Reader.was_reset(self, now: MonotonicTime) -> Bool {
  @heard_at is some(heard_at) and now >= heard_at + reset_after
}

pub type Hub {
  settings: Settings,
  lists: Lists = Lists(),
  uploads: Map<UploadId, HeldUpload> = Map(),
  waiting: Map<Peer, Waiter> = Map(),
  reading: Map<Peer, Reader> = Map(),
  unstarted: Deque<Transfer> = Deque(),
  refusals: Map<Peer, Text> = Map(),  // those that haven't been sent yet
  last_id: Size = 0,
  last_turn: Size = 0,
}
  claim @waiting.size + @reading.size <= max_boards
  claim @uploads.size <= max_uploads

  // However often a board asks for a file, it takes up only eight of the places.
  claim every name: Text {
    every board: Addr { @requests_for(name, board) <= 8 }
  }

  claim every _, held in @uploads { held.relay.settings == @settings }
  claim every _, held in @uploads { held.target == target.parse(held.request.name) }

  // No board is reading a file with another name, or one that's addressed to another board.
  claim every peer, reader in @reading {
    if @uploads.get(reader.upload) is some(held) {
      held.target.name == reader.request.name
        and (held.target.board is none or held.target.board == address_of(peer))
    }
  }
  claim every _, reader in @reading { Int(reader.upload) <= @last_id }
  claim every upload, _ in @uploads { Int(upload) <= @last_id }
  claim every peer, waiter in @waiting {
    waiter.address == address_of(peer) and waiter.turn <= @last_turn
  }

  // A transfer that its board has answered is never denied a resend.
  claim every _, reader in @reading {
    reader.turn <= @last_turn and not (reader.is_muted and reader.heard_at is not none)
  }

  // No two requests have the same turn, so only one is ever the longest silent.
  claim every peer, waiter in @waiting {
    every other, rival in @waiting { other == peer or rival.turn != waiter.turn }
  }
  claim every _, held in @uploads {
    every download, _ in held.relay.downloads { Int(download) <= @last_id }
  }

  // No board is reading a list, and none is left waiting for a name that its list leaves out.
  claim every _, held in @uploads {
    if held.is_list() {
      held.relay.downloads.is_empty() and held.relay.window.start == 0
    } else {
      held.verdict is none
    }
  }
  claim every _, waiter in @waiting { not @lists.leaves_out(waiter.request.name, waiter.address) }

  // A list that has all arrived has either taken effect or been refused.
  claim every _, held in @uploads {
    if held.is_list() and held.relay.window.is_complete { held.verdict is not none }
  }

  // Only a laptop's packet changes a list, and no board starts to read a name that's left out.
  claim every method except [hear, hear_laptop] {
    identical(@lists, old @lists) and @keeps_verdicts(old self, judged: none)
  }
  claim every method { @starts_only_listed(old self) }

  // Only a board's packet mutes a transfer.
  claim every method except [hear, hear_board, mute_earlier_readers] {
    every peer, reader in @reading {
      if reader.is_muted { (old @reading).get(peer) == reader }
    }
  }

  // A board is refused a name only if its list leaves that out.
  claim every method {
    every peer, name in @refusals {
      (old @refusals).get(peer) == name or @lists.leaves_out(name, address_of(peer))
    }
  }

  // No board is left waiting while there's an upload that it may have.
  claim every method {
    if (old self).has_joined_all() { @has_joined_all() }
  }

pub fn Hub.new(settings: Settings) -> Hub {
  claim result.settings == settings and result.has_joined_all()

  Hub { settings }
}

fn Hub.new_id(edit self) -> Int {
  @last_id += 1
  @last_id
}

// The transfers whose packets could change what a board's request means: that of its own port, and
// any that its address is about to finish.
pub fn Hub.transfers_bearing_on(self, asker: Peer) -> List<Transfer> {
  @reading.filter_map((peer, reader) => {
    is_finishing = address_of(peer) == address_of(asker) and @phase_of(reader) is some(:sent(true))
    if peer != asker and not is_finishing { return none }
    reader.transfer(peer)
  })
}

fn Hub.phase_of(self, reader: Reader) -> download.Phase? {
  (try @uploads.get(reader.upload)).relay.downloads.get(reader.download)?.phase
}

// Handles a packet that was sent to the server's own port, and returns the reason if it's refused.
// Only a request is ever refused, since two servers that answered each other's errors wouldn't
// stop.
pub fn Hub.request(edit self, peer: Peer, received: Packet, now: MonotonicTime) -> Problem? {
  // A board's request is taken unless the server is full or its list leaves the name out, and only
  // in binary mode.
  claim if received is :read_request(asked) {
    match result {
      none => asked.is_binary
        and @has_request(peer, Request { ..asked, name: target.file_name(asked.name) })
      some(:not_binary) => not asked.is_binary
      some(:not_listed(name)) =>
        name == target.file_name(asked.name) and @lists.leaves_out(name, address_of(peer))
      some(problem) => problem is :busy and (old @waiting).size + (old @reading).size == 512
    }
  }

  // Such a name is refused even by a full server, unless its transfer is under way already.
  claim if received is :read_request(asked) and asked.is_binary {
    name = target.file_name(asked.name)
    if @lists.leaves_out(name, address_of(peer)) {
      result is some(:not_listed(_))
        or (result is none and (old @reading).get(peer)?.request == Request { ..asked, name })
    }
  }

  // So is a laptop's, whose upload is for what its name says.
  claim if received is :write_request(asked) {
    match result {
      none => asked.is_binary and @has_upload(peer, asked)
      some(:not_binary) => not asked.is_binary
      some(problem) => problem is :busy and (old @uploads).size == 256
    }
  }

  // Only a board's request can push out another.
  claim if received is :read_request(asked) {
    @keeps_waiters(old self, peer, target.file_name(asked.name))
  } else {
    identical(@waiting, old @waiting)
  }

  // A request, or its repeat, goes behind all the others in the line to be pushed out.
  claim if received is :read_request(asked) and asked.is_binary and not (old @reading).has(peer) {
    if @waiting.get(peer) is some(waiter) { waiter.turn > old @last_turn }
  }

  // A transfer whose request is repeated goes on as usual, and counts as asked for last.
  claim if received is :read_request(asked) and asked.is_binary and (old @reading).has(peer) {
    if @reading.get(peer) is some(reader) { not reader.is_muted and reader.turn > old @last_turn }
  }

  // A request changes no file, and ends no transfer but one from its own port.
  claim @keeps_laptops(old self, changed: peer)
  claim @keeps_files(old self, changed: none)
  claim @keeps_downloads(old self, changed: (old @reading).get(peer)?.download)

  // After any request, even one that's refused, no complete upload sends its port anything unasked.
  claim if received is :read_request(_) | :write_request(_) { @has_stopped_repeats(peer) }

  problem: Problem? = match received {
    :read_request(request) | :write_request(request) if not request.is_binary => :not_binary
    :read_request(request) =>
      @add_board(peer, Request { ..request, name: target.file_name(request.name) }, now)
    :write_request(request) => @add_upload(peer, request, now)
    :block(_, _) | :ack(_) | :error(_, _) | :agreed(_) => return none
  }

  @stop_repeats(peer)
  problem
}

fn Hub.stop_repeats(edit self, laptop: Peer) {
  claim @has_stopped_repeats(laptop)
  claim identical(self, Hub { ..old self, uploads: @uploads })
  claim every upload: UploadId { @uploads.has(upload) == (old @uploads).has(upload) }
  claim @keeps_downloads(old self, changed: none) and @keeps_files(old self, changed: none)
  claim @opens_nothing(old self) and @keeps_laptops(old self, changed: laptop)
  claim every request: Request {
    if (old self).has_upload(laptop, request) { @has_upload(laptop, request) }
  }

  for _, edit held in @uploads {
    invariant every id, seen in @uploads {
      if not _rest.has(id) and seen.laptop == laptop and seen.relay.upload.phase is :complete(_) {
        seen.relay.upload.repeats.is_stopped
      }
    }

    if held.laptop == laptop { held.relay.stop_repeats() }
  }
}

fn Hub.add_board(edit self, peer: Peer, request: Request, now: MonotonicTime) -> Problem? {
  claim @keeps_files(old self, changed: none)
  claim @keeps_downloads(old self, changed: (old @reading).get(peer)?.download)
  claim @keeps_uploads(old self) and @keeps_waiters(old self, peer, request.name)
  claim if @lists.leaves_out(request.name, address_of(peer)) {
    result == :not_listed(request.name)
      or (result is none
        and (old @reading).get(peer)?.request == request
        and @has_request(peer, request))
  } else if result is none {
    @has_request(peer, request)
  } else {
    result == :busy and (old @waiting).size + (old @reading).size == 512
  }

  claim if not (old @reading).has(peer) and @waiting.get(peer) is some(waiter) {
    waiter.turn > old @last_turn
  }

  claim if (old @reading).has(peer) and @reading.get(peer) is some(reader) {
    not reader.is_muted and reader.turn > old @last_turn
  }

  // The board would take an earlier request's refusal for the answer to this one.
  @refusals.swap_remove(peer)
  if @is_repeat(peer, request, now) {
    // A board repeats its request until it hears back, and the transfer's timer sees to that.
    @last_turn += 1
    edit reader = @reading[peer]
    reader.turn = @last_turn
    if replace(edit reader.is_muted, false) { wake_boards(reader.upload) }
    return none
  }

  @remove_reader(peer)
  if @lists.reads(request.name, address_of(peer)) is none {
    @waiting.swap_remove(peer)
    return :not_listed(request.name)
  }

  @hold(peer, request)
}

// Whether a request is only that of a transfer that's still under way.
fn Hub.is_repeat(self, peer: Peer, request: Request, now: MonotonicTime) -> Bool {
  reader = @reading.get(peer) else return false
  reader.request == request
    and not reader.was_reset(now)
    and @phase_of(reader) is not some(:ended(_))
}

// Adds a request to those that wait, and joins it to an upload if there's one for it.
fn Hub.hold(edit self, peer: Peer, request: Request) -> Problem? {
  proved require not @lists.leaves_out(request.name, address_of(peer))
  claim @keeps_downloads(old self, changed: none) and @keeps_uploads(old self)
  claim @keeps_waiters(old self, peer, request.name)
  claim if result is none {
    @has_request(peer, request)
  } else {
    result == :busy and (old @waiting).size + (old @reading).size == 512
  }

  claim if @waiting.get(peer) is some(waiter) { waiter.turn > old @last_turn }
  claim if not (old @reading).has(peer) and @reading.get(peer) is some(reader) {
    not reader.is_muted and reader.turn > old @last_turn
  }

  if not @make_way_for(peer, request.name) { return :busy }

  @last_turn += 1
  earlier = @waiting.put(peer, Waiter { request, address: address_of(peer), turn: @last_turn })
  prove if (old self).has_joined_all() {
    every other, waiter in @waiting {
      other == peer or @has_nothing_for(waiter.request.name, address_of(other))
    }
  }

  @try_to_join(peer)
  if @waiting.has(peer) and earlier?.request != request {
    Log.line("board {address_of(peer)} is waiting for {request.name}")
  }

  none
}

// Pushes out a waiting request if a new one needs its place. Returns false if no place can be had.
fn Hub.make_way_for(edit self, peer: Peer, name: Str) -> Bool {
  claim identical(self, Hub { ..old self, waiting: @waiting })
  claim every other, waiter in @waiting { (old @waiting).get(other) == waiter }
  claim @keeps_waiters(old self, peer, name) and not @is_ninth(peer, name)
  claim result == (@waiting.has(peer) or @waiting.size + @reading.size < 512)
  claim result or identical(self, old self)

  if @surplus_waiter(peer, name) is some(surplus) {
    @waiting.swap_remove(surplus)
  } else if not @waiting.has(peer) and @waiting.size + @reading.size >= max_boards {
    @waiting.swap_remove(@stalest_waiter() else return false)
  }

  true
}

// A board never says that it has stopped waiting, and many ask from a new port each time. This is
// the request that a new one pushes out, if its address has all that it may have for that name.
fn Hub.surplus_waiter(self, peer: Peer, name: Str) -> Peer? {
  claim (result is not none) == @is_ninth(peer, name)
  claim if result is some(surplus) { @is_stalest_for(surplus, name, address_of(peer)) }

  if @waiting.get(peer)?.request.name == name { return none }
  board = address_of(peer)
  alike = @waiting.filter((_, waiter) => waiter.address == board and waiter.request.name == name)
  if alike.size < max_waiters_alike { return none }
  alike.entry_list().min_by(entry => entry.value.turn)?.key
}

// When the server is full, the request to give up is the one that's been silent longest, from the
// address that has the most.
fn Hub.stalest_waiter(self) -> Peer? {
  claim if result is some(peer) { @waiting.has(peer) }

  peers = @waiting.keys()
  var counts = Map<Addr, Int>()
  for peer in peers { counts.increment(address_of(peer)) }

  most = counts.values().max()
  peers.filter(peer => counts.get(address_of(peer)) == most).min_by(peer => @waiting[peer].turn)
}

fn Hub.add_upload(edit self, peer: Peer, request: Request, now: MonotonicTime) -> Problem? {
  claim @keeps_downloads(old self, changed: none) and @keeps_files(old self, changed: none)
  claim @opens_nothing(old self) and @keeps_laptops(old self, changed: peer)
  claim if result is none {
    @has_upload(peer, request)
  } else {
    result == :busy and (old @uploads).size == 256
  }

  for upload, edit held in @uploads {
    invariant every id, before in old @uploads {
      @uploads.get(id) is some(after)
        and identical(after.relay.downloads, before.relay.downloads)
        and identical(after.relay.window, before.relay.window)
        and (before.laptop == peer or after.relay.upload == before.relay.upload)
    }

    invariant @keeps_verdicts(old self, judged: none) and @opens_nothing(old self)

    if held.laptop != peer or not held.relay.awaits_first_block() { continue }
    wake_laptop(upload)
    if held.request == request {
      held.relay.hear_request_again()
      return none
    }

    // The laptop would take this transfer's next retry for the answer to its new request.
    held.relay.abandon()
  }

  if @uploads.size >= max_uploads {
    spent = @oldest_spent_upload() else return :busy
    @uploads.swap_remove(spent)
    wake_laptop(spent)
  }

  upload = UploadId(@new_id())
  relay = Relay(@settings, @usable_options(peer, request), now)
  @uploads[upload] = HeldUpload { laptop: peer, request, target: target.parse(request.name), relay }
  prove @opens_nothing(old self) and @keeps_verdicts(old self, judged: none)
  prove if (old self).has_joined_all() { @has_joined_all() }
  @start(Transfer { peer, name: request.name, upload, direction: :upload })
  none
}

// A request that's the same as an earlier upload's may be only a late copy. curl, which announces
// a size, listens to any port, and would skip a block of that upload if it heard the options again.
fn Hub.usable_options(self, laptop: Peer, request: Request) -> Options {
  may_be_a_copy = @uploads.any((_, held) => held.laptop == laptop and held.request == request)
  if may_be_a_copy and request.options.file_size is not none {
    Options { ..request.options, block_size: none }
  } else {
    request.options
  }
}

// One that a board may still read again goes only if no other can.
fn Hub.oldest_spent_upload(self) -> UploadId? {
  claim if result is some(upload) {
    @uploads.get(upload) is some(held)
      and held.relay.downloads.is_empty()
      and held.relay.window.is_complete
  }

  spent = @uploads.keys().filter(upload => @uploads[upload].is_spent())
  spent.min_by(upload => (@uploads[upload].may_be_read_again(@lists), Int(upload)))
}

fn Hub.choose(self, name: Str, board: Addr) -> UploadId? {
  claim if result is some(upload) {
    @uploads.has(upload) and @uploads[upload].is_open_to(name, board, @lists)
  }

  // A board doesn't wait while an upload suits it, and one that's addressed to it comes first.
  claim every _, held in @uploads {
    if held.is_open_to(name, board, @lists) {
      result is some(upload)
        and (held.target.board is none or @uploads[upload].target.board == board)
    }
  }

  var for_anyone: UploadId? = none
  for upload, held in @uploads {
    if not held.suits(name, board, @lists) { continue }
    if held.target.board is not none { return upload }
    for_anyone = upload
  }

  for_anyone
}

fn Hub.try_to_join(edit self, peer: Peer) {
  claim @keeps_downloads(old self, changed: none) and @keeps_uploads(old self)
  claim @waiting.has(peer) or @has_just_joined(old self, peer)
  claim if (old @waiting).get(peer) is some(waiter) { @has_request(peer, waiter.request) }
  claim every other: Peer {
    other == peer or @reading.get(other) == (old @reading).get(other)
  }

  claim every other: Peer {
    other == peer or @waiting.get(other) == (old @waiting).get(other)
  }

  claim if @waiting.get(peer) is some(waiter) {
    (old @waiting).get(peer) == waiter and @has_nothing_for(waiter.request.name, address_of(peer))
  }

  claim every other, waiter in @waiting {
    name = waiter.request.name
    if (old self).has_nothing_for(name, address_of(other)) {
      @has_nothing_for(name, address_of(other))
    }
  }

  // A transfer keeps its request's turn.
  claim if @reading.get(peer) is some(reader) and (old @reading).get(peer) != reader {
    not reader.is_muted and reader.turn == (old @waiting).get(peer)?.turn
  }

  waiter = @waiting.get(peer) else panic("only a waiting board is joined")
  request = waiter.request
  upload = @choose(request.name, address_of(peer)) else return
  download = DownloadId(@new_id())
  @uploads[upload].relay.join(download, address_of(peer), request.options)
  @waiting.swap_remove(peer)
  @reading[peer] = Reader { request, upload, download, turn: waiter.turn }
  @start(Transfer { peer, name: request.name, upload, direction: :download(download) })
  wake_laptop(upload)  // The board may be in the others' way already.
}

fn Hub.remove_reader(edit self, peer: Peer) {
  claim @keeps_downloads(old self, changed: (old @reading).get(peer)?.download)
    and @keeps_files(old self, changed: none)
    and @keeps_uploads(old self)
  claim identical(@waiting, old @waiting) and @reading.size <= (old @reading).size

  reader = @reading.swap_remove(peer) else return
  if edit @uploads.get(reader.upload) is some(held) { held.relay.leave(reader.download) }
  wake_laptop(reader.upload)
  wake_boards(reader.upload)
}

fn Hub.start(edit self, take transfer: Transfer) {
  @unstarted.push_back(transfer)
  transfer_added.wake_all()
}

// Returns a transfer that needs a task. That task has to call `close` when it ends.
pub fn Hub.next_transfer(edit self) -> Transfer? { @unstarted.pop_front() }

pub fn Hub.next_refusal(edit self) -> Refusal? {
  claim (result is none) == (old @refusals).is_empty()
  claim if result is some(refusal) { (old @refusals).get(refusal.peer) == refusal.name }
  claim every peer: Peer {
    @refusals.get(peer) == if result?.peer == peer { none } else { (old @refusals).get(peer) }
  }

  if @refusals.is_empty() { return none }
  peer = @refusals.key_at(0)
  Refusal { peer, name: try @refusals.swap_remove(peer) }
}

// Whether a board's port has gone on from this download to another request.
fn Hub.has_moved_on(self, peer: Peer, download: DownloadId) -> Bool {
  @reading.get(peer)?.download != download
}

pub fn Hub.hear(edit self, transfer: Transfer, received: Packet, now: MonotonicTime) {
  claim match transfer.direction {
    :upload => @has_heard_laptop(old self, transfer.upload, received)
    :download(id) => @has_heard_board(old self, transfer, id, received, now)
  }

  match transfer.direction {
    :upload => @hear_laptop(transfer.upload, received, now)
    :download(id) => @hear_board(transfer, id, received, now)
  }
}

fn Hub.hear_board(
  edit self,
  transfer: Transfer,
  id: DownloadId,
  received: Packet,
  now: MonotonicTime,
) {
  claim @has_heard_board(old self, transfer, id, received, now)

  edit held = @uploads.get(transfer.upload) else return
  if not held.relay.downloads.has(id) { return }
  held.relay.hear_board(id, received, now)
  if edit @reading.get(transfer.peer) is some(reader) {
    reader.heard_at = now
    reader.is_muted = false
  }

  if held.relay.downloads[id].phase is :ended(:finished) {
    held.served.add(address_of(transfer.peer))
    @mute_earlier_readers(transfer.peer)
  }

  wake_laptop(transfer.upload)
}

fn Hub.hear_laptop(edit self, upload: UploadId, received: Packet, now: MonotonicTime) {
  claim @has_heard_laptop(old self, upload, received)

  edit held = @uploads.get(upload) else return
  had_begun = held.relay.has_begun()
  held.relay.hear_laptop(received, now)
  wake_boards(upload)
  has_just_begun = not had_begun and held.relay.has_begun()
  has_new_list = held.judge_list(edit @lists)
  spec judged = held
  if has_new_list { refuse_unlisted(edit @waiting, edit @refusals, @lists) }
  if has_just_begun { @retire_older_uploads(upload, held.laptop, held.target) }

  prove @keeps_downloads(old self, changed: none)
  if has_just_begun or has_new_list { @join_waiting_boards() }
  prove @keeps_downloads(old self, changed: none)
  prove @uploads.get(upload) is some(after)
    and after.target == judged.target
    and after.verdict == judged.verdict
    and identical(after.relay.window, judged.relay.window)
  prove @keeps_files(old self, changed: upload)
  prove @keeps_verdicts(old self, judged: upload)
  prove @changes_lists_only_by(old self, upload)
  prove @refuses_just_unlisted(old self)
}

// A board that counts its ports up from power-on may be about to ask for its next file from a port
// that an earlier boot left waiting. If that request were lost, it would take a resend for the
// answer.
fn Hub.mute_earlier_readers(edit self, finisher: Peer) {
  claim identical(self, Hub { ..old self, reading: @reading })
  claim every peer: Peer { @reading.has(peer) == (old @reading).has(peer) }
  claim every peer, before in old @reading {
    is_left = (old @reading).get(finisher) is some(finished)
      and before.is_left_for(finished, peer, finisher)
    @reading[peer] == Reader { ..before, is_muted: before.is_muted or is_left }
  }

  Reader { upload, turn, .. } = @reading.get(finisher) else return
  for peer, edit reader in @reading {
    is_earlier = reader.upload == upload and reader.turn < turn
    if is_earlier and reader.heard_at is none and address_of(peer) == address_of(finisher) {
      reader.is_muted = true
    }
  }
}

// This takes the hub's fields, since its claims don't hold between a change of list and this call.
fn refuse_unlisted(edit waiting: Map<Peer, Waiter>, edit refusals: Map<Peer, Text>, lists: Lists) {
  claim every peer, waiter in waiting { (old waiting).get(peer) == waiter }
  claim every peer, waiter in old waiting {
    if lists.leaves_out(waiter.request.name, waiter.address) {
      not waiting.has(peer) and refusals.get(peer) == waiter.request.name
    } else {
      waiting.get(peer) == waiter
    }
  }

  claim every peer, name in refusals {
    (old refusals).get(peer) == name
      or ((old waiting).get(peer) is some(waiter) and lists.leaves_out(name, waiter.address))
  }

  for peer, waiter in waiting {
    invariant every done, seen in waiting {
      if not _rest.has(done) and lists.leaves_out(seen.request.name, seen.address) {
        refusals.get(done) == seen.request.name
      }
    }

    name = waiter.request.name
    if lists.reads(name, waiter.address) is none { refusals[peer] = name }
  }

  waiting.retain((_, waiter) => lists.reads(waiter.request.name, waiter.address) is not none)
  refusal_added.wake_all()
}

fn Hub.join_waiting_boards(edit self) {
  claim @has_joined_all()
  claim every peer, waiter in old @waiting { @has_request(peer, waiter.request) }
  claim @keeps_downloads(old self, changed: none) and @keeps_uploads(old self)

  peers = @waiting.keys()
  for done, peer in peers {
    invariant @keeps_downloads(old self, changed: none) and @keeps_uploads(old self)
    invariant every left, waiter in @waiting { (old @waiting).get(left) == waiter }
    invariant every asker, waiter in old @waiting { @has_request(asker, waiter.request) }
    invariant every left in peers[done..] { @waiting.has(left) }
    invariant every left, waiter in @waiting {
      peers[done..].has(left) or @has_nothing_for(waiter.request.name, address_of(left))
    }

    spec before = self
    @try_to_join(peer)
    prove every left, waiter in @waiting { left == peer or before.waiting.get(left) == waiter }

    prove every left in peers[done..] { left == peer or peers[done + 1..].has(left) }
    prove every left, waiter in @waiting {
      left == peer
        or peers[done + 1..].has(left)
        or before.has_nothing_for(waiter.request.name, address_of(left))
    }
  }
}

// A new upload replaces any with its name and address, except that a list changes nothing until it
// has all arrived. One that was coming from its port is over, since a port has only one transfer at
// a time.
fn Hub.retire_older_uploads(edit self, newest: UploadId, laptop: Peer, wanted: Target) {
  claim @keeps_downloads(old self, changed: none) and @keeps_files(old self, changed: none)
  claim @opens_nothing(old self) and @keeps_laptops(old self, changed: laptop)
  claim identical(@uploads.get(newest), (old @uploads).get(newest))

  for upload, edit held in @uploads {
    if upload == newest { continue }
    if held.target == wanted and held.relay.has_begun() and not held.is_list() {
      held.relay.mark_replaced()
    }

    if held.laptop == laptop { held.relay.abandon() }
    wake_laptop(upload)
  }
}

pub fn Hub.next_step(edit self, transfer: Transfer, now: MonotonicTime) -> Step {
  // A board gets the step of its own transfer, with the bytes of its own upload. If that's gone, it
  // isn't sent a block or told that it has finished.
  claim if transfer.direction is :download(_) {
    @keeps_downloads(old self, changed: transfer.download_id())
      and @keeps_files(old self, changed: none)
  }

  claim if (old self).download_of(transfer) is some(before) {
    @download_of(transfer) is some(after)
      and before.steps_to(
        after,
        result,
        @uploads[transfer.upload].relay.window,
        now,
        (old @reading).get(transfer.peer)?.is_muted == true,
      )
  } else if transfer.direction is :download(_) {
    result is :end(:moved_on | :failed(:upload_failed))
  }

  // The laptop gets the step of its own relay, unless its list was refused, and other uploads are
  // left alone.
  claim if transfer.direction is :upload and (old @uploads).get(transfer.upload) is some(before) {
    @uploads.get(transfer.upload) is some(after)
      and if before.verdict is some(:refused(problem)) {
        before.is_list() and result == :end(:failed(problem))
      } else {
        identical((after.relay, result), after_laptop_step(before.relay, now))
      }
  }

  // Once all of a list has arrived, its laptop is acknowledged only if it took effect.
  claim if transfer.direction is :upload and (old @uploads).get(transfer.upload) is some(held) {
    if held.is_list() and held.relay.window.is_complete and result is :send(_) {
      held.verdict == :taken
    }
  }

  claim every other: UploadId {
    other == transfer.upload or identical(@uploads.get(other), (old @uploads).get(other))
  }

  claim identical(@waiting, old @waiting)

  match transfer.direction {
    :upload => @laptop_step(transfer.upload, now)
    :download(id) => @board_step(transfer, id, now)
  }
}

fn Hub.laptop_step(edit self, upload: UploadId, now: MonotonicTime) -> Step {
  // If it's gone, it was spent, and made way for another.
  edit held = @uploads.get(upload) else return :end(:finished)
  if held.verdict is some(:refused(problem)) { return :end(:failed(problem)) }
  active_before = held.relay.active_downloads()
  step = held.relay.laptop_step(now)
  if held.relay.active_downloads() < active_before { wake_boards(upload) }
  step
}

fn Hub.board_step(edit self, transfer: Transfer, id: DownloadId, now: MonotonicTime) -> Step {
  edit held = @uploads.get(transfer.upload) else return :end(
    if @has_moved_on(transfer.peer, id) { :moved_on } else { :failed(:upload_failed) }
  )

  if not held.relay.downloads.has(id) { return :end(:moved_on) }
  held.relay.board_step(id, now, is_muted: @reading.get(transfer.peer)?.is_muted else false)
}

// It's safe to call this twice.
pub fn Hub.close(edit self, transfer: Transfer) {
  claim @keeps_files(old self, changed: none) and identical(@waiting, old @waiting)
  claim if transfer.direction is :download(_) {
    @keeps_downloads(old self, changed: transfer.download_id()) and @keeps_uploads(old self)
  }

  claim if transfer.direction is :upload {
    not @uploads.has(transfer.upload) and every other: UploadId {
      other == transfer.upload or identical(@uploads.get(other), (old @uploads).get(other))
    }
  }

  match transfer.direction {
    :upload => @close_upload(transfer.upload)
    :download(id) => @close_download(transfer.peer, id)
  }
}

fn Hub.close_upload(edit self, upload: UploadId) {
  @uploads.swap_remove(upload)
  wake_boards(upload)
}

fn Hub.close_download(edit self, peer: Peer, id: DownloadId) {
  if not @has_moved_on(peer, id) { @remove_reader(peer) }
}
