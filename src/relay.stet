// One upload on its way to the boards that share it. The boards set the pace, and the window moves
// on only when one of them is about to need more.
part relay_terms

import addr { Addr }
import ./download { Download }
import ./grant
import ./packet { Options, Packet }
import ./patience { Holdups }
import ./stopwatch { Stopwatch }
import ./transfer { Outcome, Step }
import ./upload { Upload }
import ./window { Capacity, Window }

// How long a complete upload stays, at least, in case its last acknowledgment was lost. curl sends
// its last block again only every 73 s.
const linger = 4m

pub data Settings {
  buffer: Capacity,    // how many bytes of an upload are held
  keep: Duration,      // how long an upload waits for a board
  patience: Duration,  // how long one board may keep others waiting, in all
}

pub type DownloadId = distinct Int

pub type Relay {
  pub readonly window: Window,
  pub readonly upload: Upload,
  pub readonly downloads: Map<DownloadId, Download> = Map(),
  pub readonly settings: Settings,
  holdups: Holdups = Holdups(),
  is_replaced: Bool = false,
  is_expired: Bool = false,    // whether it's complete, and has waited for boards for long enough
  advanced_at: MonotonicTime,  // when the latest block arrived, or else the request
}
  claim @window.capacity == @settings.buffer
  claim @upload.fills(@window)
  claim if @is_expired { @window.is_complete }
  claim every _, download in @downloads { download.follows(@window) }
  claim every _, download in @downloads { download.patience.limit == @settings.patience }

  // A block from each side always fits in the window, so neither can wait for the other forever.
  claim 2 * @upload.block_size <= @window.capacity
  claim every _, download in @downloads { 2 * download.block_size <= @window.capacity }

  // Whatever the laptop asked for, no board has to read more than this to let the window move.
  claim @upload.block_size <= 8192

pub fn Relay.new(
  settings: Settings,
  asked: Options,
  now: MonotonicTime,
  may_be_a_copy: Bool = false,
) -> Relay {
  upload = Upload(grant.for_laptop(asked, settings.buffer, may_be_a_copy))
  Relay { window: Window(settings.buffer), upload, settings, advanced_at: now }
}

// Until its first block, an upload may be only a late copy of a request.
pub fn Relay.has_begun(self) -> Bool { @upload.blocks_done > 0 }

pub fn Relay.awaits_first_block(self) -> Bool { not @has_begun() and @upload.phase is :inviting }

fn Relay.may_get_boards(self) -> Bool {
  @window.holds_beginning() and not @is_replaced and not @is_expired
}

pub fn Relay.takes_boards(self) -> Bool {
  claim result == @is_open()

  @has_begun() and @may_get_boards() and @upload.phase is not :ended(_)
}

// Takes no more boards. Those that have joined go on to the end.
pub fn Relay.mark_replaced(edit self) { @is_replaced = true }

// Ends an unfinished upload without a word to the laptop.
pub fn Relay.abandon(edit self) { @upload.stop(:moved_on) }

pub fn Relay.join(edit self, id: DownloadId, address: Addr, asked: Options) {
  // A board may join only while the file's beginning is still held.
  proved require @window.start == 0
  claim @downloads.has(id) and @downloads[id].blocks_done == 0
  claim @downloads[id].phase is :offering(_) | :ready
    and @downloads[id].patience.used == Stopwatch()
  claim @downloads[id].patience.refund.allowance == 10s and @downloads[id].retry.attempts == 0
  claim @downloads[id].address == address and @downloads[id].patience.refund.given_back == 0s
  claim @differs_only_in(old self, id)

  // A board is offered only what it asked for, and any size that it's told is the whole file's.
  claim if @downloads[id].phase is :offering(offered) {
    (offered.block_size else 0) <= (asked.block_size else 0)
      and if offered.file_size is some(size) {
        asked.file_size is not none
          and (size == @upload.announced_size()
            or (@window.is_complete and size == @window.uploaded.size))
      }
  }

  agreed = grant.for_board(asked, @settings.buffer, @size_to_report())
  @downloads[id] = Download(address, agreed, @settings.patience)
}

// An empty file's size is left out, since curl takes a 0 for an error.
fn Relay.size_to_report(self) -> Size? {
  if @window.is_complete and @window.end() > 0 { @window.end() } else { @upload.announced_size() }
}

pub fn Relay.leave(edit self, id: DownloadId) {
  claim not @downloads.has(id) and @differs_only_in(old self, id)

  @downloads.swap_remove(id)
}

pub fn Relay.hear_board(edit self, id: DownloadId, received: Packet, now: MonotonicTime) {
  proved require @downloads.has(id)
  claim @downloads.has(id) and (old @downloads)[id].hears_to(@downloads[id], received, now)
  claim @differs_only_in(old self, id)

  // Nothing comes back for a packet that was sent once, or to a board that has run out, and never
  // any of what was used before the packet.
  spec before = (old @downloads)[id]
  spec used = before.patience.used.total(now)
  claim if before.retry.attempts <= 1 or used >= @settings.patience {
    @downloads[id].patience.used == before.patience.used
  }

  claim min(before.patience.refund.used_before, used)
    <= @downloads[id].patience.used.total(now)
    <= used

  // So that a slow board can't stop the others, each packet's share of what it gets back over the
  // whole file is 20 ms at most, apart from the allowance that it started with.
  claim used - @downloads[id].patience.used.total(now)
    <= before.patience.refund.allowance - @downloads[id].patience.refund.allowance + 20ms

  edit download = @downloads[id]
  match received {
    :ack(number) => download.acknowledge(number, now)
    else => download.stop(outcome_of(received))
  }
}

pub fn Relay.board_step(
  edit self,
  id: DownloadId,
  now: MonotonicTime,
  is_muted: Bool = false,
) -> Step {
  proved require @downloads.has(id)
  claim @downloads.has(id)
    and (old @downloads)[id].steps_to(@downloads[id], result, @window, now, is_muted)
  claim @differs_only_in(old self, id)

  @downloads[id].next_step(@window, now, is_muted)
}

pub fn Relay.hear_laptop(edit self, received: Packet, now: MonotonicTime) {
  claim (old @upload).hears_to(@upload, received, old @window, @window)
  claim identical(@downloads, old @downloads) and identical(@holdups, old @holdups)
  claim @advanced_at
    == if @upload.blocks_done > (old @upload).blocks_done { now } else { old @advanced_at }

  if received is :read_request(_) | :write_request(_) { @stop_repeats() }
  :block(number, bytes) = received else return @upload.stop(outcome_of(received))
  blocks_before = @upload.blocks_done
  @upload.receive_block(edit @window, number, bytes)
  if @upload.blocks_done > blocks_before { @advanced_at = now }
}

pub fn Relay.hear_request_again(edit self) { @upload.receive_request_again() }

pub fn Relay.stop_repeats(edit self) { @upload.stop_repeats() }

// Any packet but the kind that a transfer expects ends it.
fn outcome_of(received: Packet) -> Outcome {
  if received is :error(_, message) { :gave_up(message) } else { :failed(:unexpected) }
}

// This also moves the window, so ask again whenever a board has been heard from, or has left. The
// relay is over when this step is the end.
pub fn Relay.laptop_step(edit self, now: MonotonicTime) -> Step {
  claim @window.uploaded == (old @window).uploaded
  claim if @is_open() { (old self).is_open() }
  claim if (old @downloads).is_empty() {
    @downloads.is_empty() and @window.start == (old @window).start
  }

  claim if result is :send(sent) { @upload.may_send(sent) }
  claim if (old @upload).phase is :complete(_) { (old @upload).closes_to(@upload, result, now) }

  // Each block is asked for as soon as there's room for it, with a timer that starts afresh. No
  // timer can start once the clock has stopped at its largest value.
  claim if (old @upload).phase is :paused and now < MonotonicTime.distant_future() {
    if @window.room() >= @upload.block_size {
      result is :send(_) and @upload.invitation.first_sent_at == now
    } else {
      @upload.phase is :paused
    }
  }

  claim if (old @upload).phase is :inviting and @upload.phase is not :inviting {
    now >= ((old @upload).invitation.first_sent_at else now) + 10s
  }

  // An upload stops waiting for boards only when its time is up.
  claim if @is_expired != old @is_expired
      or (result is :end(:failed(:unwanted)) and @upload.phase is :paused) {
    now >= @advanced_at + @settings.keep
  }

  // A board is only dropped if it's holding up another, and has used up the others' patience.
  claim every id, before in old @downloads {
    @downloads.get(id) is some(after)
      and after.position == before.position
      and after.block_size == before.block_size
      and after.retry == before.retry
      and after.patience.refund == before.patience.refund
      and after.address == before.address
      and (after.phase == before.phase
        or ((old self).is_held_up_by(before) and (old self).has_run_out(before, now)))
  }

  // So a board that keeps up is never dropped.
  claim every id, before in old @downloads {
    if (old self).has_nothing_for(before) { @downloads[id].phase == before.phase }
  }

  // A board's patience runs down only while it's holding up another, and no step gives any back.
  claim every id, before in old @downloads {
    after = @downloads[id]
    after.patience.used.total(now) == before.patience.used.total(now)
      and (after.phase is :ended(_) or after.patience.used.is_running() == @is_held_up_by(after))
  }

  // Asking again doesn't start the count afresh. It goes on for a board's address just while any of
  // its transfers is holding up another.
  claim every board: Addr {
    @holdups.by(board).total(now) == (old @holdups).by(board).total(now)
      and @holdups.by(board).is_running() == (old self).is_held_up_from(board)
  }

  // The relay asks to be woken by the time that either runs out.
  claim if result is :wait(until) {
    every _, download in @downloads {
      if @is_held_up_by(download) { @is_in_time(download, until, now) }
    }
  }

  // A starved board is only kept waiting for a slower one whose time is running out.
  claim if @is_stalled() {
    any _, download in @downloads {
      @is_held_up_by(download) and @is_counting_down(download, now)
    }
  }

  // The relay's end is its boards' too, so it never comes while they're reading a healthy upload.
  claim if result is :end(_) and @upload.phase is not :ended(_) { @downloads.is_empty() }

  // A laptop that's being asked for a block keeps all of its time, while any board could use it.
  claim if result is :end(_) and @upload.phase is :inviting {
    @downloads.is_empty() and (@is_replaced or not @window.holds_beginning())
  }

  // One that missed its last acknowledgment has time to ask again three times, 73 s apart, and
  // a second to spare.
  claim if result is :end(_) and @window.is_complete { now >= @advanced_at + 220s }

  @drop_laggards(now)
  prove @is_stalled() == (old self).is_stalled()
  prove every _, download in @downloads {
    download.phase is :ended(_) or download.patience.used.is_running() == @is_held_up_by(download)
  }

  spec judged = self
  @make_room()
  @upload.resume(@window)
  prove every _, download in @downloads {
    @is_held_up_by(download) == judged.is_held_up_by(download)
  }

  step = @upload.next_step(now)
  :wait(until) = step else return step
  if not @downloads.is_empty() { return :wait(min(until, @next_drop(now))) }

  // The laptop's own timer sees to a block that doesn't come.
  if @upload.phase is :inviting and @may_get_boards() { return step }

  if @window.is_complete and now >= @advanced_at + @settings.keep { @is_expired = true }
  (deadline, outcome) = @end_without_boards()
  if now >= deadline { :end(outcome) } else { :wait(min(until, deadline)) }
}

// When and how the relay ends if no board joins it first.
fn Relay.end_without_boards(self) -> (MonotonicTime, Outcome) {
  match (@may_get_boards(), @window.is_complete) {
    (true, true) => (@advanced_at + @settings.keep, :finished)
    (true, false) => (@advanced_at + @settings.keep, :failed(:unwanted))
    (false, true) => (@advanced_at + linger, :finished)
    (false, false) => (@advanced_at, :failed(if @is_replaced { :replaced } else { :boards_gone }))
  }
}

// Where the window would have to start, to have room for the laptop's next block.
fn Relay.next_start(self) -> Int { @window.end() + @upload.block_size - @window.capacity }

// The time of a transfer's address, or none once the transfer has kept up through its first buffer.
fn Relay.shared_time(self, download: Download, now: MonotonicTime) -> Duration? {
  claim download.patience.time_left(result, now)
    == download.patience.limit - @time_charged(download, now)

  // A transfer that's past this may have had to wait for the window's first move.
  first_buffer_end = @window.capacity - @upload.block_size - download.block_size
  has_kept_up = not @window.holds_beginning() and download.position > first_buffer_end
  if has_kept_up { none } else { @holdups.by(download.address).total(now) }
}

// A board is in the way while another is starved, and the window can't move without losing bytes
// that this one needs.
fn Relay.drop_laggards(edit self, now: MonotonicTime) {
  claim every id: DownloadId { @downloads.has(id) == (old @downloads).has(id) }
  claim every id, before in old @downloads { (old self).is_judged(before, @downloads[id], now) }
  claim every board: Addr {
    @holdups.by(board).total(now) == (old @holdups).by(board).total(now)
      and @holdups.by(board).is_running() == (old self).is_held_up_from(board)
  }

  spec entry = self
  start = @next_start()
  is_stalled =
    @upload.phase is :paused and @downloads.any((_, download) => download.is_starved(@window))
  prove is_stalled == @is_stalled()
  has_any_time_left = is_stalled and @downloads.any((_, download) => {
    download.needs_before(start)
      and download.patience.time_left(@shared_time(download, now), now) > 0s
  })

  prove has_any_time_left == @is_held_up_with_patience(now)
  @holdups.set_holders(if is_stalled { @boards_needing(start) } else { Set() }, now)
  for _, edit download in @downloads {
    invariant every id, before in entry.downloads {
      @downloads.get(id) is some(seen)
        and if _rest.has(id) { seen == before } else { entry.is_judged(before, seen, now) }
    }

    is_in_the_way = is_stalled and download.needs_before(start)
    download.patience.set_in_the_way(is_in_the_way, now)
    if is_in_the_way and download.patience.calls_for_drop(has_any_time_left, now) {
      download.stop(:failed(:fell_behind))
    }
  }
}

// The boards that still need any of the bytes before this position.
fn Relay.boards_needing(self, position: Int) -> Set<Addr> {
  claim every board: Addr {
    result.has(board) == any _, download in @downloads {
      download.address == board and download.needs_before(position)
    }
  }

  var boards = Set<Addr>()
  for _, download in @downloads {
    if download.needs_before(position) { boards.add(download.address) }
  }

  boards
}

// When the next board would be dropped, if nothing changed.
fn Relay.next_drop(self, now: MonotonicTime) -> MonotonicTime {
  claim every _, download in @downloads {
    if download.phase is not :ended(_) and download.patience.used.is_running() {
      @is_in_time(download, result, now)
    }
  }

  var soonest = MonotonicTime.distant_future()
  for _, download in @downloads {
    if download.is_active() and download.patience.used.is_running() {
      soonest = min(soonest, download.patience.next_deadline(@shared_time(download, now), now))
    }
  }

  soonest
}

pub fn Relay.active_downloads(self) -> Int {
  @downloads.count((_, download) => download.is_active())
}

// Reading half a window ahead lets both sides work at once. Discarding no sooner than that keeps
// the beginning for other boards, and for one that asks, gives up and asks again, as PXE does.
fn Relay.make_room(edit self) {
  start = @next_start()
  if @upload.phase is not :paused or start <= @window.start { return }

  middle = @window.end() - @window.capacity / 2
  is_wanted = @downloads.any((_, download) => download.is_active() and download.position > middle)
  is_held = @downloads.any((_, download) => download.needs_before(start))
  if is_wanted and not is_held { @window.discard_before(start) }
}
