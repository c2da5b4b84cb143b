// The meeting point, which holds boards' requests and joins each one to an upload. Every transfer
// has a task, which tells the hub what it hears and asks what to do next.
//
// This file has the hub's state and the calls that the tasks make, with what's claimed of them. The
// parts do the work.
part hub_waiting, hub_downloads, hub_uploads, hub_lists, hub_terms

import addr { Addr }
import net { Peer }
import tasks
import ./boot_list { Lists }
import ./download { Download }
import ./packet { Packet, Request }
import ./problem { Problem }
import ./relay { DownloadId, Relay, Settings }
import ./target { Target, address_of }
import ./transfer { Step }

// Each transfer has a socket, and together these stay under the usual limit of 1,024 open files.
const max_boards = 512
const max_uploads = 256

pub const transfer_added = tasks.Notify.new()
pub const refusal_added = tasks.Notify.new()
const laptop_news = tasks.Notify.new()
const board_news = tasks.Notify.new()

pub type UploadId = distinct Int

pub type Direction = upload | download(DownloadId)

// What one task serves. That's the laptop's side of an upload, or one board's download of it.
pub data Transfer { peer: Peer, name: Text, upload: UploadId, direction: Direction }

// This is woken when the transfer's next step may have changed.
pub fn Transfer.news(self) -> tasks.Notify {
  (if @direction is :upload { laptop_news } else { board_news }).derive(Int(@upload))
}

fn wake_laptop(upload: UploadId) { laptop_news.derive(Int(upload)).wake_all() }

fn wake_boards(upload: UploadId) { board_news.derive(Int(upload)).wake_all() }

pub type Hub {
  settings: Settings,
  lists: Lists = Lists(),
  uploads: Map<UploadId, HeldUpload> = Map(),
  waiting: Map<Peer, Waiter> = Map(),
  reading: Map<Peer, Reader> = Map(),
  unstarted: Deque<Transfer> = Deque(),
  refusals: Map<Peer, Text> = Map(),  // those that haven't been sent yet
  last_id: Size = 0,
  last_turn: Size = 0,
}
  claim @waiting.size + @reading.size <= max_boards
  claim @uploads.size <= max_uploads

  // However often a board asks for a file, it takes up only eight of the places.
  claim every name: Text {
    every board: Addr { @requests_for(name, board) <= 8 }
  }

  claim every _, held in @uploads { held.relay.settings == @settings }
  claim every _, held in @uploads { held.target == target.parse(held.request.name) }

  // No board is reading a file with another name, or one that's addressed to another board.
  claim every peer, reader in @reading {
    if @uploads.get(reader.upload) is some(held) {
      held.target.name == reader.request.name
        and (held.target.board is none or held.target.board == address_of(peer))
    }
  }
  claim every _, reader in @reading { Int(reader.upload) <= @last_id }
  claim every upload, _ in @uploads { Int(upload) <= @last_id }
  claim every peer, waiter in @waiting {
    waiter.address == address_of(peer) and waiter.turn <= @last_turn
  }

  // A transfer that its board has answered is never denied a resend.
  claim every _, reader in @reading {
    reader.turn <= @last_turn and not (reader.is_muted and reader.heard_at is not none)
  }

  // No two requests have the same turn, so only one is ever the longest silent.
  claim every peer, waiter in @waiting {
    every other, rival in @waiting { other == peer or rival.turn != waiter.turn }
  }
  claim every _, held in @uploads {
    every download, _ in held.relay.downloads { Int(download) <= @last_id }
  }

  // No board is reading a list, and none is left waiting for a name that its list leaves out.
  claim every _, held in @uploads {
    if held.is_list() {
      held.relay.downloads.is_empty() and held.relay.window.start == 0
    } else {
      held.verdict is none
    }
  }
  claim every _, waiter in @waiting { not @lists.leaves_out(waiter.request.name, waiter.address) }

  // A list that has all arrived has either taken effect or been refused.
  claim every _, held in @uploads {
    if held.is_list() and held.relay.window.is_complete { held.verdict is not none }
  }

  // Only a laptop's packet changes a list, and no board starts to read a name that's left out.
  claim every method except [hear, hear_laptop] {
    identical(@lists, old @lists) and @keeps_verdicts(old self, judged: none)
  }
  claim every method { @starts_only_listed(old self) }

  // Only a board's packet mutes a transfer.
  claim every method except [hear, hear_board, mute_earlier_readers] {
    every peer, reader in @reading {
      if reader.is_muted { (old @reading).get(peer) == reader }
    }
  }

  // A board is refused a name only if its list leaves that out.
  claim every method {
    every peer, name in @refusals {
      (old @refusals).get(peer) == name or @lists.leaves_out(name, address_of(peer))
    }
  }

  // No board is left waiting while there's an upload that it may have.
  claim every method {
    if (old self).has_joined_all() { @has_joined_all() }
  }

pub fn Hub.new(settings: Settings) -> Hub {
  claim result.settings == settings and result.has_joined_all()

  Hub { settings }
}

fn Hub.new_id(edit self) -> Int {
  @last_id += 1
  @last_id
}

// Handles a packet that was sent to the server's own port, and returns the reason if it's refused.
// Only a request is ever refused, since two servers that answered each other's errors wouldn't
// stop.
pub fn Hub.request(edit self, peer: Peer, received: Packet, now: MonotonicTime) -> Problem? {
  // A board's request is taken unless the server is full or its list leaves the name out, and only
  // in binary mode.
  claim if received is :read_request(asked) {
    match result {
      none => asked.is_binary
        and @has_request(peer, Request { ..asked, name: target.file_name(asked.name) })
      some(:not_binary) => not asked.is_binary
      some(:not_listed(name)) =>
        name == target.file_name(asked.name) and @lists.leaves_out(name, address_of(peer))
      some(problem) => problem is :busy and (old @waiting).size + (old @reading).size == 512
    }
  }

  // Such a name is refused even by a full server, unless its transfer is under way already.
  claim if received is :read_request(asked) and asked.is_binary {
    name = target.file_name(asked.name)
    if @lists.leaves_out(name, address_of(peer)) {
      result is some(:not_listed(_))
        or (result is none and (old @reading).get(peer)?.request == Request { ..asked, name })
    }
  }

  // A laptop's request is taken unless the server is full, and only in binary mode.
  claim if received is :write_request(asked) {
    match result {
      none => asked.is_binary and @has_upload(peer, asked)
      some(:not_binary) => not asked.is_binary
      some(problem) => problem is :busy and (old @uploads).size == 256
    }
  }

  // Only a board's request can push out another.
  claim if received is :read_request(asked) {
    @keeps_waiters(old self, peer, target.file_name(asked.name))
  } else {
    identical(@waiting, old @waiting)
  }

  // A request, or its repeat, goes behind all the others in the line to be pushed out.
  claim if received is :read_request(asked) and asked.is_binary and not (old @reading).has(peer) {
    if @waiting.get(peer) is some(waiter) { waiter.turn > old @last_turn }
  }

  // A transfer whose request is repeated goes on as usual, and counts as asked for last.
  claim if received is :read_request(asked) and asked.is_binary and (old @reading).has(peer) {
    if @reading.get(peer) is some(reader) { not reader.is_muted and reader.turn > old @last_turn }
  }

  // A request changes no file, and ends no transfer but one from its own port.
  claim @keeps_laptops(old self, changed: peer)
  claim @keeps_files(old self, changed: none)
  claim @keeps_downloads(old self, changed: (old @reading).get(peer)?.download)

  // After any request, even one that's refused, no complete upload sends its port anything unasked.
  claim if received is :read_request(_) | :write_request(_) { @has_stopped_repeats(peer) }

  problem: Problem? = match received {
    :read_request(request) | :write_request(request) if not request.is_binary => :not_binary
    :read_request(request) =>
      @add_board(peer, Request { ..request, name: target.file_name(request.name) }, now)
    :write_request(request) => @add_upload(peer, request, now)
    :block(_, _) | :ack(_) | :error(_, _) | :agreed(_) => return none
  }

  @stop_repeats(peer)
  problem
}

fn Hub.start(edit self, take transfer: Transfer) {
  @unstarted.push_back(transfer)
  transfer_added.wake_all()
}

// Returns a transfer that needs a task. That task has to call `close` when it ends.
pub fn Hub.next_transfer(edit self) -> Transfer? { @unstarted.pop_front() }

pub fn Hub.hear(edit self, transfer: Transfer, received: Packet, now: MonotonicTime) {
  claim match transfer.direction {
    :upload => @has_heard_laptop(old self, transfer.upload, received)
    :download(id) => @has_heard_board(old self, transfer, id, received, now)
  }

  match transfer.direction {
    :upload => @hear_laptop(transfer.upload, received, now)
    :download(id) => @hear_board(transfer, id, received, now)
  }
}

pub fn Hub.next_step(edit self, transfer: Transfer, now: MonotonicTime) -> Step {
  // A board gets the step of its own transfer, with the bytes of its own upload. If that's gone, it
  // isn't sent a block or told that it has finished.
  claim if transfer.direction is :download(_) {
    @keeps_downloads(old self, changed: transfer.download_id())
      and @keeps_files(old self, changed: none)
  }

  claim if (old self).download_of(transfer) is some(before) {
    @download_of(transfer) is some(after)
      and before.steps_to(
        after,
        result,
        @uploads[transfer.upload].relay.window,
        now,
        (old @reading).get(transfer.peer)?.is_muted == true,
      )
  } else if transfer.direction is :download(_) {
    result is :end(:moved_on | :failed(:upload_failed))
  }

  // The laptop gets the step of its own relay, unless its list was refused, and other uploads are
  // left alone.
  claim if transfer.direction is :upload and (old @uploads).get(transfer.upload) is some(before) {
    @uploads.get(transfer.upload) is some(after)
      and if before.verdict is some(:refused(problem)) {
        before.is_list() and result == :end(:failed(problem))
      } else {
        identical((after.relay, result), after_laptop_step(before.relay, now))
      }
  }

  // Once all of a list has arrived, its laptop is acknowledged only if it took effect.
  claim if transfer.direction is :upload and (old @uploads).get(transfer.upload) is some(held) {
    if held.is_list() and held.relay.window.is_complete and result is :send(_) {
      held.verdict == :taken
    }
  }

  claim every other: UploadId {
    other == transfer.upload or identical(@uploads.get(other), (old @uploads).get(other))
  }

  claim identical(@waiting, old @waiting)

  match transfer.direction {
    :upload => @laptop_step(transfer.upload, now)
    :download(id) => @board_step(transfer, id, now)
  }
}

// It's safe to call this twice.
pub fn Hub.close(edit self, transfer: Transfer) {
  claim @keeps_files(old self, changed: none) and identical(@waiting, old @waiting)
  claim if transfer.direction is :download(_) {
    @keeps_downloads(old self, changed: transfer.download_id()) and @keeps_uploads(old self)
  }

  claim if transfer.direction is :upload {
    not @uploads.has(transfer.upload) and every other: UploadId {
      other == transfer.upload or identical(@uploads.get(other), (old @uploads).get(other))
    }
  }

  match transfer.direction {
    :upload => @close_upload(transfer.upload)
    :download(id) => @close_download(transfer.peer, id)
  }
}
