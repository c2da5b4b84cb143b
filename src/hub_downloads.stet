// The boards that have been joined to an upload, and are reading it.
part of hub

// A late copy of a request comes sooner than this after its board's other packets.
const reset_after = 2s

type Reader {
  request: Request,
  upload: UploadId,
  download: DownloadId,
  turn: Size,  // that of its request, or of the latest repeat
  heard_at: MonotonicTime? = none,  // when the board last answered its transfer
  is_muted: Bool = false,  // whether it gets no resends, since its board seems to have left it
}

fn Reader.transfer(self, peer: Peer) -> Transfer {
  Transfer { peer, name: @request.name, upload: @upload, direction: :download(@download) }
}

// Whether a repeat of the request shows that the board has forgotten its transfer. It would then
// take a block that's numbered 1 for the start of its file, in blocks of the default size.
fn Reader.was_reset(self, now: MonotonicTime) -> Bool {
  @heard_at is some(heard_at) and now >= heard_at + reset_after
}

fn Hub.phase_of(self, reader: Reader) -> download.Phase? {
  (try @uploads.get(reader.upload)).relay.downloads.get(reader.download)?.phase
}

// Whether a request is only that of a transfer that's still under way.
fn Hub.is_repeat(self, peer: Peer, request: Request, now: MonotonicTime) -> Bool {
  reader = @reading.get(peer) else return false
  reader.request == request
    and not reader.was_reset(now)
    and @phase_of(reader) is not some(:ended(_))
}

// Whether a board's port has gone on from this download to another request.
fn Hub.has_moved_on(self, peer: Peer, download: DownloadId) -> Bool {
  @reading.get(peer)?.download != download
}

// The transfers whose packets could change what a board's request means: that of its own port, and
// any that its address is about to finish.
pub fn Hub.transfers_bearing_on(self, asker: Peer) -> List<Transfer> {
  @reading.filter_map((peer, reader) => {
    is_finishing = address_of(peer) == address_of(asker) and @phase_of(reader) is some(:sent(true))
    if peer != asker and not is_finishing { return none }
    reader.transfer(peer)
  })
}

fn Hub.hear_board(
  edit self,
  transfer: Transfer,
  id: DownloadId,
  received: Packet,
  now: MonotonicTime,
) {
  claim @has_heard_board(old self, transfer, id, received, now)

  edit held = @uploads.get(transfer.upload) else return
  if not held.relay.downloads.has(id) { return }
  held.relay.hear_board(id, received, now)
  if edit @reading.get(transfer.peer) is some(reader) {
    reader.heard_at = now
    reader.is_muted = false
  }

  if held.relay.downloads[id].phase is :ended(:finished) {
    held.served.add(address_of(transfer.peer))
    @mute_earlier_readers(transfer.peer)
  }

  wake_laptop(transfer.upload)
}

// A board that counts its ports up from power-on may be about to ask for its next file from a port
// that an earlier boot left waiting. If that request were lost, it would take a resend for the
// answer.
fn Hub.mute_earlier_readers(edit self, finisher: Peer) {
  claim identical(self, Hub { ..old self, reading: @reading })
  claim every peer: Peer { @reading.has(peer) == (old @reading).has(peer) }
  claim every peer, before in old @reading {
    is_left = (old @reading).get(finisher) is some(finished)
      and before.is_left_for(finished, peer, finisher)
    @reading[peer] == Reader { ..before, is_muted: before.is_muted or is_left }
  }

  Reader { upload, turn, .. } = @reading.get(finisher) else return
  for peer, edit reader in @reading {
    is_earlier = reader.upload == upload and reader.turn < turn
    if is_earlier and reader.heard_at is none and address_of(peer) == address_of(finisher) {
      reader.is_muted = true
    }
  }
}

fn Hub.board_step(edit self, transfer: Transfer, id: DownloadId, now: MonotonicTime) -> Step {
  edit held = @uploads.get(transfer.upload) else return :end(
    if @has_moved_on(transfer.peer, id) { :moved_on } else { :failed(:upload_failed) }
  )

  if not held.relay.downloads.has(id) { return :end(:moved_on) }
  held.relay.board_step(id, now, is_muted: @reading.get(transfer.peer)?.is_muted else false)
}

fn Hub.close_download(edit self, peer: Peer, id: DownloadId) {
  if not @has_moved_on(peer, id) { @remove_reader(peer) }
}

fn Hub.remove_reader(edit self, peer: Peer) {
  claim @keeps_downloads(old self, changed: (old @reading).get(peer)?.download)
    and @keeps_files(old self, changed: none)
    and @keeps_uploads(old self)
  claim identical(@waiting, old @waiting) and @reading.size <= (old @reading).size

  reader = @reading.swap_remove(peer) else return
  if edit @uploads.get(reader.upload) is some(held) { held.relay.leave(reader.download) }
  wake_laptop(reader.upload)
  wake_boards(reader.upload)
}
