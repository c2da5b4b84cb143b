// The terms that the hub's claims are written in. The server runs none of this.
part of hub

// The rule for which boards may have an upload. Claims use this and not `suits`, so that a slip in
// one of the two is caught.
spec fn HeldUpload.is_open_to(self, name: Str, board: Addr, lists: Lists) -> Bool {
  is_for_board = match @target.board {
    some(addressee) => addressee == board
    none => true
  }

  name == @target.name
    and name != "boot.list"
    and is_for_board
    and @relay.is_open()
    and (lists.says_again(name, board) or not @served.has(board))
}

// Whether a port's transfer is one that's muted when another port's has finished.
spec fn Reader.is_left_for(self, finished: Reader, peer: Peer, finisher: Peer) -> Bool {
  address_of(peer) == address_of(finisher)
    and @upload == finished.upload
    and @turn < finished.turn
    and @heard_at is none
}

spec fn Hub.has_nothing_for(self, name: Str, board: Addr) -> Bool {
  every _, held in @uploads { not held.is_open_to(name, board, @lists) }
}

spec fn Hub.has_joined_all(self) -> Bool {
  every peer, waiter in @waiting { @has_nothing_for(waiter.request.name, address_of(peer)) }
}

// Whether every transfer that's new is of a name that its board's list allows.
spec fn Hub.starts_only_listed(self, before: Hub) -> Bool {
  every peer, reader in @reading {
    (before.reading.get(peer) is some(earlier)
        and earlier.download == reader.download
        and earlier.request == reader.request)
      or not @lists.leaves_out(reader.request.name, address_of(peer))
  }
}

// Whether no verdict has changed, and none has been given except perhaps for one upload.
spec fn Hub.keeps_verdicts(self, before: Hub, judged: UploadId?) -> Bool {
  every upload, held in @uploads {
    match before.uploads.get(upload) {
      some(earlier) =>
        held.verdict == earlier.verdict or (upload == judged and earlier.verdict is none)
      none => held.verdict is none
    }
  }
}

// Whether a list has its verdict, or else is unfinished, within its limit and not short of room.
spec fn HeldUpload.is_judged(self) -> Bool {
  @verdict is not none
    or (not @relay.window.is_complete
      and @relay.window.uploaded.size <= 16_384
      and (@relay.upload.phase is not :paused or @relay.window.room() >= @relay.upload.block_size))
}

// Whether this upload is a whole list, and is all that differs between two sets of lists.
spec fn HeldUpload.makes(self, before: Lists, after: Lists) -> Bool {
  @is_list()
    and @relay.window.is_complete
    and @relay.window.uploaded.size <= 16_384
    and boot_list.parse(@relay.window.uploaded) returns list
    and after.differs_only_in(before, @target.board, list)
}

// How many requests for a name are waiting from one address.
spec fn Hub.requests_for(self, name: Str, board: Addr) -> Int {
  @waiting.count((_, waiter) => waiter.address == board and waiter.request.name == name)
}

// Whether no upload is open to a board that it wasn't open to before.
spec fn Hub.opens_nothing(self, before: Hub) -> Bool {
  every upload, held in @uploads {
    if held.relay.is_open() {
      before.uploads.get(upload) is some(earlier)
        and earlier.relay.is_open()
        and earlier.target == held.target
        and every board in earlier.served { held.served.has(board) }
    }
  }
}

spec fn Transfer.download_id(self) -> DownloadId? {
  if @direction is :download(id) { id } else { none }
}

spec fn Hub.download(self, upload: UploadId, id: DownloadId) -> Download? {
  (try @uploads.get(upload)).relay.downloads.get(id)
}

spec fn Hub.download_of(self, transfer: Transfer) -> Download? {
  @download(transfer.upload, try transfer.download_id())
}

// Whether every board's transfer is just as it was, except perhaps for one.
spec fn Hub.keeps_downloads(self, before: Hub, changed: DownloadId?) -> Bool {
  every upload, held in before.uploads {
    every id, download in held.relay.downloads {
      id == changed or @download(upload, id) == download
    }
  }
}

// Whether every upload that's still there has just the bytes that it had, except perhaps for one.
spec fn Hub.keeps_files(self, before: Hub, changed: UploadId?) -> Bool {
  every upload, held in before.uploads {
    if upload != changed and @uploads.get(upload) is some(after) {
      identical(after.relay.window, held.relay.window)
    }
  }
}

// Whether the uploads are just as they were, apart from who is reading them.
spec fn Hub.keeps_uploads(self, before: Hub) -> Bool {
  every upload, held in before.uploads {
    @uploads.get(upload) is some(after)
      and after.laptop == held.laptop
      and after.target == held.target
      and after.relay.upload == held.relay.upload
      and identical(after.relay.window, held.relay.window)
  }
}

// Whether the uploads from every other port are just where they were. Only a complete one may be
// gone.
spec fn Hub.keeps_laptops(self, before: Hub, changed: Peer?) -> Bool {
  every upload, held in before.uploads {
    held.laptop == changed or match @uploads.get(upload) {
      some(after) => after.laptop == held.laptop and after.relay.upload == held.relay.upload
      none => held.relay.window.is_complete
    }
  }
}

spec fn Hub.has_stopped_repeats(self, laptop: Peer) -> Bool {
  every _, held in @uploads {
    if held.laptop == laptop and held.relay.upload.phase is :complete(_) {
      held.relay.upload.repeats.is_stopped
    }
  }
}

// Whether a request would be the ninth that's waiting for its name from its address.
spec fn Hub.is_ninth(self, peer: Peer, name: Str) -> Bool {
  @requests_for(name, address_of(peer)) == 8 and @waiting.get(peer)?.request.name != name
}

// Whether a port is the one that's been silent longest, of an address's that wait for a name.
spec fn Hub.is_stalest_for(self, peer: Peer, name: Str, board: Addr) -> Bool {
  @waiting.get(peer) is some(stalest)
    and stalest.request.name == name
    and stalest.address == board
    and every _, waiter in @waiting {
      if waiter.request.name == name and waiter.address == board { stalest.turn <= waiter.turn }
    }
}

// Whether every other port's request is still held after one for a name, unless it had to make way.
spec fn Hub.keeps_waiters(self, before: Hub, asker: Peer, name: Str) -> Bool {
  every peer, waiter in before.waiting {
    peer == asker
      or @waiting.get(peer) == waiter
      or if before.is_ninth(asker, name) {
        before.is_stalest_for(peer, name, address_of(asker))
      } else {
        before.waiting.size + before.reading.size == 512
      }
  }
}

// Whether a board's request is being held, or has been joined to an upload.
spec fn Hub.has_request(self, peer: Peer, request: Request) -> Bool {
  @waiting.get(peer)?.request == request or @reading.get(peer)?.request == request
}

spec fn Hub.has_upload(self, laptop: Peer, request: Request) -> Bool {
  any _, held in @uploads {
    held.laptop == laptop
      and held.request == request
      and held.relay.upload.phase is :inviting
      and held.relay.upload.blocks_done == 0
  }
}

// Whether a board that's reading was given a transfer just now, from the start of the upload that
// it should have.
spec fn Hub.has_just_joined(self, before: Hub, peer: Peer) -> Bool {
  opaque

  reader = @reading.get(peer) else return false
  chosen = before.uploads.get(reader.upload) else return false
  name = reader.request.name
  chosen.is_open_to(name, address_of(peer), before.lists)
    and (chosen.target.board is not none or every _, held in before.uploads {
      held.target.board is none or not held.is_open_to(name, address_of(peer), before.lists)
    })
    and @download(reader.upload, reader.download) is some(download)
    and download.address == address_of(peer)
    and download.blocks_done == 0
    and download.phase is :offering(_) | :ready
    and @unstarted.size == before.unstarted.size + 1
    and @unstarted.last()
      == Transfer { peer, name, upload: reader.upload, direction: :download(reader.download) }
}

// The rules for a packet from a laptop, which takes the hub from `before` to `self`.
spec fn Hub.has_heard_laptop(self, before: Hub, upload: UploadId, received: Packet) -> Bool {
  // It reaches the upload that it's for, and no board or other file.
  is_passed_on = match before.uploads.get(upload) {
    some(earlier) => @uploads.get(upload) is some(after)
      and earlier.relay.upload.hears_to(
        after.relay.upload, received, earlier.relay.window, after.relay.window,
      )
    none => true
  }

  keeps_others = @keeps_downloads(before, changed: none)
    and @keeps_laptops(before, changed: before.uploads.get(upload)?.laptop)
    and @keeps_files(before, changed: upload)

  is_passed_on
    and keeps_others
    and @changes_lists_only_by(before, upload)
    and @refuses_just_unlisted(before)
}

// The lists change just when one is taken, which is only once, and by the whole of that upload.
spec fn Hub.changes_lists_only_by(self, before: Hub, upload: UploadId) -> Bool {
  @keeps_verdicts(before, judged: upload)
    and if before.uploads.get(upload) is some(earlier)
        and earlier.verdict is none
        and @uploads.get(upload) is some(after)
        and after.verdict == :taken {
          after.makes(before.lists, @lists)
        } else {
          identical(@lists, before.lists)
        }
}

// A waiting request is refused if its list now leaves its name out, and none is forgotten.
spec fn Hub.refuses_just_unlisted(self, before: Hub) -> Bool {
  every peer, waiter in before.waiting {
    if @lists.leaves_out(waiter.request.name, address_of(peer)) {
      @refusals.get(peer) == waiter.request.name
    } else {
      @has_request(peer, waiter.request)
    }
  }
}

// The rules for a packet from a board, which takes the hub from `before` to `self`.
spec fn Hub.has_heard_board(
  self,
  before: Hub,
  transfer: Transfer,
  id: DownloadId,
  received: Packet,
  now: MonotonicTime,
) -> Bool {
  // It changes no other download, and no file, list or waiting request.
  keeps_others = @keeps_downloads(before, changed: id)
    and @keeps_uploads(before)
    and @keeps_verdicts(before, judged: none)
    and identical(@lists, before.lists)
    and identical(@waiting, before.waiting)

  earlier = before.download(transfer.upload, id)
    else return keeps_others and @download(transfer.upload, id) is none

  after = @download(transfer.upload, id) else return false
  has_finished = after.phase is :ended(:finished)

  // A board counts as served exactly when it has finished.
  is_served = every board: Addr {
    @uploads[transfer.upload].served.has(board)
      == (before.uploads[transfer.upload].served.has(board)
        or (board == address_of(transfer.peer) and has_finished))
  }

  // It mutes just those of its transfers that it has left for one that has finished.
  is_muting_right = every peer, reader in before.reading {
    if before.reading.get(transfer.peer) is some(heard) {
      is_left = has_finished and reader.is_left_for(heard, peer, transfer.peer)
      @reading.get(peer)?.is_muted == (peer != transfer.peer and (reader.is_muted or is_left))
    }
  }

  earlier.hears_to(after, received, now) and keeps_others and is_served and is_muting_right
}

// For claims, which can't make a call that edits.
fn after_laptop_step(relay: Relay, now: MonotonicTime) -> (Relay, Step) {
  var after = copy relay
  step = after.laptop_step(now)
  (after, step)
}
