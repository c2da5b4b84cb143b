// The uploads that the hub holds, and the laptops that send them.
part of hub

// An upload, from the laptop's request until the hub lets go of it.
type HeldUpload {
  laptop: Peer,
  request: Request,
  target: Target,
  relay: Relay,

  // The boards that have had all of it. If one asks again, it has been reset for the next build,
  // unless its list says otherwise.
  served: Set<Addr> = Set(),

  // What became of a list. It has none while it's still arriving, and nor has any other file.
  verdict: Verdict? = none,
}

fn HeldUpload.suits(self, name: Str, board: Addr, lists: Lists) -> Bool {
  claim result == @is_open_to(name, board, lists)

  @target.name == name
    and not @is_list()
    and (@target.board else board) == board
    and @relay.takes_boards()
    and (not @served.has(board) or lists.reads(name, board) == :again)
}

fn HeldUpload.may_be_read_again(self, lists: Lists) -> Bool {
  @served.any(board => @suits(@target.name, board, lists))
}

// Whether the laptop has finished, and the upload has done its job or can't do it any longer.
fn HeldUpload.is_spent(self) -> Bool {
  @relay.window.is_complete
    and @relay.downloads.is_empty()
    and (@is_list() or not @served.is_empty() or not @relay.takes_boards())
}

fn Hub.add_upload(edit self, peer: Peer, request: Request, now: MonotonicTime) -> Problem? {
  claim @keeps_downloads(old self, changed: none) and @keeps_files(old self, changed: none)
  claim @opens_nothing(old self) and @keeps_laptops(old self, changed: peer)
  claim if result is none {
    @has_upload(peer, request)
  } else {
    result == :busy and (old @uploads).size == 256
  }

  for upload, edit held in @uploads {
    invariant every id, before in old @uploads {
      @uploads.get(id) is some(after)
        and identical(after.relay.downloads, before.relay.downloads)
        and identical(after.relay.window, before.relay.window)
        and (before.laptop == peer or after.relay.upload == before.relay.upload)
    }

    invariant @keeps_verdicts(old self, judged: none) and @opens_nothing(old self)

    if held.laptop != peer or not held.relay.awaits_first_block() { continue }
    wake_laptop(upload)
    if held.request == request {
      held.relay.hear_request_again()
      return none
    }

    // The laptop would take this transfer's next retry for the answer to its new request.
    held.relay.abandon()
  }

  if @uploads.size >= max_uploads {
    spent = @oldest_spent_upload() else return :busy
    @uploads.swap_remove(spent)
    wake_laptop(spent)
  }

  prove @keeps_downloads(old self, changed: none)
  prove @keeps_files(old self, changed: none)
  upload = UploadId(@new_id())
  prove not (old @uploads).has(upload)
  may_be_a_copy = @uploads.any((_, held) => held.laptop == peer and held.request == request)
  relay = Relay(@settings, request.options, now, may_be_a_copy)
  @uploads[upload] = HeldUpload { laptop: peer, request, target: target.parse(request.name), relay }
  prove @keeps_downloads(old self, changed: none)
  prove @keeps_files(old self, changed: none)
  prove @opens_nothing(old self) and @keeps_verdicts(old self, judged: none)
  prove if (old self).has_joined_all() { @has_joined_all() }
  @start(Transfer { peer, name: request.name, upload, direction: :upload })
  none
}

// One that a board may still read again goes only if no other can.
fn Hub.oldest_spent_upload(self) -> UploadId? {
  claim if result is some(upload) {
    @uploads.get(upload) is some(held)
      and held.relay.downloads.is_empty()
      and held.relay.window.is_complete
  }

  spent = @uploads.keys().filter(upload => @uploads[upload].is_spent())
  spent.min_by(upload => (@uploads[upload].may_be_read_again(@lists), Int(upload)))
}

fn Hub.stop_repeats(edit self, laptop: Peer) {
  claim @has_stopped_repeats(laptop)
  claim identical(self, Hub { ..old self, uploads: @uploads })
  claim every upload: UploadId { @uploads.has(upload) == (old @uploads).has(upload) }
  claim @keeps_downloads(old self, changed: none) and @keeps_files(old self, changed: none)
  claim @opens_nothing(old self) and @keeps_laptops(old self, changed: laptop)
  claim every request: Request {
    if (old self).has_upload(laptop, request) { @has_upload(laptop, request) }
  }

  for _, edit held in @uploads {
    invariant every id, seen in @uploads {
      if not _rest.has(id) and seen.laptop == laptop and seen.relay.upload.phase is :complete(_) {
        seen.relay.upload.repeats.is_stopped
      }
    }

    if held.laptop == laptop { held.relay.stop_repeats() }
  }
}

fn Hub.hear_laptop(edit self, upload: UploadId, received: Packet, now: MonotonicTime) {
  claim @has_heard_laptop(old self, upload, received)

  edit held = @uploads.get(upload) else return
  had_begun = held.relay.has_begun()
  held.relay.hear_laptop(received, now)
  wake_boards(upload)
  has_just_begun = not had_begun and held.relay.has_begun()
  has_new_list = held.judge_list(edit @lists)
  spec judged = held
  if has_new_list { refuse_unlisted(edit @waiting, edit @refusals, @lists) }
  if has_just_begun { @retire_older_uploads(upload, held.laptop, held.target) }

  prove @keeps_downloads(old self, changed: none)
  if has_just_begun or has_new_list { @join_waiting_boards() }
  prove @keeps_downloads(old self, changed: none)
  prove @uploads.get(upload) is some(after)
    and after.target == judged.target
    and after.verdict == judged.verdict
    and identical(after.relay.window, judged.relay.window)
  prove @keeps_files(old self, changed: upload)
  prove @keeps_verdicts(old self, judged: upload)
  prove @changes_lists_only_by(old self, upload)
  prove @refuses_just_unlisted(old self)
}

// A new upload replaces any with its name and address, except that a list changes nothing until it
// has all arrived. One that was coming from its port is over, since a port has only one transfer at
// a time.
fn Hub.retire_older_uploads(edit self, newest: UploadId, laptop: Peer, wanted: Target) {
  claim @keeps_downloads(old self, changed: none) and @keeps_files(old self, changed: none)
  claim @opens_nothing(old self) and @keeps_laptops(old self, changed: laptop)
  claim identical(@uploads.get(newest), (old @uploads).get(newest))

  for upload, edit held in @uploads {
    if upload == newest { continue }
    if held.target == wanted and held.relay.has_begun() and not held.is_list() {
      held.relay.mark_replaced()
    }

    if held.laptop == laptop { held.relay.abandon() }
    wake_laptop(upload)
  }
}

fn Hub.laptop_step(edit self, upload: UploadId, now: MonotonicTime) -> Step {
  // If it's gone, it was spent, and made way for another.
  edit held = @uploads.get(upload) else return :end(:finished)
  if held.verdict is some(:refused(problem)) { return :end(:failed(problem)) }
  active_before = held.relay.active_downloads()
  step = held.relay.laptop_step(now)
  if held.relay.active_downloads() < active_before { wake_boards(upload) }
  step
}

fn Hub.close_upload(edit self, upload: UploadId) {
  @uploads.swap_remove(upload)
  wake_boards(upload)
}
