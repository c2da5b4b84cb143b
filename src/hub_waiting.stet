// Boards' requests, from when they arrive until they're joined to an upload or pushed out.
part of hub

// How many requests for one name may wait from one address. Boards may share an address.
const max_waiters_alike = 8

type Waiter {
  request: Request,

  // Its port's address. Each new request is compared with up to 512 others, and this saves working
  // out all of their addresses again.
  address: Addr,

  // A request that was heard later has a higher turn, even if the clock hadn't moved.
  turn: Size,
}

fn Hub.add_board(edit self, peer: Peer, request: Request, now: MonotonicTime) -> Problem? {
  claim @keeps_files(old self, changed: none)
  claim @keeps_downloads(old self, changed: (old @reading).get(peer)?.download)
  claim @keeps_uploads(old self) and @keeps_waiters(old self, peer, request.name)
  claim if @lists.leaves_out(request.name, address_of(peer)) {
    result == :not_listed(request.name)
      or (result is none
        and (old @reading).get(peer)?.request == request
        and @has_request(peer, request))
  } else if result is none {
    @has_request(peer, request)
  } else {
    result == :busy and (old @waiting).size + (old @reading).size == 512
  }

  claim if not (old @reading).has(peer) and @waiting.get(peer) is some(waiter) {
    waiter.turn > old @last_turn
  }

  claim if (old @reading).has(peer) and @reading.get(peer) is some(reader) {
    not reader.is_muted and reader.turn > old @last_turn
  }

  // The board would take an earlier request's refusal for the answer to this one.
  @refusals.swap_remove(peer)
  if @is_repeat(peer, request, now) {
    // A board repeats its request until it hears back, and the transfer's timer sees to that.
    @last_turn += 1
    edit reader = @reading[peer]
    reader.turn = @last_turn
    if replace(edit reader.is_muted, false) { wake_boards(reader.upload) }
    return none
  }

  @remove_reader(peer)
  if @lists.reads(request.name, address_of(peer)) is none {
    @waiting.swap_remove(peer)
    return :not_listed(request.name)
  }

  @hold(peer, request)
}

// Adds a request to those that wait, and joins it to an upload if there's one for it.
fn Hub.hold(edit self, peer: Peer, request: Request) -> Problem? {
  proved require not @lists.leaves_out(request.name, address_of(peer))
  claim @keeps_downloads(old self, changed: none) and @keeps_uploads(old self)
  claim @keeps_waiters(old self, peer, request.name)
  claim if result is none {
    @has_request(peer, request)
  } else {
    result == :busy and (old @waiting).size + (old @reading).size == 512
  }

  claim if @waiting.get(peer) is some(waiter) { waiter.turn > old @last_turn }
  claim if not (old @reading).has(peer) and @reading.get(peer) is some(reader) {
    not reader.is_muted and reader.turn > old @last_turn
  }

  if not @make_way_for(peer, request.name) { return :busy }

  @last_turn += 1
  earlier = @waiting.put(peer, Waiter { request, address: address_of(peer), turn: @last_turn })
  prove if (old self).has_joined_all() {
    every other, waiter in @waiting {
      other == peer or @has_nothing_for(waiter.request.name, address_of(other))
    }
  }

  @try_to_join(peer)
  if @waiting.has(peer) and earlier?.request != request {
    Log.line("board {address_of(peer)} is waiting for {request.name}")
  }

  none
}

// Pushes out a waiting request if a new one needs its place. Returns false if no place can be had.
fn Hub.make_way_for(edit self, peer: Peer, name: Str) -> Bool {
  claim identical(self, Hub { ..old self, waiting: @waiting })
  claim every other, waiter in @waiting { (old @waiting).get(other) == waiter }
  claim @keeps_waiters(old self, peer, name) and not @is_ninth(peer, name)
  claim result == (@waiting.has(peer) or @waiting.size + @reading.size < 512)
  claim result or identical(self, old self)

  if @surplus_waiter(peer, name) is some(surplus) {
    @waiting.swap_remove(surplus)
  } else if not @waiting.has(peer) and @waiting.size + @reading.size >= max_boards {
    @waiting.swap_remove(@stalest_waiter() else return false)
  }

  true
}

// A board never says that it has stopped waiting, and many ask from a new port each time. This is
// the request that a new one pushes out, if its address has all that it may have for that name.
fn Hub.surplus_waiter(self, peer: Peer, name: Str) -> Peer? {
  claim (result is not none) == @is_ninth(peer, name)
  claim if result is some(surplus) { @is_stalest_for(surplus, name, address_of(peer)) }

  if @waiting.get(peer)?.request.name == name { return none }
  board = address_of(peer)
  alike = @waiting.filter((_, waiter) => waiter.address == board and waiter.request.name == name)
  if alike.size < max_waiters_alike { return none }
  alike.entry_list().min_by(entry => entry.value.turn)?.key
}

// When the server is full, the request to give up is the one that's been silent longest, from the
// address that has the most.
fn Hub.stalest_waiter(self) -> Peer? {
  claim if result is some(peer) { @waiting.has(peer) }

  peers = @waiting.keys()
  var counts = Map<Addr, Int>()
  for peer in peers { counts.increment(address_of(peer)) }

  most = counts.values().max()
  peers.filter(peer => counts.get(address_of(peer)) == most).min_by(peer => @waiting[peer].turn)
}

fn Hub.join_waiting_boards(edit self) {
  claim @has_joined_all()
  claim every peer, waiter in old @waiting { @has_request(peer, waiter.request) }
  claim @keeps_downloads(old self, changed: none) and @keeps_uploads(old self)

  peers = @waiting.keys()
  for done, peer in peers {
    invariant @keeps_downloads(old self, changed: none) and @keeps_uploads(old self)
    invariant every left, waiter in @waiting { (old @waiting).get(left) == waiter }
    invariant every asker, waiter in old @waiting { @has_request(asker, waiter.request) }
    invariant every left in peers[done..] { @waiting.has(left) }
    invariant every left, waiter in @waiting {
      peers[done..].has(left) or @has_nothing_for(waiter.request.name, address_of(left))
    }

    spec before = self
    @try_to_join(peer)
    prove every left, waiter in @waiting { left == peer or before.waiting.get(left) == waiter }

    prove every left in peers[done..] { left == peer or peers[done + 1..].has(left) }
    prove every left, waiter in @waiting {
      left == peer
        or peers[done + 1..].has(left)
        or before.has_nothing_for(waiter.request.name, address_of(left))
    }
  }
}

fn Hub.try_to_join(edit self, peer: Peer) {
  claim @keeps_downloads(old self, changed: none) and @keeps_uploads(old self)
  claim @waiting.has(peer) or @has_just_joined(old self, peer)
  claim if (old @waiting).get(peer) is some(waiter) { @has_request(peer, waiter.request) }
  claim every other: Peer {
    other == peer or @reading.get(other) == (old @reading).get(other)
  }

  claim every other: Peer {
    other == peer or @waiting.get(other) == (old @waiting).get(other)
  }

  claim if @waiting.get(peer) is some(waiter) {
    (old @waiting).get(peer) == waiter and @has_nothing_for(waiter.request.name, address_of(peer))
  }

  claim every other, waiter in @waiting {
    name = waiter.request.name
    if (old self).has_nothing_for(name, address_of(other)) {
      @has_nothing_for(name, address_of(other))
    }
  }

  // A transfer keeps its request's turn.
  claim if @reading.get(peer) is some(reader) and (old @reading).get(peer) != reader {
    not reader.is_muted and reader.turn == (old @waiting).get(peer)?.turn
  }

  waiter = @waiting.get(peer) else panic("only a waiting board is joined")
  request = waiter.request
  upload = @choose(request.name, address_of(peer)) else return
  prove @uploads[upload].target.board is not none or every _, held in @uploads {
    held.target.board is none or not held.is_open_to(request.name, address_of(peer), @lists)
  }

  download = DownloadId(@new_id())
  @uploads[upload].relay.join(download, address_of(peer), request.options)
  @waiting.swap_remove(peer)
  @reading[peer] = Reader { request, upload, download, turn: waiter.turn }
  @start(Transfer { peer, name: request.name, upload, direction: :download(download) })
  wake_laptop(upload)  // The board may be in the others' way already.
  prove @reading[peer].request.name == request.name and @reading[peer].upload == upload
  prove @download(upload, download) is some(joined)
    and joined.address == address_of(peer)
    and joined.blocks_done == 0
    and joined.phase is :offering(_) | :ready
  prove @unstarted.last()
    == Transfer { peer, name: request.name, upload, direction: :download(download) }
  prove @has_just_joined(old self, peer) by { unfold @has_just_joined(old self, peer) 1 }
}

fn Hub.choose(self, name: Str, board: Addr) -> UploadId? {
  claim if result is some(upload) {
    @uploads.has(upload) and @uploads[upload].is_open_to(name, board, @lists)
  }

  // A board doesn't wait while an upload suits it, and one that's addressed to it comes first.
  claim every _, held in @uploads {
    if held.is_open_to(name, board, @lists) {
      result is some(upload)
        and (held.target.board is none or @uploads[upload].target.board == board)
    }
  }

  var for_anyone: UploadId? = none
  for upload, held in @uploads {
    if not held.suits(name, board, @lists) { continue }
    if held.target.board is not none { return upload }
    for_anyone = upload
  }

  for_anyone
}
