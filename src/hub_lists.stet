// Puts an upload of `boot.list` into effect or refuses it, and refuses the waiting requests that a
// new list leaves out.
part of hub

type Verdict = taken | refused(Problem)

fn HeldUpload.is_list(self) -> Bool { @target.name == boot_list.file_name }

// No board reads a list, so nothing would ever make room for more of it.
fn HeldUpload.list_overflow(self) -> Problem? {
  window = @relay.window
  if window.end() > boot_list.max_size { return :list_too_large }
  is_stuck = @relay.upload.phase is :paused and window.room() < @relay.upload.block_size
  if is_stuck { :list_does_not_fit } else { none }
}

// Puts a list into effect if all of it has arrived, or refuses it. Either is done only once, so a
// repeat of its last block can't bring it back. Returns true if it has just taken effect.
fn HeldUpload.judge_list(edit self, edit lists: Lists) -> Bool {
  proved require if @is_list() { @relay.window.start == 0 }
  claim identical(self, HeldUpload { ..old self, verdict: @verdict })
  claim result == (old @verdict is none and @verdict == :taken)
  claim if old @verdict is not none or not @is_list() {
    @verdict == old @verdict
  } else {
    @is_judged()
  }

  claim if result { @makes(old lists, lists) } else { identical(lists, old lists) }

  if not @is_list() or @verdict is not none { return false }
  if @list_overflow() is some(problem) {
    @verdict = :refused(problem)
    return false
  }

  if not @relay.window.is_complete { return false }
  lists.replace(@target.board, boot_list.parse(@relay.window.bytes())) catch problem {
    @verdict = :refused(problem)
    return false
  }

  @verdict = :taken
  Log.line("the list {@request.name} from {address_of(@laptop)} has taken effect")
  true
}

// A request that was waiting until its board's list changed.
pub data Refusal { peer: Peer, name: Text }

// This takes the hub's fields, since its claims don't hold between a change of list and this call.
fn refuse_unlisted(edit waiting: Map<Peer, Waiter>, edit refusals: Map<Peer, Text>, lists: Lists) {
  claim every peer, waiter in waiting { (old waiting).get(peer) == waiter }
  claim every peer, waiter in old waiting {
    if lists.leaves_out(waiter.request.name, waiter.address) {
      not waiting.has(peer) and refusals.get(peer) == waiter.request.name
    } else {
      waiting.get(peer) == waiter
    }
  }

  claim every peer, name in refusals {
    (old refusals).get(peer) == name
      or ((old waiting).get(peer) is some(waiter) and lists.leaves_out(name, waiter.address))
  }

  for peer, waiter in waiting {
    invariant every done, seen in waiting {
      if not _rest.has(done) and lists.leaves_out(seen.request.name, seen.address) {
        refusals.get(done) == seen.request.name
      }
    }

    name = waiter.request.name
    if lists.reads(name, waiter.address) is none { refusals[peer] = name }
  }

  waiting.retain((_, waiter) => lists.reads(waiter.request.name, waiter.address) is not none)
  refusal_added.wake_all()
}

pub fn Hub.next_refusal(edit self) -> Refusal? {
  claim (result is none) == (old @refusals).is_empty()
  claim if result is some(refusal) { (old @refusals).get(refusal.peer) == refusal.name }
  claim every peer: Peer {
    @refusals.get(peer) == if result?.peer == peer { none } else { (old @refusals).get(peer) }
  }

  if @refusals.is_empty() { return none }
  peer = @refusals.key_at(0)
  Refusal { peer, name: try @refusals.swap_remove(peer) }
}
