// Moves packets between the network and the hub. As TFTP asks, each transfer has a port of its own,
// so a late packet from one transfer can't be taken for part of another.
import net { Peer }
import tasks
import ./backlog { Backlog }
import ./boot_list
import ./hub { Hub, Transfer }
import ./packet { Packet }
import ./problem { Problem }
import ./relay { Settings }
import ./target { address_of }
import ./transfer { Outcome }

// This holds any UDP datagram, so that a block that's too large is refused and not just lost.
const max_datagram_size = 65_536

// This is more than a socket holds by default. With no limit, a flood could keep requests waiting.
const max_backlog = 1024

shared port SharedHub = Hub {
  transfers_bearing_on,
  request,
  next_transfer,
  next_refusal,
  hear,
  next_step,
  close,
}

shared port SharedBacklog = Backlog { add, has, remove, is_empty }

// Takes a transfer out of the hub and the backlog, however its task ends.
unique type Running { transfer: Transfer } cleanup close(transfer)

fn close(transfer: Transfer) {
  SharedHub.close(transfer)
  SharedBacklog.remove(transfer)
}

// Returns true if it was canceled, and false if the socket failed.
pub fn serve(socket: net.Socket, host: Host, settings: Settings) -> Bool {
  with SharedHub = Hub(settings), SharedBacklog = Backlog() {
    tasks.cancel_when(
      () => tasks.cancel_when(() => take_requests(socket), () => send_refusals(socket)),
      () => tasks.workers(
        max_tasks: tasks.unlimited,
        limits: tasks.request_limits,
        () => hub.transfer_added.wait_for_item(() => SharedHub.next_transfer()),
        transfer => run(Running { transfer }, host),
      ),
    )
  }

  tasks.is_canceled()
}

fn take_requests(socket: net.Socket) {
  loop {
    var datagram = List<u8>()
    match Udp.receive(socket, edit datagram, packet.max_request_size) {
      :ok(_, sender) => {
        received = packet.parse(datagram) else continue
        if received is :read_request(_) and not wait_for_backlog(sender) { return }
        problem = SharedHub.request(sender, received, Clock.monotonic()) else continue
        refuse(socket, sender, problem)
      }
      :refused | :timed_out => {}
      :closed | :canceled | :malformed => return
    }
  }
}

// Lets the hub hear what a board sent before its request. Returns false if it was canceled.
fn wait_for_backlog(board: Peer) -> Bool {
  for transfer in SharedHub.transfers_bearing_on(board) { SharedBacklog.add(transfer) }

  backlog.cleared.wait_until(() => SharedBacklog.is_empty())
}

fn send_refusals(socket: net.Socket) {
  while hub.refusal_added.wait_for_item(() => SharedHub.next_refusal()) is :ok(refusal) {
    refuse(socket, refusal.peer, :not_listed(refusal.name))
  }
}

fn refuse(socket: net.Socket, peer: Peer, problem: Problem) {
  if problem is :not_listed(name) {
    Log.line("board {address_of(peer)} asked for {name}, which its list leaves out")
  } else {
    Log.line("a request by {address_of(peer)} was refused: {problem.reason()}")
  }

  send(socket, peer, problem.packet())
}

// A send that fails is no different from a datagram that's lost, and is retried in the same way.
fn send(socket: net.Socket, peer: Peer, sent: Packet) {
  claim before Udp.reply(_, to, bytes) { to == peer and bytes == sent.encode() }
  claim Udp.reply.calls.size == 1

  _ = Udp.reply(socket, peer, sent.encode())
}

fn run(take running: Running, host: Host) {
  // A task acts only for its own transfer, and sends only what the hub has just said, or an error.
  claim before SharedHub.next_step(asked, _) { asked == running.transfer }
  claim before listen(_, listened, _, _) { listened == running.transfer }
  claim before send(_, peer, sent) {
    peer == running.transfer.peer
      and (sent is :error(_, _) or (last SharedHub.next_step returned :send(step) and step == sent))
  }

  // So nothing is sent twice for one step.
  claim before send(_, _, _) { send.calls.size < SharedHub.next_step.calls.size }

  transfer = running.transfer

  // If there's no socket to spare, the client will send its request again.
  socket = net.listen_udp(host, 0) catch e { return log(transfer, "couldn't start: {e}") }
  log(transfer, "started")
  var buffer = List<u8>()
  while not tasks.is_canceled() {
    now = Clock.monotonic()
    match SharedHub.next_step(transfer, now) {
      :send(sent) => send(socket, transfer.peer, sent)
      :wait(until) => {
        if not listen(socket, transfer, until - now, edit buffer) {
          return log(transfer, "lost its socket")
        }
      }
      :end(outcome) => {
        if outcome is :failed(problem) { send(socket, transfer.peer, problem.packet()) }
        return log(transfer, describe(transfer, outcome))
      }
    }
  }
}

// Waits for one datagram or for news from the hub, unless a request is waiting for this transfer's
// backlog. Returns false if the socket has failed.
fn listen(socket: net.Socket, transfer: Transfer, limit: Duration, edit buffer: List<u8>) -> Bool {
  // Only a datagram from the transfer's own client reaches it, and hearing one sends nothing.
  claim before SharedHub.hear(heard, received, _) {
    heard == transfer
      and (last packet.parse returned some(parsed) and parsed == received)
      and if last SharedBacklog.has returned true {
        last Udp.receive_now returned :ok(_, sender) and sender == transfer.peer
      } else {
        last Udp.receive returned :ok(_, sender) and sender == transfer.peer
      }
  }

  claim Udp.reply never called

  if SharedBacklog.has(transfer) {
    clear_backlog(socket, transfer, edit buffer)
    return true
  }

  buffer.clear()
  arrival = tasks.cancel_on_wake(
    transfer.news(),
    () => tasks.limit_waits(limit, () => Udp.receive(socket, edit buffer, max_datagram_size)),
  )
  :ok(_, sender) = arrival else return arrival is not :closed | :malformed
  hear(transfer, sender, buffer)
  true
}

fn clear_backlog(socket: net.Socket, transfer: Transfer, edit buffer: List<u8>) {
  for _ in 0..max_backlog {
    buffer.clear()
    :ok(_, sender) = Udp.receive_now(socket, edit buffer, max_datagram_size) else break
    hear(transfer, sender, buffer)
  }

  SharedBacklog.remove(transfer)
}

fn hear(transfer: Transfer, sender: Peer, datagram: [u8]) {
  if sender == transfer.peer and packet.parse(datagram) is some(received) {
    SharedHub.hear(transfer, received, Clock.monotonic())
  }
}

fn describe(transfer: Transfer, outcome: Outcome) -> LogLine {
  match outcome {
    :finished if transfer.direction is :download(_) => "finished"
    :finished if target.parse(transfer.name).name == boot_list.file_name => "has closed its port"
    :finished => "is no longer held"
    :went_silent => "timed out"
    :moved_on => "was dropped for a new request"
    :gave_up(message) => "was canceled: {message}"
    :failed(problem) => "failed: {problem.reason()}"
  }
}

fn log(transfer: Transfer, event: LogLine) {
  kind = if transfer.direction is :upload { "upload" } else { "download" }
  Log.line("the {kind} of {transfer.name} by {address_of(transfer.peer)} {event}")
}
