// Moves packets between the network and the rules.
import net
import ./packet { Packet }
import ./problem { Problem }

// Returns once it's canceled or the socket fails.
pub fn serve(socket: net.Socket) {
  loop {
    var datagram = List<u8>()
    match Udp.receive(socket, edit datagram, packet.max_request_size) {
      :ok(_, sender) => answer(socket, sender, packet.parse(datagram) else continue)
      :refused | :timed_out => {}
      :closed | :canceled | :malformed => return
    }
  }
}

// Only a request gets a reply. Two servers that replied to each other's errors would never stop.
fn answer(socket: net.Socket, sender: net.Peer, received: Packet) {
  (:read_request(request) | :write_request(request)) = received else return
  problem: Problem = if request.is_binary { :not_found } else { :not_binary }
  _ = Udp.reply(socket, sender, problem.packet().encode())
}
