// These tests run the real main on a simulated network and clock.
import server/scenarios { checkpoint, send_sigterm, udp_connect_to, write_bytes }
import ./packet { Packet, Request }
import ./problem { Problem }

with scenarios

const server_port: net.Port = 8090

fn with_server(scene: fn()) {
  scenarios.run(main, settings: ["--host", "127.0.0.1", "--port", "8090"], scene)
}

// Sends a packet to the server's own port, and returns the next one that the client receives.
fn ask(client: Str, request: Packet) -> Packet? {
  udp_connect_to(client, server_port)
  packet.parse(write_bytes(client, request.encode(), 100ms).bytes())
}

test "text mode is refused, since it would change the bytes" {
  with_server(() => {
    request = Request { name: "kernel", is_binary: false }
    expect ask("board", :read_request(request)) == Problem.not_binary.packet()
    expect ask("laptop", :write_request(request)) == Problem.not_binary.packet()
  })
}

test "a datagram that isn't a request gets no reply" {
  with_server(() => {
    expect ask("stranger", :error(4, "no")) is none
    expect ask("stranger", :block(1, ['x'])) is none
    expect ask("stranger", :ack(0)) is none
    expect write_bytes("stranger", [0], 100ms).bytes().is_empty()
  })
}

test "a shutdown is quick and clean" {
  with_server(() => {
    since = checkpoint()
    send_sigterm()
    expect since.exit_codes() == [0] and checkpoint().at - since.at < 1000
  })
}
