// A TFTP meeting point, which joins boards that ask for a file to a laptop that uploads it.
must only panic explicitly

import cli
import io
import net
import serving
import tasks
import ./relay { Settings }
import ./server
import ./window { Capacity }

// Passes TFTP uploads on to the boards that ask for them.
data Options is cli.Cli {
  host: net.Host,              // the address to listen on, or 0.0.0.0 for all of them
  port: net.Port = 69,         // the UDP port that requests are sent to
  buffer: Capacity = 262_144,  // how many bytes of each upload to hold
  keep: Duration = 5m,         // how long an upload waits for boards
  patience: Duration = 3s,     // how long a slow board may keep others waiting before it's dropped
} where keep >= 10s, "--keep has to be at least 10s"

// The exit code is 2 for a bad option, and 1 for any other failure.
fn main() -> u8 {
  Options { host, port, buffer, keep, patience } = cli.read<Options>("bootstraight") catch e {
    return cli.report(e)
  }

  _serving = serving.begin()
  socket = net.listen_udp(host, port) catch e { return io.report(1, "bootstraight: {e}") }
  Console.line("listening on {host}, port {LocalPort.of_socket(socket) else port.number()}")
  was_told_to_stop = tasks.cancel_when(
    () => server.serve(socket, host, Settings { buffer, keep, patience }),
    () => { _ = Signal.wait_for_term() },
  )
  if was_told_to_stop { 0 } else { io.report(1, "bootstraight: the socket failed") }
}
