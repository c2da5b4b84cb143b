// Does for a hub what the server's tasks do, with no sockets and no clock.
import ./helpers { at }
import ./hub { Hub, Transfer }
import ./packet { Packet }
import ./relay { Settings }
import ./transfer { Step }

// A transfer's port is its position among all that have started.
pub type Driver {
  pub hub: Hub,
  pub readonly transfers: List<Transfer> = [],
  open_ports: List<Size> = [],
}

pub fn Driver.new(settings: Settings) -> Driver { Driver { hub: Hub(settings) } }

// Gives each new transfer a port, and returns them.
pub fn Driver.start_transfers(edit self) -> List<Transfer> {
  var started = List<Transfer>()
  while @hub.next_transfer() is some(transfer) {
    @open_ports.push(@transfers.size)
    @transfers.push(transfer)
    started.push(transfer)
  }

  started
}

// Takes one step of each transfer, and closes those that end. Returns each step with its port.
pub fn Driver.step_each(edit self, now: Duration) -> List<(Size, Step)> {
  var steps = List<(Size, Step)>()
  for port in replace(edit @open_ports, []) {
    step = @hub.next_step(@transfers[port], at(now))
    if step is :end(_) { @hub.close(@transfers[port]) } else { @open_ports.push(port) }
    steps.push((port, step))
  }

  steps
}

pub fn Driver.hear(edit self, port: Int, received: Packet, now: Duration) {
  if @open_ports.has(port) { @hub.hear(@transfers[port], received, at(now)) }
}
