import addr { Addr }
import net { Peer }

// The time that's this long after a test's start.
pub fn at(elapsed: Duration) -> MonotonicTime { MonotonicTime.distant_past() + 1h + elapsed }

// A file in which a block that's out of place doesn't look like the right one.
pub fn sample_file(size: Size) -> List<u8> { List.filled_by(size, i => u8.wrap(i + i / 251)) }

pub fn address(host: Int) -> Addr { addr.parse("10.0.0.{host}") else panic("it's no address") }

// A port at one of those addresses.
pub fn sender(host: Int, port: Int = 2000) -> Peer {
  net.fake_sender([10, 0, 0, u8(host)], u16(port))
}

// A packet's number is listed once for each time that it's lost, and this uses up one of those.
pub fn is_lost(edit losses: List<Int>, number: Int) -> Bool {
  _ = losses.remove(losses.find(number) else return false)
  true
}
