import addr { Addr }

// The time that's this long after a test's start.
pub fn at(elapsed: Duration) -> MonotonicTime { MonotonicTime.distant_past() + 1h + elapsed }

// A file in which a block that's out of place doesn't look like the right one.
pub fn sample_file(size: Size) -> List<u8> { List.filled_by(size, i => u8.wrap(i + i / 251)) }

pub fn address(host: Int) -> Addr { addr.parse("10.0.0.{host}") else panic("it's no address") }
