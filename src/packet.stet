// TFTP's packets (RFC 1350), with the options for a block size and a file size (RFC 2347 to 2349).

pub const default_block_size = 512
pub const max_block_size = 65_464
pub const max_request_size = 512
pub const header_size = 4

pub type BlockSize = Int where 8 <= it <= max_block_size

// A client asks for options in its request, and the server lists the ones that it agrees to.
pub data Options { block_size: BlockSize? = none, file_size: Size? = none }

pub data Request { name: Text, is_binary: Bool = true, options: Options = Options {} }

pub type Packet =
  | read_request(Request)
  | write_request(Request)
  | block(number: u16, bytes: List<u8>)
  | ack(number: u16)
  | error(code: u16, message: Text)
  | agreed(Options)

pub fn parse(datagram: [u8]) -> Packet? {
  claim (result is some(:block(_, _))) == (datagram.size >= 4 and datagram.be16(0) == 3)
  claim if result is some(:block(number, bytes)) {
    datagram.be16(2) == number and datagram[4..] == bytes
  }

  claim (result is some(:ack(_))) == (datagram.size >= 4 and datagram.be16(0) == 4)
  claim if result is some(:ack(number)) { datagram.be16(2) == number }
  claim (result is some(:error(_, _))) == (datagram.size >= 4 and datagram.be16(0) == 5)
  claim if result is some(:read_request(_)) { datagram.be16(0) == 1 }
  claim if result is some(:write_request(_)) { datagram.be16(0) == 2 }

  match try datagram.be16(0) {
    1 => :read_request(try parse_request(datagram[2..]))
    2 => :write_request(try parse_request(datagram[2..]))
    3 => :block(try datagram.be16(2), copy datagram[header_size..])
    4 => :ack(try datagram.be16(2))
    5 => :error(try datagram.be16(2), datagram[header_size..].cut(0).0.utf8_lossy())
    6 => :agreed(parse_options(terminated_fields(datagram[2..])))
    else => none
  }
}

// Leaves out whatever follows the last zero byte, so that a number that was cut off isn't used.
fn terminated_fields(body: [u8]) -> List<[u8]> {
  end = body.find_last(0) else return []
  body[..end].split(0).list()
}

fn parse_request(body: [u8]) -> Request? {
  fields = terminated_fields(body)
  [name, mode, ..] = fields[..] else return none
  Request {
    name: try name.utf8(),
    is_binary: mode.equals_no_case_ascii("octet"),
    options: parse_options(fields[2..]),
  }
}

// The protocol has a server ignore any option that it doesn't know or can't use, and lets it answer
// with a smaller block size than was asked for.
fn parse_options(fields: [[u8]]) -> Options {
  var options = Options {}
  for pair in fields.chunks(2) {
    [name, value] = pair else continue
    number = value.parse_digits(10) else continue
    if name.equals_no_case_ascii("blksize") {
      options.block_size = BlockSize.of(min(number, max_block_size))
    } else if name.equals_no_case_ascii("tsize") {
      options.file_size = Size.of(number)
    }
  }

  options
}

pub fn Packet.encode(self) -> List<u8> {
  claim if self is :block(number, bytes) {
    result.be16(0) == 3 and result.be16(2) == number and result[4..] == bytes
  }

  claim if self is :ack(number) {
    result.size == 4 and result.be16(0) == 4 and result.be16(2) == number
  }

  // No other packet can be taken for a block or an acknowledgment.
  claim if result.be16(0) == 3 { self is :block(_, _) }
  claim if result.be16(0) == 4 { self is :ack(_) }

  match self {
    :read_request(request) => with_opcode(1, request.fields())
    :write_request(request) => with_opcode(2, request.fields())
    :block(number, bytes) => with_number(3, number, bytes)
    :ack(number) => with_number(4, number, [])
    :error(code, message) => with_number(5, code, "{message}\0")
    :agreed(options) => with_opcode(6, options.fields())
  }
}

fn with_opcode(opcode: u16, body: [u8]) -> List<u8> {
  var datagram = List<u8>()
  datagram.put_be16(opcode)
  datagram.extend(body)
  datagram
}

fn with_number(opcode: u16, number: u16, body: [u8]) -> List<u8> {
  var datagram = with_opcode(opcode, number.be_bytes())
  datagram.extend(body)
  datagram
}

fn Request.fields(self) -> Text {
  mode = if @is_binary { "octet" } else { "netascii" }
  "{@name}\0{mode}\0{@options.fields()}"
}

fn Options.fields(self) -> Text {
  var fields = ""
  if @block_size is some(size) { fields.add("blksize\0{size}\0") }
  if @file_size is some(size) { fields.add("tsize\0{size}\0") }
  fields
}
