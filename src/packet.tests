fn options_of(fields: Str) -> Options {
  :read_request(request) = parse("\0\u{1}a\0octet\0{fields}") else panic("it isn't a request")
  request.options
}

test "packets have the bytes that the RFCs give" {
  options = Options { block_size: 1428, file_size: 0 }
  cases: List<(Packet, Text)> = [
    (:read_request(Request { name: "a/b" }), "\0\u{1}a/b\0octet\0"),
    (:write_request(Request { name: "a", is_binary: false }), "\0\u{2}a\0netascii\0"),
    (:block(258, ['h', 0, 'i']), "\0\u{3}\u{1}\u{2}h\0i"),
    (:block(1, []), "\0\u{3}\0\u{1}"),
    (:ack(258), "\0\u{4}\u{1}\u{2}"),
    (:error(3, "full"), "\0\u{5}\0\u{3}full\0"),
    (:agreed(options), "\0\u{6}blksize\01428\0tsize\00\0"),
  ]
  for (packet, datagram) in cases {
    expect packet.encode() == datagram.bytes
    expect parse(datagram) == packet
  }
}

test "a datagram that's cut short or of no known kind isn't a packet" {
  expect parse(each("", "\0", "\0\u{3}\0", "\0\u{4}\0", "\0\u{5}", "\0\u{7}\0\0")) is none
  expect parse(each("\0\u{1}", "\0\u{1}a\0", "\0\u{2}a\0octet")) is none
}

test "modes and options may be in capitals" {
  expect parse("\0\u{1}a\0OCTET\0") == :read_request(Request { name: "a" })
  expect options_of("BlkSize\08\0TSIZE\09\0") == Options { block_size: 8, file_size: 9 }
}

test "an option that's unknown or unusable is ignored" {
  expect options_of("timeout\05\0blksize\01024\0\0\0\0") == Options { block_size: 1024 }
  unusable = each("blksize\07\0", "blksize\0big\0", "blksize\0", "blksize\010", "tsize\0-1\0")
  expect options_of(unusable) == Options {}
}

expect options_of("blksize\065536\0") == Options { block_size: 65_464 }

test "whatever is parsed reads back the same" (opcode: u8, body: List<u8>) {
  if parse(concat([[0, opcode % 8], body])) is some(packet) {
    expect parse(packet.encode()) == packet
  }
}

test "any options read back as they were written" (options: Options) {
  request = Request { name: "kernel", options }
  sent = each<Packet>(:agreed(options), :read_request(request), :write_request(request))
  expect parse(sent.encode()) == sent
}
