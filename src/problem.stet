// The reasons for refusing a request or ending a transfer early.
import ./packet { Packet }

// The codes are TFTP's, where 0 means that the message explains it.
pub table Problem                  | code: u16 | message: Str {
  not_binary                       | 4         | "only binary (octet) mode is supported"
  busy                             | 0         | "the server has too many transfers"
  block_too_large                  | 4         | "a block was larger than agreed"
  wrong_size                       | 4         | "the file isn't the size that was announced"
  started_over                     | 4         | "the upload went back to block 1"
  unexpected                       | 4         | "that packet doesn't belong in this transfer"
  unwanted                         | 0         | "no board asked for this file in time"
  replaced                         | 0         | "a newer upload has the same name"
  boards_gone                      | 0         | "every board has stopped reading"
  fell_behind                      | 0         | "this board fell too far behind the others"
  upload_failed                    | 0         | "the upload stopped before the file's end"

  // These are about boot lists.
  not_listed(name: Text)           | 1         | "file not found"
  bad_line(number: Int, LineFault) | 0         | "the list is invalid"
  list_too_large                   | 0         | "the list is over 16,384 bytes"
  list_does_not_fit                | 0         | "the list doesn't fit in the buffer"
  too_many_lists                   | 0         | "256 boards already have lists of their own"
}

pub table LineFault | message: Str {
  not_utf8          | "isn't UTF-8"
  unknown_form      | "isn't once or again, followed by a name"
  empty_name        | "has an empty name"
  list_name         | "names the list itself"
  addressed_name    | "has a name that ends in an address"
  repeated_name     | "has a name that's already listed"
}

// What the client and the log are told.
pub fn Problem.reason(self) -> Text {
  :bad_line(number, fault) = self else return @message
  "{@message}: line {number} {fault.message}"
}

pub fn Problem.packet(self) -> Packet { :error(@code, @reason()) }
