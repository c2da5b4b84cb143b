// Lists, as the laptop, the boards and the log see them.
import server/scenarios { checkpoint, wait }
import ../main { ask, read_request, receive, send, upload, with_flags, with_server, write_request }
import ../packet { Packet }

with scenarios

const not_found = Packet.error(1, "file not found")

// Sends a file in blocks of 512 bytes, and returns the error if there's one.
fn refusal_of(client: Str, name: Str, file: [u8]) -> Text? {
  expect ask(client, write_request(name)) == :ack(0)
  for index in 0..=file.size / 512 {
    answer = send(client, :block(u16(index + 1), copy file[index * 512..].first_items(512)))
    if answer is some(:error(_, message)) { return message }
    expect answer == :ack(u16(index + 1))
  }

  none
}

test "the laptop and the log are told what became of a list" {
  with_server(() => {
    since = checkpoint()
    upload("laptop", "boot.list", "once k", block_size: 8)
    expect ask("other", write_request("boot.list")) == :ack(0)
    reason = "the list is invalid: line 3 isn't once or again, followed by a name"
    expect send("other", :block(1, copy "once j\n\ntwice k".bytes)) == :error(0, reason)
    wait(6m)
    expect since.log_lines() == [
      "the upload of boot.list by 127.0.0.1 started",
      "the list boot.list from 127.0.0.1 has taken effect",
      "the upload of boot.list by 127.0.0.1 started",
      "the upload of boot.list by 127.0.0.1 failed: \"{reason}\"",
      "the upload of boot.list by 127.0.0.1 has closed its port",
    ]
  })
}

test "the log gives the board and the name that its list leaves out, whenever it asked" {
  with_server(() => {
    expect ask("early", read_request("/x")) is none
    since = checkpoint()
    upload("laptop", "boot.list", "once k", block_size: 8)
    expect receive("early") == not_found and ask("late", read_request("y")) == not_found
    expect receive("early", limit: 1m) is none
    expect since.log_lines().last_items(2) == [
      "board 127.0.0.1 asked for x, which its list leaves out",
      "board 127.0.0.1 asked for y, which its list leaves out",
    ]
  })
}

test "a list that's refused or breaks off changes nothing" {
  with_flags([], () => {
    largest = "once j\n".pad_end(16_384, '#')
    upload("laptop", "boot.list", "once k", block_size: 8)
    for index, (file, reason) in [
      ("once j\n\ntwice k\n", "line 3 "),
      ("once j\r\nagain /j\r\n", "line 2 "),
      ("once j@127.0.0.2", "line 1 "),
      (largest + "#", "over 16,384 bytes"),
    ] {
      expect refusal_of("laptop-{index}", "boot.list", file)?.contains(reason) == true
      expect ask("j-{index}", read_request("j")) == not_found
      expect ask("k-{index}", read_request("k"), limit: 1s) is none
    }

    expect ask("stopped", write_request("boot.list")) == :ack(0)
    expect send("stopped", :block(1, copy largest.bytes[..512])) == :ack(1)
    wait(each(0s, 1m))
    expect ask("j-4", read_request("j")) == not_found
    expect ask("k-4", read_request("k"), limit: 1s) is none

    expect refusal_of("whole", "boot.list", largest) is none
    for index in 0..=4 { expect receive("k-{index}") == not_found }

    expect ask("j-5", read_request("j"), limit: 1m) is none
  })
}

test "a list outlasts --keep" {
  with_flags(["--keep", "10s"], () => {
    upload("laptop", "boot.list", "once k", block_size: 8)
    wait(1h, jumps: 5)
    expect ask("board", read_request("x")) == not_found
  })
}
