// Boards that share an upload, fall behind, or ask again after a reset.
import tasks
import server/scenarios { checkpoint, wait }
import ../helpers { sample_file }
import ../main {
  ask, download, hear_repeats, now, read_request, receive, send, stall_upload, upload, with_flags,
  with_server, write_request,
}
import ../packet { Packet }
import ../problem { Problem }

with scenarios

// The board is off for three of its transfer's resends, which are lost.
fn reset(client: Str) {
  for _ in 0..3 { expect receive(client, limit: 2s) is some(:block(_, _)) }
}

fn read_second_block(client: Str, file: [u8]) {
  expect send(client, :ack(1)) == :block(2, copy file[512..])
  expect send(client, :ack(2)) is none
}

test "boards with different block sizes share an upload that's larger than the buffer" {
  with_server(() => {
    file = sample_file(2400)
    sizes: List<packet.BlockSize> = [300, 400, 512]
    (copies, _) = simulate(
      only: [],
      () => tasks.all(
        () => tasks.map(sizes, size => download("board-{size}", "kernel", size)),
        () => {
          wait(1s)
          upload("laptop", "kernel", file, block_size: 480)
        },
      ),
    )
    expect copies == [file, file, file]
  })
}

test "a board that falls too far behind is told so, and the other one finishes" {
  with_server(() => {
    file = sample_file(2000)
    expect ask("slow", read_request("kernel")) is none
    (received, _) = tasks.all(
      () => download("fast", "kernel", block_size: 400),
      () => {
        wait(1s)
        upload("laptop", "kernel", file, block_size: 480)
      },
    )
    expect received == file

    var heard = List<Packet>()
    while receive("slow", limit: 2s) is some(next) { heard.push(next) }

    heard.dedup()
    expect heard == [:block(1, copy file[..512]), Problem.fell_behind.packet()]
  })
}

test "a board is told that it's dropped when its patience runs out, and not at its next resend" {
  with_flags(["--buffer", "1024", "--patience", "300ms"], () => {
    stall_upload("laptop", "kernel")
    expect ask("fast", read_request("kernel")) is some(:block(1, _))
    expect send("fast", :ack(1)) is some(:block(2, _))
    expect ask("slow", read_request("kernel")) is some(:block(1, _))
    expect send("fast", :ack(2)) is none
    expect receive("slow", limit: 400ms) == Problem.fell_behind.packet()
    expect receive("laptop") == :ack(2)
  })
}

test "a board's block is resent by the timer, and never for a duplicate acknowledgment" {
  with_server(() => {
    file = sample_file(600)
    upload("laptop", "kernel", file, block_size: 400)
    expect ask("board", read_request("kernel")) == :block(1, copy file[..512])
    expect send("board", :ack(1)) == :block(2, copy file[512..])
    expect send("board", :ack(1), limit: 500ms) is none
    expect receive("board", limit: 1s) == :block(2, copy file[512..])
    expect send("board", :ack(2), limit: 3s) is none
    hear_repeats("laptop", 2)
    expect receive("laptop") is none
  })
}

test "a waiting board that asks for another file gives up its transfer at once" {
  with_server(() => {
    expect ask("laptop", write_request("kernel")) == :ack(0)
    expect send("laptop", :block(1, sample_file(512))) == :ack(1)
    expect ask("board", read_request("kernel")) is some(:block(1, _))
    expect send("board", :ack(1)) is none
    since = checkpoint()
    expect ask("board", read_request("config")) is none
    expect since.log_lines()
      .has("the download of kernel by 127.0.0.1 was dropped for a new request")
  })
}

test "a board that's reset and asks from the same port doesn't take an old block for its file" {
  with_server(() => {
    file = sample_file(250)
    upload("laptop", "kernel", file, block_size: 400)
    expect ask("board", read_request("kernel", block_size: 100)) is some(:agreed(_))
    expect send("board", :ack(0)) == :block(1, copy file[..100])
    reset("board")
    expect download("board", "kernel", block_size: 100) == file
  })
}

test "a board that's reset after the beginning has gone has its request held for the next upload" {
  with_server(() => {
    stall_upload("laptop", "kernel")
    expect ask("board", read_request("kernel")) is some(:block(1, _))
    expect send("board", :ack(1)) is some(:block(2, _))
    expect send("board", :ack(2)) is none
    expect receive("laptop") == :ack(2)
    expect send("laptop", :block(3, ['k'])) == :ack(3)
    expect receive("board") == :block(3, ['k'])
    reset("board")
    expect ask("board", read_request("kernel"), limit: 20s) is none

    hear_repeats("laptop", 3)
    upload("laptop", "kernel", "new", block_size: 8)
    expect receive("board") == :block(1, copy "new".bytes)
  })
}

test "a board that counts its ports from power-on isn't sent one file when it wants the next" {
  with_flags([], () => {
    config = sample_file(700)
    for port in ["2070", "2071", "2072"] { expect ask(port, read_request("config")) is none }

    wait(each(1s, 1m))
    expect ask("2070", read_request("config")) is none
    upload("laptop", "config", config, block_size: 1024)
    for unused in ["2071", "2072"] { expect receive(unused) is some(:block(1, _)) }

    expect receive("2070") == :block(1, copy config[..512])
    read_second_block("2070", config)
    expect ask("2071", read_request("config"), limit: 1s) == :block(1, copy config[..512])
    read_second_block("2071", config)

    // Its first request for the kernel is lost.
    upload("other", "kernel", "k", block_size: 8)
    expect receive("2072", limit: each(3s, 1m)) is none
    expect ask("2072", read_request("kernel")) == :block(1, ['k'])
  })
}

test "of two boards at one address, the first still finishes if it answers late or asks again" {
  is_late = each(true, false)
  with_flags([], () => {
    file = sample_file(700)
    for board in ["first", "second"] { expect ask(board, read_request("k")) is none }

    upload("laptop", "k", file, block_size: 1024)
    for board in ["first", "second"] { expect receive(board) == :block(1, copy file[..512]) }

    read_second_block("second", file)
    if is_late {
      wait(400ms)
    } else {
      missed_until = now() + 2s
      while now() < missed_until { _ = receive("first", limit: missed_until - now()) }

      expect ask("first", read_request("k"), limit: 1s) == :block(1, copy file[..512])
    }

    read_second_block("first", file)
  })
}

test "a board that has finished an `again` file, and asks from a new port, is sent resends" {
  with_flags([], () => {
    file = sample_file(700)
    upload("laptop", "boot.list", "again k", block_size: 8)
    upload("other", "k", file, block_size: 1024)
    expect download("earlier", "k", block_size: 512) == file
    expect ask("later", read_request("k")) == :block(1, copy file[..512])
    expect receive("later", limit: 2s) == :block(1, copy file[..512])
  })
}
