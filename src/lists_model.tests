// Compares the hub with a plain model of the rules for lists. Every file has one block, so it can
// be joined until it's replaced.
import net { Peer }
import random
import ./helpers { at, sender }
import ./hub { Hub, Transfer }
import ./packet { Request }
import ./relay { Settings }

const names: List<Text> = ["k", "c", "x"]
const everyone = 0  // This stands in for a board's number where there's no address.

data Asked { host: Int, port: u16, name: Text }
type Answer = not_found | file(Text)

type Model {
  lists: Map<Int, Map<Text, Text>> = Map(),  // each board's word for each name
  files: Map<(Text, Int), Text> = Map(),     // No two have the same contents.
  had: Set<(Int, Text)> = Set(),
  waiting: List<Asked> = [],
}

fn Model.answer(self, asked: Asked) -> Answer? {
  var word = "once"
  if (@lists.get(asked.host) else @lists.get(everyone)) is some(list) {
    word = list.get(asked.name) else return :not_found
  }

  for addressee in [asked.host, everyone] {
    file = @files.get((asked.name, addressee)) else continue
    if word == "again" or not @had.has((asked.host, file)) { return :file(file) }
  }

  none
}

// Answers all the requests that it can. Those reads then finish.
fn Model.settle(edit self) -> Map<Peer, Answer> {
  var answers = Map<Peer, Answer>()
  for asked in @waiting {
    if @answer(asked) is some(answer) { answers[asked.peer()] = answer }
  }

  for asked in @waiting {
    if answers.get(asked.peer()) is some(:file(file)) { @had.add((asked.host, file)) }
  }

  @waiting.retain(asked => not answers.has(asked.peer()))
  answers
}

fn Asked.peer(self) -> Peer { sender(@host, @port) }

// Returns whether the laptop was told that it succeeded.
fn upload(edit server: Hub, name: Str, addressee: Int, file: Str) -> Bool {
  request = Request { name: if addressee == everyone { name } else { "{name}@10.0.0.{addressee}" } }
  expect server.request(sender(100), :write_request(request), at(0s)) is none
  laptop = server.next_transfer() else panic("the upload didn't start")
  server.hear(laptop, :block(1, copy file.bytes), at(0s))
  server.next_step(laptop, at(0s)) == :send(:ack(1))
}

fn read(edit server: Hub, board: Transfer) -> Text {
  :send(:block(1, bytes)) = server.next_step(board, at(0s)) else panic("no block was sent")
  server.hear(board, :ack(1), at(0s))
  server.close(board)
  bytes.utf8_lossy()
}

test "as lists and files change, each request is answered when and as the model says" (seed: u32) {
  var rng = random.new(u64(seed)), model = Model {}
  var server = Hub(Settings { buffer: 1024, keep: 5m, patience: 3s })
  for turn in 0..100 {
    var answers = Map<Peer, Answer>()
    name = names[rng.below(names.size)]
    addressee = rng.below(3)
    match rng.below(4) {
      0 => {
        expect upload(edit server, name, addressee, "build {turn}")
        model.files[(name, addressee)] = "build {turn}"
      }
      1 => {
        var list = Map<Text, Text>()
        for _ in 0..rng.below(5) {
          list[names[rng.below(names.size)]] = if rng.below(2) == 0 { "once" } else { "again" }
        }

        is_valid = rng.below(5) > 0
        lines = list.map((listed, word) => "{word} {listed}\n").join("")
        file = if is_valid { lines } else { lines + "twice k" }
        expect upload(edit server, "boot.list", addressee, file) == is_valid
        if is_valid { model.lists[addressee] = list }
        model.lists.retain((_, kept) => not kept.is_empty())
      }
      else => {
        asked = Asked { host: 1 + rng.below(3), port: u16(rng.below(3)), name }
        model.waiting.retain(other => other.peer() != asked.peer())
        model.waiting.push(asked)
        if server.request(asked.peer(), :read_request(Request { name }), at(0s)) is some(problem) {
          expect problem == :not_listed(name)
          answers[asked.peer()] = :not_found
        }
      }
    }

    while server.next_refusal() is some(refusal) {
      expect answers.put(refusal.peer, :not_found) is none
    }

    while server.next_transfer() is some(board) {
      expect answers.put(board.peer, :file(read(edit server, board))) is none
    }

    expect answers == model.settle()
  }
}
