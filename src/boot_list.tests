import random

fn listing(take names: List<(Text, Reads)>) -> BootList { BootList { names: Map.of_pairs(names) } }

expect parse("") == BootList {}
expect parse("# none\n\n \t\r\n  #once k") == BootList {}

expect parse("# A boot.\nonce kernel.img\nagain config.txt\n")
  == listing([("kernel.img", :once), ("config.txt", :again)])

test "a name is the rest of its line, and matches as a request's does" {
  (line, name) = each(
    ("\r \tonce \t k \t\r\r", "k"),
    ("once\t//boot/K/", "boot/K/"),
    ("once my kernel\t# new", "my kernel\t# new"),
    ("once a\rb", "a\rb"),
    ("once \u{c}ü\u{c}", "\u{c}ü\u{c}"),
    ("once uart@1000.dtbo", "uart@1000.dtbo"),
    ("once k@10.0.0.256", "k@10.0.0.256"),
    ("once old/boot.list", "old/boot.list"),
  )
  expect parse(line) == listing([(name, :once)])
}

fn problem_of(file: [u8]) -> Problem? {
  _ = parse(file) catch problem { return problem }
  none
}

test "a list is refused for its first wrong line, and every line counts" {
  (line, fault) = each<(List<u8>, LineFault)>(
    (concat(["twice k"]), :unknown_form),
    (concat(["Once k"]), :unknown_form),
    (concat(["oncek"]), :unknown_form),
    (concat(["once\rk"]), :unknown_form),
    (concat(["once \t"]), :unknown_form),
    (concat(["once k", [0xff]]), :not_utf8),
    (concat(["# caf", [0xe9]]), :not_utf8),
    (concat(["again //"]), :empty_name),
    (concat(["once /boot.list"]), :list_name),
    (concat(["once k@127.0.0.2"]), :addressed_name),
    (concat(["once boot.list@::1"]), :addressed_name),
    (concat(["once j"]), :repeated_name),
    (concat(["again /j\r"]), :repeated_name),
  )
  expect problem_of(concat(["once j\r\n\n# note\n", line, "\nnonsense"])) == :bad_line(4, fault)
}

expect Problem.bad_line(3, :not_utf8).packet()
  == :error(0, "the list is invalid: line 3 isn't UTF-8")

fn draw(edit rng: random.Rng, choices: [Text]) -> Text { choices[rng.below(choices.size)] }

test "a list reads back as it was written, however it's laid out" (seed: u32) {
  var rng = random.new(u64(seed)), file = "", written = BootList {}
  for index in 0..rng.below(10) {
    name = draw(edit rng, ["k", "#", "once ", "a@", "é\t"]) + "{index}"
    reads = Reads.all[rng.below(2)]
    written.names[name] = reads
    file.add(draw(edit rng, ["", "\n", "\r\n", " \t", "# again k\n"]) + reads.name)
    file.add(draw(edit rng, [" ", "\t", " \t /"]) + name)
    file.add(draw(edit rng, ["\n", "\r\n", "\t \r\n"]))
  }

  expect parse(file) == written
}

test "any bytes are either read or refused for a line that they have" (file: List<u8>) {
  problem = problem_of(file) else return
  expect problem is :bad_line(number, _) and 1 <= number <= 1 + file.count(byte => byte == '\n')
}
