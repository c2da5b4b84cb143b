// The list of the files that a boot consists of, which the laptop uploads as `boot.list`.
import ./problem { LineFault, Problem }
import ./target

pub const file_name = "boot.list"

const blanks = ascii_set(" \t")
const margins = ascii_set(" \t\r")

// How often a board may read one upload.
pub type Reads = once | again

pub data BootList { names: Map<Text, Reads> = Map() }

// Fails with the first line that's wrong.
pub fn parse(file: [u8]) -> BootList {
  var list = BootList {}
  for index, line in file.split('\n').list() {
    list.add_line(line) catch fault { fail Problem.bad_line(index + 1, fault) }
  }

  list
}

fn BootList.add_line(edit self, bytes: [u8]) {
  line = (bytes.utf8() else fail LineFault.not_utf8).trim_chars(margins)
  if line.is_empty() or line.starts_with("#") { return }

  (word, some(rest)) = line.cut_in(blanks) else fail LineFault.unknown_form
  reads = Reads.from_name(word) else fail LineFault.unknown_form
  listed = target.parse(rest.trim_start_chars(blanks))
  if listed.board is not none { fail LineFault.addressed_name }
  if listed.name.is_empty() { fail LineFault.empty_name }
  if listed.name == file_name { fail LineFault.list_name }
  if @names.has(listed.name) { fail LineFault.repeated_name }
  @names[listed.name] = reads
}
