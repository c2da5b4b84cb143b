// The list of the files that a boot consists of, which the laptop uploads as `boot.list`.
import addr { Addr }
import ./problem { LineFault, Problem }
import ./target

pub const file_name = "boot.list"
pub const max_size = 16_384
const max_own_lists = 256

const blanks = ascii_set(" \t")
const margins = ascii_set(" \t\r")

// How often a board may read one upload.
pub type Reads = once | again

pub data BootList { names: Map<Text, Reads> = Map() }

// Fails with the first line that's wrong.
pub fn parse(file: [u8]) -> BootList {
  var list = BootList {}
  for index, line in file.split('\n').list() {
    list.add_line(line) catch fault { fail Problem.bad_line(index + 1, fault) }
  }

  list
}

fn BootList.add_line(edit self, bytes: [u8]) {
  line = (bytes.utf8() else fail LineFault.not_utf8).trim_chars(margins)
  if line.is_empty() or line.starts_with("#") { return }

  (word, some(rest)) = line.cut_in(blanks) else fail LineFault.unknown_form
  reads = Reads.from_name(word) else fail LineFault.unknown_form
  listed = target.parse(rest.trim_start_chars(blanks))
  if listed.board is not none { fail LineFault.addressed_name }
  if listed.name.is_empty() { fail LineFault.empty_name }
  if listed.name == file_name { fail LineFault.list_name }
  if @names.has(listed.name) { fail LineFault.repeated_name }
  @names[listed.name] = reads
}

// The lists that are in effect.
pub type Lists {
  pub readonly for_all: BootList? = none,
  pub readonly own: Map<Addr, BootList> = Map(),
}
  claim @own.size <= 256

pub fn Lists.new() -> Lists { Lists {} }

// The list that a board goes by. Claims use these terms and not `reads`, so that a slip in that is
// caught.
spec fn Lists.list_for(self, board: Addr) -> BootList? {
  if @own.has(board) { @own[board] } else { @for_all }
}

pub spec fn Lists.leaves_out(self, name: Str, board: Addr) -> Bool {
  @list_for(board) is some(list) and not list.names.has(name)
}

pub spec fn Lists.says_again(self, name: Str, board: Addr) -> Bool {
  @list_for(board) is some(list) and list.names.get(name) == :again
}

// Returns how often a board may read a name's upload, or none if its list leaves the name out.
pub fn Lists.reads(self, name: Str, board: Addr) -> Reads? {
  claim (result is none) == @leaves_out(name, board)
  claim (result == :again) == @says_again(name, board)

  if @own.get(board) is some(list) { return list.names.get(name) }
  if @for_all is some(list) { list.names.get(name) } else { :once }
}

// Whether the owner's list is now just this one, or none if it has no names, and no other changed.
pub spec fn Lists.differs_only_in(self, before: Lists, owner: Addr?, list: BootList) -> Bool {
  expected = if list.names.size == 0 { none } else { some(list) }
  identical(@for_all, if owner is none { expected } else { before.for_all }) and every board: Addr {
    identical(@own.get(board), if owner == board { expected } else { before.own.get(board) })
  }
}

// Replaces one board's list, or the one for all boards. A list with no names just removes it.
pub fn Lists.replace(edit self, owner: Addr?, take list: BootList) {
  claim if succeeds { @differs_only_in(old self, owner, list) } else { identical(self, old self) }
  claim fails
    == (owner is some(board)
      and list.names.size > 0
      and not (old @own).has(board)
      and (old @own).size == 256)

  board = owner else {
    @for_all = if list.names.is_empty() { none } else { list }
    return
  }

  if list.names.is_empty() {
    @own.swap_remove(board)
  } else if @own.has(board) or @own.size < max_own_lists {
    @own[board] = list
  } else {
    fail Problem.too_many_lists
  }
}
