test "bytes come out in blocks of another size" {
  var window = Window(1024)
  window.add("abc", is_last: false)
  window.add("def", is_last: false)
  expect window.block_at(0, 4) == copy "abcd".bytes
  expect window.block_at(4, 4) is none

  window.add("g", is_last: true)
  expect window.block_at(4, 4) == copy "efg".bytes
}

test "a file that ends with a full block has an empty one after it" {
  var window = Window(1024)
  window.add("abcd", is_last: false)
  expect window.block_at(4, 4) is none

  window.add("", is_last: true)
  expect window.block_at(4, 4) == List<u8>()
}

test "discarding makes room, and positions stay as they were" {
  var window = Window(1024)
  window.add("{"a".repeat(1022)}bc", is_last: false)
  expect window.room() == 0 and window.holds_beginning()

  window.discard_before(2)
  expect window.room() == 2 and not window.holds_beginning()

  window.add("de", is_last: false)
  expect window.block_at(1022, 4) == copy "bcde".bytes
}
