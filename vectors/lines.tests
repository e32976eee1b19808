fn unwrapped(text: Str, column: Column, limit: Size) -> Text {
  var characters = copy "left from the last block".bytes
  Layout { length: 4, newline: Newline.new("\r\n") }.unwrap(text, column, limit, edit characters)
  characters.utf8_lossy()
}

test unwrapped {
  "abcd\r\nefgh\r\nij", 0, 99 => "abcdefghij"
  "abcd\r\nefgh\r\nij", 0, 6  => "abcdef"
  "a\r\nbcde", 3, 99          => "abcde"
  "\r\nabcd", 4, 99           => "abcd"
  "abcd\r", 0, 99             => "abcd"
  "abcd\rxefgh", 0, 99        => "abcd"
}

test "far from the end of the text, it stops at a missing break too" {
  lines = "abcd\r\n".repeat(20)
  expect unwrapped(lines, 0, 99) == "abcd".repeat(20)
  expect unwrapped("abcd\r\nefgh\rx" + lines, 0, 99) == "abcdefgh"
}

// The decoder would hide an `unwrap` that gave up early, so this checks that it doesn't.
test "what's wrapped is unwrapped in full, and `advance` finds its end" {
  length = each(1, 2, 31, 32, 33, 76, 79, 80, 81, 161, 500)
  newline = Newline.new(each("\n", "\r\n"))
  start: Size = each(0, length - 1)
  layout = Layout { length, newline }
  original = List.filled_by(301, at => u8(33 + at % 90))

  var characters = copy original, column: Column = start, text = List<u8>()
  layout.wrap(edit characters, edit column, edit text)
  layout.unwrap(text, start, 4096, edit characters)
  expect characters == original

  column = start
  expect layout.advance(edit column, original.size) == text.trim_end().size
}

// No test could push enough to reach these columns.
test "the longest line ends where it should" {
  longest = Int.max_value()
  layout = Layout { length: longest, newline: Newline.new("\n") }
  var characters = copy "abcde".bytes, column: Column = longest - 2, text = List<u8>()
  layout.wrap(edit characters, edit column, edit text)
  expect text == "ab\ncde".bytes and column == 3

  column = longest - 2
  expect layout.advance(edit column, 5) == 6 and column == 3
}

test "a separator is only written with the character after it" {
  layout = Layout { length: 2, newline: Newline.new(":") }
  var column: Column = 0, text = List<u8>()
  for (piece, expected) in [("abcd", "ab:cd"), ("e", "ab:cd:e"), ("f", "ab:cd:ef")] {
    var characters = copy piece.bytes
    layout.wrap(edit characters, edit column, edit text)
    expect text == expected.bytes
  }

  expect column == 2
}
