part of lines

// Lemmas about lines, for the claims of the encoder and the decoder.

pub proof fn no_usual_lines(alphabet: [u8], bytes: [u8], length: Int, break_size: Int) {
  require length >= 1, bytes.size == 0
  claim usual_lines(alphabet, bytes, length, break_size).size == 0
}

pub proof fn usual_lines_size(alphabet: [u8], bytes: [u8], length: Int, break_size: Int) {
  require length == 64 or length == 76, 1 <= break_size <= 2, bytes.size % (length / 4 * 3) == 0
  claim usual_lines(alphabet, bytes, length, break_size).size
    == bytes.size / (length / 4 * 3) * (length + break_size)

  wrapped_size(encoded(alphabet, 6, bytes), 0, length, usual_characters(break_size))
}

pub proof fn usual_lines_grow(
  alphabet: [u8],
  bytes: [u8],
  from: Int,
  to: Int,
  length: Int,
  break_size: Int,
) {
  require length == 64 or length == 76, 0 <= from <= to <= bytes.size, from % (length / 4 * 3) == 0
  claim usual_lines(alphabet, bytes[..to], length, break_size)
    == usual_lines(alphabet, bytes[..from], length, break_size)
      + usual_lines(alphabet, bytes[from..to], length, break_size)

  prove 8 * from % 6 == 0 and encoded(alphabet, 6, bytes[..from]).size % length == 0

  encoded_grows(alphabet, 6, bytes, from, to)
  wrapped_joins(
    encoded(alphabet, 6, bytes[..from]),
    encoded(alphabet, 6, bytes[from..to]),
    0,
    length,
    usual_characters(break_size),
  )
}

// The text begins with the first `count` characters that were found, in their lines.
pub proof fn unwrapped_wraps(layout: Layout, text: [u8], column: Int, count: Int) {
  spec found = layout.unwrapped(text, column)

  require 0 <= column <= layout.length, 0 < count <= found.size
  decreases text.size

  claim (layout.lines(found[..count - 1], column) + [found[count - 1]]).is_prefix_of(text)

  room = layout.length - column
  if count > room {
    rest = text[room + layout.newline.size..]
    unwrapped_wraps(layout, rest, 0, count - room)
  }
}
