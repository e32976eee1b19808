part of encoding

// The usual lines of base64 are written straight to the output, with their breaks.

pub fn Plan.writes_lines(self, layout: Layout) -> Bool {
  @bits == 6 and layout.is_usual() and @method is not :tables
}

// Appends the full lines of a text with `layout`, from the start of a line, and returns the number
// of bytes that they stand for. It does nothing if there are fewer than a pass has.
pub fn Plan.encode_lines(self, layout: Layout, bytes: [u8], edit out: List<u8>) -> Size {
  require @writes_lines(layout)
  claim result <= bytes.size and result % (layout.length / 4 * 3) == 0
  claim out == old out + layout.lines(@characters_for(bytes[..result]), 0)

  if bytes.size < 3 * layout.length { return 0 }
  match (layout.length, layout.newline.size) {
    (64, 1) => @encode_lines_of<64, 1>(bytes, edit out)
    (64, _) => @encode_lines_of<64, 2>(bytes, edit out)
    (_, 1) => @encode_lines_of<76, 1>(bytes, edit out)
    else => @encode_lines_of<76, 2>(bytes, edit out)
  }
}

inline fn Plan.encode_lines_of<length, break_size>(self, bytes: [u8], edit out: List<u8>) -> Size {
  proved require @bits == 6, @method is not :tables
  claim result <= bytes.size and result % (length / 4 * 3) == 0
  claim out == old out + usual_lines(@alphabet, bytes[..result], length, break_size)

  match @method {
    :wide_table => encode_lines<Plan, length, break_size, 64>(self, bytes, edit out)
    :ranges(ranges) => encode_lines<Ranges, length, break_size, 32>(ranges, bytes, edit out)
    :tables => 0
  }
}

simd fn encode_lines<S: Speller<lanes>, length, break_size, lanes>(
  speller: S,
  bytes: [u8],
  edit out: List<u8>,
) -> Size {
  proved require speller.letters().size == 64
  claim result <= bytes.size and result % (length / 4 * 3) == 0
  claim out == old out + usual_lines(speller.letters(), bytes[..result], length, break_size)

  spec before = out
  line_bytes = length / 4 * 3
  count = passes.run(
    bytes,
    line_bytes,
    4,
    edit out,
    length + break_size,
    (_at, window, edit text) => {
      invariant out == before + usual_lines(speller.letters(), bytes[.._at], length, break_size)

      encode_four_lines<S, length, break_size, lanes>(speller, window, edit text)
      spec end = _at + window.size
      proof usual_lines_grow(speller.letters(), bytes, _at, end, length, break_size)

      // The last pass may start before this one's end.
      spec next = min(end, bytes.size / line_bytes * line_bytes - window.size)
      proof usual_lines_grow(speller.letters(), bytes, next, end, length, break_size)
      proof usual_lines_size(speller.letters(), bytes[..next], length, break_size)
      proof usual_lines_size(speller.letters(), bytes[..end], length, break_size)
      true
    },
  )

  count * line_bytes
}

// A line's first 64 characters are whole rows. Its last 12, if it has 76, are a cell in a row that
// it shares with its neighbors, and the break goes in that cell too.
inline fn encode_four_lines<S: Speller<lanes>, length, break_size, lanes>(
  speller: S,
  window: [u8],
  edit text: List<u8>,
) {
  proved require speller.letters().size == 64, window.size == 3 * length
  claim text == old text + usual_lines(speller.letters(), window, length, break_size)

  line_bytes = length / 4 * 3
  newline = lines.usual_break(break_size)
  var ends = [[u8(0); lanes]; 64 / lanes]
  if length == 76 {
    for row in 0..64 / lanes {
      invariant every line in 0..row * lanes / 16 {
        is_line_end(
          ends[line * 16 / lanes],
          line % (lanes / 16),
          speller.letters(),
          window,
          line,
          newline,
        )
      }

      ends[row] = line_ends<S, lanes>(speller, window, row, newline)
    }
  }

  proof no_usual_lines(speller.letters(), window[..0], length, break_size)
  for line in 0..4 {
    invariant text
      == old text + usual_lines(speller.letters(), window[..line * line_bytes], length, break_size)

    spec before = text
    spec bytes = window[line * line_bytes..(line + 1) * line_bytes]
    start = text.size
    for row in 0..64 / lanes {
      invariant text == before + encoded(speller.letters(), 6, bytes[..row * lanes / 4 * 3])

      at = line * line_bytes + row * lanes / 4 * 3
      text.extend(row_at<S, 6, lanes>(speller, window, at, 4 * line_bytes))
      proof encoded_grows(
        speller.letters(),
        6,
        bytes,
        row * lanes / 4 * 3,
        (row + 1) * lanes / 4 * 3,
      )
      prove bytes[row * lanes / 4 * 3..(row + 1) * lanes / 4 * 3] == window[at..at + lanes / 8 * 6]
    }

    if length == 76 {
      text.extend(cell_of(ends[line * 16 / lanes], line % (lanes / 16)))
      proof encoded_grows(speller.letters(), 6, bytes, 48, 57)
      prove bytes[48..57] == window[57 * line + 48..57 * line + 57]
    } else {
      text.put_le16(newline)
    }

    text.truncate(start + length + break_size)
    prove bytes[..line_bytes] == bytes
    prove text == before + encoded(speller.letters(), 6, bytes) + lines.usual_characters(break_size)
    proof wrapped_line(
      encoded(speller.letters(), 6, bytes),
      0,
      length,
      lines.usual_characters(break_size),
    )
    proof usual_lines_grow(
      speller.letters(),
      window,
      line * line_bytes,
      (line + 1) * line_bytes,
      length,
      break_size,
    )
  }
}

// Returns a cell for each of some lines of 76, with its last 12 characters and its break.
inline fn line_ends<S: Speller<lanes>, lanes>(
  speller: S,
  window: [u8],
  row: Int,
  newline: u16,
) -> [u8; lanes] {
  proved require speller.letters().size == 64, window.size == 4 * 57, 0 <= row < 64 / lanes
  claim every cell in 0..lanes / 16 {
    is_line_end(result, cell, speller.letters(), window, row * lanes / 16 + cell, newline)
  }

  // Each cell is loaded so that it ends with its line.
  cells = load_cells<lanes>(window, cell => (row * lanes / 16 + cell + 1) * 57 - 16)
  var spread = [u8(0); lanes]
  for k in 0..lanes {
    spread[k] = cells[k / 16 * 16 + (7 + source_of(k % 16, 6)) % 16]
  }

  prove every k in 0..lanes {
    if k % 16 < 12 {
      spread[k] == window[57 * (row * lanes / 16 + k / 16) + 48 + source_of(k % 16, 6)]
    }
  }

  prove every k in 0..lanes {
    if k % 16 < 12 {
      paired_value(spread, 6, k)
        == value_at(last_nine(window, row * lanes / 16 + k / 16), 6, k % 16)
    }
  } by {
    if k % 16 < 12 {
      pair_has_value(spread, k, last_nine(window, row * lanes / 16 + k / 16), 6, k % 16)
    }
  }

  with_breaks(speller.spell(split_pairs<6, lanes>(spread), 6), newline)
}

spec fn last_nine(window: [u8], line: Int) -> [u8] {
  require 0 <= line, 57 * line + 57 <= window.size

  window[57 * line + 48..57 * line + 57]
}

spec fn is_line_end(
  row: [u8],
  cell: Int,
  alphabet: [u8],
  window: [u8],
  line: Int,
  newline: u16,
) -> Bool {
  require 0 <= cell, 16 * cell + 16 <= row.size, 0 <= line, 57 * line + 57 <= window.size

  row[16 * cell..16 * cell + 12] == encoded(alphabet, 6, last_nine(window, line))
    and row[16 * cell + 12] == u8.wrap(newline)
    and row[16 * cell + 13] == u8.wrap(newline >> 8)
}

// Replaces the last four bytes of each cell.
inline fn with_breaks<lanes>(take row: [u8; lanes], newline: u16) -> [u8; lanes] {
  claim every k in 0..lanes {
    result[k] == if k % 16 < 12 { row[k] } else { u8.wrap(u32(newline) >> (8 * (k % 4))) }
  }

  var words = [u32(0); lanes / 4]
  for k in 0..lanes / 4 { words[k] = row.load_le32(4 * k) }
  for k in 0..lanes / 4 {
    words[k] = if k % 4 == 3 { newline } else { words[k] }
  }

  for k in 0..lanes / 4 { row.store_le32(4 * k, words[k]) }
  row
}
