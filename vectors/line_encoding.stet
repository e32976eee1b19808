part of encoding

// The usual lines of base64 are written straight to the output, with their breaks.

pub fn Plan.writes_lines(self, layout: Layout) -> Bool {
  @bits == 6 and layout.is_usual() and @method is not :tables
}

// Appends the full lines of a text with `layout`, from the start of a line, and returns the number
// of bytes that they stand for. It does nothing if there are fewer than a pass has.
pub fn Plan.encode_lines(self, layout: Layout, bytes: [u8], edit out: List<u8>) -> Size {
  require @writes_lines(layout)

  if bytes.size < 3 * layout.length { return 0 }
  match (layout.length, layout.newline_size) {
    (64, 1) => @encode_lines_of<64, 1>(bytes, edit out)
    (64, _) => @encode_lines_of<64, 2>(bytes, edit out)
    (_, 1) => @encode_lines_of<76, 1>(bytes, edit out)
    else => @encode_lines_of<76, 2>(bytes, edit out)
  }
}

inline fn Plan.encode_lines_of<length, break_size>(self, bytes: [u8], edit out: List<u8>) -> Size {
  match @method {
    :wide_table => encode_lines<Plan, length, break_size, 64>(self, bytes, edit out)
    :ranges(ranges) => encode_lines<Ranges, length, break_size, 32>(ranges, bytes, edit out)
    :tables => 0
  }
}

// A line's first 64 characters are whole rows. Its last 12, if it has 76, are a cell in a row that
// it shares with its neighbors, and the break goes in that cell too.
simd fn encode_lines<S: Speller<lanes>, length, break_size, lanes>(
  speller: S,
  bytes: [u8],
  edit out: List<u8>,
) -> Size {
  line_bytes = length / 4 * 3
  line_size = length + break_size
  newline = lines.usual_break(break_size)
  count = passes.run(bytes, line_bytes, 4, edit out, line_size, (window, edit text) => {
    var rows = [[u8(0); lanes]; 256 / lanes], ends = [[u8(0); lanes]; 64 / lanes]
    if length == 76 {
      for row in 0..64 / lanes {
        // Each cell is loaded so that it ends with its line.
        cells = load_cells<lanes>(window, cell => (row * lanes / 16 + cell + 1) * line_bytes - 16)
        var spread = [u8(0); lanes]
        for k in 0..lanes {
          spread[k] = cells[k / 16 * 16 + (7 + source_of(k % 16, 6)) % 16]
        }

        ends[row] = with_breaks(speller.spell(split_pairs<6, lanes>(spread), 6), newline)
      }
    }

    for line in 0..4 {
      start = text.size
      for row in 0..64 / lanes {
        at = line * line_bytes + row * lanes / 4 * 3
        rows[line * 64 / lanes + row] =
          speller.spell(values_at<6, lanes>(window, at, 4 * line_bytes), 6)
        text.extend(rows[line * 64 / lanes + row])
      }

      if length == 76 {
        text.extend(cell_of(ends[line * 16 / lanes], line % (lanes / 16)))
      } else {
        text.put_le16(newline)
      }

      text.truncate(start + line_size)
    }

    true
  })

  count * line_bytes
}

// Replaces the last four bytes of each cell.
inline fn with_breaks<lanes>(take row: [u8; lanes], newline: u16) -> [u8; lanes] {
  var words = [u32(0); lanes / 4]
  for k in 0..lanes / 4 { words[k] = row.load_le32(4 * k) }
  for k in 0..lanes / 4 {
    words[k] = if k % 4 == 3 { newline } else { words[k] }
  }

  for k in 0..lanes / 4 { row.store_le32(4 * k, words[k]) }
  row
}
