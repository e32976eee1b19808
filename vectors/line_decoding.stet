part of decoding

// The usual lines of base64 are decoded where they lie, and their breaks are checked on the way.

pub fn Plan.reads_lines(self, layout: Layout) -> Bool {
  @bits == 6 and layout.is_usual() and @method is :ranges(_) | :wide_table
}

// Appends the bytes of the full lines that `text` begins with, and returns the size of those lines
// with their breaks. It does nothing if there are fewer than a pass has, and stops less than a pass
// before a line that has anything else in it.
pub fn Plan.decode_lines(self, layout: Layout, text: [u8], edit out: List<u8>) -> Size {
  require @reads_lines(layout)

  if text.size < 4 * (layout.length + layout.newline_size) { return 0 }
  match (layout.length, layout.newline_size) {
    (64, 1) => @decode_lines_of<64, 1>(text, edit out)
    (64, _) => @decode_lines_of<64, 2>(text, edit out)
    (_, 1) => @decode_lines_of<76, 1>(text, edit out)
    else => @decode_lines_of<76, 2>(text, edit out)
  }
}

inline fn Plan.decode_lines_of<length, break_size>(self, text: [u8], edit out: List<u8>) -> Size {
  match @method {
    :wide_table => decode_lines<Values, length, break_size, 64>(@values, text, edit out)
    :ranges(ranges) => decode_lines<Ranges, length, break_size, 32>(ranges, text, edit out)
    :few_tables(_) | :tables(_) => 0
  }
}

// A line's first 64 characters are whole rows. If it has 76, its last 16 are also a cell in a row
// that it shares with its neighbors.
simd fn decode_lines<T: Translator<lanes>, length, break_size, lanes>(
  translator: T,
  text: [u8],
  edit out: List<u8>,
) -> Size {
  line_bytes = length / 4 * 3
  line_size = length + break_size
  count = passes.run(text, line_size, 4, edit out, line_bytes, (_at, window, edit bytes) => {
    start = bytes.size
    if lanes == 32 { bytes.extend([u8(0); length * 3 + 16]) }

    var rows = [[u8(0); lanes]; 256 / lanes]
    var ends = [[u8(0); lanes]; 64 / lanes]
    var marks = [u8(0); lanes]
    if length == 76 {
      for row in 0..64 / lanes {
        ends[row] = load_cells<lanes>(window, cell => (row * lanes / 16 + cell) * line_size + 60)
        translator.translate(edit ends[row], edit marks)
        ends[row] = if lanes == 32 {
          pack<6, lanes>(ends[row])
        } else {
          join_groups<6, lanes>(ends[row])
        }
      }
    }

    var wrong_breaks: u16 = 0
    for line in 0..4 {
      line_start = start + line * line_bytes
      for part in 0..64 / lanes {
        row = line * 64 / lanes + part
        for k in 0..lanes { rows[row][k] = window[line * line_size + part * lanes + k] }
        translator.translate(edit rows[row], edit marks)
        if lanes == 32 {
          store_cells(
            pack<6, lanes>(rows[row]),
            edit bytes,
            cell => line_start + 24 * part + 12 * cell,
          )
        } else if length == 76 {
          bytes.extend(pack_wide_line(join_groups<6, lanes>(rows[row]), ends[0], line))
          bytes.truncate(line_start + line_bytes)
        } else {
          bytes.extend(pack<6, lanes>(rows[row])[..48])
        }
      }

      if lanes == 32 and length == 76 {
        store_cells(cell_of(ends[line * 16 / lanes], line % 2), edit bytes, _ => line_start + 45)
      }

      at = line * line_size + length
      found = if break_size == 1 { u16(window[at]) } else { window.load_le16(at) }
      wrong_breaks |= found ^ lines.usual_break(break_size)
    }

    bytes.truncate(start + 4 * line_bytes)
    wrong_breaks == 0 and strays<T, lanes>(translator, marks) == 0
  })

  count * line_size
}

// Returns the 57 bytes of a line of 76, from the joined groups of its row and of its cell in
// `ends`.
inline fn pack_wide_line<lanes>(front: [u8; lanes], ends: [u8; lanes], cell: Int) -> [u8; lanes] {
  var bytes = [u8(0); lanes]
  for k in 0..lanes {
    bytes[k] = if k < 48 {
      front[(k / 3 * 4 + 2 - k % 3) % lanes]
    } else {
      ends[(16 * cell + (k / 3 - 15) * 4 + 2 - k % 3) % lanes]
    }
  }

  bytes
}
