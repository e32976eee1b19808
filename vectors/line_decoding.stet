part of decoding

// The usual lines of base64 are decoded where they lie, and their breaks are checked on the way.

pub fn Plan.reads_lines(self, layout: Layout) -> Bool {
  @bits == 6 and layout.is_usual() and @method is :ranges(_) | :wide_table
}

// Says whether `text` is the full lines that are written for what `after` adds to `before`,
// apart from stand-ins.
pub spec fn reads_usual(
  alphabet: Alphabet,
  text: [u8],
  length: Int,
  break_size: Int,
  before: [u8],
  after: [u8],
) -> Bool {
  length >= 4
    and before.is_prefix_of(after)
    and (after.size - before.size) % (length / 4 * 3) == 0
    and respelled(alphabet, text)
      == usual_lines(alphabet.members, after[before.size..], length, break_size)
}

// Appends the bytes of the full lines that `text` begins with, and returns the size of those lines
// with their breaks. It does nothing if there are fewer than a pass has, and stops less than a pass
// before a line that has anything else in it.
pub fn Plan.decode_lines(self, layout: Layout, text: [u8], edit out: List<u8>) -> Size {
  require @reads_lines(layout)
  claim result <= text.size
  claim reads_usual(
    @values.alphabet,
    text[..result],
    layout.length,
    layout.newline.size,
    old out,
    out,
  )

  if text.size < 4 * (layout.length + layout.newline.size) { return 0 }
  match (layout.length, layout.newline.size) {
    (64, 1) => @decode_lines_of<64, 1>(text, edit out)
    (64, _) => @decode_lines_of<64, 2>(text, edit out)
    (_, 1) => @decode_lines_of<76, 1>(text, edit out)
    else => @decode_lines_of<76, 2>(text, edit out)
  }
}

inline fn Plan.decode_lines_of<length, break_size>(self, text: [u8], edit out: List<u8>) -> Size {
  proved require @bits == 6 and @method is :ranges(_) | :wide_table
  claim result <= text.size
    and reads_usual(@values.alphabet, text[..result], length, break_size, old out, out)

  match @method {
    :wide_table => decode_lines<Values, length, break_size, 64>(@values, text, edit out)
    :ranges(ranges) => decode_lines<Ranges, length, break_size, 32>(ranges, text, edit out)
    :few_tables(_) | :tables(_) => 0
  }
}

simd fn decode_lines<T: Translator<lanes>, length, break_size, lanes>(
  translator: T,
  text: [u8],
  edit out: List<u8>,
) -> Size {
  proved require translator.letters().members.size == 64
  claim result <= text.size
    and reads_usual(translator.letters(), text[..result], length, break_size, old out, out)

  spec before = out
  line_size = length + break_size
  count = passes.run(text, line_size, 4, edit out, length / 4 * 3, (_at, window, edit bytes) => {
    // The text so far is what the encoder writes for the bytes so far.
    invariant 0 <= _at <= text.size and _at % line_size == 0
    invariant reads_usual(translator.letters(), text[.._at], length, break_size, before, out)

    spec middle = bytes
    is_sound = decode_four_lines<T, length, break_size, lanes>(translator, window, edit bytes)
    proof if is_sound {
      end = _at + window.size
      reads_usual_grows(
        translator.letters(),
        text,
        _at,
        end,
        length,
        break_size,
        before,
        middle,
        bytes,
      )

      // The last pass may start before this one's end.
      next = min(end, text.size / line_size * line_size - window.size)
      reads_usual_shrinks(translator.letters(), text, next, end, length, break_size, before, bytes)
    }

    is_sound
  })

  count * line_size
}

// A line's first 64 characters are whole rows. If it has 76, its last 16 are also a cell in a row
// that it shares with its neighbors.
inline fn decode_four_lines<T: Translator<lanes>, length, break_size, lanes>(
  translator: T,
  window: [u8],
  edit bytes: List<u8>,
) -> Bool {
  proved require translator.letters().members.size == 64, window.size == 4 * (length + break_size)
  claim (old bytes).is_prefix_of(bytes)
  claim if result {
    reads_usual(translator.letters(), window, length, break_size, old bytes, bytes)
  }

  line_bytes = length / 4 * 3
  line_size = length + break_size
  start = bytes.size
  if lanes == 32 { bytes.extend([u8(0); length * 3 + 16]) }

  var ends = [[u8(0); lanes]; 64 / lanes], marks = [u8(0); lanes]
  if length == 76 {
    for row in 0..64 / lanes {
      invariant if is_clear(marks) {
        every line in 0..row * lanes / 16 {
          is_line_end(
            ends[line * 16 / lanes],
            line % (lanes / 16),
            translator.letters(),
            window,
            line * line_size,
          )
        }
      }

      ends[row] = line_ends<T, lanes>(translator, window, line_size, row, edit marks)
    }
  }

  spec is_clear_at_ends = is_clear(marks)
  var wrong_breaks: u16 = 0
  for line in 0..4 {
    invariant are_marks(marks)
      and (old bytes).is_prefix_of(bytes)
      and (is_clear_at_ends or not is_clear(marks))
    invariant if is_clear(marks) and wrong_breaks == 0 {
      reads_usual(
        translator.letters(),
        window[..line * line_size],
        length,
        break_size,
        old bytes,
        bytes[..start + line * line_bytes],
      )
    }

    spec middle = bytes[..start + line * line_bytes]
    decode_line<T, length, lanes>(
      translator,
      window,
      line * line_size,
      ends[line * 16 / lanes],
      line % (lanes / 16),
      edit marks,
      edit bytes,
      start + line * line_bytes,
    )
    at = line * line_size + length
    found = if break_size == 1 { u16(window[at]) } else { window.load_le16(at) }
    wrong_breaks |= found ^ lines.usual_break(break_size)
    proof if is_clear(marks) and wrong_breaks == 0 {
      after = bytes[..start + line * line_bytes + line_bytes]
      reads_one_line(
        translator.letters(),
        window,
        line * line_size,
        length,
        break_size,
        middle,
        after,
      )
      reads_usual_grows(
        translator.letters(),
        window,
        line * line_size,
        (line + 1) * line_size,
        length,
        break_size,
        old bytes,
        middle,
        after,
      )
    }
  }

  bytes.truncate(start + 4 * line_bytes)
  wrong_breaks == 0 and strays<T, lanes>(translator, marks) == 0
}

// Returns a cell for each of some lines of 76, with the bytes of its last 16 characters.
inline fn line_ends<T: Translator<lanes>, lanes>(
  translator: T,
  window: [u8],
  line_size: Int,
  row: Int,
  edit marks: [u8; lanes],
) -> [u8; lanes] {
  proved require translator.letters().members.size == 64, are_marks(marks), 0 <= row < 64 / lanes
  proved require 77 <= line_size <= 78, window.size == 4 * line_size
  claim are_marks(marks) and (is_clear(old marks) or not is_clear(marks))
  claim if is_clear(marks) {
    every cell in 0..lanes / 16 {
      is_line_end(result, cell, translator.letters(), window, (row * lanes / 16 + cell) * line_size)
    }
  }

  cells = load_cells<lanes>(window, cell => (row * lanes / 16 + cell) * line_size + 60)
  values = values_at<T, lanes>(translator, cells, 0, edit marks)
  ends = if lanes == 32 { pack<6, lanes>(values) } else { join_groups<6, lanes>(values) }
  proof if is_clear(marks) {
    prove cells[0..lanes] == cells
    prove every cell in 0..lanes / 16 {
      is_line_end(ends, cell, translator.letters(), window, (row * lanes / 16 + cell) * line_size)
    } by {
      at = (row * lanes / 16 + cell) * line_size
      prove cells[16 * cell..16 * cell + 16] == window[at + 60..at + 76] by { cases cell }
      cell_is_line_end(ends, cell, translator.letters(), cells, window, at)
    }
  }

  ends
}

// Says whether a cell has the last 12 bytes of the line at `at`.
spec fn is_line_end(ends: [u8], cell: Int, alphabet: Alphabet, window: [u8], at: Int) -> Bool {
  require 0 <= cell, 16 * cell + 16 <= ends.size, 0 <= at, at + 76 <= window.size

  is_data(alphabet, window[at + 60..at + 76]) and every k in 0..12 {
    ends[16 * cell + if ends.size == 32 { k } else { place_in_groups(k, 6) }]
      == decoded(alphabet, 6, window[at + 60..at + 76])[k]
  }
}

// Puts the bytes of the line at `at` in `bytes`, from `start`. With AVX2 there's room for them.
inline fn decode_line<T: Translator<lanes>, length, lanes>(
  translator: T,
  window: [u8],
  at: Int,
  ends: [u8; lanes],
  cell: Int,
  edit marks: [u8; lanes],
  edit bytes: List<u8>,
  start: Int,
) {
  spec end = start + length / 4 * 3

  proved require translator.letters().members.size == 64, are_marks(marks), 0 <= cell < lanes / 16
  proved require 0 <= at <= window.size - length, 0 <= start
  proved require if lanes == 32 { bytes.size >= end + 16 } else { bytes.size == start }
  claim are_marks(marks) and (is_clear(old marks) or not is_clear(marks))
  claim bytes.size == if lanes == 32 { (old bytes).size } else { end }
  claim bytes[..start] == (old bytes)[..start]
  claim if is_clear(marks)
      and (length == 64 or is_line_end(ends, cell, translator.letters(), window, at)) {
    decodes(translator.letters(), 6, window[at..at + length], (old bytes)[..start], bytes[..end])
  }

  spec line = window[at..at + length]
  proof decoded_grows(translator.letters(), 6, line, 32, 64)
  proof decoded_prefix(translator.letters(), 6, line, 64)
  if lanes == 32 {
    store_row(
      pack<6, lanes>(values_at<T, lanes>(translator, window, at, edit marks)),
      6,
      edit bytes,
      start,
    )
    store_row(
      pack<6, lanes>(values_at<T, lanes>(translator, window, at + 32, edit marks)),
      6,
      edit bytes,
      start + 24,
    )

    if length == 76 {
      store_cells(cell_of(ends, cell), edit bytes, _ => start + 45)
    }
  } else if length == 76 {
    values = values_at<T, lanes>(translator, window, at, edit marks)
    bytes.extend(pack_wide_line(join_groups<6, lanes>(values), ends, cell))
    bytes.truncate(start + 57)
  } else {
    bytes.extend(pack<6, lanes>(values_at<T, lanes>(translator, window, at, edit marks))[..48])
  }

  proof if length == 76
      and is_clear(marks)
      and is_line_end(ends, cell, translator.letters(), window, at) {
    decoded_part(translator.letters(), line, 60, 76)
  }
}

// Returns the 57 bytes of a line of 76, from the joined groups of its row and of its cell in
// `ends`.
inline fn pack_wide_line<lanes>(front: [u8; lanes], ends: [u8; lanes], cell: Int) -> [u8; lanes] {
  proved require lanes == 64, 0 <= cell < 4
  claim every k in 0..48 { result[k] == front[place_in_groups(k, 6)] }
  claim every k in 48..57 { result[k] == ends[16 * cell + place_in_groups(k - 45, 6)] }

  var bytes = [u8(0); lanes]
  for k in 0..lanes {
    bytes[k] = if k < 48 {
      front[(k / 3 * 4 + 2 - k % 3) % lanes]
    } else {
      ends[(16 * cell + (k / 3 - 15) * 4 + 2 - k % 3) % lanes]
    }
  }

  bytes
}
