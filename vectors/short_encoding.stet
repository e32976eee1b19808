part of encoding

// A short input's time goes on branches that the processor guesses wrong. So the code here is the
// same for every alphabet, and all that differs is read from a table. A step makes 64 characters,
// as four cells of 16, and the last step takes any number of bytes without a branch.

// An input has to fill one cell's load.
pub const min_short = 16
pub const max_short = 320

// This many bytes fit in 64 characters of any alphabet, so they need no loop.
const max_token = 32

// How the bytes of a step are regrouped for one size of alphabet.
data Shape {
  // Which byte goes to each lane, counted from the start of its cell and of the step. They have
  // 0x70 and 0x80 added, for `last_step`.
  in_cell: [u8; 64],
  in_step: [u8; 64],
  // The same for `full_step`, counted from the start of the cell's load.
  in_full_step: [u8; 64],
  // The byte in which each lane's character begins.
  first_bytes: [i8; 64],
  first_factors: [u16; 32],
  second_factors: [u16; 32],
}

const shapes = [shape_for(4), shape_for(5), shape_for(6)]

fn shape_for(bits: Bits) -> Shape {
  var shape = Shape {
    in_cell: [0; 64],
    in_step: [0; 64],
    in_full_step: [0; 64],
    first_bytes: [0; 64],
    first_factors: [0; 32],
    second_factors: [0; 32],
  }

  for k in 0..64 {
    shape.in_cell[k] = u8(0x70 + source_of(k % 16, bits))
    shape.in_step[k] = u8(0x80 + source_of(k, bits))
    shape.in_full_step[k] = u8(source_of(k % 16, bits) + if k < 48 { 0 } else { 16 - 2 * bits })
    shape.first_bytes[k] = i8(k * bits / 8)
  }

  for k in 0..32 {
    shape.first_factors[k] = first_factor(k, bits)
    shape.second_factors[k] = second_factor(k, bits)
  }

  shape
}

// Character `at` of the text for `bytes`, which goes on with `filler`.
pub spec fn Plan.character_at(self, bytes: [u8], filler: u8, at: Int) -> u8 {
  if 0 <= at and at * @bits < 8 * bytes.size {
    item(@alphabet, value_at(bytes, @bits, at))
  } else {
    filler
  }
}

// 2^16 / bits, rounded up. Multiplying by one of these divides any short size exactly.
const reciprocals: [u16; 7] = [0, 0, 0, 0, 16_384, 13_108, 10_923]

// Returns the number of characters that `size` bytes need.
pub inline fn Plan.character_count(self, size: Size) -> Size {
  require size <= max_short
  claim result == (8 * size + @bits - 1) / @bits

  ((size * 8 + @bits - 1) * reciprocals[@bits]) >> 16
}

// Returns the characters for `bytes`, filled out to a multiple of `padded_to` with `filler`.
pub inline fn Plan.short_text(self, bytes: [u8], padded_to: PaddedTo, filler: Ascii) -> Text {
  require min_short <= bytes.size <= max_short
  claim result.size == padded_size(@character_count(bytes.size), padded_to)
  claim every at in 0..result.size { result[at] == @character_at(bytes, filler, at) }

  size = padded_size(@character_count(bytes.size), padded_to)
  if @method is :wide_table {
    if bytes.size <= max_token {
      @token_text<64>(bytes, size, filler)
    } else {
      @text_by_steps<64>(bytes, size, filler)
    }
  } else {
    if bytes.size <= max_token {
      @token_text<32>(bytes, size, filler)
    } else {
      @text_by_steps<32>(bytes, size, filler)
    }
  }
}

fn Plan.encode_short(self, bytes: [u8], edit out: List<u8>) {
  require min_short <= bytes.size <= max_short
  claim out == old out + @characters_for(bytes)

  if @method is :wide_table {
    @append_steps<64>(bytes, edit out)
  } else {
    @append_steps<32>(bytes, edit out)
  }
}

simd fn Plan.token_text<lanes>(self, bytes: [u8], size: Size, filler: Ascii) -> Text {
  require min_short <= bytes.size <= max_token
  proved require size <= ((8 * bytes.size + @bits - 1) / @bits + 7) / 8 * 8
  claim result.size == size
  claim every at in 0..size { result[at] == @character_at(bytes, filler, at) }

  // Only the second cell may or may not reach past the end.
  last = bytes.size - 16
  second = min(2 * @bits, last)
  rows = @last_step<lanes>(bytes, i8(bytes.size), filler, [0, second, last, last])

  var text = List<Ascii>()
  text.reserve_exact(64)
  for row in 0..64 / lanes { text.extend(rows[row]) }
  text.truncate(size)
  Text.of(text)
}

// A list of Ascii becomes a Text with no check.
simd fn Plan.text_by_steps<lanes>(self, bytes: [u8], size: Size, filler: Ascii) -> Text {
  require min_short <= bytes.size
  proved require size <= ((8 * bytes.size + @bits - 1) / @bits + 7) / 8 * 8
  claim result.size == size
  claim every at in 0..size { result[at] == @character_at(bytes, filler, at) }

  var text = List<Ascii>()
  text.reserve_exact((size + 63) & -64)
  @each_row<lanes>(bytes, filler, (_count, row) => {
    invariant text.size == _count
    invariant every at in 0..text.size { text[at] == @character_at(bytes, filler, at) }

    text.extend(row)
  })

  text.truncate(size)
  Text.of(text)
}

simd fn Plan.append_steps<lanes>(self, bytes: [u8], edit out: List<u8>) {
  require min_short <= bytes.size <= max_short
  claim out == old out + @characters_for(bytes)

  end = out.size + @character_count(bytes.size)
  spec before = out
  @each_row<lanes>(bytes, 0, (_count, row) => {
    invariant out.size == before.size + _count and before.is_prefix_of(out)
    invariant every at in before.size..out.size {
      out[at] == @character_at(bytes, 0, at - before.size)
    }

    out.extend(widen(row))
  })

  out.truncate(end)
}

inline fn Plan.each_row<lanes>(self, bytes: [u8], filler: Ascii, put: fn(Int, [Ascii; lanes])) {
  require min_short <= bytes.size

  var at: Size = 0, count = 0
  while bytes.size - at > 8 * @bits {
    invariant at < bytes.size and count >= 0 and count % 64 == 0 and count * @bits == 8 * at

    full = @full_step<lanes>(bytes[at..at + 8 * @bits])
    proof characters_move(self, bytes, filler, at, at + 8 * @bits, count)
    for row in 0..64 / lanes { put(count + row * lanes, full[row]) }
    at += 8 * @bits
    count += 64
  }

  starts = cell_starts(at, 2 * @bits, bytes.size)
  last = @last_step<lanes>(bytes, i8(bytes.size - at), filler, starts)
  proof characters_move(self, bytes, filler, at, bytes.size, count)
  for row in 0..64 / lanes { put(count + row * lanes, last[row]) }
}

// The last cell is loaded so that it ends with the step.
inline fn Plan.full_step<lanes>(self, bytes: [u8]) -> [[Ascii; lanes]; 64 / lanes] {
  require bytes.size == 8 * @bits
  claim every row in 0..64 / lanes {
    every k in 0..lanes { result[row][k] == @character_at(bytes, 0, row * lanes + k) }
  }

  shape = shapes[@bits - 4]
  var rows = [[Ascii(0); lanes]; 64 / lanes], indexes = [u8(0); lanes]
  for row in 0..64 / lanes {
    invariant every done in 0..row {
      every k in 0..lanes { rows[done][k] == @character_at(bytes, 0, done * lanes + k) }
    }

    cells = load_cells<lanes>(bytes, in_row => {
      cell = row * lanes / 16 + in_row
      if cell == 3 { bytes.size - 16 } else { cell * 2 * @bits }
    })

    for k in 0..lanes { indexes[k] = shape.in_full_step[row * lanes + k] }
    pairs = shuffle_cells(cells, indexes)
    proof shape_holds(@bits)
    prove every k in 0..lanes {
      @bits == 4 and k % 2 == 0 or pairs[k] == item(bytes, source_of(row * lanes + k, @bits))
    } by {
      cases @bits
    }

    proof pairs_have_values(pairs, bytes, @bits, row * lanes)
    rows[row] = @spell_pairs(pairs)
  }

  rows
}

// Returns the characters for the last `left` bytes, with `filler` in any lanes that those don't
// reach. `starts` says where a cell's bytes are, but a cell that would reach past the end has to
// load the last 16 instead.
inline fn Plan.last_step<lanes>(
  self,
  bytes: [u8],
  left: i8,
  filler: Ascii,
  starts: [Int; 4],
) -> [[Ascii; lanes]; 64 / lanes] {
  proved require 16 <= bytes.size, 0 <= left <= bytes.size, left <= 8 * @bits
  proved require every cell in 0..4 {
    starts[cell] == min(bytes.size - left + cell * 2 * @bits, bytes.size - 16)
  }

  claim every row in 0..64 / lanes {
    every k in 0..lanes {
      result[row][k] == @character_at(bytes[bytes.size - left..], filler, row * lanes + k)
    }
  }

  var rows = [[Ascii(0); lanes]; 64 / lanes]
  for row in 0..64 / lanes {
    cells = load_cells<lanes>(bytes, cell => starts[row * lanes / 16 + cell])
    prove every k in 0..lanes {
      cells[k]
        == bytes[
          min(bytes.size - left + (row * lanes + k) / 16 * 2 * @bits, bytes.size - 16) + k % 16
        ]
    }

    rows[row] = @last_row(cells, row, left, filler, proof_only(bytes))
  }

  rows
}

inline fn Plan.last_row<lanes>(
  self,
  cells: [u8; lanes],
  row: Int,
  left: i8,
  filler: Ascii,
  _bytes: ProofOnly<List<u8>>,
) -> [Ascii; lanes] {
  spec tail = _bytes[_bytes.size - left..]

  proved require 16 <= _bytes.size,
    0 <= left <= _bytes.size,
    left <= 8 * @bits,
    0 <= row < 64 / lanes
  proved require every k in 0..lanes {
    cells[k]
      == _bytes[
        min(_bytes.size - left + (row * lanes + k) / 16 * 2 * @bits, _bytes.size - 16) + k % 16
      ]
  }

  claim every k in 0..lanes { result[k] == @character_at(tail, filler, row * lanes + k) }

  // Such a cell's indexes are larger by as much as it moved. Those past the end reach 0x80, and
  // find 0.
  shape = shapes[@bits - 4]
  lefts = [left; lanes]
  var indexes = [u8(0); lanes], filled = [Ascii(0); lanes]
  for k in 0..lanes {
    indexes[k] = max(shape.in_cell[k], shape.in_step[row * lanes + k] -% u8.wrap(lefts[k]))
  }

  pairs = shuffle_cells(cells, indexes)
  prove every k in 0..lanes { pairs[k] == item(tail, source_of(row * lanes + k, @bits)) } by {
    index_finds_byte(@bits, k, row * lanes + k, u8.wrap(left), indexes[k], _bytes.size)
  }

  proof pairs_have_values(pairs, tail, @bits, row * lanes)
  characters = @spell_pairs(pairs)
  for k in 0..lanes {
    filled[k] = if shape.first_bytes[row * lanes + k] < lefts[k] { characters[k] } else { filler }
  }

  prove every k in 0..lanes { filled[k] == @character_at(tail, filler, row * lanes + k) } by {
    shape_holds(@bits)
    prove (shape.first_bytes[row * lanes + k] < left) == ((row * lanes + k) * @bits < 8 * left)
  }

  filled
}

inline fn Plan.spell_pairs<lanes>(self, take values: [u8; lanes]) -> [Ascii; lanes] {
  claim every k in 0..lanes { result[k] == @alphabet[paired_value(values, @bits, k)] }

  spec given = values
  shape = shapes[@bits - 4]
  mask: u8 = if lanes == 64 { 255 } else { 63 }
  var pairs = [u16(0); lanes / 2], row = [Ascii(0); lanes]
  for k in 0..lanes / 2 {
    pair = values.load_le16(2 * k)
    pairs[k] = split_pair(pair, shape.first_factors[k], shape.second_factors[k], mask)
  }

  for k in 0..lanes / 2 { values.store_le16(2 * k, pairs[k]) }
  proof shape_holds(@bits)
  prove every k in 0..lanes {
    (lanes == 64 or values[k] < 64) and values[k] % (1 << @bits) == paired_value(given, @bits, k)
  } by {
    cases @bits
  }

  if lanes == 32 { return @chain.get_row(values, first: 0, used: 4) }
  for k in 0..lanes { row[k] = @characters[values[k] & 63] }
  row
}
