part of encoding

// A short input's time goes on branches that the processor guesses wrong. So the code here is the
// same for every alphabet, and all that differs is read from a table. A step makes 64 characters,
// as four cells of 16, and the last step takes any number of bytes without a branch.

// An input has to fill one cell's load.
pub const min_short = 16
pub const max_short = 320

// This many bytes fit in 64 characters of any alphabet, so they need no loop.
const max_token = 32

// How the bytes of a step are regrouped for one size of alphabet.
data Shape {
  // Which byte goes to each lane, counted from the start of its cell and of the step. They have
  // 0x70 and 0x80 added, for `last_step`.
  in_cell: [u8; 64],
  in_step: [u8; 64],
  // The same for `full_step`, counted from the start of the cell's load.
  in_full_step: [u8; 64],
  // The byte in which each lane's character begins.
  starts: [i8; 64],
  first_factors: [u16; 32],
  second_factors: [u16; 32],
}

const shapes = [shape_for(4), shape_for(5), shape_for(6)]

fn shape_for(bits: Int) -> Shape {
  var shape = Shape {
    in_cell: [0; 64],
    in_step: [0; 64],
    in_full_step: [0; 64],
    starts: [0; 64],
    first_factors: [0; 32],
    second_factors: [0; 32],
  }

  for k in 0..64 {
    shape.in_cell[k] = u8(0x70 + source_of(k % 16, bits))
    shape.in_step[k] = u8(0x80 + source_of(k, bits))
    shape.in_full_step[k] = u8(source_of(k % 16, bits) + if k < 48 { 0 } else { 16 - 2 * bits })
    shape.starts[k] = i8(k * bits / 8)
  }

  for k in 0..32 {
    shape.first_factors[k] = first_factor(k, bits)
    shape.second_factors[k] = second_factor(k, bits)
  }

  shape
}

// 2^16 / bits, rounded up. Multiplying by one of these divides any short size exactly.
const reciprocals: [u16; 7] = [0, 0, 0, 0, 16_384, 13_108, 10_923]

// Returns the number of characters that `size` bytes need.
pub inline fn Plan.character_count(self, size: Size) -> Size {
  require size <= max_short

  ((size * 8 + @bits - 1) * reciprocals[@bits]) >> 16
}

// Returns the characters for `bytes`, filled out to `size` with `filler`.
pub inline fn Plan.short_text(self, bytes: [u8], size: Size, filler: Ascii) -> Text {
  require min_short <= bytes.size <= max_short

  if @method is :wide_table {
    if bytes.size <= max_token {
      @token_text<64>(bytes, size, filler)
    } else {
      @text_by_steps<64>(bytes, size, filler)
    }
  } else {
    if bytes.size <= max_token {
      @token_text<32>(bytes, size, filler)
    } else {
      @text_by_steps<32>(bytes, size, filler)
    }
  }
}

fn Plan.encode_short(self, bytes: [u8], edit out: List<u8>) {
  require min_short <= bytes.size <= max_short

  if @method is :wide_table {
    @append_steps<64>(bytes, edit out)
  } else {
    @append_steps<32>(bytes, edit out)
  }
}

simd fn Plan.token_text<lanes>(self, bytes: [u8], size: Size, filler: Ascii) -> Text {
  require min_short <= bytes.size <= max_token

  // Only the second cell may or may not reach past the end.
  last = bytes.size - 16
  second = min(2 * @bits, last)
  rows = @last_step<lanes>(bytes, i8(bytes.size), filler, cell => if cell == 0 {
    0
  } else if cell == 1 {
    second
  } else {
    last
  })

  var text = List<Ascii>()
  text.reserve_exact(64)
  for row in 0..64 / lanes { text.extend(rows[row]) }
  text.truncate(size)
  Text.of(text)
}

// A list of Ascii becomes a Text with no check.
simd fn Plan.text_by_steps<lanes>(self, bytes: [u8], size: Size, filler: Ascii) -> Text {
  require min_short <= bytes.size

  var text = List<Ascii>()
  text.reserve_exact((size + 63) & -64)
  @each_row<lanes>(bytes, filler, row => text.extend(row))
  text.truncate(size)
  Text.of(text)
}

simd fn Plan.append_steps<lanes>(self, bytes: [u8], edit out: List<u8>) {
  require min_short <= bytes.size <= max_short

  end = out.size + @character_count(bytes.size)
  @each_row<lanes>(bytes, 0, row => out.extend(widen(row)))
  out.truncate(end)
}

inline fn Plan.each_row<lanes>(self, bytes: [u8], filler: Ascii, put: fn([Ascii; lanes])) {
  require min_short <= bytes.size

  var at: Size = 0
  while bytes.size - at > 8 * @bits {
    full = @full_step<lanes>(bytes[at..at + 8 * @bits])
    for row in 0..64 / lanes { put(full[row]) }
    at += 8 * @bits
  }

  last = @last_step<lanes>(
    bytes,
    i8(bytes.size - at),
    filler,
    cell => min(at + cell * 2 * @bits, bytes.size - 16),
  )
  for row in 0..64 / lanes { put(last[row]) }
}

// The last cell is loaded so that it ends with the step.
inline fn Plan.full_step<lanes>(self, bytes: [u8]) -> [[Ascii; lanes]; 64 / lanes] {
  require bytes.size == 8 * @bits

  shape = shapes[@bits - 4]
  var rows = [[Ascii(0); lanes]; 64 / lanes], indexes = [u8(0); lanes]
  for row in 0..64 / lanes {
    cells = load_cells<lanes>(bytes, in_row => {
      cell = row * lanes / 16 + in_row
      if cell == 3 { bytes.size - 16 } else { cell * 2 * @bits }
    })

    for k in 0..lanes { indexes[k] = shape.in_full_step[row * lanes + k] }
    rows[row] = @spell_pairs(shuffle_cells(cells, indexes))
  }

  rows
}

// Returns the characters for the last `left` bytes, with `filler` in any lanes that those don't
// reach. `start_of` says where a cell's bytes are, but a cell that would reach past the end has to
// load the last 16 instead.
inline fn Plan.last_step<lanes>(
  self,
  bytes: [u8],
  left: i8,
  filler: Ascii,
  start_of: fn(Int) -> Int,
) -> [[Ascii; lanes]; 64 / lanes] {
  shape = shapes[@bits - 4]
  lefts = [left; lanes]
  var rows = [[Ascii(0); lanes]; 64 / lanes], indexes = [u8(0); lanes]
  for row in 0..64 / lanes {
    cells = load_cells<lanes>(bytes, cell => start_of(row * lanes / 16 + cell))

    // Such a cell's indexes are larger by as much as it moved. Those past the end reach 0x80, and
    // find 0.
    for k in 0..lanes {
      indexes[k] = max(shape.in_cell[k], shape.in_step[row * lanes + k] -% u8.wrap(lefts[k]))
    }

    characters = @spell_pairs(shuffle_cells(cells, indexes))
    for k in 0..lanes {
      rows[row][k] = if shape.starts[row * lanes + k] < lefts[k] { characters[k] } else { filler }
    }
  }

  rows
}

inline fn Plan.spell_pairs<lanes>(self, take values: [u8; lanes]) -> [Ascii; lanes] {
  shape = shapes[@bits - 4]
  mask: u8 = if lanes == 64 { 255 } else { 63 }
  var pairs = [u16(0); lanes / 2], row = [Ascii(0); lanes]
  for k in 0..lanes / 2 {
    pair = values.load_le16(2 * k)
    pairs[k] = split_pair(pair, shape.first_factors[k], shape.second_factors[k], mask)
  }

  for k in 0..lanes / 2 { values.store_le16(2 * k, pairs[k]) }
  if lanes == 32 { return @chain.get_row(values, first: 0, used: 4) }
  for k in 0..lanes { row[k] = @characters[values[k] & 63] }
  row
}
