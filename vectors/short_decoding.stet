part of decoding

// As in short_encoding.stet, the code here is the same for every size of alphabet, and the last
// step takes up to 64 characters without a branch.

// A text has to fill one cell's load.
pub const min_short = 16
pub const max_short = 512

// This many characters need no loop.
const max_token = 64

// How the values of a step are packed for one size of alphabet. Two values are joined, then two of
// those, and then two of those, since 8 characters are always a whole number of bytes.
data Shape {
  // Each lane's place in its cell and in its step, with 0x70 and 0x80 added.
  in_cell: [u8; 64],
  in_step: [u8; 64],
  pair_weights: [i8; 64],
  four_weights: [i16; 32],
  // Which byte of those numbers goes to each lane.
  order: [u8; 64],
}

const shapes = [shape_for(4), shape_for(5), shape_for(6)]

fn shape_for(bits: Int) -> Shape {
  var shape = Shape {
    in_cell: [0; 64],
    in_step: [0; 64],
    pair_weights: [1; 64],
    four_weights: [1; 32],
    order: [0; 64],
  }

  for k in 0..64 {
    shape.in_cell[k] = u8(0x70 + k % 16)
    shape.in_step[k] = u8(0x80 + k)
  }

  for k in 0..64 by 2 { shape.pair_weights[k] = i8(1) << bits }
  for k in 0..32 by 2 { shape.four_weights[k] = i16(1) << (2 * bits) }
  for k in 0..8 * bits { shape.order[k] = u8(k / bits * 8 + bits - 1 - k % bits) }
  shape
}

// Returns the whole bytes that the first `data_size` characters of `text` stand for, or none if one
// of them isn't in the alphabet. The rest are padding in the last group.
//
// The text is passed with its padding so that loading it needn't wait for that to be counted.
pub inline fn Plan.short_bytes(self, text: [u8], data_size: Size) -> List<u8>? {
  require min_short <= text.size, data_size <= text.size

  match @method {
    :ranges(ranges) => short_bytes<Ranges, 32>(ranges, @bits, text, data_size)
    :few_tables(tables) => short_bytes<FewTables, 32>(tables, @bits, text, data_size)
    :tables(tables) => short_bytes<Tables, 32>(tables, @bits, text, data_size)
    :wide_table => short_bytes<Values, 64>(@values, @bits, text, data_size)
  }
}

inline fn short_bytes<T: Translator<lanes>, lanes>(
  translator: T,
  bits: Bits,
  text: [u8],
  data_size: Size,
) -> List<u8>? {
  require min_short <= text.size, data_size <= text.size

  if text.size <= max_token {
    token_bytes<T, lanes>(translator, bits, text, data_size)
  } else {
    bytes_by_steps<T, lanes>(translator, bits, text, data_size)
  }
}

// Appends the whole bytes that `text` stands for. If it has a character that isn't in the alphabet,
// this appends nothing and returns false.
pub inline fn Plan.decode_short(self, text: [u8], edit out: List<u8>) -> Bool {
  if text.size < min_short {
    start = out.size
    if @decode_plainly(text, edit out) == text.size { return true }
    out.truncate(start)
    return false
  }

  match @method {
    :ranges(ranges) => append_steps<Ranges, 32>(ranges, @bits, text, edit out)
    :few_tables(tables) => append_steps<FewTables, 32>(tables, @bits, text, edit out)
    :tables(tables) => append_steps<Tables, 32>(tables, @bits, text, edit out)
    :wide_table => append_steps<Values, 64>(@values, @bits, text, edit out)
  }
}

simd fn token_bytes<T: Translator<lanes>, lanes>(
  translator: T,
  bits: Bits,
  text: [u8],
  data_size: Size,
) -> List<u8>? {
  require min_short <= text.size <= max_token, data_size <= text.size

  // The first cell never reaches past the end, and the last can only end with the text.
  last = text.size - 16
  var rows = [[u8(0); lanes]; 64 / lanes]
  run = last_step<T, lanes>(translator, bits, text, u8(text.size), edit rows, cell => if cell == 0 {
    0
  } else if cell == 3 {
    last
  } else {
    min(16 * cell, last)
  })

  if run != data_size { return none }

  var bytes = List<u8>()
  bytes.reserve_exact(64)
  put_step<lanes>(rows, bits, edit bytes)
  bytes.truncate(data_size * bits / 8)
  bytes
}

simd fn bytes_by_steps<T: Translator<lanes>, lanes>(
  translator: T,
  bits: Bits,
  text: [u8],
  data_size: Size,
) -> List<u8>? {
  require min_short <= text.size, data_size <= text.size

  var bytes = List<u8>()
  bytes.reserve_exact(text.size * bits / 8 + 64)
  if run_steps<T, lanes>(translator, bits, text, data_size, edit bytes) { bytes } else { none }
}

simd fn append_steps<T: Translator<lanes>, lanes>(
  translator: T,
  bits: Bits,
  text: [u8],
  edit out: List<u8>,
) -> Bool {
  require min_short <= text.size

  run_steps<T, lanes>(translator, bits, text, text.size, edit out)
}

inline fn run_steps<T: Translator<lanes>, lanes>(
  translator: T,
  bits: Bits,
  text: [u8],
  data_size: Size,
  edit out: List<u8>,
) -> Bool {
  require min_short <= text.size, data_size <= text.size

  start = out.size
  var at: Size = 0, marks = [u8(0); lanes], rows = [[u8(0); lanes]; 64 / lanes]
  while text.size - at > 64 {
    for row in 0..64 / lanes {
      for k in 0..lanes { rows[row][k] = text[at + row * lanes + k] }
      translator.translate(edit rows[row], edit marks)
      rows[row] = pack_by_shape(rows[row], bits)
    }

    end = out.size + 8 * bits
    put_step<lanes>(rows, bits, edit out)
    out.truncate(end)
    at += 64
  }

  run = last_step<T, lanes>(
    translator,
    bits,
    text,
    u8(text.size - at),
    edit rows,
    cell => min(at + 16 * cell, text.size - 16),
  )
  put_step<lanes>(rows, bits, edit out)
  is_sound = strays<T, lanes>(translator, marks) == 0 and at + run == data_size
  out.truncate(if is_sound { start + data_size * bits / 8 } else { start })
  is_sound
}

// Packs the values of the last `left` characters, up to the first that isn't in the alphabet, and
// returns how many that is. `start_of` says where a cell's characters are, but a cell that would
// reach past the end has to load the last 16 instead.
inline fn last_step<T: Translator<lanes>, lanes>(
  translator: T,
  bits: Bits,
  text: [u8],
  left: u8,
  edit rows: [[u8; lanes]; 64 / lanes],
  start_of: fn(Int) -> Int,
) -> Int {
  shape = shapes[bits - 4]
  var indexes = [u8(0); lanes], mask: u64 = 0
  for row in 0..64 / lanes {
    // Such a cell's indexes are larger by as much as it moved. Those past the end reach 0x80, and
    // find 0, which isn't in any alphabet.
    for k in 0..lanes {
      indexes[k] = max(shape.in_cell[k], shape.in_step[row * lanes + k] -% left)
    }

    cells = load_cells<lanes>(text, cell => start_of(row * lanes / 16 + cell))

    var values = shuffle_cells(cells, indexes), marks = [u8(0); lanes]
    translator.translate(edit values, edit marks)
    mask |= strays<T, lanes>(translator, marks) << (row * lanes)
    for k in 0..lanes {
      values[k] = if translator.is_stray(marks[k]) { 0 } else { values[k] }
    }

    rows[row] = pack_by_shape(values, bits)
  }

  mask.trailing_zeros()
}

// Appends 64 bytes, of which the first `8 * bits` are the step's.
inline fn put_step<lanes>(rows: [[u8; lanes]; 64 / lanes], bits: Bits, edit out: List<u8>) {
  if lanes == 64 { return out.extend(rows[0]) }

  start = out.size
  out.extend([u8(0); 64])
  for row in 0..64 / lanes {
    store_cells(rows[row], edit out, cell => start + (2 * row + cell) * 2 * bits)
  }
}

// Does what `pack` does, for a size of alphabet that isn't a constant.
inline fn pack_by_shape<lanes>(values: [u8; lanes], bits: Bits) -> [u8; lanes] {
  shape = shapes[bits - 4]
  var pairs = [i16(0); lanes / 2], fours = [i32(0); lanes / 4], eights = [u64(0); lanes / 8]
  for k in 0..lanes / 2 {
    first = i32(values[2 * k]) * i32(shape.pair_weights[2 * k])
    second = i32(values[2 * k + 1]) * i32(shape.pair_weights[2 * k + 1])
    pairs[k] = i16((first + second).clamp(-32_768, 32_767))
  }

  for k in 0..lanes / 4 {
    fours[k] = i32(pairs[2 * k]) * i32(shape.four_weights[2 * k])
      +% i32(pairs[2 * k + 1]) * i32(shape.four_weights[2 * k + 1])
  }

  var numbers = [u8(0); lanes], indexes = [u8(0); lanes], bytes = [u8(0); lanes]
  for k in 0..lanes / 4 { numbers.store_le32(4 * k, u32.wrap(fours[k])) }
  for k in 0..lanes / 8 { eights[k] = numbers.load_le64(8 * k) }
  for k in 0..lanes / 8 { eights[k] = (eights[k] <<% (4 * bits)) | (eights[k] >> 32) }
  for k in 0..lanes / 8 { numbers.store_le64(8 * k, eights[k]) }
  for k in 0..lanes {
    indexes[k] = shape.order[k % (if lanes == 64 { 64 } else { 16 })]
  }

  if lanes == 32 { return shuffle_cells(numbers, indexes) }
  for k in 0..lanes { bytes[k] = numbers[Int(indexes[k]) & (lanes - 1)] }
  bytes
}
