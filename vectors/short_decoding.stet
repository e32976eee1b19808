part of decoding

// As in short_encoding.stet, the code here is the same for every size of alphabet, and the last
// step takes up to 64 characters without a branch.

// A text has to fill one cell's load.
pub const min_short = 16
pub const max_short = 512

// This many characters need no loop.
const max_token = 64

// How the values of a step are packed for one size of alphabet. Two values are joined, then two of
// those, and then two of those, since 8 characters are always a whole number of bytes.
data Shape {
  // Each lane's place in its cell and in its step, with 0x70 and 0x80 added.
  in_cell: [u8; 64],
  in_step: [u8; 64],
  pair_weights: [i8; 64],
  four_weights: [i16; 32],
  // Which byte of those numbers goes to each lane.
  order: [u8; 64],
}

const shapes = [shape_for(4), shape_for(5), shape_for(6)]

fn shape_for(bits: Bits) -> Shape {
  var shape = Shape {
    in_cell: [0; 64],
    in_step: [0; 64],
    pair_weights: [1; 64],
    four_weights: [1; 32],
    order: [0; 64],
  }

  for k in 0..64 {
    shape.in_cell[k] = u8(0x70 + k % 16)
    shape.in_step[k] = u8(0x80 + k)
  }

  for k in 0..64 by 2 { shape.pair_weights[k] = i8(1) << bits }
  for k in 0..32 by 2 { shape.four_weights[k] = i16(1) << (2 * bits) }
  for k in 0..8 * bits { shape.order[k] = u8(k / bits * 8 + bits - 1 - k % bits) }
  shape
}

// Returns the whole bytes that the first `data_size` characters of `text` stand for, or none if one
// of them isn't in the alphabet. The rest are padding in the last group.
//
// The text is passed with its padding so that loading it needn't wait for that to be counted.
pub inline fn Plan.short_bytes(self, text: [u8], data_size: Size) -> List<u8>? {
  require min_short <= text.size, data_size <= text.size
  claim if result is some(bytes) { @reads(text[..data_size], [], bytes) }

  match @method {
    :ranges(ranges) => short_bytes<Ranges, 32>(ranges, @bits, text, data_size)
    :few_tables(tables) => short_bytes<FewTables, 32>(tables, @bits, text, data_size)
    :tables(tables) => short_bytes<Tables, 32>(tables, @bits, text, data_size)
    :wide_table => short_bytes<Values, 64>(@values, @bits, text, data_size)
  }
}

inline fn short_bytes<T: Translator<lanes>, lanes>(
  translator: T,
  bits: Bits,
  text: [u8],
  data_size: Size,
) -> List<u8>? {
  require min_short <= text.size, data_size <= text.size
  proved require translator.letters().members.size == 1 << bits
  claim if result is some(bytes) {
    decodes(translator.letters(), bits, text[..data_size], [], bytes)
  }

  if text.size <= max_token {
    token_bytes<T, lanes>(translator, bits, text, data_size)
  } else {
    bytes_by_steps<T, lanes>(translator, bits, text, data_size)
  }
}

// Appends the whole bytes that `text` stands for. If it has a character that isn't in the alphabet,
// this appends nothing and returns false.
pub inline fn Plan.decode_short(self, text: [u8], edit out: List<u8>) -> Bool {
  claim if result { @reads(text, old out, out) } else { out == old out }

  if text.size < min_short {
    start = out.size
    if @decode_plainly(text, edit out) == text.size { return true }
    out.truncate(start)
    return false
  }

  match @method {
    :ranges(ranges) => append_steps<Ranges, 32>(ranges, @bits, text, edit out)
    :few_tables(tables) => append_steps<FewTables, 32>(tables, @bits, text, edit out)
    :tables(tables) => append_steps<Tables, 32>(tables, @bits, text, edit out)
    :wide_table => append_steps<Values, 64>(@values, @bits, text, edit out)
  }
}

simd fn token_bytes<T: Translator<lanes>, lanes>(
  translator: T,
  bits: Bits,
  text: [u8],
  data_size: Size,
) -> List<u8>? {
  require min_short <= text.size <= max_token, data_size <= text.size
  proved require translator.letters().members.size == 1 << bits
  claim if result is some(bytes) {
    decodes(translator.letters(), bits, text[..data_size], [], bytes)
  }

  // The first cell never reaches past the end, and the last can only end with the text.
  last = text.size - 16
  var rows = [[u8(0); lanes]; 64 / lanes]
  starts = [0, min(16, last), min(32, last), last]
  run = last_step<T, lanes>(translator, bits, text, u8(text.size), edit rows, starts)
  if run != data_size { return none }

  var bytes = List<u8>()
  bytes.reserve_exact(64)
  put_step<lanes>(rows, bits, edit bytes)
  bytes.truncate(data_size * bits / 8)
  bytes
}

simd fn bytes_by_steps<T: Translator<lanes>, lanes>(
  translator: T,
  bits: Bits,
  text: [u8],
  data_size: Size,
) -> List<u8>? {
  require min_short <= text.size, data_size <= text.size
  proved require translator.letters().members.size == 1 << bits
  claim if result is some(bytes) {
    decodes(translator.letters(), bits, text[..data_size], [], bytes)
  }

  var bytes = List<u8>()
  bytes.reserve_exact(text.size * bits / 8 + 64)
  if run_steps<T, lanes>(translator, bits, text, data_size, edit bytes) { bytes } else { none }
}

simd fn append_steps<T: Translator<lanes>, lanes>(
  translator: T,
  bits: Bits,
  text: [u8],
  edit out: List<u8>,
) -> Bool {
  require min_short <= text.size
  proved require translator.letters().members.size == 1 << bits
  claim if result {
    decodes(translator.letters(), bits, text, old out, out)
  } else {
    out == old out
  }

  run_steps<T, lanes>(translator, bits, text, text.size, edit out)
}

inline fn run_steps<T: Translator<lanes>, lanes>(
  translator: T,
  bits: Bits,
  text: [u8],
  data_size: Size,
  edit out: List<u8>,
) -> Bool {
  require min_short <= text.size, data_size <= text.size
  proved require translator.letters().members.size == 1 << bits
  claim if result {
    decodes(translator.letters(), bits, text[..data_size], old out, out)
  } else {
    out == old out
  }

  start = out.size
  var at: Size = 0, marks = [u8(0); lanes], rows = [[u8(0); lanes]; 64 / lanes]
  while text.size - at > 64 {
    invariant at < text.size and at % 64 == 0 and are_marks(marks) and (old out).is_prefix_of(out)
    invariant if is_clear(marks) {
      decodes(translator.letters(), bits, text[..at], old out, out)
    }

    full_step<T, lanes>(translator, bits, text, at, edit rows, edit marks)
    end = out.size + 8 * bits
    put_step<lanes>(rows, bits, edit out)
    out.truncate(end)
    proof decoded_grows(translator.letters(), bits, text, at, at + 64)
    at += 64
  }

  starts = cell_starts(at, 16, text.size)
  run = last_step<T, lanes>(translator, bits, text, u8(text.size - at), edit rows, starts)
  put_step<lanes>(rows, bits, edit out)
  is_sound = strays<T, lanes>(translator, marks) == 0 and at + run == data_size
  proof if is_sound {
    decoded_grows(translator.letters(), bits, text, at, data_size)
    prove data_size * bits / 8 == at * bits / 8 + run * bits / 8 and run * bits / 8 <= 8 * bits
  }

  out.truncate(if is_sound { start + data_size * bits / 8 } else { start })
  is_sound
}

// Packs the values of the 64 characters from `at`.
inline fn full_step<T: Translator<lanes>, lanes>(
  translator: T,
  bits: Bits,
  text: [u8],
  at: Size,
  edit rows: [[u8; lanes]; 64 / lanes],
  edit marks: [u8; lanes],
) {
  proved require translator.letters().members.size == 1 << bits
  proved require at <= text.size - 64, are_marks(marks)
  claim are_marks(marks)
  claim if is_clear(marks) {
    is_clear(old marks)
      and decodes(
        translator.letters(),
        bits,
        text[at..at + 64],
        [],
        step_bytes(rows, bits, 64 / lanes),
      )
  }

  spec step = text[at..at + 64]
  for row in 0..64 / lanes {
    invariant if is_clear(marks) {
      is_clear(old marks)
        and decodes(
          translator.letters(),
          bits,
          step[..row * lanes],
          [],
          step_bytes(rows, bits, row),
        )
    }

    rows[row] =
      pack_by_shape(values_at<T, lanes>(translator, text, at + row * lanes, edit marks), bits)
    proof decoded_grows(translator.letters(), bits, step, row * lanes, (row + 1) * lanes)
  }
}

// The bytes that the first `count` packed rows of a step hold.
spec fn step_bytes<lanes>(rows: [[u8; lanes]; 64 / lanes], bits: Bits, count: Int) -> [u8] {
  require 0 <= count <= 64 / lanes

  (if count > 0 { bytes_in(rows[0], bits) } else { [] })
    + if count > 1 { bytes_in(rows[count - 1], bits) } else { [] }
}

// Packs the values of the last `left` characters, up to the first that isn't in the alphabet, and
// returns how many that is. `starts` says where a cell's characters are, but a cell that would
// reach past the end has to load the last 16 instead.
inline fn last_step<T: Translator<lanes>, lanes>(
  translator: T,
  bits: Bits,
  text: [u8],
  left: u8,
  edit rows: [[u8; lanes]; 64 / lanes],
  starts: [Int; 4],
) -> Int {
  spec tail = text[text.size - left..]

  proved require translator.letters().members.size == 1 << bits
  proved require 16 <= text.size, left <= text.size, left <= 64
  proved require every cell in 0..4 {
    starts[cell] == min(text.size - left + 16 * cell, text.size - 16)
  }

  claim 0 <= result <= 64
  claim if result <= left {
    decodes(
      translator.letters(),
      bits,
      tail[..result],
      [],
      step_bytes(rows, bits, 64 / lanes)[..result * bits / 8],
    )
  }

  spec var done: [u8] = []
  var mask: u64 = 0
  for row in 0..64 / lanes {
    invariant done.size == row * lanes and step_bytes(rows, bits, row) == packed(done, bits)
    invariant every k in 0..row * lanes {
      has_bit(mask, k) or done[k] < 64 and done[k] == value_of(translator.letters(), item(tail, k))
    }

    cells = load_cells<lanes>(text, cell => starts[row * lanes / 16 + cell])
    prove every k in 0..lanes {
      cells[k] == text[min(text.size - left + (row * lanes + k) / 16 * 16, text.size - 16) + k % 16]
    }

    var values = last_row(cells, bits, row, left, proof_only(text))
    found = translate_or_zero<T, lanes>(translator, edit values)
    mask |= found <<% (row * lanes)
    rows[row] = pack_by_shape(values, bits)
    proof packed_joins(done, values, bits)
    spec done = done + values
  }

  run = mask.trailing_zeros()
  proof if run <= left {
    low_bits_are_clear(mask)
    prove done[..run] == values_of(translator.letters(), tail[..run])
    packed_prefix(done, bits, run)
  }

  run
}

// Returns a row of the last `left` characters, from the cells that `last_step` loaded for it.
inline fn last_row<lanes>(
  cells: [u8; lanes],
  bits: Bits,
  row: Int,
  left: u8,
  _text: ProofOnly<List<u8>>,
) -> [u8; lanes] {
  proved require 16 <= _text.size, left <= _text.size, left <= 64, 0 <= row < 64 / lanes
  proved require every k in 0..lanes {
    cells[k]
      == _text[min(_text.size - left + (row * lanes + k) / 16 * 16, _text.size - 16) + k % 16]
  }

  claim every k in 0..lanes {
    result[k] == item(_text[_text.size - left..], row * lanes + k)
  }

  // A cell that was moved has indexes that are larger by as much. Those past the end reach 0x80,
  // and find 0, which isn't in any alphabet.
  shape = shapes[bits - 4]
  var indexes = [u8(0); lanes]
  for k in 0..lanes {
    indexes[k] = max(shape.in_cell[k], shape.in_step[row * lanes + k] -% left)
  }

  proof shape_holds(bits)
  prove every k in 0..lanes {
    indexes[k] == max(0x70 + k % 16, 0x80 + row * lanes + k - left)
  }

  shuffle_cells(cells, indexes)
}

// Turns characters into their values, and strays into 0. Returns a mask of the strays.
inline fn translate_or_zero<T: Translator<lanes>, lanes>(
  translator: T,
  edit row: [u8; lanes],
) -> u64 {
  proved require translator.letters().members.size > 0
  claim every k in 0..lanes { row[k] < translator.letters().members.size }
  claim every k in 0..lanes {
    has_bit(result, k) or row[k] < 64 and row[k] == value_of(translator.letters(), (old row)[k])
  }

  var marks = [u8(0); lanes]
  translator.translate(edit row, edit marks)
  found = strays<T, lanes>(translator, marks)
  for k in 0..lanes {
    row[k] = if translator.is_stray(marks[k]) { 0 } else { row[k] }
  }

  found
}

// Appends 64 bytes, of which the first `8 * bits` are the step's.
inline fn put_step<lanes>(rows: [[u8; lanes]; 64 / lanes], bits: Bits, edit out: List<u8>) {
  claim out.size == (old out).size + 64
  claim out[..(old out).size + 8 * bits] == old out + step_bytes(rows, bits, 64 / lanes)

  if lanes == 64 { return out.extend(rows[0]) }

  start = out.size
  out.extend([u8(0); 64])
  for row in 0..64 / lanes { store_row(rows[row], bits, edit out, start + row * 4 * bits) }
}

// Does what `pack` does, for a size of alphabet that isn't a constant.
inline fn pack_by_shape<lanes>(values: [u8; lanes], bits: Bits) -> [u8; lanes] {
  claim if are_values(values, bits) { bytes_in(result, bits) == packed(values, bits) } by {
    cases bits
  }

  numbers = join_by_shape(values, bits)
  shape = shapes[bits - 4]
  var indexes = [u8(0); lanes], bytes = [u8(0); lanes]
  for k in 0..lanes {
    indexes[k] = shape.order[k % (if lanes == 64 { 64 } else { 16 })]
  }

  proof shape_holds(bits)
  if lanes == 32 { return shuffle_cells(numbers, indexes) }
  for k in 0..lanes { bytes[k] = numbers[Int(indexes[k]) & (lanes - 1)] }
  bytes
}

// Makes each 8 values into one little-endian number.
inline fn join_by_shape<lanes>(values: [u8; lanes], bits: Bits) -> [u8; lanes] {
  claim if are_values(values, bits) {
    every at in 0..lanes / 8 * bits {
      result[at / bits * 8 + bits - 1 - at % bits] == byte_at(values, bits, at)
    }
  }

  fours = fours_by_shape(values, bits)
  var numbers = [u8(0); lanes], eights = [u64(0); lanes / 8]
  for k in 0..lanes / 4 { numbers.store_le32(4 * k, u32.wrap(fours[k])) }
  for k in 0..lanes / 8 { eights[k] = numbers.load_le64(8 * k) }
  prove every k in 0..lanes / 8 { eights[k] == two_fours(fours[2 * k], fours[2 * k + 1]) }
  for k in 0..lanes / 8 { eights[k] = (eights[k] <<% (4 * bits)) | (eights[k] >> 32) }
  for k in 0..lanes / 8 { numbers.store_le64(8 * k, eights[k]) }
  proof if are_values(values, bits) { eights_have_bytes(values, bits, fours, eights, numbers) }
  numbers
}

// Makes each 4 values into one number.
inline fn fours_by_shape<lanes>(values: [u8; lanes], bits: Bits) -> [i32; lanes / 4] {
  claim if are_values(values, bits) {
    every k in 0..lanes / 4 { result[k] == four_at(values, bits, 4 * k) }
  } by {
    cases bits
  }

  proof shape_holds(bits)
  shape = shapes[bits - 4]
  var pairs = [i16(0); lanes / 2], fours = [i32(0); lanes / 4]
  for k in 0..lanes / 2 {
    first = i32(values[2 * k]) * i32(shape.pair_weights[2 * k])
    second = i32(values[2 * k + 1]) * i32(shape.pair_weights[2 * k + 1])
    pairs[k] = i16((first + second).clamp(-32_768, 32_767))
  }

  prove if are_values(values, bits) {
    every k in 0..lanes / 2 { pairs[k] == (Int(values[2 * k]) << bits) + values[2 * k + 1] }
  } by {
    cases bits
  }

  for k in 0..lanes / 4 {
    fours[k] = i32(pairs[2 * k]) * i32(shape.four_weights[2 * k])
      +% i32(pairs[2 * k + 1]) * i32(shape.four_weights[2 * k + 1])
  }

  fours
}
