part of decoding

// As in short_encoding.stet, the code here is the same for every size of alphabet, and has no
// special case for the end of the text.

// A text has to fill one cell's load.
pub const min_short = 16
pub const max_short = 512

// This many characters need no loop.
const max_token = 64

// How the values of a row are packed for one size of alphabet. Two values are joined, then two of
// those, and then two of those, since 8 characters are always a whole number of bytes.
data Shape {
  // Each lane's place in its cell and in its row, with 0x70 and 0x80 added.
  in_cell: [u8; 64],
  in_row: [u8; 64],
  pair_weights: [i8; 64],
  four_weights: [i16; 32],
  // Which byte of those numbers goes to each lane.
  order: [u8; 64],
}

const shapes = [shape_for(4), shape_for(5), shape_for(6)]

fn shape_for(bits: Int) -> Shape {
  var shape = Shape {
    in_cell: [0; 64],
    in_row: [0; 64],
    pair_weights: [1; 64],
    four_weights: [1; 32],
    order: [0; 64],
  }

  for k in 0..64 {
    shape.in_cell[k] = u8(0x70 + k % 16)
    shape.in_row[k] = u8(0x80 + k)
  }

  for k in 0..64 by 2 { shape.pair_weights[k] = i8(1) << bits }
  for k in 0..32 by 2 { shape.four_weights[k] = i16(1) << (2 * bits) }
  for k in 0..8 * bits { shape.order[k] = u8(k / bits * 8 + bits - 1 - k % bits) }
  shape
}

// Returns the whole bytes that `text` stands for, or none if it has a character that isn't in the
// alphabet.
pub inline fn Plan.short_bytes(self, text: [u8]) -> List<u8>? {
  require min_short <= text.size <= max_short

  if text.size <= max_token {
    return match @method {
      :ranges(ranges) => decode_token<Ranges, 32>(ranges, @bits, text)
      :tables(tables) => decode_token<Tables, 32>(tables, @bits, text)
      :wide_table => decode_token<Values, 64>(@values, @bits, text)
    }
  }

  var bytes = List<u8>()
  bytes.reserve_exact(text.size * @bits / 8 + 64)
  if @decode_short(text, edit bytes) { bytes } else { none }
}

// Appends the whole bytes that `text` stands for. If it has a character that isn't in the alphabet,
// this appends nothing and returns false.
pub inline fn Plan.decode_short(self, text: [u8], edit out: List<u8>) -> Bool {
  if text.size < min_short { return @decode_plainly(text, edit out) }
  match @method {
    :ranges(ranges) => decode_short_rows<Ranges, 32>(ranges, @bits, text, edit out)
    :tables(tables) => decode_short_rows<Tables, 32>(tables, @bits, text, edit out)
    :wide_table => decode_short_rows<Values, 64>(@values, @bits, text, edit out)
  }
}

fn Plan.decode_plainly(self, text: [u8], edit out: List<u8>) -> Bool {
  start = out.size
  var held: u64 = 0, held_bits = 0
  for character in text {
    value = @values.get(character) else {
      out.truncate(start)
      return false
    }

    held = (held <<% @bits) | value
    held_bits += @bits
    if held_bits >= 8 {
      held_bits -= 8
      out.push(u8.wrap(held >> held_bits))
    }
  }

  true
}

simd fn decode_token<T: Translator<lanes>, lanes>(
  translator: T,
  bits: Bits,
  text: [u8],
) -> List<u8>? {
  require min_short <= text.size <= max_token

  var bytes = List.filled(64, u8(0)), marks = [u8(0); lanes]
  for row in 0..64 / lanes {
    at = row * lanes
    var cells = load_cells<lanes>(text, cell => token_cell_start(at + 16 * cell, text.size - 16))
    translator.translate(edit cells, edit marks)
    packed = pack_short_row(cells, i8(text.size - at), bits)
    if lanes == 64 {
      for k in 0..lanes { bytes[k] = packed[k] }
    } else {
      for k in 0..16 { bytes[4 * row * bits + k] = packed[k] }
      for k in 0..16 { bytes[(4 * row + 2) * bits + k] = packed[16 + k] }
    }
  }

  if translator.strays(marks) != 0 { return none }
  bytes.truncate(text.size * bits / 8)
  bytes
}

// This is `min(start, last)`, with the cases that are known for a token spelled out.
inline fn token_cell_start(start: Int, last: Int) -> Int {
  if start == 0 { 0 } else if start == 48 { last } else { min(start, last) }
}

simd fn decode_short_rows<T: Translator<lanes>, lanes>(
  translator: T,
  bits: Bits,
  text: [u8],
  edit out: List<u8>,
) -> Bool {
  require min_short <= text.size

  start = out.size
  var at: Size = 0, marks = [u8(0); lanes]
  while at < text.size {
    var cells = load_cells<lanes>(text, cell => min(at + 16 * cell, text.size - 16))
    translator.translate(edit cells, edit marks)
    packed = pack_short_row(cells, i8(min(text.size - at, 64)), bits)
    size = out.size
    if lanes == 64 {
      out.extend(packed)
    } else {
      out.extend(cell_of(packed, 0))
      out.truncate(size + 2 * bits)
      out.extend(cell_of(packed, 1))
    }

    out.truncate(size + lanes / 8 * bits)
    at += lanes
  }

  is_sound = translator.strays(marks) == 0
  out.truncate(if is_sound { start + text.size * bits / 8 } else { start })
  is_sound
}

// Packs the values of a row that begins `left` characters before the end of the text. A cell that
// would reach past the end has to hold the last 16 values instead. With AVX-512 the bytes are all
// at the start of the result, and otherwise each cell's are at the start of that cell.
inline fn pack_short_row<lanes>(cells: [u8; lanes], left: i8, bits: Bits) -> [u8; lanes] {
  // Such a cell's indexes are larger by as much as it moved. Those past the end reach 0x80, and
  // find 0.
  shape = shapes[bits - 4]
  var indexes = [u8(0); lanes]
  for k in 0..lanes {
    indexes[k] = max(shape.in_cell[k], shape.in_row[k] -% u8.wrap(left))
  }

  values = shuffle_cells(cells, indexes)

  var pairs = [i16(0); lanes / 2], fours = [i32(0); lanes / 4], eights = [u64(0); lanes / 8]
  for k in 0..lanes / 2 {
    first = i32(values[2 * k]) * i32(shape.pair_weights[2 * k])
    second = i32(values[2 * k + 1]) * i32(shape.pair_weights[2 * k + 1])
    pairs[k] = i16((first + second).clamp(-32_768, 32_767))
  }

  for k in 0..lanes / 4 {
    fours[k] = i32(pairs[2 * k]) * i32(shape.four_weights[2 * k])
      +% i32(pairs[2 * k + 1]) * i32(shape.four_weights[2 * k + 1])
  }

  var numbers = [u8(0); lanes], bytes = [u8(0); lanes]
  for k in 0..lanes / 4 { numbers.store_le32(4 * k, u32.wrap(fours[k])) }
  for k in 0..lanes / 8 { eights[k] = numbers.load_le64(8 * k) }
  for k in 0..lanes / 8 { eights[k] = (eights[k] <<% (4 * bits)) | (eights[k] >> 32) }
  for k in 0..lanes / 8 { numbers.store_le64(8 * k, eights[k]) }
  for k in 0..lanes {
    indexes[k] = shape.order[k % (if lanes == 64 { 64 } else { 16 })]
  }

  if lanes == 32 { return shuffle_cells(numbers, indexes) }
  for k in 0..lanes { bytes[k] = numbers[Int(indexes[k]) & (lanes - 1)] }
  bytes
}
