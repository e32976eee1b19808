// Turns characters into bytes, a vector at a time. It stops at anything that isn't in the alphabet,
// and leaves it to the caller to say whether that's padding, a line break or a fault.

part short_decoding

import ./lookup { cell_of, load_cells, shuffle_cells }
import ./translators { Ranges, Tables, Translator }
import ./values { Values }

// The number of bits that one character stands for.
pub type Bits = Int where 4 <= it <= 6

// How the characters of one alphabet are turned into values.
pub type Plan = ranges(Ranges) | tables(Tables) | wide_table(Values)

pub fn Plan.new(alphabet: [u8], values: Values, use_avx512: Bool) -> Plan {
  require alphabet.size == 16 or alphabet.size == 32 or alphabet.size == 64

  // AVX-512 reads a table of 128 bytes in one instruction, which no arithmetic can beat.
  if use_avx512 { return :wide_table(values) }
  if Ranges.find(alphabet) is some(ranges) { return :ranges(ranges) }
  :tables(Tables.new(values))
}

// Appends the bytes of the whole groups of the alphabet's characters that `text` begins with, and
// returns the number of characters in those groups.
pub fn Plan.decode<bits>(self, text: [u8], edit out: List<u8>) -> Size {
  start = out.size
  out.grow_by(text.size * bits / 8 + max_lanes, 0)
  run = match self {
    :ranges(ranges) => decode_rows<Ranges, bits, 32>(ranges, text, edit out[start..])
    :tables(tables) => decode_rows<Tables, bits, 32>(tables, text, edit out[start..])
    :wide_table(values) => decode_rows<Values, bits, 64>(values, text, edit out[start..])
  }

  whole = run - run % (8 / bits.gcd(8))
  out.truncate(start + whole * bits / 8)
  whole
}

// A row is stored whole, so the output needs this many bytes to spare.
const max_lanes = 64

// Returns how many of the text's first characters are in the alphabet.
simd fn decode_rows<T: Translator<lanes>, bits, lanes>(
  translator: T,
  text: [u8],
  edit out: [u8],
) -> Size {
  require out.size >= text.size * bits / 8 + lanes

  var at: Size = 0, to: Size = 0, marks = [u8(0); lanes]
  while at + lanes <= text.size {
    var row = [u8(0); lanes]
    for k in 0..lanes { row[k] = text[at + k] }
    translator.translate(edit row, edit marks)
    strays = translator.strays(marks)
    store_row<bits, lanes>(row, edit out, to)
    if strays != 0 { return at + strays.trailing_zeros() }
    at += lanes
    to += lanes * bits / 8
  }

  // No alphabet has a zero in it, so the run ends with the text if it doesn't end before.
  var last = [u8(0); lanes], row = [u8(0); lanes]
  last[..text.size - at].copy_from(text[at..])
  for k in 0..lanes { row[k] = last[k] }
  translator.translate(edit row, edit marks)
  store_row<bits, lanes>(row, edit out, to)
  at + translator.strays(marks).trailing_zeros()
}

// Packs a row of values into `lanes * bits / 8` bytes, and writes junk after them. A lane that
// holds no value spoils only its own group.
inline fn store_row<bits, lanes>(values: [u8; lanes], edit out: [u8], to: Size) {
  require to + lanes <= out.size

  // The clamp never changes a sum. With it and a row of weights, this is one instruction on x86.
  var weights = [i8(0); lanes], pairs = [i16(0); lanes / 2]
  for k in 0..lanes {
    weights[k] = if k % 2 == 0 { i8(1) << bits } else { 1 }
  }

  for k in 0..lanes / 2 {
    first = i32(values[2 * k]) * i32(weights[2 * k])
    second = i32(values[2 * k + 1]) * i32(weights[2 * k + 1])
    pairs[k] = i16((first + second).clamp(-32_768, 32_767))
  }

  // Each group becomes one little-endian number.
  var groups = [u8(0); lanes]
  if bits == 4 {
    for k in 0..lanes / 2 { groups.store_le16(2 * k, u16.wrap(pairs[k])) }
  } else {
    var fours = [i32(0); lanes / 4]
    for k in 0..lanes / 4 {
      fours[k] = i32(pairs[2 * k]) * (1 << (2 * bits)) +% i32(pairs[2 * k + 1])
    }

    for k in 0..lanes / 4 { groups.store_le32(4 * k, u32.wrap(fours[k])) }
  }

  if bits == 5 {
    var eights = [u64(0); lanes / 8]
    for k in 0..lanes / 8 { eights[k] = groups.load_le64(8 * k) }
    for k in 0..lanes / 8 { eights[k] = (eights[k] <<% 20) | (eights[k] >> 32) }
    for k in 0..lanes / 8 { groups.store_le64(8 * k, eights[k]) }
  }

  // The bytes of each number are reversed, and the gaps between numbers are closed.
  characters = if bits == 4 { 2 } else if bits == 5 { 8 } else { 4 }
  size = characters * bits / 8
  var bytes = [u8(0); lanes]
  for k in 0..lanes {
    bytes[k] = groups[(k / size * characters + size - 1 - k % size) % lanes]
  }

  for k in 0..lanes { out[to + k] = bytes[k] }
}
