// Turns bytes into characters, a vector at a time. It knows nothing of padding or lines.

part short_encoding

import ./lookup { Chain, Table, load_cells, lookup, shuffle_cells }

// How values are turned into the characters of one alphabet.
pub type Plan {
  // The number of bits that one character stands for.
  bits: Int,
  // A small alphabet is repeated, so that a value's unused bits needn't be cleared.
  characters: [Ascii; 64],
  chain: Chain<4>,
  pub readonly method: Method,
} where 4 <= bits <= 6

pub type Method = ranges(Ranges) | tables | wide_table

pub fn Plan.new(alphabet: [u8], use_avx512: Bool) -> Plan {
  require alphabet.size == 16 or alphabet.size == 32 or alphabet.size == 64

  var characters = [Ascii(0); 64]
  for value in 0..64 { characters[value] = Ascii(alphabet[value % alphabet.size]) }

  Plan {
    bits: alphabet.size.trailing_zeros(),
    characters,
    chain: Chain<4>.new(value => characters[value]),
    method: choose_method(alphabet, use_avx512),
  }
}

fn choose_method(alphabet: [u8], use_avx512: Bool) -> Method {
  // AVX-512 reads a table of 64 bytes in one instruction, which no arithmetic can beat.
  if use_avx512 { return :wide_table }

  // A smaller alphabet needs only one or two tables, which is less work than finding a range.
  if alphabet.size == 64 and Ranges.find(alphabet) is some(ranges) { return :ranges(ranges) }
  :tables
}

// An alphabet that begins with two ranges of consecutive characters, such as A-Z and a-z, and has
// no more than 14 characters after them. Each range, and each of those, has a slot in `offsets`,
// which holds the distance from a value to its character.
pub type Ranges { last_of_first: u8, last_of_second: u8, offsets: Table }

fn Ranges.find(alphabet: [u8]) -> Ranges? {
  last_of_first = last_of_range(alphabet, 0)
  last_of_second = last_of_range(alphabet, min(last_of_first + 1, alphabet.size - 1))
  if alphabet.size - 1 - last_of_second > 14 { return none }

  var ranges = Ranges {
    last_of_first: u8(last_of_first),
    last_of_second: u8(last_of_second),
    offsets: [0; 16],
  }

  for value, character in alphabet {
    ranges.offsets[ranges.slot(u8(value))] = character -% u8(value)
  }

  ranges
}

fn last_of_range(alphabet: [u8], first: Size) -> Size {
  var last = first
  while last + 1 < alphabet.size and Int(alphabet[last + 1]) == Int(alphabet[last]) + 1 {
    last += 1
  }

  last
}

// The comparison is signed because x86 has no unsigned one.
inline fn Ranges.slot(self, value: u8) -> u8 {
  is_past_first = i8.wrap(value) > i8.wrap(@last_of_first)
  value.saturating_sub(@last_of_second) -% if is_past_first { 255 } else { 0 }
}

// Appends a character for every `bits` bits. Zero bits fill out the last one.
pub fn Plan.encode<bits>(self, bytes: [u8], edit out: List<u8>) {
  match @method {
    :ranges(ranges) => encode_by_ranges(ranges, bytes, edit out)
    :tables => encode_by_tables<bits>(@chain, bytes, edit out)
    :wide_table => encode_by_wide_table<bits>(@characters, bytes, edit out)
  }
}

simd fn encode_by_ranges(ranges: Ranges, bytes: [u8], edit out: List<u8>) {
  encode_rows<6, 32>(bytes, edit out, value => value +% lookup(ranges.offsets, ranges.slot(value)))
}

simd fn encode_by_tables<bits>(chain: Chain<4>, bytes: [u8], edit out: List<u8>) {
  encode_rows<bits, 32>(
    bytes,
    edit out,
    value => chain.get(value, first: 0, used: (1 << bits) / 16),
  )
}

simd fn encode_by_wide_table<bits>(characters: [Ascii; 64], bytes: [u8], edit out: List<u8>) {
  encode_rows<bits, 64>(bytes, edit out, value => characters[value & 63])
}

inline fn encode_rows<bits, lanes>(bytes: [u8], edit out: List<u8>, character: fn(u8) -> u8) {
  end = out.size + (bytes.size * 8).ceil_div(bits)
  step = lanes * bits / 8

  var at: Size = 0
  while at + lanes <= bytes.size {
    out.extend(encode_row<bits, lanes>(bytes, at, character))
    at += step
  }

  // A row is loaded whole, so the last bytes are copied to where zeros follow them.
  var last = [u8(0); 2 * lanes]
  left = bytes.size - at
  last[..left].copy_from(bytes[at..])
  if left > 0 { out.extend(encode_row<bits, lanes>(last, 0, character)) }
  if left > step { out.extend(encode_row<bits, lanes>(last, step, character)) }
  out.truncate(end)
}

// Encodes the first `lanes * bits / 8` bytes from `at`.
inline fn encode_row<bits, lanes>(bytes: [u8], at: Size, character: fn(u8) -> u8) -> [u8; lanes] {
  require at + lanes <= bytes.size

  var loaded = [u8(0); lanes], row = [u8(0); lanes], pairs = [u16(0); lanes / 2]
  for k in 0..lanes { loaded[k] = bytes[at + k] }

  // The bits of two neighboring characters never span more than two bytes. Each pair gets those
  // bytes as a big-endian number, and a multiplication moves its bits to the top.
  for k in 0..lanes { row[k] = loaded[k / 2 * bits / 4 + 1 - k % 2] }
  for k in 0..lanes / 2 {
    pairs[k] = row.load_le16(2 * k) *% (u16(1) << (2 * bits * k % 8))
  }

  // The first value goes to the pair's low byte, and the second to its high byte.
  for k in 0..lanes / 2 {
    second = (pairs[k] <<% (2 * bits - 8)) & (((u16(1) << bits) - 1) << 8)
    pairs[k] = (pairs[k] >> (16 - bits)) | second
  }

  for k in 0..lanes / 2 { row.store_le16(2 * k, pairs[k]) }
  for k in 0..lanes { row[k] = character(row[k]) }
  row
}
