// Turns characters into bytes, a vector at a time. It stops at anything that isn't in the alphabet,
// and leaves it to the caller to say whether that's padding, a line break or a fault.

import ./lookup { Chain, Table, lookup }
import ./values { Values }

// How the characters of one alphabet are turned into values.
pub type Plan =
  | ranges(Ranges)
  // One more than each printable character's value, or 0 if it has none. Control characters find 0.
  | tables(Chain<6>)
  | wide_table([u8; 128])

pub fn Plan.new(alphabet: [u8], values: Values, use_avx512: Bool) -> Plan {
  require alphabet.size == 16 or alphabet.size == 32 or alphabet.size == 64

  // AVX-512 reads a table of 128 bytes in one instruction, which no arithmetic can beat.
  if use_avx512 { return :wide_table(values.table) }

  for exception in alphabet {
    if Ranges.find(alphabet, exception) is some(ranges) { return :ranges(ranges) }
  }

  :tables(Chain<6>.new(at => if values.get(u8(' ' + at)) is some(value) { value + 1 } else { 0 }))
}

// An alphabet in which a character's high four bits settle the distance to its value, as they do
// for A-Z or 0-9. One character may be an exception, like base64's + beside its /.
pub type Ranges {
  // The distances, by the high bits. Slot 0 would be for control characters, so the exception has
  // it.
  offsets: Table,
  exception: u8,
  // Bit h of entry l is set if the character 16 * h + l is in the alphabet.
  members: Table,
}

const high_bit_masks: Table = [1, 2, 4, 8, 16, 32, 64, 128, 0, 0, 0, 0, 0, 0, 0, 0]

fn Ranges.find(alphabet: [u8], exception: u8) -> Ranges? {
  var offsets = [u8(0); 16], is_set = [false; 16], members = [u8(0); 16]
  for value, character in alphabet {
    slot = if character == exception { 0 } else { character >> 4 }
    offset = u8(value) -% character
    if is_set[slot] and offsets[slot] != offset { return none }
    offsets[slot] = offset
    is_set[slot] = true
    members[character & 15] |= high_bit_masks[character >> 4]
  }

  Ranges { offsets, exception, members }
}

inline fn Ranges.translate(self, edit row: [u8; 32]) -> u64 {
  var high = [u8(0); 32], strays: u32 = 0
  for k in 0..32 { high[k] = row[k] >> 4 }
  for k in 0..32 {
    is_stray = (lookup(@members, row[k]) & lookup(high_bit_masks, high[k])) == 0
    strays |= if is_stray { u32(1) << k } else { 0 }
  }

  for k in 0..32 {
    row[k] = row[k] +% lookup(@offsets, if row[k] == @exception { 0 } else { high[k] })
  }

  strays
}

// Appends the bytes of the whole groups of the alphabet's characters that `text` begins with, and
// returns the number of characters in those groups.
pub fn Plan.decode<bits>(self, text: [u8], edit out: List<u8>) -> Size {
  start = out.size
  out.grow_by(text.size * bits / 8 + max_lanes, 0)
  run = match self {
    :ranges(ranges) => decode_by_ranges<bits>(ranges, text, edit out[start..])
    :tables(chain) => decode_by_tables<bits>(chain, text, edit out[start..])
    :wide_table(table) => decode_by_wide_table<bits>(table, text, edit out[start..])
  }

  whole = run - run % (8 / bits.gcd(8))
  out.truncate(start + whole * bits / 8)
  whole
}

// A row is stored whole, so the output needs this many bytes to spare.
const max_lanes = 64

simd fn decode_by_ranges<bits>(ranges: Ranges, text: [u8], edit out: [u8]) -> Size {
  decode_rows<bits, 32>(text, edit out, (edit row) => ranges.translate(edit row))
}

simd fn decode_by_tables<bits>(chain: Chain<6>, text: [u8], edit out: [u8]) -> Size {
  decode_rows<bits, 32>(text, edit out, (edit row) => {
    look_up(edit row, character => chain.get(character, first: ' ', used: 6) -% 1)
  })
}

simd fn decode_by_wide_table<bits>(table: [u8; 128], text: [u8], edit out: [u8]) -> Size {
  decode_rows<bits, 64>(
    text,
    edit out,
    (edit row) => look_up(edit row, character => table[character & 127]),
  )
}

// `value` has to set the top bit for any ASCII character that isn't in the alphabet.
inline fn look_up<lanes>(edit row: [u8; lanes], value: fn(u8) -> u8) -> u64 {
  characters = copy row
  for k in 0..lanes { row[k] = value(characters[k]) }

  var strays: u64 = 0
  for k in 0..lanes {
    strays |= if (row[k] | characters[k]) >= 128 { u64(1) << k } else { 0 }
  }

  strays
}

// Returns how many of the text's first characters are in the alphabet. `translate` replaces a row's
// characters with their values, and returns a mask of the lanes that have none.
inline fn decode_rows<bits, lanes>(
  text: [u8],
  edit out: [u8],
  translate: fn(edit [u8; lanes]) -> u64,
) -> Size {
  require out.size >= text.size * bits / 8 + lanes

  var at: Size = 0, to: Size = 0
  while at + lanes <= text.size {
    var row = [u8(0); lanes]
    for k in 0..lanes { row[k] = text[at + k] }
    strays = translate(edit row)
    store_row<bits, lanes>(row, edit out, to)
    if strays != 0 { return at + strays.trailing_zeros() }
    at += lanes
    to += lanes * bits / 8
  }

  // No alphabet has a zero in it, so the run ends with the text if it doesn't end before.
  var last = [u8(0); lanes], row = [u8(0); lanes]
  last[..text.size - at].copy_from(text[at..])
  for k in 0..lanes { row[k] = last[k] }
  strays = translate(edit row)
  store_row<bits, lanes>(row, edit out, to)
  at + strays.trailing_zeros()
}

// Packs a row of values into `lanes * bits / 8` bytes, and writes junk after them. A lane that
// holds no value spoils only its own group.
inline fn store_row<bits, lanes>(values: [u8; lanes], edit out: [u8], to: Size) {
  require to + lanes <= out.size

  // The clamp never changes a sum. With it and a row of weights, this is one instruction on x86.
  var weights = [i8(0); lanes], pairs = [i16(0); lanes / 2]
  for k in 0..lanes {
    weights[k] = if k % 2 == 0 { i8(1) << bits } else { 1 }
  }

  for k in 0..lanes / 2 {
    first = i32(values[2 * k]) * i32(weights[2 * k])
    second = i32(values[2 * k + 1]) * i32(weights[2 * k + 1])
    pairs[k] = i16((first + second).clamp(-32_768, 32_767))
  }

  // Each group becomes one little-endian number.
  var groups = [u8(0); lanes]
  if bits == 4 {
    for k in 0..lanes / 2 { groups.store_le16(2 * k, u16.wrap(pairs[k])) }
  } else {
    var fours = [i32(0); lanes / 4]
    for k in 0..lanes / 4 {
      fours[k] = i32(pairs[2 * k]) * (1 << (2 * bits)) +% i32(pairs[2 * k + 1])
    }

    for k in 0..lanes / 4 { groups.store_le32(4 * k, u32.wrap(fours[k])) }
  }

  if bits == 5 {
    var eights = [u64(0); lanes / 8]
    for k in 0..lanes / 8 { eights[k] = groups.load_le64(8 * k) }
    for k in 0..lanes / 8 { eights[k] = (eights[k] <<% 20) | (eights[k] >> 32) }
    for k in 0..lanes / 8 { groups.store_le64(8 * k, eights[k]) }
  }

  // The bytes of each number are reversed, and the gaps between numbers are closed.
  characters = if bits == 4 { 2 } else if bits == 5 { 8 } else { 4 }
  size = characters * bits / 8
  var bytes = [u8(0); lanes]
  for k in 0..lanes {
    bytes[k] = groups[(k / size * characters + size - 1 - k % size) % lanes]
  }

  for k in 0..lanes { out[to + k] = bytes[k] }
}
