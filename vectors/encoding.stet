// Turns bytes into characters, a vector at a time. Padding is left to the caller, except that
// `short_text` fills a text out as it's told to.

part line_encoding, short_encoding, proofs/encoding

import ../model/groups { Bits, bits_of, encoded, encoded_grows, item, value_at }
import ../model/wrapping { wrapped_line }
import ./lines { Layout, no_usual_lines, usual_lines, usual_lines_grow, usual_lines_size }
import ./lookup {
  Chain, Table, cell_of, cell_starts, load_cells, looked_up, lookup_row, shuffle_cells,
}
import ./passes
import ./sizes { PaddedTo, group_bytes, group_characters, padded_size }

// How values are turned into the characters of one alphabet.
pub type Plan {
  // The number of bits that one character stands for.
  pub readonly bits: Bits,
  pub readonly alphabet: ProofOnly<List<u8>>,
  // A small alphabet is repeated, so that a value's unused bits needn't be cleared.
  characters: [Ascii; 64],
  chain: Chain<4>,
  pub readonly method: Method,
}
  claim @alphabet.size == 1 << @bits
  claim every value in 0..64 { @characters[value] == @alphabet[value % (1 << @bits)] }
  claim every value in 0..64 { @chain.entry(value) == @characters[value] }
  claim if @method is :ranges(ranges) { @bits == 6 and ranges.letters() == @alphabet }

pub type Method = ranges(Ranges) | tables | wide_table

// Returns the alphabet's characters, in the order of their values.
pub fn Plan.members(self) -> List<u8> {
  claim result == @alphabet

  List.filled_by(1 << @bits, value => u8(@characters[value]))
}

pub fn Plan.new(alphabet: [u8], use_avx512: Bool) -> Plan {
  require alphabet.size == 16 or alphabet.size == 32 or alphabet.size == 64
  require alphabet.is_ascii()
  claim result.alphabet == alphabet

  var characters = [Ascii(0); 64]
  for value in 0..64 { characters[value] = Ascii(alphabet[value % alphabet.size]) }

  Plan {
    bits: alphabet.size.trailing_zeros(),
    alphabet: proof_only(alphabet),
    characters,
    chain: Chain<4>.new(value => characters[value]),
    method: choose_method(alphabet, use_avx512),
  }
}

fn choose_method(alphabet: [u8], use_avx512: Bool) -> Method {
  claim if result is :ranges(ranges) { alphabet.size == 64 and ranges.letters() == alphabet }

  // AVX-512 reads a table of 64 bytes in one instruction, which no arithmetic can beat.
  if use_avx512 { return :wide_table }

  // A smaller alphabet needs only one or two tables, which is less work than finding a range.
  if alphabet.size == 64 and Ranges.find(alphabet) is some(ranges) { return :ranges(ranges) }
  :tables
}

// An alphabet that begins with two ranges of consecutive characters, such as A-Z and a-z, and has
// no more than 14 characters after them. Each range, and each of those, has a slot in `offsets`,
// which holds the distance from a value to its character.
pub type Ranges { last_of_first: u8, last_of_second: u8, offsets: Table }

fn Ranges.find(alphabet: [u8]) -> Ranges? {
  require alphabet.size == 64
  claim if result is some(ranges) { ranges.letters() == alphabet }

  last_of_first = last_of_range(alphabet, 0)
  last_of_second = last_of_range(alphabet, min(last_of_first + 1, alphabet.size - 1))
  if alphabet.size - 1 - last_of_second > 14 { return none }

  var ranges = Ranges {
    last_of_first: u8(last_of_first),
    last_of_second: u8(last_of_second),
    offsets: [0; 16],
  }

  for value, character in alphabet {
    invariant every done in 0..value { ranges.letter(u8(done)) == alphabet[done] }

    ranges.offsets[ranges.slot(u8(value))] = character -% u8(value)
  }

  ranges
}

fn last_of_range(alphabet: [u8], first: Size) -> Size {
  require first < alphabet.size
  claim first <= result < alphabet.size
  claim every at in first..=result { alphabet[at] - at == alphabet[first] - first }

  var last = first
  while last + 1 < alphabet.size and Int(alphabet[last + 1]) == Int(alphabet[last]) + 1 {
    last += 1
  }

  last
}

// The comparison is signed because x86 has no unsigned one.
inline fn Ranges.slot(self, value: u8) -> u8 {
  claim result == @slot_of(value)

  is_past_first = i8.wrap(value) > i8.wrap(@last_of_first)
  value.saturating_sub(@last_of_second) -% if is_past_first { 255 } else { 0 }
}

// This says what `slot` returns, and mustn't just call it. The `proved require` of `Speller.spell`
// depends on this, through `letters`. When another program is proved, such a requirement is of no
// use if it calls ordinary code, and then that program can't say `must not panic`.
spec fn Ranges.slot_of(self, value: u8) -> u8 {
  u8(max(value - @last_of_second, 0))
    +% if i8.wrap(value) > i8.wrap(@last_of_first) { 1 } else { 0 }
}

spec fn Ranges.letter(self, value: u8) -> u8 { looked_up(@offsets, @slot_of(value)) +% value }

// Turns a row of values into their characters.
trait Speller<lanes> {
  // The characters that it writes, in the order of their values.
  spec letters(self) -> [u8]

  spell(self, values: [u8; lanes], bits: Bits) -> [u8; lanes]
    proved require @letters().size == 1 << bits
    claim every k in 0..lanes {
      if lanes == 64 or values[k] < 1 << bits { result[k] == @letters()[values[k] % (1 << bits)] }
    }
}

Ranges is Speller<32> {
  spec fn letters(self) -> [u8] {
    claim result.size == 64
    claim every value in 0..64 { result[value] == @letter(u8(value)) }

    range_list(0, 64).map(value => @letter(u8.wrap(value)))
  }

  inline fn spell(self, values: [u8; 32], _bits: Bits) -> [u8; 32] {
    var slots = [u8(0); 32]
    for k in 0..32 { slots[k] = @slot(values[k]) }
    var row = lookup_row(@offsets, slots)
    for k in 0..32 { row[k] = row[k] +% values[k] }
    row
  }
}

Plan is Speller<32> {
  spec fn letters(self) -> [u8] { @alphabet }

  inline fn spell(self, values: [u8; 32], bits: Bits) -> [u8; 32] {
    widen(@chain.get_row(values, first: 0, used: (1 << bits) / 16))
  }
}

Plan is Speller<64> {
  spec fn letters(self) -> [u8] { @alphabet }

  inline fn spell(self, values: [u8; 64], _bits: Bits) -> [u8; 64] {
    var row = [u8(0); 64]
    for k in 0..64 { row[k] = @characters[values[k] & 63] }
    row
  }
}

inline fn widen<lanes>(characters: [Ascii; lanes]) -> [u8; lanes] {
  var row = [u8(0); lanes]
  for k in 0..lanes { row[k] = characters[k] }
  row
}

// A pass makes this many characters.
const pass_size = 256

pub spec fn Plan.characters_for(self, bytes: [u8]) -> [u8] { encoded(@alphabet, @bits, bytes) }

// Appends a character for every `bits` bits. Zero bits fill out the last one.
pub fn Plan.encode(self, bytes: [u8], edit out: List<u8>) {
  claim out == old out + @characters_for(bytes)

  if bytes.size < min_short { return @encode_plainly(bytes, edit out) }
  if bytes.size < pass_size / 8 * @bits { return @encode_short(bytes, edit out) }

  used = match @bits {
    4 => @encode_long<4>(bytes, edit out)
    5 => @encode_long<5>(bytes, edit out)
    else => @encode_long<6>(bytes, edit out)
  }

  proof encoded_grows(@alphabet, @bits, bytes, used, bytes.size)
  @encode_plainly(bytes[used..], edit out)
}

fn Plan.encode_plainly(self, bytes: [u8], edit out: List<u8>) {
  claim out == old out + @characters_for(bytes)

  var held: u64 = 0, held_bits = 0
  spec var count = 0
  for at, byte in bytes {
    invariant 0 <= held_bits < @bits and count >= 0 and count * @bits + held_bits == 8 * at
    invariant u8.wrap(held) == item(bytes, at - 1)
    invariant out == old out + @characters_for(bytes)[..count]

    held = (held <<% 8) | byte
    held_bits += 8
    while held_bits >= @bits {
      invariant out == old out + @characters_for(bytes)[..count]

      held_bits -= @bits
      proof held_value(held, held_bits, @bits, bytes, at, count)
      out.push(@characters[(held >> held_bits) & 63])
      spec count += 1
    }
  }

  proof if held_bits > 0 { last_held_value(held, held_bits, @bits, bytes, count) }
  if held_bits > 0 { out.push(@characters[(held <<% (@bits - held_bits)) & 63]) }
}

// Encodes the whole groups, and returns the number of bytes in them.
inline fn Plan.encode_long<bits>(self, bytes: [u8], edit out: List<u8>) -> Size {
  proved require @bits == bits
  claim result <= bytes.size and 8 * result % bits == 0
  claim out == old out + @characters_for(bytes[..result])

  match @method {
    :wide_table => encode_groups<Plan, bits, 64>(self, bytes, edit out)
    :ranges(ranges) if bits == 6 => encode_groups<Ranges, 6, 32>(ranges, bytes, edit out)
    else => encode_groups<Plan, bits, 32>(self, bytes, edit out)
  }
}

simd fn encode_groups<S: Speller<lanes>, bits, lanes>(
  speller: S,
  bytes: [u8],
  edit out: List<u8>,
) -> Size {
  proved require speller.letters().size == 1 << bits
  claim result <= bytes.size and 8 * result % bits == 0
  claim out == old out + encoded(speller.letters(), bits, bytes[..result])

  spec before = out
  characters = group_characters(bits)
  group_size = group_bytes(bits)
  groups = passes.run(
    bytes,
    group_size,
    pass_size / characters,
    edit out,
    characters,
    (_at, window, edit text) => {
      invariant 0 <= _at <= bytes.size and _at % group_size == 0
      invariant out == before + encoded(speller.letters(), bits, bytes[.._at])

      encode_pass<S, bits, lanes>(speller, window, edit text)
      proof encoded_grows(speller.letters(), bits, bytes, _at, _at + window.size)
      true
    },
  )

  groups * group_size
}

inline fn encode_pass<S: Speller<lanes>, bits, lanes>(
  speller: S,
  window: [u8],
  edit text: List<u8>,
) {
  proved require speller.letters().size == 1 << bits, window.size == pass_size / 8 * bits
  claim text == old text + encoded(speller.letters(), bits, window)

  var rows = [[u8(0); lanes]; pass_size / lanes]
  for row in 0..pass_size / lanes {
    invariant text == old text + encoded(speller.letters(), bits, window[..row * lanes / 8 * bits])

    at = row * lanes / 8 * bits
    rows[row] = row_at<S, bits, lanes>(speller, window, at, pass_size / 8 * bits)
    text.extend(rows[row])
    proof encoded_grows(speller.letters(), bits, window, at, at + lanes / 8 * bits)
  }
}

// Returns the characters for the bytes that `values_at` reads.
inline fn row_at<S: Speller<lanes>, bits, lanes>(
  speller: S,
  window: [u8],
  at: Int,
  size: Int,
) -> [u8; lanes] {
  proved require speller.letters().size == 1 << bits
  proved require window.size == size >= 64, 0 <= at <= size - lanes / 8 * bits
  claim result == encoded(speller.letters(), bits, window[at..at + lanes / 8 * bits])

  speller.spell(values_at<bits, lanes>(window, at, size), bits)
}

// Returns the values of the `lanes * bits / 8` bytes from `at`, in a window of `size` bytes. Both
// have to be constants once this is inlined.
inline fn values_at<bits, lanes>(window: [u8], at: Int, size: Int) -> [u8; lanes] {
  proved require window.size == size >= 64, 0 <= at <= size - lanes / 8 * bits
  claim every k in 0..lanes {
    (lanes == 64 or result[k] < 1 << bits)
      and result[k] % (1 << bits) == value_at(window[at..at + lanes / 8 * bits], bits, k)
  }

  var row = [u8(0); lanes], pairs = [u16(0); lanes / 2]
  if bits == 4 {
    // The product has a byte at the bottom and its low half at the top.
    for k in 0..lanes / 2 { pairs[k] = (u16(window[at + k]) *% 0x1001) >> 4 }
    for k in 0..lanes / 2 { row.store_le16(2 * k, pairs[k]) }
    return row
  }

  var loaded = [u8(0); lanes]
  if lanes == 64 {
    start = min(at, size - 64)
    for k in 0..lanes { loaded[k] = window[start + k] }
    for k in 0..lanes { row[k] = loaded[at - start + source_of(k, bits)] }
  } else {
    // AVX2 shuffles bytes within a cell. One load puts each cell's bytes in it, if they meet in the
    // middle.
    middle = at + 2 * bits
    low = max(middle - 16, 0)
    high = min(middle, size - 16)
    if high == low + 16 {
      for k in 0..lanes { loaded[k] = window[low + k] }
    } else {
      loaded = load_cells<lanes>(window, cell => if cell == 0 { low } else { high })
    }

    for k in 0..lanes {
      row[k] = loaded[at + source_of(k, bits) - (if k < 16 { low } else { high - 16 })]
    }
  }

  prove every k in 0..lanes { row[k] == window[at + source_of(k, bits)] }

  split_pairs<bits, lanes>(row)
}

// The bits of two neighboring characters never span more than two bytes. Each pair of lanes gets
// those bytes as a big-endian number.
inline fn source_of(lane: Int, bits: Int) -> Int { lane / 2 * bits / 4 + 1 - lane % 2 }

// One multiplication moves a pair's first value to its low byte, and another moves the second to
// its high byte.
inline fn first_factor(pair: Int, bits: Int) -> u16 { u16(1) << (bits + 2 * bits * pair % 8) }

inline fn second_factor(pair: Int, bits: Int) -> u16 {
  u16(1) << (2 * bits - 8 + 2 * bits * pair % 8)
}

// Each byte of the result keeps the bits that `mask` has.
inline fn split_pair(pair: u16, first: u16, second: u16, mask: u8) -> u16 {
  (u16.wrap((u32(pair) * u32(first)) >> 16) & u16(mask)) | ((pair *% second) & (u16(mask) << 8))
}

inline fn split_pairs<bits, lanes>(take row: [u8; lanes]) -> [u8; lanes] {
  claim every k in 0..lanes {
    (lanes == 64 or result[k] < 1 << bits) and result[k] % (1 << bits) == paired_value(row, bits, k)
  }

  var pairs = [u16(0); lanes / 2], firsts = [u16(0); lanes / 2], seconds = [u16(0); lanes / 2]
  for k in 0..lanes / 2 { firsts[k] = first_factor(k, bits) }
  for k in 0..lanes / 2 { seconds[k] = second_factor(k, bits) }

  // AVX-512's table ignores a value's unused bits.
  mask: u8 = if lanes == 64 { 255 } else { (1 << bits) - 1 }
  for k in 0..lanes / 2 {
    pairs[k] = split_pair(row.load_le16(2 * k), firsts[k], seconds[k], mask)
  }

  for k in 0..lanes / 2 { row.store_le16(2 * k, pairs[k]) }
  row
}
