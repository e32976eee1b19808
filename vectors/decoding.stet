// Turns characters into bytes, a vector at a time. It stops at anything that isn't in the alphabet,
// and leaves it to the caller to say whether that's padding, a line break or a fault. Here the
// alphabet includes its stand-ins.

part line_decoding, short_decoding, proofs/decoding

import ../model/alphabets {
  Alphabet, decoded, decoded_grows, decoded_prefix, decodes, is_data, reads_as_respelled, respelled,
  value_of, values_of,
}
import ../model/groups {
  Bits, are_values, byte_at, encoded_undoes_decoded, is_distinct, item, packed, packed_joins,
  packed_prefix,
}
import ./lines { Layout, usual_lines, usual_lines_grow, usual_lines_size }
import ./lookup { cell_of, cell_starts, load_cells, shuffle_cells, store_cells }
import ./passes
import ./sizes { group_bytes, group_characters }
import ./translators { FewTables, Ranges, Tables, Translator, are_marks, is_clear, strays }
import ./values { Values }

// How the characters of one alphabet are turned into values.
pub type Plan {
  pub readonly bits: Bits,
  // Rounds a number of characters down to whole groups.
  group_mask: Int,
  pub readonly values: Values,
  pub readonly method: Method,
}
  claim @values.alphabet.members.size == 1 << @bits and @group_mask == -group_characters(@bits)
  claim is_method_for(@method, @values.alphabet)

pub type Method = ranges(Ranges) | few_tables(FewTables) | tables(Tables) | wide_table

spec fn is_method_for(method: Method, alphabet: Alphabet) -> Bool {
  match method {
    :ranges(ranges) => ranges.letters() == alphabet
    :few_tables(tables) => tables.letters() == alphabet
    :tables(tables) => tables.letters() == alphabet
    :wide_table => true
  }
}

pub fn Plan.new(alphabet: [u8], use_avx512: Bool) -> Plan {
  require alphabet.size == 16 or alphabet.size == 32 or alphabet.size == 64
  require alphabet.is_ascii()
  claim result.values.alphabet == Alphabet { members: alphabet }

  bits = alphabet.size.trailing_zeros()
  values = Values.new(alphabet)
  Plan {
    bits,
    group_mask: -group_characters(bits),
    values,
    method: choose_method(alphabet, values, use_avx512),
  }
}

// Returns a plan for the same `alphabet` and processor, which reads each character as its entry in
// `read_as`.
pub fn Plan.with_stand_ins(self, alphabet: [u8], read_as: [Ascii; 128]) -> Plan {
  require alphabet.size == 1 << @bits, alphabet.is_ascii()
  claim result.bits == @bits and result.values.alphabet == Alphabet { members: alphabet, read_as }

  values = Values.new(alphabet).with_stand_ins(read_as)
  var characters = copy alphabet
  for character, member in read_as {
    invariant characters.is_ascii() and alphabet.is_prefix_of(characters)
    invariant every earlier in 0..character {
      read_as[earlier] == earlier or characters.has(u8(earlier))
    }

    if member != character { characters.push(u8(character)) }
  }

  Plan { ..self, values, method: choose_method(characters, values, @method is :wide_table) }
}

fn choose_method(characters: [u8], values: Values, use_avx512: Bool) -> Method {
  require characters.is_ascii()
  proved require values.are_all_in(characters)
  claim is_method_for(result, values.alphabet)

  // AVX-512 reads a table of 128 bytes in one instruction, which no arithmetic can beat.
  if use_avx512 { return :wide_table }
  if Ranges.find(characters, values) is some(ranges) { return :ranges(ranges) }
  if FewTables.find(characters, values) is some(tables) { return :few_tables(tables) }
  :tables(Tables.new(values))
}

pub spec fn Plan.reads(self, text: [u8], before: [u8], after: [u8]) -> Bool {
  decodes(@values.alphabet, @bits, text, before, after)
}

// A pass reads this many characters.
const pass_size = 256

// Appends the bytes of the whole groups of the alphabet's characters that `text` begins with, and
// returns the number of characters in those groups.
pub fn Plan.decode(self, text: [u8], edit out: List<u8>) -> Size {
  claim result <= text.size and result * @bits % 8 == 0
  claim @reads(text[..result], old out, out)

  // Padding is common, and would make the vector code give up on a whole pass.
  var size = text.size & @group_mask
  if size > 0 and @values.get(text[size - 1]) is none { size = (size - 1) & @group_mask }

  var used: Size = 0
  if size >= pass_size {
    used = match @bits {
      4 => @decode_long<4>(text[..size], edit out)
      5 => @decode_long<5>(text[..size], edit out)
      else => @decode_long<6>(text[..size], edit out)
    }
  } else if size >= min_short and @decode_short(text[..size], edit out) {
    used = size
  }

  prove used <= size and used * @bits % 8 == 0 and @reads(text[..used], old out, out)
  if used == size { return size }

  // There's too little for vectors, or there's a stray in the next pass.
  start = out.size
  run = @decode_plainly(text[used..size], edit out)
  whole = run & @group_mask
  prove 0 <= whole <= run and whole * @bits % 8 == 0 by { cases @bits }
  out.truncate(start + whole * @bits / 8)
  proof decoded_prefix(@values.alphabet, @bits, text[used..size][..run], whole)
  prove text[used..size][..run][..whole] == text[used..used + whole]
  proof decoded_grows(@values.alphabet, @bits, text, used, used + whole)
  used + whole
}

// Appends the whole bytes for the run of the alphabet's characters that `text` begins with, and
// returns its size.
fn Plan.decode_plainly(self, text: [u8], edit out: List<u8>) -> Size {
  claim result <= text.size and @reads(text[..result], old out, out)

  spec values = values_of(@values.alphabet, text)
  var held: u64 = 0, held_bits = 0
  for at, character in text {
    invariant held_bits == at * @bits % 8 and is_data(@values.alphabet, text[..at])
    invariant ends_with_values(held, @bits, item(values, at - 2), item(values, at - 1))
    invariant out == old out + packed(values, @bits)[..at * @bits / 8]

    proof decoded_prefix(@values.alphabet, @bits, text, at)
    value = @values.get(character) else return at
    proof held_byte(held, values, @bits, at)
    held = (held <<% @bits) | value
    held_bits += @bits
    if held_bits >= 8 {
      held_bits -= 8
      out.push(u8.wrap(held >> held_bits))
    }
  }

  text.size
}

inline fn Plan.decode_long<bits>(self, text: [u8], edit out: List<u8>) -> Size {
  proved require @bits == bits
  claim result <= text.size and result * bits % 8 == 0 and @reads(text[..result], old out, out)

  match @method {
    :ranges(ranges) => decode_groups<Ranges, bits, 32>(ranges, text, edit out)
    :few_tables(tables) => decode_groups<FewTables, bits, 32>(tables, text, edit out)
    :tables(tables) => decode_groups<Tables, bits, 32>(tables, text, edit out)
    :wide_table => decode_groups<Values, bits, 64>(@values, text, edit out)
  }
}

simd fn decode_groups<T: Translator<lanes>, bits, lanes>(
  translator: T,
  text: [u8],
  edit out: List<u8>,
) -> Size {
  proved require translator.letters().members.size == 1 << bits
  claim result <= text.size and result * bits % 8 == 0
  claim decodes(translator.letters(), bits, text[..result], old out, out)

  spec before = out
  characters = group_characters(bits)
  groups = passes.run(
    text,
    characters,
    pass_size / characters,
    edit out,
    group_bytes(bits),
    (_at, window, edit bytes) => {
      invariant decodes(translator.letters(), bits, text[.._at], before, out)

      // The last pass may start before this one's end.
      spec end = _at + pass_size
      spec next = min(end, text.size / characters * characters - pass_size)
      proof decoded_grows(translator.letters(), bits, text, _at, end)
      proof decoded_grows(translator.letters(), bits, text, next, end)
      decode_pass<T, bits, lanes>(translator, window, edit bytes)
    },
  )

  groups * characters
}

inline fn decode_pass<T: Translator<lanes>, bits, lanes>(
  translator: T,
  window: [u8],
  edit bytes: List<u8>,
) -> Bool {
  proved require translator.letters().members.size == 1 << bits, window.size == pass_size
  claim (old bytes).is_prefix_of(bytes)
  claim if result {
    decodes(translator.letters(), bits, window, old bytes, bytes)
  }

  start = bytes.size

  // AVX2 is fastest if it stores each cell over the last one's junk, which needs room made first.
  if lanes == 32 { bytes.extend([u8(0); pass_size / 8 * bits + 16]) }

  var rows = [[u8(0); lanes]; pass_size / lanes], marks = [u8(0); lanes]
  for row in 0..pass_size / lanes {
    invariant if is_clear(marks) {
      decodes(
        translator.letters(),
        bits,
        window[..row * lanes],
        old bytes,
        bytes[..start + row * lanes / 8 * bits],
      )
    }

    rows[row] = values_at<T, lanes>(translator, window, row * lanes, edit marks)
    packed_row = pack<bits, lanes>(rows[row])
    if lanes == 32 {
      store_row(packed_row, bits, edit bytes, start + row * 4 * bits)
    } else {
      bytes.extend(packed_row[..8 * bits])
    }

    proof decoded_grows(translator.letters(), bits, window, row * lanes, (row + 1) * lanes)
  }

  bytes.truncate(start + pass_size / 8 * bits)
  strays<T, lanes>(translator, marks) == 0
}

// Returns the values of a row of characters, and marks any strays.
inline fn values_at<T: Translator<lanes>, lanes>(
  translator: T,
  text: [u8],
  at: Int,
  edit marks: [u8; lanes],
) -> [u8; lanes] {
  proved require 0 <= at <= text.size - lanes, are_marks(marks)
  claim are_marks(marks)
  claim if is_clear(marks) {
    is_clear(old marks)
      and is_data(translator.letters(), text[at..at + lanes])
      and result == values_of(translator.letters(), text[at..at + lanes])
      and every k in 0..lanes { result[k] < translator.letters().members.size }
  }

  var row = [u8(0); lanes]
  for k in 0..lanes { row[k] = text[at + k] }
  translator.translate(edit row, edit marks)
  row
}

// The bytes that a packed row holds.
spec fn bytes_in(row: [u8], bits: Bits) -> [u8] {
  require row.size == 32 or row.size == 64

  if row.size == 64 { row[..8 * bits] } else { row[..2 * bits] + row[16..16 + 2 * bits] }
}

// Stores a packed row of two cells at `start`, and some junk after it.
inline fn store_row<lanes>(row: [u8; lanes], bits: Bits, edit bytes: [u8], start: Int) {
  proved require lanes == 32, 0 <= start <= bytes.size - 2 * bits - 16
  claim bytes[..start + 4 * bits] == (old bytes)[..start] + bytes_in(row, bits)

  store_cells(row, edit bytes, cell => start + cell * 2 * bits)
}

// Packs a row of values into `lanes * bits / 8` bytes. With AVX-512 they're all at the start of the
// result, and otherwise each cell's are at the start of that cell.
inline fn pack<bits, lanes>(values: [u8; lanes]) -> [u8; lanes] {
  claim if are_values(values, bits) { bytes_in(result, bits) == packed(values, bits) }

  groups = join_groups<bits, lanes>(values)

  // The bytes of each number are reversed, and the gaps between numbers are closed.
  characters = group_characters(bits)
  size = group_bytes(bits)
  span = if lanes == 64 { 64 } else { 16 }
  var bytes = [u8(0); lanes]
  for k in 0..lanes {
    bytes[k] =
      groups[k / span * span + (k % span / size * characters + size - 1 - k % span % size) % span]
  }

  bytes
}

// Where `join_groups` leaves byte number `at`.
spec fn place_in_groups(at: Int, bits: Bits) -> Int {
  if bits == 4 {
    2 * at
  } else if bits == 5 {
    at / 5 * 8 + 4 - at % 5
  } else {
    at / 3 * 4 + 2 - at % 3
  }
}

// Makes each group of values into one little-endian number.
inline fn join_groups<bits, lanes>(values: [u8; lanes]) -> [u8; lanes] {
  claim if are_values(values, bits) {
    every at in 0..lanes / 8 * bits {
      result[place_in_groups(at, bits)] == byte_at(values, bits, at)
    }
  }

  // The clamp never changes a sum. With it and a row of weights, this is one instruction on x86.
  var weights = [i8(0); lanes], pairs = [i16(0); lanes / 2]
  for k in 0..lanes {
    weights[k] = if k % 2 == 0 { i8(1) << bits } else { 1 }
  }

  for k in 0..lanes / 2 {
    first = i32(values[2 * k]) * i32(weights[2 * k])
    second = i32(values[2 * k + 1]) * i32(weights[2 * k + 1])
    pairs[k] = i16((first + second).clamp(-32_768, 32_767))
  }

  var groups = [u8(0); lanes]
  if bits == 4 {
    for k in 0..lanes / 2 { groups.store_le16(2 * k, u16.wrap(pairs[k])) }
  } else {
    var fours = [i32(0); lanes / 4]
    for k in 0..lanes / 4 {
      fours[k] = i32(pairs[2 * k]) * (1 << (2 * bits)) +% i32(pairs[2 * k + 1])
    }

    for k in 0..lanes / 4 { groups.store_le32(4 * k, u32.wrap(fours[k])) }
  }

  if bits == 5 {
    var eights = [u64(0); lanes / 8]
    for k in 0..lanes / 8 { eights[k] = groups.load_le64(8 * k) }
    for k in 0..lanes / 8 { eights[k] = (eights[k] <<% 20) | (eights[k] >> 32) }
    for k in 0..lanes / 8 { groups.store_le64(8 * k, eights[k]) }
  }

  groups
}
