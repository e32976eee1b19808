part of decoding

// The lemmas that the claims of the vector decoder rest on.

spec fn ends_with_values(held: u64, bits: Bits, first: u8, second: u8) -> Bool {
  held % (1 << (2 * bits)) == (Int(first) << bits) + second
    and first < 1 << bits
    and second < 1 << bits
}

// What shifting in value number `at` does.
proof fn held_byte(held: u64, values: [u8], bits: Bits, at: Int) {
  spec next = (held <<% bits) | values[at]
  spec count = at * bits % 8 + bits

  require 0 <= at < values.size, values[at] < 1 << bits
  require ends_with_values(held, bits, item(values, at - 2), item(values, at - 1))

  claim ends_with_values(next, bits, item(values, at - 1), values[at]) by { cases bits }
  claim if count >= 8 {
    u8.wrap(next >> (count - 8)) == byte_at(values, bits, at * bits / 8)
  }

  claim (at + 1) * bits / 8 == at * bits / 8 + count / 8, (at + 1) * bits % 8 == count % 8
}

proof fn shape_holds(bits: Bits) {
  spec shape = shapes[bits - 4]

  claim every k in 0..64 {
    shape.in_cell[k] == 0x70 + k % 16 and shape.in_step[k] == 0x80 + k
  }

  claim every k in 0..64 {
    shape.pair_weights[k] == if k % 2 == 0 { 1 << bits } else { 1 }
  }

  claim every k in 0..32 {
    shape.four_weights[k] == if k % 2 == 0 { 1 << (2 * bits) } else { 1 }
  }

  claim every k in 0..8 * bits { shape.order[k] == k / bits * 8 + bits - 1 - k % bits }
}

proof fn low_bits_are_clear(mask: u64) {
  claim every k in 0..64 { k >= mask.trailing_zeros() or not has_bit(mask, k) }
}

spec fn four_at(values: [u8], bits: Bits, at: Int) -> Int {
  (Int(item(values, at)) << (3 * bits))
    + (Int(item(values, at + 1)) << (2 * bits))
    + (Int(item(values, at + 2)) << bits)
    + item(values, at + 3)
}

spec fn two_fours(first: i32, second: i32) -> u64 {
  u64(u32.wrap(first)) | (u64(u32.wrap(second)) << 32)
}

spec fn eight_of(first: i32, second: i32, bits: Bits) -> u64 {
  (two_fours(first, second) <<% (4 * bits)) | (two_fours(first, second) >> 32)
}

proof fn eights_have_bytes(values: [u8], bits: Bits, fours: [i32], eights: [u64], numbers: [u8]) {
  require are_values(values, bits), values.size == numbers.size == 4 * fours.size == 8 * eights.size
  require every k in 0..fours.size { fours[k] == four_at(values, bits, 4 * k) }
  require every k in 0..eights.size { eights[k] == eight_of(fours[2 * k], fours[2 * k + 1], bits) }
  require every k in 0..numbers.size { numbers[k] == byte_of(eights[k / 8], k % 8) }
  claim every at in 0..eights.size * bits {
    item(numbers, at / bits * 8 + bits - 1 - at % bits) == byte_at(values, bits, at)
  } by {
    eight = at / bits

    eight_has_byte(values, bits, eight, at % bits, fours[2 * eight], fours[2 * eight + 1])
  }
}

proof fn eight_has_byte(values: [u8], bits: Bits, eight: Int, at: Int, first: i32, second: i32) {
  require are_values(values, bits), 0 <= eight, 8 * eight + 8 <= values.size, 0 <= at < bits
  require first == four_at(values, bits, 8 * eight), second == four_at(values, bits, 8 * eight + 4)
  claim byte_of(eight_of(first, second, bits), bits - 1 - at)
    == byte_at(values, bits, eight * bits + at)

  eight_is_number(first, second, bits, bits - 1 - at)
  number_has_byte(values, bits, eight, at)
}

proof fn eight_is_number(first: i32, second: i32, bits: Bits, place: Int) {
  require 0 <= first < 1 << (4 * bits), 0 <= second < 1 << (4 * bits), 0 <= place < bits
  claim byte_of(eight_of(first, second, bits), place)
      == (((Int(first) << (4 * bits)) + second) >> (8 * place)) % 256 by {
    cases bits, place
  }
}

proof fn number_has_byte(values: [u8], bits: Bits, eight: Int, at: Int) {
  spec number =
    (four_at(values, bits, 8 * eight) << (4 * bits)) + four_at(values, bits, 8 * eight + 4)

  require are_values(values, bits), 0 <= eight, 8 * eight + 8 <= values.size, 0 <= at < bits

  claim (number >> (8 * (bits - 1 - at))) % 256 == byte_at(values, bits, eight * bits + at)
}

proof fn decoded_part(alphabet: Alphabet, text: [u8], from: Int, to: Int) {
  require 0 <= from <= to <= text.size, from % 4 == 0, to % 4 == 0
  claim decoded(alphabet, 6, text[from..to]) == decoded(alphabet, 6, text)[from / 4 * 3..to / 4 * 3]
}

proof fn reads_one_line(
  alphabet: Alphabet,
  text: [u8],
  at: Int,
  length: Int,
  break_size: Int,
  before: [u8],
  after: [u8],
) {
  require alphabet.members.size == 64, length == 64 or length == 76, 1 <= break_size <= 2
  require 0 <= at <= text.size - length - break_size
  require decodes(alphabet, 6, text[at..at + length], before, after)
  require text[at + length..at + length + break_size] == lines.usual_characters(break_size)
  claim reads_usual(alphabet, text[at..at + length + break_size], length, break_size, before, after)

  line = text[at..at + length]
  reads_as_respelled(alphabet, line)
  encoded_undoes_decoded(alphabet.members, 6, respelled(alphabet, line))
}

proof fn reads_usual_grows(
  alphabet: Alphabet,
  text: [u8],
  from: Int,
  to: Int,
  length: Int,
  break_size: Int,
  before: [u8],
  middle: [u8],
  after: [u8],
) {
  require length == 64 or length == 76, 0 <= from <= to <= text.size
  require reads_usual(alphabet, text[..from], length, break_size, before, middle)
  require reads_usual(alphabet, text[from..to], length, break_size, middle, after)
  claim reads_usual(alphabet, text[..to], length, break_size, before, after)

  bytes = after[before.size..]
  done = middle.size - before.size
  usual_lines_grow(alphabet.members, bytes, done, bytes.size, length, break_size)
}

proof fn reads_usual_shrinks(
  alphabet: Alphabet,
  text: [u8],
  to: Int,
  from: Int,
  length: Int,
  break_size: Int,
  before: [u8],
  after: [u8],
) {
  spec kept = to / (length + break_size) * (length / 4 * 3)

  require length == 64 or length == 76, 1 <= break_size <= 2
  require 0 <= to <= from <= text.size, to % (length + break_size) == 0
  require reads_usual(alphabet, text[..from], length, break_size, before, after)

  claim after.size == before.size + from / (length + break_size) * (length / 4 * 3)

  claim 0 <= kept <= after.size - before.size
    and reads_usual(alphabet, text[..to], length, break_size, before, after[..before.size + kept])

  bytes = after[before.size..]
  prove respelled(alphabet, text[..to]) == respelled(alphabet, text[..from])[..to]
  usual_lines_size(alphabet.members, bytes, length, break_size)
  prove 0 <= kept <= bytes.size and kept % (length / 4 * 3) == 0

  usual_lines_grow(alphabet.members, bytes, kept, bytes.size, length, break_size)
}

proof fn cell_is_line_end(
  ends: [u8],
  cell: Int,
  alphabet: Alphabet,
  cells: [u8],
  window: [u8],
  at: Int,
) {
  require ends.size == cells.size, 0 <= cell < cells.size / 16, 0 <= at <= window.size - 76
  require is_data(alphabet, cells), cells[16 * cell..16 * cell + 16] == window[at + 60..at + 76]
  require if ends.size == 32 {
    bytes_in(ends, 6) == decoded(alphabet, 6, cells)
  } else {
    ends.size == 64 and every k in 0..48 {
      ends[place_in_groups(k, 6)] == byte_at(values_of(alphabet, cells), 6, k)
    }
  }

  claim is_line_end(ends, cell, alphabet, window, at)

  decoded_part(alphabet, cells, 16 * cell, 16 * cell + 16)
  prove every k in 0..12 {
    place_in_groups(12 * cell + k, 6) == 16 * cell + place_in_groups(k, 6)
  }
}
