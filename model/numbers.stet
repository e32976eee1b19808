// An unfinished group as one number, which is how a decoder holds it. Nothing here is ever
// compiled.

import ./groups {
  Bits, byte_of_values, can_end, decoded, decoded_grows, has_no_leftover, is_data, item, value_of,
  values_of,
}
import ./reading { Reading, given, is_consistent, is_padded }
import ./writing { Rules }

// The values of the last `count` characters, with the last of them lowest.
pub spec fn number_of(alphabet: [u8], bits: Bits, characters: [u8], count: Int) -> Int {
  opaque

  decreases count
  claim result >= 0
  claim if count <= 0 { result == 0 }

  if count <= 0 or characters.is_empty() { return 0 }
  last = characters.size - 1
  (number_of(alphabet, bits, characters[..last], count - 1) << bits)
    + value_of(alphabet, characters[last]) % (1 << bits)
}

proof fn number_fits(alphabet: [u8], bits: Bits, characters: [u8], count: Int) {
  require 0 <= count <= 8
  decreases count
  claim number_of(alphabet, bits, characters, count) < 1 << (bits * count)

  if count > 0 and characters.size > 0 {
    number_fits(alphabet, bits, characters[..characters.size - 1], count - 1)
  }
}

// All that the model asks about the data can be told from its last group.
pub proof fn last_group(rules: Rules, state: Reading) {
  spec size = state.data.size % rules.group_size()
  spec number = number_of(rules.alphabet, rules.bits, state.data, size)

  require rules.is_sound(), is_consistent(rules, state)

  claim state.data.size * rules.bits % 8 == size * rules.bits % 8
  claim is_padded(rules, state) == ((size + state.pads) * rules.bits % 8 == 0)

  claim size + state.pads <= 8 and (size > 0 or state.pads == 0)
  claim 0 <= number < 1 << 40 by { cases rules.bits, size }
  claim if can_end(rules.bits, size) {
    has_no_leftover(rules.alphabet, rules.bits, state.data)
      == (number % (1 << (size * rules.bits % 8)) == 0)
  }

  claim decoded(rules.alphabet, rules.bits, state.data)
    == given(rules, state)
      + decoded(rules.alphabet, rules.bits, state.data[state.data.size - size..])

  number_fits(rules.alphabet, rules.bits, state.data, size)
  decoded_grows(rules.alphabet, rules.bits, state.data, state.data.size - size, state.data.size)
}

// What one more character does to the last group.
pub proof fn group_grows(rules: Rules, state: Reading, character: u8, after: Reading) {
  spec size = state.data.size % rules.group_size()

  require rules.is_sound(),
    value_of(rules.alphabet, character) < 64,
    after.data == state.data + [character]

  claim number_of(rules.alphabet, rules.bits, after.data, size + 1)
    == (number_of(rules.alphabet, rules.bits, state.data, size) << rules.bits)
      + value_of(rules.alphabet, character)

  claim if (size + 1) * rules.bits % 8 == 0 {
    after.data.size % rules.group_size() == 0
      and given(rules, after)
        == given(rules, state)
          + decoded(rules.alphabet, rules.bits, after.data[after.data.size - (size + 1)..])
  } else {
    after.data.size % rules.group_size() == size + 1 and given(rules, after) == given(rules, state)
  }

  prove after.data[..after.data.size - 1] == state.data
  start = state.data.size - size

  decoded_grows(rules.alphabet, rules.bits, after.data, start, after.data.size)
}

// The value of each character can be read from the number.
proof fn value_of_number(alphabet: [u8], bits: Bits, characters: [u8], count: Int, back: Int) {
  require alphabet.size == 1 << bits,
    is_data(alphabet, characters),
    0 <= back < count <= min(8, characters.size)
  decreases count
  claim (number_of(alphabet, bits, characters, count) >> (bits * back)) % (1 << bits)
    == value_of(alphabet, characters[characters.size - 1 - back])

  if back > 0 {
    value_of_number(alphabet, bits, characters[..characters.size - 1], count - 1, back - 1)
  }
}

pub proof fn byte_of_number(alphabet: [u8], bits: Bits, characters: [u8], count: Int, at: Int) {
  spec number = number_of(alphabet, bits, characters, count)

  require alphabet.size == 1 << bits,
    is_data(alphabet, characters),
    0 <= count <= min(8, characters.size)
  require 0 <= at < count * bits / 8

  claim decoded(alphabet, bits, characters[characters.size - count..])[at]
    == (number >> (count * bits - 8 - 8 * at)) % 256

  values = values_of(alphabet, characters[characters.size - count..])
  prove every k in 0..count {
    values[k] == (number >> (bits * (count - 1 - k))) % (1 << bits)
  } by {
    value_of_number(alphabet, bits, characters, count, count - 1 - k)
  }

  first = 8 * at / bits
  prove first + 1 < count
  byte_of_digits(
    u64(number),
    bits,
    count,
    at,
    values[first],
    values[first + 1],
    item(values, first + 2),
  )
}

proof fn byte_of_digits(
  number: u64,
  bits: Bits,
  count: Int,
  at: Int,
  first: u8,
  second: u8,
  third: u8,
) {
  spec later = count - 1 - 8 * at / bits

  require count <= 8, 0 <= at < count * bits / 8, later >= 1
  require first == (number >> (bits * later)) % (1 << bits)
  require second == (number >> (bits * (later - 1))) % (1 << bits)
  require third == if later >= 2 { (number >> (bits * (later - 2))) % (1 << bits) } else { 0 }

  claim byte_of_values(first, second, third, 8 * at % bits, bits)
    == (number >> (count * bits - 8 - 8 * at)) % 256
}
