// What it means to write bytes as characters, for claims. Nothing here is ever compiled.
//
// The bytes are one string of bits, highest first. Each character stands for the next `bits` of
// them.

// The number of bits that one character stands for.
pub type Bits = Int where 4 <= it <= 6

// A list reads as zeros past its end.
pub spec fn item(list: [u8], at: Int) -> u8 {
  if 0 <= at < list.size { list[at] } else { 0 }
}

// The `bits` bits of two bytes that come after the first `skipped`.
pub spec fn bits_of(first: u8, second: u8, skipped: Int, bits: Bits) -> u8 {
  opaque

  require 0 <= skipped <= 16 - bits
  claim result < 1 << bits

  u8(((Int(first) * 256 + second) >> (16 - bits - skipped)) % (1 << bits))
}

// The value of character number `at`.
pub spec fn value_at(bytes: [u8], bits: Bits, at: Int) -> u8 {
  require at >= 0

  bits_of(item(bytes, at * bits / 8), item(bytes, at * bits / 8 + 1), at * bits % 8, bits)
}

// The characters for `bytes`, with no padding or line breaks.
pub spec fn encoded(alphabet: [u8], bits: Bits, bytes: [u8]) -> [u8] {
  opaque

  claim result.size == (8 * bytes.size + bits - 1) / bits
  claim every at in 0..result.size { result[at] == item(alphabet, value_at(bytes, bits, at)) }

  range_list(0, (8 * bytes.size + bits - 1) / bits)
    .map(at => item(alphabet, value_at(bytes, bits, at)))
}

// Whole groups can be encoded apart from what follows them.
pub proof fn encoded_joins(alphabet: [u8], bits: Bits, front: [u8], back: [u8]) {
  require 8 * front.size % bits == 0
  claim encoded(alphabet, bits, front + back)
    == encoded(alphabet, bits, front) + encoded(alphabet, bits, back)
}

// The same, for a loop that has done `bytes[..from]`.
pub proof fn encoded_grows(alphabet: [u8], bits: Bits, bytes: [u8], from: Int, to: Int) {
  require 0 <= from <= to <= bytes.size, 8 * from % bits == 0
  claim encoded(alphabet, bits, bytes[..to])
    == encoded(alphabet, bits, bytes[..from]) + encoded(alphabet, bits, bytes[from..to])
}

pub spec fn is_distinct(alphabet: [u8]) -> Bool {
  every i in 0..alphabet.size {
    every j in 0..i { alphabet[j] != alphabet[i] }
  }
}

// A character's position in the alphabet, or 128 if it isn't there.
pub spec fn value_of(alphabet: [u8], character: u8) -> u8 {
  opaque

  claim result == 128 or result < min(alphabet.size, 64) and alphabet[result] == character
  claim if alphabet.size <= 64 { (result == 128) == not alphabet.has(character) }

  if alphabet.find_where(member => member == character) is some(at) and at < 64 {
    u8(at)
  } else {
    128
  }
}

// Every character is in the alphabet.
pub spec fn is_data(alphabet: [u8], text: [u8]) -> Bool {
  every at in 0..text.size { value_of(alphabet, text[at]) < 64 }
}

pub spec fn are_values(values: [u8], bits: Bits) -> Bool {
  every at in 0..values.size { values[at] < 1 << bits }
}

// The 8 bits of three values that come after the first `skipped`.
pub spec fn byte_of_values(first: u8, second: u8, third: u8, skipped: Int, bits: Bits) -> u8 {
  opaque

  require 0 <= skipped <= 4

  joined = (Int(first) << (2 * bits)) + (Int(second) << bits) + third % (1 << bits)
  u8((joined >> (3 * bits - 8 - skipped)) % 256)
}

pub spec fn byte_at(values: [u8], bits: Bits, at: Int) -> u8 {
  require at >= 0

  first = 8 * at / bits
  byte_of_values(
    item(values, first),
    item(values, first + 1),
    item(values, first + 2),
    8 * at % bits,
    bits,
  )
}

// The whole bytes that some values make.
pub spec fn packed(values: [u8], bits: Bits) -> [u8] {
  opaque

  claim result.size == values.size * bits / 8
  claim every at in 0..result.size { result[at] == byte_at(values, bits, at) }

  range_list(0, values.size * bits / 8).map(at => byte_at(values, bits, at))
}

pub spec fn values_of(alphabet: [u8], text: [u8]) -> [u8] {
  opaque

  claim result.size == text.size
  claim every at in 0..result.size { result[at] == value_of(alphabet, text[at]) }

  text.map(character => value_of(alphabet, character))
}

// The whole bytes that some characters stand for.
pub spec fn decoded(alphabet: [u8], bits: Bits, text: [u8]) -> [u8] {
  packed(values_of(alphabet, text), bits)
}

pub proof fn packed_prefix(values: [u8], bits: Bits, size: Int) {
  require 0 <= size <= values.size
  claim packed(values[..size], bits) == packed(values, bits)[..size * bits / 8]

  prove every at in 0..size * bits / 8 {
    byte_at(values[..size], bits, at) == byte_at(values, bits, at)
  }
}

pub proof fn packed_joins(front: [u8], back: [u8], bits: Bits) {
  require front.size * bits % 8 == 0
  claim packed(front + back, bits) == packed(front, bits) + packed(back, bits) by { cases bits }
}

// Whole groups can be decoded apart from what follows them.
pub proof fn decoded_joins(alphabet: [u8], bits: Bits, front: [u8], back: [u8]) {
  require front.size * bits % 8 == 0
  claim decoded(alphabet, bits, front + back)
    == decoded(alphabet, bits, front) + decoded(alphabet, bits, back)

  packed_joins(values_of(alphabet, front), values_of(alphabet, back), bits)
}

// The same, for a loop that has done `text[..from]`.
pub proof fn decoded_grows(alphabet: [u8], bits: Bits, text: [u8], from: Int, to: Int) {
  require 0 <= from <= to <= text.size, from * bits % 8 == 0
  claim decoded(alphabet, bits, text[..to])
    == decoded(alphabet, bits, text[..from]) + decoded(alphabet, bits, text[from..to])
  claim is_data(alphabet, text[..to])
    == (is_data(alphabet, text[..from]) and is_data(alphabet, text[from..to]))

  decoded_joins(alphabet, bits, text[..from], text[from..to])
}

// Says whether `text` is all in the alphabet, and `after` is `before` with its bytes appended.
pub spec fn decodes(alphabet: [u8], bits: Bits, text: [u8], before: [u8], after: [u8]) -> Bool {
  is_data(alphabet, text) and after == before + decoded(alphabet, bits, text)
}

// The last character of a short group has bits to spare, which the encoder leaves 0.
pub spec fn has_no_leftover(alphabet: [u8], bits: Bits, text: [u8]) -> Bool {
  text.size == 0 or value_of(alphabet, text[text.size - 1]) % (1 << (text.size * bits % 8)) == 0
}

pub spec fn can_end(bits: Bits, size: Int) -> Bool { size * bits % 8 < bits }

// No two texts stand for the same bytes.
pub proof fn encoded_undoes_decoded(alphabet: [u8], bits: Bits, text: [u8]) {
  require alphabet.size == 1 << bits, is_data(alphabet, text)
  require can_end(bits, text.size), has_no_leftover(alphabet, bits, text)
  claim encoded(alphabet, bits, decoded(alphabet, bits, text)) == text

  values = values_of(alphabet, text)
  prove every at in 0..text.size { value_at(packed(values, bits), bits, at) == values[at] } by {
    value_comes_back(values, bits, at)
  }
}

proof fn value_comes_back(values: [u8], bits: Bits, at: Int) {
  require are_values(values, bits), 0 <= at < values.size, can_end(bits, values.size)
  require values[values.size - 1] % (1 << (values.size * bits % 8)) == 0
  claim value_at(packed(values, bits), bits, at) == values[at]

  first = at * bits / 8
  prove value_at(packed(values, bits), bits, at) == bits_of(
    byte_at(values, bits, first),
    byte_at(values, bits, first + 1),
    at * bits % 8,
    bits,
  ) by {
    byte_past_end(values, bits, first + 1)
  }

  value_of_two_bytes(values, bits, at)
}

proof fn byte_past_end(values: [u8], bits: Bits, at: Int) {
  require are_values(values, bits), values.size > 0, can_end(bits, values.size), at >= 0
  require values[values.size - 1] % (1 << (values.size * bits % 8)) == 0
  claim item(packed(values, bits), at) == byte_at(values, bits, at) by {
    cases bits, values.size % 8, at < values.size * bits / 8
  }
}

proof fn value_of_two_bytes(values: [u8], bits: Bits, at: Int) {
  spec first = at * bits / 8

  require are_values(values, bits), 0 <= at < values.size

  claim bits_of(byte_at(values, bits, first), byte_at(values, bits, first + 1), at * bits % 8, bits)
    == values[at]
}

pub proof fn decoded_undoes_encoded(alphabet: [u8], bits: Bits, bytes: [u8]) {
  spec text = encoded(alphabet, bits, bytes)

  require alphabet.size == 1 << bits, is_distinct(alphabet)

  claim is_data(alphabet, text), can_end(bits, text.size), has_no_leftover(alphabet, bits, text)
  claim decoded(alphabet, bits, text) == bytes

  values = values_of(alphabet, text)
  prove every at in 0..text.size { values[at] == value_at(bytes, bits, at) }
  prove text.size * bits / 8 == bytes.size and can_end(bits, text.size)
  if text.size > 0 { last_value_has_no_leftover(bytes, bits, text.size) }
  prove every at in 0..bytes.size { byte_at(values, bits, at) == bytes[at] } by {
    byte_comes_back(bytes, bits, at)
  }
}

proof fn byte_comes_back(bytes: [u8], bits: Bits, at: Int) {
  spec first = 8 * at / bits

  require 0 <= at < bytes.size

  claim byte_of_values(
    value_at(bytes, bits, first),
    value_at(bytes, bits, first + 1),
    value_at(bytes, bits, first + 2),
    8 * at % bits,
    bits,
  ) == bytes[at]
}

proof fn last_value_has_no_leftover(bytes: [u8], bits: Bits, size: Int) {
  require size > 0, size == (8 * bytes.size + bits - 1) / bits
  claim value_at(bytes, bits, size - 1) % (1 << (size * bits % 8)) == 0
}
