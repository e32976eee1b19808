// What it means to write bytes as characters, for claims. Nothing here is ever compiled.
//
// The bytes are one string of bits, highest first. Each character stands for the next `bits` of
// them.

// The number of bits that one character stands for.
pub type Bits = Int where 4 <= it <= 6

// A list reads as zeros past its end.
pub spec fn item(list: [u8], at: Int) -> u8 {
  if 0 <= at < list.size { list[at] } else { 0 }
}

// The `bits` bits of two bytes that come after the first `skipped`.
pub spec fn bits_of(first: u8, second: u8, skipped: Int, bits: Bits) -> u8 {
  opaque

  require 0 <= skipped <= 16 - bits
  claim result < 1 << bits

  u8(((Int(first) * 256 + second) >> (16 - bits - skipped)) % (1 << bits))
}

// The value of character number `at`.
pub spec fn value_at(bytes: [u8], bits: Bits, at: Int) -> u8 {
  require at >= 0

  bits_of(item(bytes, at * bits / 8), item(bytes, at * bits / 8 + 1), at * bits % 8, bits)
}

// The characters for `bytes`, with no padding or line breaks.
pub spec fn encoded(alphabet: [u8], bits: Bits, bytes: [u8]) -> [u8] {
  opaque

  claim result.size == (8 * bytes.size + bits - 1) / bits
  claim every at in 0..result.size { result[at] == item(alphabet, value_at(bytes, bits, at)) }

  range_list(0, (8 * bytes.size + bits - 1) / bits)
    .map(at => item(alphabet, value_at(bytes, bits, at)))
}

// Whole groups can be encoded apart from what follows them.
pub proof fn encoded_joins(alphabet: [u8], bits: Bits, front: [u8], back: [u8]) {
  require 8 * front.size % bits == 0
  claim encoded(alphabet, bits, front + back)
      == encoded(alphabet, bits, front) + encoded(alphabet, bits, back) by {
    cases bits
  }
}

// The same, for a loop that has done `bytes[..from]`.
pub proof fn encoded_grows(alphabet: [u8], bits: Bits, bytes: [u8], from: Int, to: Int) {
  require 0 <= from <= to <= bytes.size, 8 * from % bits == 0
  claim encoded(alphabet, bits, bytes[..to])
    == encoded(alphabet, bits, bytes[..from]) + encoded(alphabet, bits, bytes[from..to])

  encoded_joins(alphabet, bits, bytes[..from], bytes[from..to])
  prove bytes[..from] + bytes[from..to] == bytes[..to]
}

pub spec fn is_distinct(alphabet: [u8]) -> Bool {
  every i in 0..alphabet.size {
    every j in 0..i { alphabet[j] != alphabet[i] }
  }
}

// A character's position in the alphabet, or 128 if it isn't there.
pub spec fn value_of(alphabet: [u8], character: u8) -> u8 {
  opaque

  claim result == 128 or result < min(alphabet.size, 64) and alphabet[result] == character
  claim if alphabet.size <= 64 { (result == 128) == not alphabet.has(character) }

  if alphabet.find_where(member => member == character) is some(at) and at < 64 {
    u8(at)
  } else {
    128
  }
}
