// What it means to read characters that may stand in for others, for claims. This has the same
// names as groups.stet, which only knows an alphabet's own characters. Nothing here is ever
// compiled.

import ./groups { Bits, packed, packed_joins, packed_prefix }

// A character is read as its entry in `read_as`, or as itself if it has none. Those
// before the space, such as line breaks, are always themselves.
pub spec data Alphabet { members: [u8], read_as: [Ascii] = [] }

pub spec fn Alphabet.own(self, character: u8) -> u8 {
  if ' ' <= character < @read_as.size { @read_as[character] } else { character }
}

// A stand-in is printable, has no other use, and is read as a member.
pub spec fn Alphabet.suits(self, pad: u8?) -> Bool {
  every character: u8 {
    if @own(character) != character {
      32 <= character <= 126
        and pad != character
        and not @members.has(character)
        and @members.has(@own(character))
    }
  }
}

// The text with each stand-in replaced.
pub spec fn respelled(alphabet: Alphabet, text: [u8]) -> [u8] {
  opaque

  claim result.size == text.size
  claim every at in 0..result.size { result[at] == alphabet.own(text[at]) }

  text.map(character => alphabet.own(character))
}

pub proof fn respelled_part(alphabet: Alphabet, text: [u8], from: Int, to: Int) {
  require 0 <= from <= to <= text.size
  claim respelled(alphabet, text[from..to]) == respelled(alphabet, text)[from..to]
}

// A character's value, or 128 if it has none.
pub spec fn value_of(alphabet: Alphabet, character: u8) -> u8 {
  opaque

  claim result == 128 or result < min(alphabet.members.size, 64)

  groups.value_of(alphabet.members, alphabet.own(character))
}

// Every character has a value.
pub spec fn is_data(alphabet: Alphabet, text: [u8]) -> Bool {
  every at in 0..text.size { value_of(alphabet, text[at]) < 64 }
}

pub spec fn values_of(alphabet: Alphabet, text: [u8]) -> [u8] {
  opaque

  claim result.size == text.size
  claim every at in 0..result.size { result[at] == value_of(alphabet, text[at]) }

  text.map(character => value_of(alphabet, character))
}

// The whole bytes that some characters stand for.
pub spec fn decoded(alphabet: Alphabet, bits: Bits, text: [u8]) -> [u8] {
  packed(values_of(alphabet, text), bits)
}

// Says whether all of `text` has values, and `after` is `before` with its bytes appended.
pub spec fn decodes(alphabet: Alphabet, bits: Bits, text: [u8], before: [u8], after: [u8]) -> Bool {
  is_data(alphabet, text) and after == before + decoded(alphabet, bits, text)
}

// Reading stand-ins is the same as replacing them first.
pub proof fn reads_as_respelled(alphabet: Alphabet, text: [u8]) {
  claim values_of(alphabet, text) == groups.values_of(alphabet.members, respelled(alphabet, text))
  claim is_data(alphabet, text) == groups.is_data(alphabet.members, respelled(alphabet, text))
}

// Whole groups can be decoded apart from what follows them, in a loop that has done `text[..from]`.
pub proof fn decoded_grows(alphabet: Alphabet, bits: Bits, text: [u8], from: Int, to: Int) {
  require 0 <= from <= to <= text.size, from * bits % 8 == 0
  claim decoded(alphabet, bits, text[..to])
    == decoded(alphabet, bits, text[..from]) + decoded(alphabet, bits, text[from..to])
  claim is_data(alphabet, text[..to])
    == (is_data(alphabet, text[..from]) and is_data(alphabet, text[from..to]))

  packed_joins(values_of(alphabet, text[..from]), values_of(alphabet, text[from..to]), bits)
}

pub proof fn decoded_prefix(alphabet: Alphabet, bits: Bits, text: [u8], size: Int) {
  require 0 <= size <= text.size
  claim decoded(alphabet, bits, text[..size]) == decoded(alphabet, bits, text)[..size * bits / 8]

  packed_prefix(values_of(alphabet, text), bits, size)
}
