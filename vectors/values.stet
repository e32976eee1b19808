// The value of each character of an alphabet.

import ../model/alphabets { Alphabet, value_of }

// Any entry with this bit set stands for a character that isn't in the alphabet.
const absent: u8 = 128

pub type Values { pub readonly table: [u8; 128], pub readonly alphabet: ProofOnly<Alphabet> }
  claim every character: u8 {
    value_of(@alphabet, character) == if character < 128 { @table[character] } else { absent }
  }

pub fn Values.new(alphabet: [u8]) -> Values {
  require alphabet.size <= 64, alphabet.is_ascii()
  claim result.alphabet == Alphabet { members: alphabet }

  // A character has a value exactly if it's in the alphabet, and that value is its position there.
  claim every character: u8 {
    match result.get(character) {
      some(value) => value < alphabet.size and alphabet[value] == character
      none => not alphabet.has(character)
    }
  }

  // Going backward gives each character its first position, so the claims hold for any alphabet.
  var table = [absent; 128]
  for value, character in reverse alphabet {
    invariant every other in 0..128 {
      table[other]
        == if alphabet[value..].find(u8(other)) is some(at) { value + at } else { absent }
    }

    table[character] = u8(value)
  }

  Values { table, alphabet: proof_only(Alphabet { members: alphabet }) }
}

// Gives each character from the space on the value of the one that it's read as.
internal fn Values.with_stand_ins(self, read_as: [Ascii; 128]) -> Values {
  proved require @alphabet.read_as.is_empty()
  claim result.alphabet == Alphabet { members: @alphabet.members, read_as }

  var table = copy @table
  for character in 32..128 { table[character] = @table[read_as[character]] }

  Values { table, alphabet: proof_only(Alphabet { members: @alphabet.members, read_as }) }
}

// Says whether `characters` has every one that has a value.
pub spec fn Values.are_all_in(self, characters: [u8]) -> Bool {
  every character in 0..128 { @table[character] >= absent or characters.has(u8(character)) }
}

pub fn Values.get(self, character: u8) -> u8? {
  value = try @table.get(character)
  if value < absent { value } else { none }
}
