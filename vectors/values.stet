// The value of each character of an alphabet.

import ../model/groups { is_distinct, value_of }

// Any entry with this bit set stands for a character that isn't in the alphabet.
const absent: u8 = 128

pub type Values { pub readonly table: [u8; 128], pub readonly alphabet: ProofOnly<List<u8>> }
  claim every character: u8 {
    value_of(@alphabet, character) == if character < 128 { @table[character] } else { absent }
  }

pub fn Values.new(alphabet: [u8]) -> Values {
  require alphabet.size <= 64, alphabet.is_ascii()
  proved require is_distinct(alphabet)
  claim result.alphabet == alphabet

  // A character has a value exactly if it's in the alphabet, and that value is its position there.
  claim every character: u8 {
    match result.get(character) {
      some(value) => value < alphabet.size and alphabet[value] == character
      none => not alphabet.has(character)
    }
  }

  var table = [absent; 128]
  for value, character in alphabet { table[character] = u8(value) }

  Values { table, alphabet: proof_only(alphabet) }
}

// Gives each character the value of the one that it's read as.
pub fn Values.with_stand_ins(self, read_as: [Ascii; 128]) -> Values {
  var table = [absent; 128]
  for character, member in read_as { table[character] = @table[member] }

  Values { ..self, table }
}

pub fn Values.get(self, character: u8) -> u8? {
  value = try @table.get(character)
  if value < absent { value } else { none }
}
