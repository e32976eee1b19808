// The value of each character of an alphabet.

// Any entry with this bit set stands for a character that isn't in the alphabet.
const absent: u8 = 128

pub type Values { pub readonly table: [u8; 128] }

pub fn Values.new(alphabet: [u8]) -> Values {
  require alphabet.size <= 64, alphabet.all(character => character < 128)

  var table = [absent; 128]
  for value, character in alphabet { table[character] = u8(value) }
  Values { table }
}

pub fn Values.get(self, character: u8) -> u8? {
  value = try @table.get(character)
  if value < absent { value } else { none }
}
