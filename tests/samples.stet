// Alphabets and data for the tests and the benchmark.

import printable
import random

pub const bcrypt = "./ABCDEFGHIJKLMNOPQRSTUVWXYZabcdefghijklmnopqrstuvwxyz0123456789"
pub const crockford = "0123456789ABCDEFGHJKMNPQRSTVWXYZ"

pub const alphabets: List<Text> = [
  printable.base16,
  printable.base32,
  printable.base32_hex,
  printable.base64,
  printable.base64_url,
  bcrypt,
  crockford,
  "0123456789abcdef",
  "cbdefghijklnrtuv",
  " !\"#$%&'()*+,-.~",
  "ybndrfg8ejkmcpqxot1uwisza345h769",
  "-0123456789ABCDEFGHIJKLMNOPQRSTUVWXYZ_abcdefghijklmnopqrstuvwxyz",
]

pub fn bytes(edit rng: random.Rng, size: Size) -> List<u8> {
  List.filled_by(size, _ => u8(rng.below(256)))
}

// Returns the printable characters that aren't in `alphabet`, and so could be its padding.
pub fn outside(alphabet: Str) -> List<u8> {
  List.filled_by(95, at => u8(32 + at)).filter(character => not alphabet.has(character))
}

// Returns an alphabet that's made of ranges in a random order. There may be anything from one of
// them to one for each character.
pub fn any_alphabet(edit rng: random.Rng) -> Text {
  var unused = outside(""), alphabet = List<u8>()
  size = 16 << rng.below(3)
  longest = [1, 4, 32, 64][rng.below(4)]
  while alphabet.size < size {
    length = min(1 + rng.below(longest), size - alphabet.size)
    start = rng.below(unused.size - length + 1)
    alphabet.extend(unused[start..start + length])
    unused.remove_range(start, start + length)
  }

  alphabet.utf8_lossy()
}
