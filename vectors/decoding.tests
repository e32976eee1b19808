import random
import /tests/plain { Settings }
import /tests/samples

// The decoder would hide vector code that gave up early, so this checks how far it gets.
fn expect_stop_near_each_stray(alphabet: Str, use_avx512: Bool, edit rng: random.Rng) {
  plan = Plan.new(alphabet, Values.new(alphabet), use_avx512)
  (bits, characters, size) = match alphabet.size {
    16 => (4, 2, 1)
    32 => (5, 8, 5)
    else => (6, 4, 3)
  }

  bytes = samples.bytes(edit rng, 560 / characters * size)
  text = plain.encode(Settings { alphabet, padding: :omitted }, bytes)
  for groups in min_short / characters..=text.size / characters {
    var out = copy "kept".bytes
    expect plan.decode(bits, text[..groups * characters], edit out) == groups * characters
    expect out == concat(["kept", bytes[..groups * size]])
  }

  for byte in 0..256 {
    if alphabet.bytes.has(u8(byte)) { continue }
    var damaged = copy text[..[160, text.size][rng.below(2)]], out = copy "kept".bytes
    at = rng.below(damaged.size)
    damaged[at] = u8(byte)
    used = plan.decode(bits, damaged, edit out)
    expect at - pass_size < used <= at and used % characters == 0
    expect out == concat(["kept", bytes[..used / characters * size]])
  }

  var out = List<u8>()
  expect plan.decode(bits, alphabet, edit out) == alphabet.size
  expect out == plain.decode(Settings { alphabet, padding: :omitted }, alphabet).bytes
}

test "known alphabets are decoded up to the end, or nearly to any other byte" {
  var rng = random.new(1)
  expect_stop_near_each_stray(each(samples.alphabets), each(false, true), edit rng)
}

test "any alphabet is decoded up to the end, or nearly to any other byte" (
  seed: u64,
  use_avx512: Bool,
) {
  var rng = random.new(seed)
  alphabet = samples.any_alphabet(edit rng)
  expect_stop_near_each_stray(alphabet, use_avx512, edit rng)
}
