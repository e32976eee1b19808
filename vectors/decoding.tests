import random
import /tests/plain { Settings }
import /tests/samples

fn decode(plan: Plan, alphabet: Str, text: [u8]) -> (Int, List<u8>) {
  var out = List<u8>()
  used = match alphabet.size {
    16 => plan.decode<4>(text, edit out)
    32 => plan.decode<5>(text, edit out)
    else => plan.decode<6>(text, edit out)
  }

  (used, out)
}

// The decoder would hide vector code that gave up early, so this checks how far it gets.
fn expect_stop_at_each_stray(alphabet: Str, use_avx512: Bool, edit rng: random.Rng) {
  plan = Plan.new(alphabet, Values.new(alphabet), use_avx512)
  (characters, size) = match alphabet.size {
    16 => (2, 1)
    32 => (8, 5)
    else => (4, 3)
  }

  bytes = samples.bytes(edit rng, 160 / characters * size)
  text = plain.encode(Settings { alphabet, padding: :omitted }, bytes)
  for end in 0..=text.size {
    groups = end / characters
    expect decode(plan, alphabet, text[..end]) == (groups * characters, copy bytes[..groups * size])
  }

  for byte in 0..256 {
    if alphabet.bytes.has(u8(byte)) { continue }
    at = rng.below(text.size)
    var damaged = copy text
    damaged[at] = u8(byte)
    groups = at / characters
    expect decode(plan, alphabet, damaged) == (groups * characters, copy bytes[..groups * size])
  }

  expect decode(plan, alphabet, alphabet)
    == (alphabet.size, plain.decode(Settings { alphabet, padding: :omitted }, alphabet).bytes)
}

test "known alphabets are decoded up to the end, or to any other byte" {
  var rng = random.new(1)
  expect_stop_at_each_stray(each(samples.alphabets), each(false, true), edit rng)
}

test "any alphabet is decoded up to the end, or to any other byte" (seed: u64, use_avx512: Bool) {
  var rng = random.new(seed)
  alphabet = samples.any_alphabet(edit rng)
  expect_stop_at_each_stray(alphabet, use_avx512, edit rng)
}
