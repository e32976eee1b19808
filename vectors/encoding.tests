import random
import /tests/plain { Settings }
import /tests/samples

fn expect_plain_answer(alphabet: Str, bytes: [u8]) {
  plan = Plan.new(alphabet)
  var out = copy "kept".bytes
  match alphabet.size {
    16 => plan.encode<4>(bytes, edit out)
    32 => plan.encode<5>(bytes, edit out)
    else => plan.encode<6>(bytes, edit out)
  }

  expect out == concat(["kept", plain.encode(Settings { alphabet, padding: :omitted }, bytes)])
}

test "every size around the ends of rows matches the plain version" {
  alphabet = each(samples.alphabets)
  var rng = random.new(1)
  for size in 0..150 { expect_plain_answer(alphabet, samples.bytes(edit rng, size)) }
}

test "any alphabet matches the plain version" (seed: u64) {
  var rng = random.new(seed)
  alphabet = samples.any_alphabet(edit rng)
  expect_plain_answer(alphabet, samples.bytes(edit rng, 400))
}
