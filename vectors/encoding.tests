import random
import ../tests/plain { Settings }
import ../tests/samples

fn expect_plain_answer(alphabet: Str, use_avx512: Bool, bytes: [u8]) {
  plan = Plan.new(alphabet, use_avx512)
  var out = copy "kept".bytes
  plan.encode(bytes, edit out)
  expect out == concat(["kept", plain.encode(Settings { alphabet, padding: :omitted }, bytes)])
}

test "every size around the ends of rows and passes matches the plain version" {
  alphabet = each(samples.alphabets)
  use_avx512 = each(false, true)
  var rng = random.new(1)
  for size in 0..400 {
    expect_plain_answer(alphabet, use_avx512, samples.bytes(edit rng, size))
  }
}

test "any alphabet matches the plain version" (seed: u64, use_avx512: Bool) {
  var rng = random.new(seed)
  alphabet = samples.any_alphabet(edit rng)
  expect_plain_answer(alphabet, use_avx512, samples.bytes(edit rng, 400))
}

test "two ranges are used wherever they split, if at most 14 characters follow them" {
  rest = each(0, 1, 14, 15)
  first = each(1, 26, 48, 64 - rest)
  characters = List.filled_by(64, value => {
    u8(
      if value < first {
        62 + value
      } else if value < 64 - rest {
        63 + value
      } else {
        32 + 63 - value
      }
    )
  })

  // One range leaves the second to the first character that follows it.
  fits = rest <= 14 or first + rest == 64
  expect (Plan.new(characters, use_avx512: false).method is :ranges(_)) == fits

  // These bytes have every value in each of a group's four places.
  var bytes = List<u8>()
  for value in 0..64 { bytes.extend(u32(value * 0x04_1041).be_bytes()[1..]) }
  expect_plain_answer(characters.utf8_lossy(), false, bytes)
}
