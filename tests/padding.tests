// Nothing may treat `=` as special, unless it's the format's padding.

import printable { Padding }
import random
import ./plain { Outcome, Settings }
import ./samples
import ./streams

// Each of these has `=`, and between them they use every way of translating.
const alphabets_with_equals: List<Text> = [
  "0123456789:;<=>?",
  "=" + printable.base32[1..],
  samples.crockford[..31] + "=",
  printable.base64[..63] + "=",
  "=" + samples.bcrypt[1..],
]

fn expect_plain_answers(settings: Settings, use_avx512: Bool, bytes: [u8]) {
  format = streams.format_of(settings, use_avx512)
  text = plain.encode(settings, bytes)
  expect format.encode(bytes).bytes == text
  expect streams.encode(format, bytes, [bytes.size]) == text
  expect format.decode(text) == bytes
  expect streams.decode(format, text, [text.size]) == Outcome { bytes, fault: none }

  for at in [text.size / 2, text.size - 3, text.size - 2, text.size - 1] {
    for character in ['=', settings.pad() else 0] {
      var damaged = copy text
      damaged[at] = character
      expected = plain.decode(settings, damaged)
      expect streams.decode(format, damaged, [damaged.size]) == expected
      expect streams.is_whole_decoding(format, damaged, expected)
    }
  }
}

// These sizes reach the plain code, a token, several steps and several passes, and all need
// padding.
const sizes = [7, 22, 101, 521]

test "any character outside the alphabet can be the padding, at any size" {
  alphabet = each(printable.base32, printable.base64)
  var rng = random.new(1)
  for pad in samples.outside(alphabet) {
    for size in sizes {
      settings = Settings { alphabet, padding: :required(pad) }
      expect_plain_answers(settings, rng.below(2) == 0, samples.bytes(edit rng, size))
    }
  }
}

test "in an alphabet that has it, `=` is data, even at the end" {
  settings = Settings {
    alphabet: each(alphabets_with_equals),
    padding: each(Padding.required('~'), :optional(' '), :omitted),
    line_length: each(none, 76),
  }

  use_avx512 = each(false, true)
  var rng = random.new(1)
  for size in sizes {
    // Zeros and ones spell an alphabet's first and last characters.
    for bytes in [
      samples.bytes(edit rng, size),
      List.filled(size, u8(0)),
      List.filled(size, u8(255)),
    ] {
      expect_plain_answers(settings, use_avx512, bytes)
    }
  }
}
