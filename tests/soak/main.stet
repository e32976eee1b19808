// Compares an optimized build with the plain version. Ordinary tests run vector code a lane at a
// time, so this is what tries the real instructions.

import random
import /tests/plain { Settings }
import /tests/samples
import /tests/streams
import /tests/trial

fn main() {
  for use_avx512 in [false, true] {
    for seed in 0..15_000 {
      if trial.run(u64(seed), use_avx512) is some(problem) {
        panic("seed {seed}, AVX-512 {use_avx512}: {problem}")
      }
    }

    for alphabet in samples.alphabets { try_every_byte(alphabet, use_avx512) }
  }
}

// Puts every byte in every lane of a whole row, and of a last row that's short.
fn try_every_byte(alphabet: Str, use_avx512: Bool) {
  settings = Settings { alphabet }
  format = streams.format_of(settings, use_avx512)
  var rng = random.new(1)
  sound = plain.encode(settings, samples.bytes(edit rng, 90))[..120]
  for at in 0..sound.size {
    for byte in 0..256 {
      var text = copy sound
      text[at] = u8(byte)
      expected = plain.decode(settings, text)
      if streams.decode(format, text, [text.size]) != expected
          or not streams.is_whole_decoding(format, text, expected) {
        panic("byte {byte} at {at}, AVX-512 {use_avx512}, in {alphabet}")
      }
    }
  }
}
