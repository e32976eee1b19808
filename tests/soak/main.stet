// Compares an optimized build with the plain version. Ordinary tests run vector code a lane at a
// time, so this is what tries the real instructions.

import chip { VectorWidth }
import random
import /tests/plain { Settings }
import /tests/samples
import /tests/streams
import /tests/trial

fn main() {
  for width in [VectorWidth.bytes32, :bytes64] {
    for seed in 0..15_000 {
      if trial.run(u64(seed), width) is some(problem) { panic("seed {seed}, {width}: {problem}") }
    }

    for alphabet in samples.alphabets { try_every_byte(alphabet, width) }
  }
}

// Puts every byte in every lane of a whole row, and of a last row that's short.
fn try_every_byte(alphabet: Str, width: VectorWidth) {
  settings = Settings { alphabet }
  format = streams.format_of(settings, width)
  var rng = random.new(1)
  sound = plain.encode(settings, samples.bytes(edit rng, 90))[..120]
  for at in 0..sound.size {
    for byte in 0..256 {
      var text = copy sound
      text[at] = u8(byte)
      if streams.decode(format, text, [text.size]) != plain.decode(settings, text) {
        panic("byte {byte} at {at}, {width}, in {alphabet}")
      }
    }
  }
}
