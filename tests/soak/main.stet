// Compares an optimized build with the plain version. Ordinary tests run vector code a lane at a
// time, so this is what tries the real instructions.

import printable
import random
import /tests/lenient_trial
import /tests/plain { Settings }
import /tests/samples
import /tests/streams
import /tests/trial

fn main() {
  for use_avx512 in [false, true] {
    run_trials(15_000, streams.any_settings, use_avx512)
    run_trials(5000, streams.any_separated_settings, use_avx512)
    for alphabet in samples.alphabets {
      try_every_byte(alphabet, use_avx512)
      try_every_place(Settings { alphabet }, use_avx512)
    }

    for line_length in [64, 76] {
      for line_break in printable.LineBreak.all {
        try_every_place(
          Settings { alphabet: printable.base64, line_length, line_break },
          use_avx512,
        )
      }
    }
  }

  try_long_skips()
}

fn run_trials(count: u64, any_settings: fn(edit random.Rng) -> Settings, use_avx512: Bool) {
  for seed in 0..count {
    problem = trial.run(seed, any_settings, use_avx512)
      else lenient_trial.run(seed, any_settings, use_avx512)
    if problem is some(text) { panic("seed {seed}, AVX-512 {use_avx512}: {text}") }
  }
}

// The fault's position doesn't fit in 32 bits, and a gigabyte is skipped before it comes to light.
fn try_long_skips() {
  format = printable.Format.new(printable.base64).with_leniency(skipped: " ")
  megabyte = " ".repeat(1_000_000)
  var decoder = printable.Decoder.new(format), out = List<u8>()
  {
    for _ in 0..4300 { decoder.push(megabyte, edit out) }
    decoder.push("Zh", edit out)
    for _ in 0..1000 { decoder.push(megabyte, edit out) }
  } catch fault {
    panic("{fault}, before any padding")
  }

  decoder.push("==", edit out) catch fault {
    if fault == (printable.Fault { kind: :nonzero_leftover_bits, position: 4_300_000_001 }) {
      return decoder.give_up()
    }
  }

  panic("the fault wasn't placed among the skipped characters")
}

// Puts every byte in every lane of a whole step, and of a last step that's short.
fn try_every_byte(alphabet: Str, use_avx512: Bool) {
  settings = Settings { alphabet }
  format = streams.format_of(settings, use_avx512)
  var rng = random.new(1)
  sound = plain.encode(settings, samples.bytes(edit rng, 90))[..120]
  for at in 0..sound.size {
    for byte in 0..256 {
      var text = copy sound
      text[at] = u8(byte)
      if not is_read_plainly(settings, format, text) {
        panic("byte {byte} at {at}, AVX-512 {use_avx512}, in {alphabet}")
      }
    }
  }
}

// Ends the input at every place in a few passes, and damages every place in the longest text.
fn try_every_place(settings: Settings, use_avx512: Bool) {
  format = streams.format_of(settings, use_avx512)
  var rng = random.new(1)
  bytes = samples.bytes(edit rng, 520)
  for size in 0..=bytes.size {
    text = plain.encode(settings, bytes[..size])
    if format.encode(bytes[..size]).bytes != text
        or streams.encode(format, bytes[..size], [size]) != text
        or not is_read_plainly(settings, format, text) {
      panic("size {size}, AVX-512 {use_avx512}, with {settings}")
    }
  }

  sound = plain.encode(settings, bytes)
  for at in 0..sound.size {
    for byte in ['=', '\n', settings.alphabet[1], u8(rng.below(256))] {
      var text = copy sound
      text[at] = byte
      if not is_read_plainly(settings, format, text) {
        panic("byte {byte} at {at}, AVX-512 {use_avx512}, with {settings}")
      }
    }
  }
}

fn is_read_plainly(settings: Settings, format: printable.Format, text: [u8]) -> Bool {
  expected = plain.decode(settings, text)
  streams.decode(format, text, [text.size]) == expected
    and streams.is_whole_decoding(format, text, expected)
}
