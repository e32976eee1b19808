// One random trial of the package against the plain version.

import printable { Format }
import random
import ./plain { Outcome, Settings }
import ./samples
import ./streams

// Returns what went wrong in the trial that `seed` stands for, or none.
pub fn run(seed: u64, any_settings: fn(edit random.Rng) -> Settings, use_avx512: Bool) -> Text? {
  var rng = random.new(seed)
  settings = any_settings(edit rng)
  format = streams.format_of(settings, use_avx512)
  sample = any_sample(edit rng, settings)
  if not is_written(edit rng, format, sample) { return "the text differs, with {settings}" }
  if not is_read_as(edit rng, format, sample.text, Outcome { bytes: sample.bytes, fault: none }) {
    return "the bytes didn't come back, with {settings}"
  }

  damaged = damage(edit rng, settings, sample.text)
  if not is_read_as(edit rng, format, damaged, plain.decode(settings, damaged)) {
    return "damaged text was read differently, with {settings}"
  }

  none
}

// Some bytes, and the plain version's text for them.
pub data Sample { bytes: List<u8>, text: List<u8> }

pub fn any_sample(edit rng: random.Rng, settings: Settings) -> Sample {
  size = rng.below([20, 300, 7000][rng.below(3)])
  bytes = samples.bytes(edit rng, size)
  Sample { text: plain.encode(settings, bytes), bytes }
}

// This and `is_read_as` try the input both in random pieces and whole.
pub fn is_written(edit rng: random.Rng, format: Format, sample: Sample) -> Bool {
  pieces = streams.any_pieces(edit rng, sample.bytes.size)
  streams.encode(format, sample.bytes, pieces) == sample.text
    and format.encode(sample.bytes).bytes == sample.text
}

pub fn is_read_as(edit rng: random.Rng, format: Format, text: [u8], expected: Outcome) -> Bool {
  streams.decode(format, text, streams.any_pieces(edit rng, text.size)) == expected
    and streams.is_whole_decoding(format, text, expected)
}

// Changes, adds or removes a character, adds whole groups or a line break, or cuts the text, up to
// three times. The end is favored, since most of the rules are about it.
pub fn damage(edit rng: random.Rng, settings: Settings, text: [u8]) -> List<u8> {
  var damaged = copy text
  for _ in 0..=rng.below(3) {
    reach = if rng.below(2) == 0 { damaged.size } else { min(damaged.size, 10) }
    at = damaged.size - rng.below(reach + 1)
    member = settings.alphabet[rng.below(settings.alphabet.size)]
    pad = settings.pad() else '='
    character = [pad, pad, '=', '\n', '\r', member, member, u8(rng.below(256))][rng.below(8)]
    match rng.below(6) {
      0 if at < damaged.size => damaged[at] = character
      1 if at < damaged.size => damaged.remove(at)
      2 => damaged.truncate(at)
      3 => damaged = concat([damaged[..at], List.filled(4 << rng.below(4), member), damaged[at..]])
      4 => damaged = concat([damaged[..at], settings.newline(), damaged[at..]])
      else => damaged.insert(at, character)
    }
  }

  damaged
}
