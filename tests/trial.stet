// One random trial of the package against the plain version.

import random
import ./plain { Outcome, Settings }
import ./samples
import ./streams

// Returns what went wrong in the trial that `seed` stands for, or none.
pub fn run(seed: u64, use_avx512: Bool, is_separated: Bool = false) -> Text? {
  var rng = random.new(seed)
  settings = if is_separated {
    streams.any_separated_settings(edit rng)
  } else {
    streams.any_settings(edit rng)
  }

  format = streams.format_of(settings, use_avx512)
  size = rng.below([20, 300, 7000][rng.below(3)])
  bytes = samples.bytes(edit rng, size)

  text = plain.encode(settings, bytes)
  if streams.encode(format, bytes, streams.any_pieces(edit rng, size)) != text {
    return "the text differs, with {settings}"
  }

  if format.encode(bytes).bytes != text { return "the whole text differs, with {settings}" }

  if streams.decode(format, text, streams.any_pieces(edit rng, text.size))
      != (Outcome { bytes, fault: none }) {
    return "the bytes didn't come back, with {settings}"
  }

  if not streams.is_whole_decoding(format, text, Outcome { bytes, fault: none }) {
    return "the whole text was read differently, with {settings}"
  }

  damaged = damage(edit rng, settings, text)
  outcome = streams.decode(format, damaged, streams.any_pieces(edit rng, damaged.size))
  expected = plain.decode(settings, damaged)
  if outcome != expected { return "damaged text was read differently, with {settings}" }
  if not streams.is_whole_decoding(format, damaged, expected) {
    return "the whole damaged text was read differently, with {settings}"
  }

  none
}

// Changes, adds or removes a character, adds whole groups or a line break, or cuts the text, up to
// three times. The end is favored, since most of the rules are about it.
pub fn damage(edit rng: random.Rng, settings: Settings, text: [u8]) -> List<u8> {
  var damaged = copy text
  for _ in 0..=rng.below(3) {
    reach = if rng.below(2) == 0 { damaged.size } else { min(damaged.size, 10) }
    at = damaged.size - rng.below(reach + 1)
    member = settings.alphabet[rng.below(settings.alphabet.size)]
    pad = settings.pad() else '='
    character = [pad, pad, '=', '\n', '\r', member, member, u8(rng.below(256))][rng.below(8)]
    match rng.below(6) {
      0 if at < damaged.size => damaged[at] = character
      1 if at < damaged.size => damaged.remove(at)
      2 => damaged.truncate(at)
      3 => damaged = concat([damaged[..at], List.filled(4 << rng.below(4), member), damaged[at..]])
      4 => damaged = concat([damaged[..at], settings.newline(), damaged[at..]])
      else => damaged.insert(at, character)
    }
  }

  damaged
}
