// Drives the package in pieces, with the settings that the plain version takes.

import printable { Decoder, Encoder, Format, LineBreak, Padding }
import random
import ./plain { Outcome, Settings }
import ./samples

pub fn format_of(settings: Settings, use_avx512: Bool = false) -> Format {
  format = Format.new(
    settings.alphabet, settings.padding, settings.line_length, settings.line_break, use_avx512,
  )
  if settings.separator is some(separator) { format.with_separator(separator) } else { format }
}

pub fn any_settings(edit rng: random.Rng) -> Settings {
  known = samples.alphabets[rng.below(samples.alphabets.size)]
  alphabet = if rng.below(2) == 0 { known } else { samples.any_alphabet(edit rng) }
  spare = samples.outside(alphabet)
  pad = if spare.has('=') and rng.below(4) == 0 { '=' } else { spare[rng.below(spare.size)] }
  lengths: List<Int?> = [
    none,
    none,
    64,
    76,
    1 + rng.below(9),
    1 + rng.below(200),
    1 + rng.below(9000),
  ]
  Settings {
    alphabet,
    padding: [Padding.required(pad), :optional(pad), :omitted][rng.below(3)],
    line_length: lengths[rng.below(lengths.size)],
    line_break: LineBreak.all[rng.below(2)],
  }
}

pub fn any_separated_settings(edit rng: random.Rng) -> Settings {
  settings = any_settings(edit rng)
  spare = samples.outside(settings.alphabet).filter(character => settings.pad() != character)
  Settings {
    ..settings,
    line_length: settings.line_length else (1 + rng.below(8)),
    separator: Char(spare[rng.below(spare.size)]),
  }
}

// Returns the sizes of pieces that add up to `size`. Some may be empty.
pub fn any_pieces(edit rng: random.Rng, size: Size) -> List<Size> {
  var sizes = List<Size>(), left = size
  largest = [2, 10, 100, 1000, 20_000][rng.below(5)]
  while left > 0 {
    piece = min(rng.below(largest + 1), left)
    sizes.push(piece)
    left -= piece
  }

  sizes
}

pub fn encode(format: Format, bytes: [u8], pieces: [Size]) -> List<u8> {
  require pieces.sum() == bytes.size

  var encoder = Encoder.new(format), out = List<u8>(), at = 0
  for size in pieces {
    encoder.push(bytes[at..at + size], edit out)
    at += size
  }

  encoder.finish(edit out)
  out
}

pub fn decode(format: Format, text: [u8], pieces: [Size]) -> Outcome {
  require pieces.sum() == text.size

  var decoder = Decoder.new(format), bytes = List<u8>(), at = 0
  for size in pieces {
    decoder.push(text[at..at + size], edit bytes) catch fault {
      decoder.give_up()
      return Outcome { bytes, fault }
    }

    at += size
  }

  decoder.finish(edit bytes) catch fault { return Outcome { bytes, fault } }
  Outcome { bytes, fault: none }
}

// Says whether `Format.decode` agrees with `expected`. It gives no bytes if there's a fault.
pub fn is_whole_decoding(format: Format, text: [u8], expected: Outcome) -> Bool {
  bytes = format.decode(text) catch fault { return expected.fault == fault }
  expected == Outcome { bytes, fault: none }
}
