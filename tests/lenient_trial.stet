// One random trial of a lenient format against the plain version.

import printable { Format }
import random
import ./plain { Outcome, Settings }
import ./plain_leniency { Leniency }
import ./samples
import ./streams
import ./trial { any_sample, damage, is_read_as, is_written }

pub fn format_of(settings: Settings, leniency: Leniency, use_avx512: Bool = false) -> Format {
  streams.format_of(settings, use_avx512)
    .with_leniency(leniency.skipped, leniency.stand_ins, leniency.either_case)
}

// Returns what went wrong in the trial that `seed` stands for, or none.
pub fn run(seed: u64, any_settings: fn(edit random.Rng) -> Settings, use_avx512: Bool) -> Text? {
  var rng = random.new(seed)
  settings = any_settings(edit rng)
  leniency = any_sound_leniency(edit rng, settings)
  format = format_of(settings, leniency, use_avx512)
  sample = any_sample(edit rng, settings)
  if not is_written(edit rng, format, sample) {
    return "the text differs, with {settings} and {leniency}"
  }

  untidy = scramble(edit rng, settings, leniency, sample.text)
  if not is_read_as(edit rng, format, untidy, Outcome { bytes: sample.bytes, fault: none }) {
    return "the bytes didn't come back, with {settings} and {leniency}"
  }

  broken = damage(edit rng, settings, sample.text)
  damaged = scramble(edit rng, settings, leniency, broken)
  if not is_read_as(edit rng, format, damaged, plain_leniency.decode(settings, leniency, damaged)) {
    return "damaged text was read differently, with {settings} and {leniency}"
  }

  none
}

fn any_sound_leniency(edit rng: random.Rng, settings: Settings) -> Leniency {
  loop {
    leniency = any_leniency(edit rng, settings)
    if plain_leniency.refusals(settings, leniency).is_empty() { return leniency }
  }
}

// Many of these are refused, for each of the reasons.
pub fn any_leniency(edit rng: random.Rng, settings: Settings) -> Leniency {
  var leniency = Leniency {
    skipped: ["", "", "\t", "\r", "\n", "\r\n"][rng.below(6)],
    either_case: rng.below(2) == 0,
  }

  for _ in 0..rng.below(3) {
    leniency.skipped.push_char(any_character(edit rng, settings))
  }

  for _ in 0..rng.below(4) {
    member = Char(settings.alphabet[rng.below(settings.alphabet.size)])
    target = if rng.below(10) == 0 { any_character(edit rng, settings) } else { member }
    leniency.stand_ins.push((any_character(edit rng, settings), target))
  }

  if settings.separator is some(separator) and rng.below(3) == 0 {
    leniency.skipped.push_char(separator)
  }

  leniency
}

fn any_character(edit rng: random.Rng, settings: Settings) -> Char {
  spare = samples.outside(settings.alphabet)
  if rng.below(4) > 0 { return Char(spare[rng.below(spare.size)]) }
  limit = [128, 512][rng.below(2)]
  Char.of(u32(rng.below(limit))) else panic("it's below the surrogates")
}

// Respells some of the text's characters, and adds skipped ones. A run of those may be longer than
// a vector or a block.
fn scramble(edit rng: random.Rng, settings: Settings, leniency: Leniency, text: [u8]) -> List<u8> {
  spellings = plain_leniency.readings(settings, leniency).group_by(pair => pair.1)
  var untidy = List<u8>()
  rarity = [2, 6, 80, 5000][rng.below(4)]
  for character in text {
    if rng.below(rarity) == 0 { add_skipped(edit rng, leniency, 3, edit untidy) }
    untidy.push(match spellings.get(Char(character)) {
      some(choices) => u8(Int(choices[rng.below(choices.size)].0))
      none => character
    })
  }

  // The end is favored, since most of the rules are about it.
  reach = if rng.below(2) == 0 { untidy.size } else { min(untidy.size, 10) }
  rest = untidy.split_off(untidy.size - rng.below(reach + 1))
  longest = [0, 3, 200, 9000][rng.below(4)]
  add_skipped(edit rng, leniency, longest, edit untidy)
  untidy + rest
}

fn add_skipped(edit rng: random.Rng, leniency: Leniency, longest: Size, edit text: List<u8>) {
  if leniency.skipped.is_empty() { return }
  for _ in 0..rng.below(longest + 1) {
    text.push(leniency.skipped[rng.below(leniency.skipped.size)])
  }
}
