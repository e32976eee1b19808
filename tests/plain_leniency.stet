// The plain version of a lenient format. It cleans the whole text, and gives that to plain.stet.

import printable { Fault, LeniencyError }
import ./plain { Outcome, Settings }

pub data Leniency {
  skipped: Text = "",
  stand_ins: List<(Char, Char)> = [],
  either_case: Bool = false,
}

// Every character that has a value, with the one of the alphabet that it's read as.
pub fn readings(settings: Settings, leniency: Leniency) -> List<(Char, Char)> {
  pairs = settings.alphabet.char_list().map(member => (member, member)) + leniency.stand_ins
  if not leniency.either_case { return pairs }
  pairs.map(((given, member)) => (given.lower_ascii(), member))
    + pairs.map(((given, member)) => (given.upper_ascii(), member))
}

pub fn decode(settings: Settings, leniency: Leniency, text: [u8]) -> Outcome {
  members = Map.of_pairs(readings(settings, leniency))
  var cleaned = List<u8>(), places = List<Int>()
  for at, character in text {
    if leniency.skipped.bytes.has(character) { continue }
    cleaned.push(u8(Int(members.get(Char(character)) else Char(character))))
    places.push(at)
  }

  skips_breaks = settings.newline().bytes.all(character => leniency.skipped.bytes.has(character))
  line_length = if skips_breaks { none } else { settings.line_length }
  strict = plain.decode(Settings { ..settings, line_length }, cleaned)
  Fault { kind, position } = strict.fault else return strict
  place = if kind is :cut_short { places[position - 1] + 1 } else { places[position] }
  Outcome { bytes: strict.bytes, fault: Fault { kind, position: place } }
}

// Returns every error that's true of the settings.
pub fn refusals(settings: Settings, leniency: Leniency) -> List<LeniencyError> {
  var errors = List<LeniencyError>()
  for character in leniency.skipped.chars {
    if Int(character) > 127 { errors.push(:skipped_not_ascii(character)) }
  }

  for (stand_in, target) in leniency.stand_ins {
    if not 32 <= Int(stand_in) <= 126 { errors.push(:unprintable_stand_in(stand_in)) }
    if not settings.alphabet.char_list().has(target) { errors.push(:not_in_alphabet(target)) }
  }

  var meanings = readings(settings, leniency).map(((given, member)) => (given, "{member}"))
  for character in leniency.skipped.chars { meanings.push((character, "skipped")) }
  if settings.pad() is some(pad) { meanings.push((Char(pad), "padding")) }
  for (character, meaning) in meanings {
    if meanings.any(other => other.0 == character and other.1 != meaning) {
      errors.push(:two_meanings(character))
    }
  }

  for (given, _) in readings(settings, leniency) {
    if settings.separator == given { errors.push(:two_meanings(given)) }
  }

  halves = settings.newline().char_list().filter(half => leniency.skipped.char_list().has(half))
  if settings.line_length is not none and settings.newline() == "\r\n" and halves is [half] {
    errors.push(:half_of_line_break(half))
  }

  errors
}
