// Works out what each character means in a lenient format, and refuses one that would mean two
// things.

// Why `Format.with_leniency` refused its settings. Each case holds the character that it's about.
pub type LeniencyError =
  | skipped_not_ascii(Char)
  | unprintable_stand_in(Char)
  // What a stand-in was to be read as.
  | not_in_alphabet(Char)
  | two_meanings(Char)
  // The one of CR and LF that's skipped.
  | half_of_line_break(Char)

LeniencyError is Shown {
  fn text(self) -> Text {
    claim never panics
    claim terminates

    match self {
      :skipped_not_ascii(character) => "the skipped character {quoted(character)} isn't ASCII"
      :unprintable_stand_in(character) => "the stand-in {quoted(character)} isn't printable ASCII"
      :not_in_alphabet(character) =>
        "a stand-in is for {quoted(character)}, which isn't in the alphabet"
      :two_meanings(character) => "{quoted(character)} would have two meanings"
      :half_of_line_break(character) =>
        "{quoted(character)} is skipped, but the other half of the line break isn't"
    }
  }
}

fn quoted(character: Char) -> Text {
  if character < ' ' or character.is_unsafe_to_print() {
    "U+{Int(character).hex(4).upper_ascii()}"
  } else {
    "'{character}'"
  }
}

// `member` holds the character of the alphabet that it's read as.
pub type Meaning = member(Ascii) | padding | skipped

// There's an entry for each ASCII character.
pub type Meanings = [Meaning?; 128]

pub fn assign(
  alphabet: [u8],
  pad: u8?,
  skipped: [Char],
  stand_ins: [(Char, Char)],
  either_case: Bool,
) -> Meanings fails LeniencyError {
  require alphabet.is_ascii(), (pad else 0) < 128

  var meanings: Meanings = [none; 128]
  if pad is some(character) { meanings[character] = :padding }
  for member in alphabet { give(edit meanings, member, :member(member), either_case) }

  for (stand_in, target) in stand_ins {
    if stand_in is not ' '..='~' { fail :unprintable_stand_in(stand_in) }
    if Int(target) >= 128 or not alphabet.has(u8(Int(target))) { fail :not_in_alphabet(target) }
    give(edit meanings, Ascii(Int(stand_in)), :member(Ascii(Int(target))), either_case)
  }

  for character in skipped {
    if Int(character) >= 128 { fail :skipped_not_ascii(character) }
    give_one(edit meanings, Ascii(Int(character)), :skipped)
  }

  meanings
}

fn give(edit meanings: Meanings, character: Ascii, meaning: Meaning, either_case: Bool)
    fails LeniencyError {
  give_one(edit meanings, character, meaning)
  if either_case and character.is_letter() { give_one(edit meanings, character ^ 32, meaning) }
}

fn give_one(edit meanings: Meanings, character: Ascii, meaning: Meaning) fails LeniencyError {
  if (meanings[character] else meaning) != meaning { fail :two_meanings(Char(character)) }
  meanings[character] = meaning
}
