// Works out what each character means in a lenient format, and refuses one that would mean two
// things.

import ./ascii { is_printable }
import ./model/leniency { Leniency, is_spelling }

// Why `Format.with_leniency` refused its settings. Each case holds the character that it's about.
pub type LeniencyError =
  | skipped_not_ascii(Char)
  | unprintable_stand_in(Char)
  // What a stand-in was to be read as.
  | not_in_alphabet(Char)
  | two_meanings(Char)
  // The one of CR and LF that's skipped.
  | half_of_line_break(Char)

LeniencyError is Shown {
  fn text(self) -> Text {
    claim never panics
    claim terminates

    match self {
      :skipped_not_ascii(character) => "the skipped character {quoted(character)} isn't ASCII"
      :unprintable_stand_in(character) => "the stand-in {quoted(character)} isn't printable ASCII"
      :not_in_alphabet(character) =>
        "a stand-in is for {quoted(character)}, which isn't in the alphabet"
      :two_meanings(character) => "{quoted(character)} would have two meanings"
      :half_of_line_break(character) =>
        "{quoted(character)} is skipped, but the other half of the line break isn't"
    }
  }
}

fn quoted(character: Char) -> Text {
  if character < ' ' or character.is_unsafe_to_print() {
    "U+{Int(character).hex(4).upper_ascii()}"
  } else {
    "'{character}'"
  }
}

// `member` holds the character of the alphabet that it's read as.
pub type Meaning = member(Ascii) | padding | skipped

// There's an entry for each ASCII character.
pub type Meanings = [Meaning?; 128]

// Says whether `meanings` has all the meanings that the settings give, and no others.
pub spec fn are_assigned(meanings: Meanings, alphabet: [u8], pad: u8?, leniency: Leniency) -> Bool {
  every character: u8, meaning: Meaning {
    leniency.means(alphabet, pad, character, meaning)
      == (character < 128 and meanings[character] == meaning)
  }
}

pub fn assign(
  alphabet: [u8],
  pad: u8?,
  skipped: [Char],
  stand_ins: [(Char, Char)],
  either_case: Bool,
) -> Meanings fails LeniencyError {
  spec leniency = Leniency { skipped, stand_ins, either_case }

  require alphabet.is_ascii(), (pad else 0) < 128
  claim if succeeds { are_assigned(result, alphabet, pad, leniency) }
  claim if succeeds {
    every character in skipped { Int(character) < 128 }
  }

  claim if succeeds {
    every pair in stand_ins {
      32 <= Int(pair.0) <= 126 and Int(pair.1) < 128 and alphabet.has(u8(Int(pair.1)))
    }
  }

  claim if fails error { leniency.is_reason(alphabet, pad, none, false, error) }

  var meanings: Meanings = [none; 128]
  if pad is some(character) { meanings[character] = :padding }
  for at, member in alphabet {
    invariant are_assigned(meanings, alphabet[..at], pad, Leniency { either_case })

    give(edit meanings, member, :member(member), either_case)
  }

  for at, (stand_in, target) in stand_ins {
    invariant are_assigned(meanings, alphabet, pad, Leniency {
      stand_ins: stand_ins[..at],
      either_case,
    })

    if not is_printable(stand_in) { fail :unprintable_stand_in(stand_in) }
    if Int(target) >= 128 or not alphabet.has(u8(Int(target))) { fail :not_in_alphabet(target) }
    meaning = Meaning.member(Ascii(Int(target)))

    // An entry that this clashes with came from the settings too.
    prove every character: Ascii {
      if is_spelling(character, Int(stand_in), either_case)
          and (meanings[character] else meaning) != meaning {
        leniency.is_ambiguous(alphabet, pad, character)
      }
    }

    give(edit meanings, Ascii(Int(stand_in)), meaning, either_case)
  }

  for character in skipped {
    if Int(character) >= 128 { fail :skipped_not_ascii(character) }
    give_one(edit meanings, Ascii(Int(character)), :skipped)
  }

  meanings
}

fn give(edit meanings: Meanings, character: Ascii, meaning: Meaning, either_case: Bool)
    fails LeniencyError {
  claim if succeeds {
    every other: Ascii {
      if is_spelling(other, character, either_case) {
        meanings[other] == meaning and ((old meanings)[other] else meaning) == meaning
      } else {
        meanings[other] == (old meanings)[other]
      }
    }
  }

  give_one(edit meanings, character, meaning)
  if either_case and character.is_letter() { give_one(edit meanings, character ^ 32, meaning) }
}

fn give_one(edit meanings: Meanings, character: Ascii, meaning: Meaning) fails LeniencyError {
  if (meanings[character] else meaning) != meaning { fail :two_meanings(Char(character)) }
  meanings[character] = meaning
}

pub proof fn own_meanings_stay(meanings: Meanings, alphabet: [u8], pad: u8?, leniency: Leniency) {
  require are_assigned(meanings, alphabet, pad, leniency)
  claim every character: Ascii {
    (if alphabet.has(character) { meanings[character] == :member(character) })
      and if pad == character { meanings[character] == :padding }
  } by {
    is_assigned(meanings, alphabet, pad, leniency, character, :member(character))
    is_assigned(meanings, alphabet, pad, leniency, character, :padding)
  }
}

proof fn is_assigned(
  meanings: Meanings,
  alphabet: [u8],
  pad: u8?,
  leniency: Leniency,
  character: Ascii,
  meaning: Meaning,
) {
  require are_assigned(meanings, alphabet, pad, leniency)
  claim leniency.means(alphabet, pad, character, meaning) == (meanings[character] == meaning)
}
