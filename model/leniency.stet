// What a lenient format's settings say that each character means, and when they're refused. Nothing
// here is ever compiled.

import ../meanings { LeniencyError, Meaning }
import ./cleaning { Cleaning }

pub spec data Leniency { skipped: [Char] = [], stand_ins: [(Char, Char)] = [], either_case: Bool }

// Says whether `character` is `written`, or may be read as its other case.
pub spec fn is_spelling(character: Int, written: Int, either_case: Bool) -> Bool {
  character == written
    or either_case and 65 <= written <= 90 and character == written + 32
    or either_case and 97 <= written <= 122 and character == written - 32
}

// Says whether anything gives `character` this meaning. It may have others too.
pub spec fn Leniency.means(
  self,
  alphabet: [u8],
  pad: u8?,
  character: u8,
  meaning: Meaning,
) -> Bool {
  match meaning {
    :member(member) => alphabet.has(member) and is_spelling(character, member, @either_case)
      or any pair in @stand_ins {
        Int(pair.1) == member and is_spelling(character, Int(pair.0), @either_case)
      }
    :padding => pad == character
    :skipped => @skipped.has(Char(character))
  }
}

// Says whether `error` is true of these settings.
pub spec fn Leniency.is_reason(
  self,
  alphabet: [u8],
  pad: u8?,
  separator: u8?,
  has_crlf_lines: Bool,
  error: LeniencyError,
) -> Bool {
  match error {
    :skipped_not_ascii(character) => @skipped.has(character) and Int(character) > 127
    :unprintable_stand_in(character) => not 32 <= Int(character) <= 126
      and any pair in @stand_ins { pair.0 == character }
    :not_in_alphabet(character) => (Int(character) > 255 or not alphabet.has(u8(Int(character))))
      and any pair in @stand_ins { pair.1 == character }
    :two_meanings(character) => Int(character) <= 255
      and (@is_ambiguous(alphabet, pad, u8(Int(character)))
        or separator == u8(Int(character)) and @has_value(alphabet, pad, u8(Int(character))))
    :half_of_line_break(character) => has_crlf_lines
      and character is '\r' | '\n'
      and @skipped.has(character)
      and @skipped.has('\r') != @skipped.has('\n')
  }
}

pub spec fn Leniency.is_ambiguous(self, alphabet: [u8], pad: u8?, character: u8) -> Bool {
  any first: Meaning, second: Meaning {
    first != second
      and @means(alphabet, pad, character, first)
      and @means(alphabet, pad, character, second)
  }
}

pub spec fn Leniency.has_value(self, alphabet: [u8], pad: u8?, character: u8) -> Bool {
  any member: Ascii { @means(alphabet, pad, character, :member(member)) }
}

// Says whether `cleaning` skips and replaces just what these settings say.
pub spec fn Leniency.comes_to(self, alphabet: [u8], pad: u8?, cleaning: Cleaning) -> Bool {
  every character: u8 {
    own = cleaning.alphabet.own(character)
    cleaning.skips.has(character) == @skipped.has(Char(character))
      and (own == character or alphabet.has(own))
      and every member: Ascii {
        @means(alphabet, pad, character, :member(member))
          == (own == member and alphabet.has(member))
      }
  }
}
