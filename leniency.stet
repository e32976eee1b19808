part of printable

// Stand-ins and other cases are just more entries in the tables that translate characters. Skipped
// characters go in a Skipper, with which sifting.stet takes them out.

pub type LeniencyError = meanings.LeniencyError

// Returns a format that writes the same text, but reads with these settings, in place of any that
// this one has. With them, many texts stand for the same bytes.
//
// - `skipped`: ASCII characters that may come anywhere, and mean nothing. If they include the line
//   break or the separator, lines of any length are read.
// - `stand_ins`: pairs of a printable ASCII character and the one of the alphabet that it's read
//   as.
// - `either_case`: the letters of the alphabet and the stand-ins are read in their other case too.
pub fn Format.with_leniency(
  self,
  skipped: Str = "",
  stand_ins: [(Char, Char)] = [],
  either_case: Bool = false,
) -> Format fails LeniencyError {
  spec leniency = Leniency { skipped: skipped.char_list(), stand_ins, either_case }
  spec rules = @rules()
  spec has_crlf_lines = rules.line_length is not none and rules.newline.size == 2

  claim never panics
  claim terminates
  claim if fails error {
    leniency.is_reason(rules.alphabet, rules.pad, rules.separator(), has_crlf_lines, error)
  }

  claim if succeeds {
    every error: LeniencyError {
      not leniency.is_reason(rules.alphabet, rules.pad, rules.separator(), has_crlf_lines, error)
    }
  }

  claim if succeeds {
    result.rules() == rules and leniency.comes_to(rules.alphabet, rules.pad, result.cleaning())
  }

  alphabet = @encoding.members()
  assigned =
    meanings.assign(alphabet, @padding.character(), skipped.char_list(), stand_ins, either_case)

  (skips_cr, skips_lf) = (assigned['\r'] == :skipped, assigned['\n'] == :skipped)
  if @line_length is not none and @newline.size == 2 and skips_cr != skips_lf {
    fail :half_of_line_break(if skips_cr { '\r' } else { '\n' })
  }

  separator = @newline.first()
  if @newline.is_separator() and assigned[separator] is some(:member(_)) {
    fail :two_meanings(Char(separator))
  }

  proof meanings.own_meanings_stay(assigned, alphabet, rules.pad, leniency)
  var read_as = [Ascii(0); 128], is_skipped = [false; 128]
  for character, meaning in assigned {
    read_as[character] = if meaning is some(:member(member)) { member } else { Ascii(character) }
    is_skipped[character] = meaning == :skipped
  }

  Format {
    ..self,
    decoding: @decoding.with_stand_ins(alphabet, read_as),
    skipper: Skipper.find(is_skipped),
  }
}
