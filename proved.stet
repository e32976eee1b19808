// The package's rules, as claims about the functions that callers use. Nothing here is built into a
// program. A claim is about the calls that return.

import ./model/accepting { accepted_is_spelling, spelling_is_accepted }
import ./model/cleaned_texts {
  character_is_placed, is_same_character, nothing_moves, written_text_is_clean,
}
import ./model/cleaning { cleaned_joins }
import ./model/faults { completion, fault_is_first, is_there }
import ./model/reading { bytes_of, flaw_in, given, is_same_fault, reading_of }
import ./model/reasons { fault_has_reason, has_reason }
import ./model/separators { is_read_as_lf, is_written_as_lf, swapped, with_lf }
import ./model/writing { text_lacks_separator }
import ./printable {
  Decoder, Encoder, Fault, Format, SeparatorError, is_refused_as_too_long, max_text_size,
}

// What I encode, I get back when I decode it.
pub fn round_trip(format: Format, bytes: [u8]) -> List<u8> fails Fault {
  claim succeeds and result == bytes

  text = format.encode(bytes)
  proof written_text_is_clean(format.cleaning(), format.rules(), bytes)
  spec rules = format.cleaning().relaxed(format.rules())
  proof if rules.has_separator() { text_lacks_separator(rules, bytes) }
  proof spelling_is_accepted(rules, format.cleaning().cleaned(text.bytes), bytes)
  format.decode(text)
}

// `Format.new` claims that its cleaning does nothing. So for a strict format, what the rules below
// say of the cleaned text is true of the text itself.
pub proof fn strict_text_is_clean(format: Format, text: [u8]) {
  require format.cleaning().does_nothing()
  claim format.cleaning().cleaned(text) == text
  claim format.cleaning().relaxed(format.rules()) == format.rules()
  claim format.flaw_in(text) == flaw_in(format.rules(), text)
  claim format.bytes_of(text) == bytes_of(format.rules(), text)

  position = flaw_in(format.rules(), text)?.position else 0
  nothing_moves(format.cleaning(), text, position)
}

// I get the bytes and the fault that a strict format gives for the cleaned text. The fault names
// the same character, or is just after the same one, in the text that I gave.
pub fn as_if_cleaned(format: Format, text: [u8]) -> List<u8> fails Fault {
  spec rules = format.cleaning().relaxed(format.rules())
  spec cleaned = format.cleaning().cleaned(text)

  claim if succeeds {
    flaw_in(rules, cleaned) is none and result == bytes_of(rules, cleaned)
  }

  claim if fails fault {
    flaw_in(rules, cleaned) is some(flaw)
      and fault.kind == flaw.kind
      and if fault.kind is :cut_short {
        is_same_character(format.cleaning(), text, fault.position - 1, flaw.position - 1)
      } else {
        is_same_character(format.cleaning(), text, fault.position, flaw.position)
      }
  }

  proof if flaw_in(rules, cleaned) is some(flaw) {
    fault_is_first(rules, cleaned, flaw)
    fault_has_reason(rules, cleaned, flaw)
    character_is_placed(
      format.cleaning(),
      text,
      flaw.position - if flaw.kind is :cut_short { 1 } else { 0 },
    )
  }

  format.decode(text)
}

// A text is accepted exactly if the encoder could have written it once it's cleaned, apart from
// optional padding and a last line break or separator. It gives the bytes that it was written for.
pub fn only_what_is_written(format: Format, text: [u8]) -> List<u8> fails Fault {
  spec rules = format.cleaning().relaxed(format.rules())
  spec cleaned = format.cleaning().cleaned(text)

  claim if succeeds { rules.spells(cleaned, result) }
  claim every bytes: List<u8> {
    if rules.spells(cleaned, bytes) { succeeds and result == bytes }
  } by {
    if rules.spells(cleaned, bytes) { spelling_is_accepted(rules, cleaned, bytes) }
  }

  proof if flaw_in(rules, cleaned) is none { accepted_is_spelling(rules, cleaned) }
  format.decode(text)
}

// In the cleaned text, a fault names a character of the kind that it says, which breaks the rule
// that it says. Some ending makes the part before it a sound text, and I get only the bytes that
// pushing that part alone would give.
pub fn fault_comes_first(format: Format, text: [u8], edit bytes: List<u8>) fails Fault {
  spec rules = format.cleaning().relaxed(format.rules())
  spec cleaned = format.cleaning().cleaned(text)

  claim succeeds == (flaw_in(rules, cleaned) is none)
  claim if fails fault {
    is_same_fault(format.flaw_in(text), fault)
      and flaw_in(rules, cleaned) is some(flaw)
      and is_there(rules, cleaned, flaw)
      and has_reason(rules, cleaned, flaw)
      and flaw_in(rules, cleaned[..flaw.position] + completion(rules, cleaned[..flaw.position]))
        is none
      and bytes == old bytes + given(rules, reading_of(rules, cleaned[..flaw.position]))
  }

  proof if flaw_in(rules, cleaned) is some(flaw) {
    fault_is_first(rules, cleaned, flaw)
    fault_has_reason(rules, cleaned, flaw)
  }

  var decoder = Decoder.new(format)
  decoder.push(text, edit bytes) catch fault {
    decoder.give_up()
    fail fault
  }

  decoder.finish(edit bytes)
}

// With a separator I get the text that LF lines would give, without its last break, and with my
// separator for each of the others.
pub fn separated_text(format: Format, separator: Char, bytes: [u8]) -> Text fails SeparatorError {
  spec lined = with_lf(format.rules()).text(bytes)

  claim if succeeds {
    result.bytes == lined[..max(lined.size - 1, 0)].map(character => if character == '\n' {
      u8(Int(separator))
    } else {
      character
    })
  }

  separated = format.with_separator(separator)
  proof is_written_as_lf(separated.rules(), u8(Int(separator)), bytes)
  separated.encode(bytes)
}

// In the cleaned text, a separator is read just as LF is in LF lines, and LF as the separator would
// be there. `as_if_cleaned` says that this is what I get.
pub proof fn separator_is_read_as_lf(format: Format, separator: u8, text: [u8]) {
  spec rules = format.cleaning().relaxed(format.rules())
  spec cleaned = format.cleaning().cleaned(text)

  require format.rules().separator() == separator

  claim flaw_in(rules, cleaned) == flaw_in(with_lf(rules), swapped(cleaned, separator))
  claim bytes_of(rules, cleaned) == bytes_of(with_lf(rules), swapped(cleaned, separator))

  is_read_as_lf(rules, separator, cleaned)
}

// The text is the same however I divide the bytes.
pub fn encode_in_pieces(format: Format, pieces: [List<u8>]) -> List<u8> {
  claim result == format.rules().text(joined(pieces))

  var encoder = Encoder.new(format), text = List<u8>()
  for at, piece in pieces {
    invariant encoder.rules() == format.rules()
      and encoder.input == joined(pieces[..at])
      and encoder.output == text

    encoder.push(piece, edit text)
  }

  encoder.finish(edit text)
  text
}

// So are the bytes and the fault, however I divide the text. One that reaches 2^63 characters
// may be refused as too long.
pub fn decode_in_pieces(format: Format, pieces: [List<u8>], edit bytes: List<u8>) fails Fault {
  spec text = joined(pieces)
  spec rules = format.cleaning().relaxed(format.rules())

  claim if succeeds {
    format.flaw_in(text) is none and bytes == old bytes + format.bytes_of(text)
  }

  claim if fails fault {
    is_same_fault(format.flaw_in(text), fault) and bytes == old bytes + format.bytes_of(text)
      or (old bytes).is_prefix_of(bytes)
        and is_refused_as_too_long(rules, format.cleaning(), text, bytes[(old bytes).size..], fault)
  }

  var decoder = Decoder.new(format)
  for at, piece in pieces {
    invariant decoder.rules() == rules
    invariant decoder.cleaning() == format.cleaning() and decoder.input == joined(pieces[..at])
    invariant bytes == old bytes + decoder.output

    prove joined(pieces) == joined(pieces[..at + 1]) + joined(pieces[at + 1..])
    proof cleaned_joins(
      decoder.rules(),
      format.cleaning(),
      joined(pieces[..at + 1]),
      joined(pieces[at + 1..]),
    )
    decoder.push(piece, edit bytes) catch fault {
      decoder.give_up()
      fail fault
    }
  }

  decoder.finish(edit bytes)
}

// The claims that allow a text to be refused as too long take this limit from the code.
claim max_text_size == (1 << 63) - 1

spec fn joined(pieces: [List<u8>]) -> [u8] { pieces.flat_map(piece => piece) }
