// The package's rules, as claims about the functions that callers use. Nothing here is built into a
// program. A claim is about the calls that return.

import ./model/accepting { accepted_is_spelling, spelling_is_accepted }
import ./model/faults { completion, fault_is_first, is_there }
import ./model/reading {
  Flaw, Reading, bytes_of, flaw_in, flaw_stays, given, is_same_fault, reading_of,
}
import ./model/reasons { fault_has_reason, has_reason }
import ./printable { Decoder, Encoder, Fault, Format }

// What I encode, I get back when I decode it.
pub fn round_trip(format: Format, bytes: [u8]) -> List<u8> fails Fault {
  claim succeeds and result == bytes

  text = format.encode(bytes)
  proof spelling_is_accepted(format.rules(), text.bytes, bytes)
  format.decode(text)
}

// A text is accepted exactly if the encoder could have written it, apart from optional padding and
// the last line break. It gives the bytes that it was written for.
pub fn only_what_is_written(format: Format, text: [u8]) -> List<u8> fails Fault {
  claim if succeeds { format.rules().spells(text, result) }
  claim every bytes: List<u8> {
    if format.rules().spells(text, bytes) { succeeds and result == bytes }
  } by {
    if format.rules().spells(text, bytes) { spelling_is_accepted(format.rules(), text, bytes) }
  }

  proof if flaw_in(format.rules(), text) is none { accepted_is_spelling(format.rules(), text) }
  format.decode(text)
}

// A fault names a character of the kind that it says, which breaks the rule that it says. Some
// ending makes the part before it a sound text, and I get only the bytes that pushing that part
// alone would give.
pub fn fault_comes_first(format: Format, text: [u8], edit bytes: List<u8>) fails Fault {
  spec rules = format.rules()

  claim succeeds == (flaw_in(rules, text) is none)
  claim if fails fault {
    is_there(rules, text, Flaw { kind: fault.kind, position: fault.position })
      and has_reason(rules, text, Flaw { kind: fault.kind, position: fault.position })
      and flaw_in(rules, text[..fault.position] + completion(rules, text[..fault.position])) is none
      and bytes == old bytes + given(rules, reading_of(rules, text[..fault.position]))
  }

  proof if flaw_in(rules, text) is some(flaw) {
    fault_is_first(rules, text, flaw)
    fault_has_reason(rules, text, flaw)
  }

  var decoder = Decoder.new(format)
  decoder.push(text, edit bytes)
  decoder.finish(edit bytes)
}

// The text is the same however I divide the bytes.
pub fn encode_in_pieces(format: Format, pieces: [List<u8>]) -> List<u8> {
  claim result == format.rules().text(joined(pieces))

  var encoder = Encoder.new(format), text = List<u8>()
  for at, piece in pieces {
    invariant encoder.rules() == format.rules()
      and encoder.input == joined(pieces[..at])
      and encoder.output == text

    encoder.push(piece, edit text)
  }

  encoder.finish(edit text)
  text
}

// So are the bytes and the fault, however I divide the text.
pub fn decode_in_pieces(format: Format, pieces: [List<u8>], edit bytes: List<u8>) fails Fault {
  claim bytes == old bytes + bytes_of(format.rules(), joined(pieces))
  claim if succeeds { flaw_in(format.rules(), joined(pieces)) is none }
  claim if fails fault {
    is_same_fault(flaw_in(format.rules(), joined(pieces)), fault)
  }

  var decoder = Decoder.new(format)
  for at, piece in pieces {
    invariant decoder.rules() == format.rules() and decoder.input == joined(pieces[..at])
    invariant bytes == old bytes + decoder.output

    prove joined(pieces) == joined(pieces[..at + 1]) + joined(pieces[at + 1..])
    proof flaw_stays(format.rules(), Reading {}, joined(pieces), joined(pieces[..at + 1]).size)
    decoder.push(piece, edit bytes)
  }

  decoder.finish(edit bytes)
}

spec fn joined(pieces: [List<u8>]) -> [u8] { pieces.flat_map(piece => piece) }
