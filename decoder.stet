part of printable

// What's wrong with a text. Each comment says which character the fault's position names. A
// separator counts as a line break.
pub table FaultKind     | description: Str {
  // One that isn't in the alphabet, and isn't the format's padding or line break.
  stray_character       | "stray character"
  // Padding where a group can't end, one more than the group needs, or the first of some padding
  // that more data follows.
  misplaced_padding     | "misplaced padding"
  // The last of the data, if the bits that it has to spare aren't all zero.
  nonzero_leftover_bits | "nonzero leftover bits"
  // The start of a line break that ends an empty line, or a short one that isn't the last.
  misplaced_line_break  | "misplaced line break"
  // The first that doesn't fit on its line, or in a text of 2^63 - 1 characters.
  line_too_long         | "line too long"
  // The place just after the last data or padding, where the group needed more.
  cut_short             | "text cut short"
}

// `position` counts bytes from the start of the whole text, from 0, including its line breaks.
pub data Fault { kind: FaultKind, position: Int }

// A position has to fit an Int, so a Decoder reads no more than this, and refuses the character
// after. That fault has no kind of its own, since a new kind would break callers' matches.
internal const max_text_size = Int.max_value()
const text_too_long = Fault { kind: :line_too_long, position: max_text_size }

// Says whether `text` is too long, has no other fault in the part that fits, and gave `bytes` for
// the whole groups of that part.
internal spec fn is_refused_as_too_long(
  rules: Rules,
  cleaning: Cleaning,
  text: [u8],
  bytes: [u8],
  fault: Fault,
) -> Bool {
  if text.size <= max_text_size { return false }

  state = reading_of(rules, cleaning.cleaned(text[..max_text_size]))
  fault == text_too_long and state.flaw is none and bytes == given(rules, state)
}

Fault is Shown {
  fn text(self) -> Text {
    claim never panics
    claim terminates

    description = if self == text_too_long { "text too long" } else { @kind.description }
    "{description} at position {@position}"
  }
}

// Decodes text that arrives in pieces. Call `push` for each piece, and then `finish` or `give_up`.
// Only when `finish` succeeds is the text known to be sound.
pub unique type Decoder {
  reader: Reader,
  fault: Fault? = none,
  // If the format skips characters, the text goes through this on its way to the Reader.
  sifter: Sifter? = none,
  // All the text that has been pushed, and all the bytes that have been appended for it.
  pub readonly input: ProofOnly<List<u8>> = proof_only([]),
  pub readonly output: ProofOnly<List<u8>> = proof_only([]),
} must finish
  claim @sifter?.skipper == @reader.format.skipper
  claim @output == given(@reader.rules(), @reader.reading_of(@input))
      and (if @fault is some(fault) {
        @reader.would_find(@input, fault)
      } else {
        @reader.has_read(@input)
      })
    or @fault is some(fault)
      and is_refused_as_too_long(@reader.rules(), @reader.format.cleaning(), @input, @output, fault)

// The rules that it holds the cleaned text to.
internal spec fn Decoder.rules(self) -> Rules { @reader.rules() }

internal spec fn Decoder.cleaning(self) -> Cleaning { @reader.format.cleaning() }

// This and `push` are inline so that their code for skipping costs a strict format nothing.
pub inline fn Decoder.new(format: Format) -> Decoder {
  claim never panics
  claim terminates
  claim result.rules() == format.cleaning().relaxed(format.rules())
    and result.cleaning() == format.cleaning()
  claim result.input.is_empty() and result.output.is_empty()

  skipper = format.skipper else return Decoder { reader: Reader { format } }

  // Without its newlines, a text has no lines.
  line_length = if skipper.skips(format.newline.first()) { none } else { format.line_length }

  Decoder {
    reader: Reader { format: Format { ..format, line_length } },
    sifter: Sifter { skipper },
  }
}

// Appends the bytes of each group that `text` completes to `out`. If it fails, `out` still gets
// those of the whole groups before the fault, and every later call fails with the same fault.
pub inline fn Decoder.push(edit self, text: [u8], edit out: List<u8>) fails Fault {
  spec state = reading_of((old self).rules(), (old self).cleaning().cleaned(old @input + text))

  claim never panics
  claim terminates
  claim @rules() == (old self).rules()
    and @cleaning() == (old self).cleaning()
    and @input == old @input + text
  claim (old out).is_prefix_of(out) and @output == old @output + out[(old out).size..]
  claim if succeeds { state.flaw is none and @output == given(@rules(), state) }
  claim if fails fault {
    is_same_fault(@cleaning().placed(@input, state.flaw), fault)
        and @output == given(@rules(), state)
      or is_refused_as_too_long(@rules(), @cleaning(), @input, @output, fault)
  }

  proof cleaned_joins(@reader.rules(), @reader.format.cleaning(), @input, text)
  @input = proof_only(@input + text)
  if @fault is some(fault) { fail fault }

  {
    if text.size > max_text_size - @reader.position {
      read_to_limit(edit @reader, edit @sifter, proof_only(old @input), text, edit out)
    }

    read_piece(edit @reader, edit @sifter, proof_only(old @input), text, edit out)
  } catch fault {
    @fault = fault
    @output = proof_only(@output + out[(old out).size..])
    fail fault
  }

  @output = proof_only(@output + out[(old out).size..])
}

// Reads the piece that follows `_before`, through the Sifter if there is one.
inline fn read_piece(
  edit reader: Reader,
  edit sifter: Sifter?,
  _before: ProofOnly<List<u8>>,
  text: [u8],
  edit out: List<u8>,
) fails Fault {
  spec all = _before + text

  proved require sifter?.skipper == reader.format.skipper
  proved require reader.has_read(_before) and reader.position + text.size <= max_text_size
  claim sifter?.skipper == reader.format.skipper and reader.format == old reader.format
  claim adds_bytes(reader.rules(), old reader.seen, reader.reading_of(all), old out, out)
  claim if succeeds { reader.has_read(all) }
  claim if fails fault { reader.would_find(all, fault) }

  proof cleaned_joins(reader.rules(), reader.format.cleaning(), _before, text)
  proof positions_are_inside(reader.rules(), reader.format.cleaning().cleaned(all))
  if edit sifter is some(present) {
    present.read(edit reader, text, edit out)
  } else {
    reader.read(text, edit out)
  }
}

// Reads the part of `text` that fits, in case that has a fault, and refuses the rest. To do this in
// `push` itself would slow small pieces.
fn read_to_limit(
  edit reader: Reader,
  edit sifter: Sifter?,
  _before: ProofOnly<List<u8>>,
  text: [u8],
  edit out: List<u8>,
) -> never fails Fault {
  spec all = _before + text
  spec rules = old reader.rules()
  spec bytes = given(rules, old reader.seen)

  proved require sifter?.skipper == reader.format.skipper
  proved require reader.has_read(_before) and reader.position + text.size > max_text_size
  claim sifter?.skipper == reader.format.skipper and reader.format == old reader.format
  claim (old out).is_prefix_of(out)
  claim if fails fault {
    reader.would_find(all, fault)
        and adds_bytes(rules, old reader.seen, reader.reading_of(all), old out, out)
      or is_refused_as_too_long(
        rules,
        reader.format.cleaning(),
        all,
        bytes + out[(old out).size..],
        fault,
      )
  }

  room = max_text_size - reader.position
  proof cleaned_joins(rules, reader.format.cleaning(), _before + text[..room], text[room..])
  read_piece(edit reader, edit sifter, proof_only(_before), text[..room], edit out)
  fail text_too_long
}

// Checks that the text may end here, and appends the bytes of its last group if that's short.
pub fn Decoder.finish(take self, edit out: List<u8>) fails Fault {
  spec cleaned = (old self).cleaning().cleaned(old @input)

  claim never panics
  claim terminates
  claim (old out).is_prefix_of(out)
  claim if succeeds {
    flaw_in(@rules(), cleaned) is none
      and @output + out[(old out).size..] == bytes_of(@rules(), cleaned)
  }

  claim if fails fault {
    is_same_fault(@cleaning().placed(@input, flaw_in(@rules(), cleaned)), fault)
        and @output + out[(old out).size..] == bytes_of(@rules(), cleaned)
      or is_refused_as_too_long(@rules(), @cleaning(), @input, @output, fault) and out == old out
  }

  Decoder { reader, fault: earlier, .. } = take self
  if earlier is some(fault) { fail fault }
  reader.finish(edit out)
}

// Ends the stream without checking the text's end or giving its last bytes, even after a fault.
pub fn Decoder.give_up(take self) {
  claim never panics
  claim terminates

  Decoder { .. } = take self
}

// What the model makes of `text`, once it's cleaned.
spec fn Reader.reading_of(self, text: [u8]) -> Reading {
  reading_of(@rules(), @format.cleaning().cleaned(text))
}

spec fn Reader.has_read(self, text: [u8]) -> Bool {
  @is_valid()
    and @seen == @reading_of(text)
    and @position == text.size
    and @sifted == if @format.skipper is none { [] } else { text }
}

spec fn Reader.would_find(self, text: [u8], fault: Fault) -> Bool {
  is_same_fault(@format.cleaning().placed(text, @reading_of(text).flaw), fault)
}
