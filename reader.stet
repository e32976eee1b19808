part of printable

type Position = Int where it >= 0

// A line break can't always be judged when it begins. Each case holds the position of its start.
type PendingBreak =
  // A CR has come, and the LF hasn't.
  | half(Int)
  // It ended a short line, which is only right if nothing follows.
  | early(Int)

// A place in a text, which a Decoder and `Format.decode` both read from. It has no claim of its
// own, so that its methods can each do part of a change.
type Reader {
  format: Format,
  // The position of the next character.
  position: Position = 0,
  // The values of the `group_size` characters that have come since the last whole group.
  group: u64 = 0,
  group_size: Size = 0,
  // The position after the last character of data or padding, while a group is unfinished.
  content_end: Position = 0,
  padding_start: Int? = none,
  padding_size: Size = 0,
  // The number of characters on the current line, if the format has lines.
  column: Column = 0,
  pending_break: PendingBreak? = none,
  // Scratch space for a block's characters, without their newlines.
  unwrapped: List<u8> = [],
  // What the model has made of the same text, once it's cleaned.
  seen: ProofOnly<Reading> = proof_only(Reading {}),
  // The blocks that have been read without their skipped characters, as they were given.
  sifted: ProofOnly<List<u8>> = proof_only([]),
}

// Returns a Reader for the rest of a text whose first `size` characters have been decoded. They're
// whole groups and full lines, and `_front` is those characters without their stand-ins.
inline fn Reader.after_front(format: Format, size: Size, _front: ProofOnly<List<u8>>) -> Reader {
  proof read_is_consistent(format.rules(), Reading {}, _front)
  Reader { format, position: size, seen: proof_only(reading_of(format.rules(), _front)) }
}

spec fn Reader.rules(self) -> Rules { @format.rules() }

// Where the text that was given has the cleaned text's character number `at`.
spec fn Reader.place(self, at: Int) -> Int { @format.cleaning().skips.place(@sifted, at) }

spec fn Reader.placed(self, flaw: reading.Flaw?) -> reading.Flaw? {
  @format.cleaning().placed(@sifted, flaw)
}

spec fn Reader.is_valid(self) -> Bool {
  @position == @place(@seen.position) and @position >= @sifted.size and @agrees_with(@seen)
}

// The other fields say what `state` does.
spec fn Reader.agrees_with(self, state: Reading) -> Bool {
  is_consistent(@rules(), state)
    and state.flaw is none
    and @column == state.column
    and @group_size == state.data.size % @rules().group_size()
    and @group == number_of(@rules().alphabet, @format.bits, state.data, @group_size)
    and (@group_size == 0 or @content_end == @place(content_end(@rules(), state) - 1) + 1)
    and @padding_size == state.pads
    and match @padding_start {
      some(start) => state.pads > 0 and start == @place(state.padding_start)
      none => state.pads == 0
    }
    and match @pending_break {
      some(:half(start)) => state.is_after_cr and start == @place(state.position - 1)
      some(:early(start)) =>
        state.is_after_last_line and start == @place(state.position - @rules().newline.size)
      none => not state.is_after_cr and not state.is_after_last_line
    }
}

// Appends the bytes of the last group, if the text may end here.
fn Reader.finish(self, edit out: List<u8>) fails Fault {
  proved require @is_valid()
  claim if succeeds {
    flaw_at_end(@rules(), @seen) is none
      and (old out).is_prefix_of(out)
      and given(@rules(), @seen) + out[(old out).size..]
        == decoded(@rules().alphabet, @format.bits, @seen.data)
  }

  claim if fails fault {
    is_same_fault(@placed(flaw_at_end(@rules(), @seen)), fault) and out == old out
  }

  proof last_group(@rules(), @seen)
  if @pending_break is some(:half(start)) { fail Fault { kind: :stray_character, position: start } }
  if @group_size == 0 { return }

  cut_short = Fault { kind: :cut_short, position: @content_end }
  if @padding_size == 0 {
    if not @can_end_group() { fail cut_short }
    @check_leftover_bits()
    if @format.padding is :required(_) { fail cut_short }
  } else if not @is_fully_padded() {
    fail cut_short
  }

  @format.write_group(@group, @group_size, proof_only(@seen.data), edit out)
}

// Vectors take the whole groups in the middle of a piece. The characters before and after those are
// read one at a time, and that's where every fault is found.
fn Reader.read(edit self, text: [u8], edit out: List<u8>) fails Fault {
  spec rules = old @rules()
  spec own = respelled(old @format.letters(), text)
  spec after = read(rules, old @seen, own)

  proved require @is_valid() and @position + text.size <= max_text_size
  claim @format == old @format and adds_bytes(rules, old @seen, after, old out, out)
  claim if succeeds { @is_valid() and @seen == after }
  claim if fails fault { is_same_fault((old self).placed(after.flaw), fault) }

  var at: Size = 0
  while at < text.size and not @is_between_groups() {
    proof flaw_stays(rules, old @seen, own, at + 1)
    @read_character(text[at], edit out)
    at += 1
  }

  if text.size - at >= 8 {
    used = @read_groups(text[at..], edit out)
    proof respelled_part(@format.letters(), text, at, text.size)
    proof read_grows(rules, old @seen, own, at, used)
    at += used
  }

  for next in at..text.size {
    invariant @format == old @format
      and @is_valid()
      and @seen == read(rules, old @seen, own[..next])
    invariant @position == old @position + next
      and adds_bytes(rules, old @seen, @seen, old out, out)

    proof read_one_more(rules, old @seen, own, next)
    proof flaw_stays(rules, old @seen, own, next + 1)
    @read_character(text[next], edit out)
  }
}

// Padding never completes a group here, so `group_size` stays above 0 once there's been any.
fn Reader.is_between_groups(self) -> Bool { @group_size == 0 and @pending_break is none }

// Decodes whole groups from the start of `text`, and returns how much of it they took.
inline fn Reader.read_groups(edit self, text: [u8], edit out: List<u8>) -> Size {
  spec own = respelled(old @format.letters(), text)

  require @is_between_groups()
  proved require @is_valid() and @position + text.size <= max_text_size
  claim result <= text.size
    and @position == old @position + result
    and @format == old @format
    and @is_valid()
  claim @seen == read(@rules(), old @seen, own[..result])
  claim adds_bytes(@rules(), old @seen, @seen, old out, out)

  proof last_group(@rules(), @seen)
  used = @format.read_stretch(text, @seen, edit @column, edit @unwrapped, edit out)
  proof read_is_consistent(@rules(), @seen, own[..used])
  @position += used
  @seen = proof_only(read(@rules(), @seen, own[..used]))
  used
}

fn Reader.read_character(edit self, character: u8, edit out: List<u8>) fails Fault {
  spec own = (old @format).letters().own(character)
  spec after = step(old @rules(), old @seen, own)

  proved require @is_valid() and @position < max_text_size
  claim @format == old @format and adds_bytes(@rules(), old @seen, after, old out, out)
  claim if succeeds {
    @position == old @position + 1 and @is_valid() and @seen == after
  }

  claim if fails fault { is_same_fault((old self).placed(after.flaw), fault) }

  proof step_is_consistent(@rules(), @seen, own)
  proof unfold step(@rules(), @seen, own)
  prove alphabets.value_of(@format.letters(), character) == value_of(@rules().alphabet, own)
  prove own == character or value_of(@rules().alphabet, own) < 64 and own >= 32 and character >= 32
  if @pending_break is some(pending) {
    match pending {
      :half(start) if character == '\n' => @end_line(start)
      :half(start) => fail Fault { kind: :stray_character, position: start }
      :early(start) => fail Fault { kind: :misplaced_line_break, position: start }
    }
  } else if @format.decoding.values.get(character) is some(value) {
    @read_value(value, edit out)
  } else if @format.padding.character() == character {
    @read_padding()
  } else if @format.line_length is not none and character == @format.newline.first() {
    if character == '\r' { @pending_break = :half(@position) } else { @end_line(@position) }
  } else {
    fail Fault { kind: :stray_character, position: @position }
  }

  @position += 1
  @seen = proof_only(after)
}

fn Reader.read_value(edit self, value: u8, edit out: List<u8>) fails Fault {
  spec character = item(old @rules().alphabet, value)
  spec after = step(old @rules(), old @seen, character)

  proved require @is_valid() and @pending_break is none and @position < max_text_size
  proved require value < 64 and value == value_of(@rules().alphabet, character)
  claim @format == old @format and @position == old @position
  claim adds_bytes(@rules(), old @seen, after, old out, out)
  claim if succeeds { @agrees_with(after) }
  claim if fails fault { is_same_fault((old self).placed(after.flaw), fault) }

  proof step_is_consistent(@rules(), @seen, character)
  proof last_group(@rules(), @seen)
  if @padding_start is some(start) { fail Fault { kind: :misplaced_padding, position: start } }
  @add_to_line()
  proof group_grows(@rules(), @seen, character, after)
  @group = (@group << @format.bits) | value
  prove @group == (old @group << @format.bits) + value by { cases @format.bits }
  @group_size += 1
  if @format.is_whole_groups(@group_size) {
    @format.write_group(@group, @group_size, proof_only(after.data), edit out)
    @group = 0
    @group_size = 0
  }
}

fn Reader.read_padding(edit self) fails Fault {
  spec character = old @rules().pad else 0
  spec after = step(old @rules(), old @seen, character)

  proved require @is_valid()
    and @pending_break is none
    and @position < max_text_size
    and @rules().pad is not none
  claim @format == old @format and @position == old @position and after.data == (old @seen).data
  claim if succeeds { @agrees_with(after) }
  claim if fails fault { is_same_fault((old self).placed(after.flaw), fault) }

  proof step_is_consistent(@rules(), @seen, character)
  proof unfold step(@rules(), @seen, character)
  proof last_group(@rules(), @seen)
  if not @can_end_group() or @is_fully_padded() {
    fail Fault { kind: :misplaced_padding, position: @position }
  }

  if @padding_start is none {
    @check_leftover_bits()
    @padding_start = @position
  }

  @add_to_line()
  @padding_size += 1
}

fn Reader.add_to_line(edit self) fails Fault {
  if @format.line_length is some(length) {
    if @column == length { fail Fault { kind: :line_too_long, position: @position } }
    @column += 1
  }

  @content_end = @position + 1
}

fn Reader.end_line(edit self, break_start: Int) fails Fault {
  if @column == 0 {
    fail Fault { kind: :misplaced_line_break, position: break_start }
  }

  @pending_break = if @format.line_length == @column { none } else { :early(break_start) }
  @column = 0
}

fn Reader.leftover_bits(self) -> Int { @group_size * @format.bits % 8 }

// The encoder never writes a character that has no bit of any byte in it.
fn Reader.can_end_group(self) -> Bool { @leftover_bits() < @format.bits }

fn Reader.is_fully_padded(self) -> Bool { @format.is_whole_groups(@group_size + @padding_size) }

// This is only called before any padding is read, so the content ends with the last of the data.
fn Reader.check_leftover_bits(self) fails Fault {
  claim succeeds == (@group % (1 << @leftover_bits()) == 0) by { cases @leftover_bits() }
  claim if fails fault {
    fault.kind is :nonzero_leftover_bits and fault.position == @content_end - 1
  }

  if @group.trailing_zeros() < @leftover_bits() {
    fail Fault { kind: :nonzero_leftover_bits, position: @content_end - 1 }
  }
}

// Appends the whole bytes of `group`, which holds the values of the last `size` of `_data`.
fn Format.write_group(
  self,
  group: u64,
  size: Size,
  _data: ProofOnly<List<u8>>,
  edit out: List<u8>,
) {
  spec last = _data[_data.size - size..]

  proved require size <= min(8, _data.size) and is_data(@rules().alphabet, _data)
  proved require group == number_of(@rules().alphabet, @bits, _data, size)
  claim out == old out + decoded(@rules().alphabet, @bits, last)

  bytes = group >> (size * @bits % 8)
  count = size * @bits / 8
  for place in reverse 0..count {
    invariant out == old out + decoded(@rules().alphabet, @bits, last)[..count - place]

    proof byte_of_number(@rules().alphabet, @bits, _data, size, count - 1 - place)
    out.push(u8.wrap(bytes >> (8 * place)))
  }
}
