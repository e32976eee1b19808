part of printable

// What's wrong with a text. Each comment says which character the fault's position names.
pub table FaultKind     | description: Str {
  // One that isn't in the alphabet, and isn't the format's padding or line break.
  stray_character       | "stray character"
  // Padding where a group can't end, one more than the group needs, or the first of some padding
  // that more data follows.
  misplaced_padding     | "misplaced padding"
  // The last of the data, if the bits that it has to spare aren't all zero.
  nonzero_leftover_bits | "nonzero leftover bits"
  // The start of a line break that ends an empty line, or a short one that isn't the last.
  misplaced_line_break  | "misplaced line break"
  // The first that doesn't fit on its line.
  line_too_long         | "line too long"
  // The place just after the last data or padding, where the group needed more.
  cut_short             | "text cut short"
}

// `position` counts bytes from the start of the whole text, from 0, including its line breaks.
pub data Fault { kind: FaultKind, position: Int }

Fault is Shown {
  fn text(self) -> Text { "{@kind.description} at position {@position}" }
}

type Position = Int where it >= 0

// A line break can't always be judged when it begins. Each case holds the position of its start.
type PendingBreak =
  // A CR has come, and the LF hasn't.
  | half(Int)
  // It ended a short line, which is only right if nothing follows.
  | early(Int)

// Decodes text that arrives in pieces. Call `push` for each piece, and then `finish`. Only when
// that succeeds is the text known to be sound.
pub unique type Decoder {
  reader: Reader,
  fault: Fault? = none,
  // All the text that has been pushed, and all the bytes that have been appended for it.
  pub readonly input: ProofOnly<List<u8>> = proof_only([]),
  pub readonly output: ProofOnly<List<u8>> = proof_only([]),
}
  claim @output == given(@reader.rules(), reading_of(@reader.rules(), @input))
  claim if @fault is some(fault) {
    is_same_fault(reading_of(@reader.rules(), @input).flaw, fault)
  } else {
    @reader.is_valid() and @reader.seen == reading_of(@reader.rules(), @input)
  }

internal spec fn Decoder.rules(self) -> Rules { @reader.rules() }

pub fn Decoder.new(format: Format) -> Decoder {
  claim never panics
  claim terminates
  claim result.rules() == format.rules() and result.input.is_empty() and result.output.is_empty()

  proof read_nothing(format.rules(), Reading {}, [])
  Decoder { reader: Reader { format } }
}

// Appends the bytes of each group that `text` completes to `out`. If it fails, `out` still gets
// those of the whole groups before the fault, and every later call fails with the same fault.
pub fn Decoder.push(edit self, text: [u8], edit out: List<u8>) fails Fault {
  spec state = reading_of((old self).rules(), old @input + text)

  claim never panics except [text_is_too_long]
  claim terminates
  claim @rules() == (old self).rules() and @input == old @input + text
  claim (old out).is_prefix_of(out) and @output == old @output + out[(old out).size..]
  claim @output == given(@rules(), state)
  claim if succeeds { state.flaw is none }
  claim if fails fault { is_same_fault(state.flaw, fault) }

  spec rules = @reader.rules()
  proof read_joins(rules, Reading {}, @input, text)
  proof flaw_stays(rules, Reading {}, @input + text, @input.size)
  prove (@input + text)[..@input.size] == @input
  @input = proof_only(@input + text)
  if @fault is some(fault) { fail fault }
  if @reader.position.checked_add(text.size) is none { text_is_too_long() }
  @reader.read(text, edit out) catch fault {
    @fault = fault
    @output = proof_only(@output + out[(old out).size..])
    fail fault
  }

  @output = proof_only(@output + out[(old out).size..])
}

fn text_is_too_long() -> never { panic("a text can't have 2^63 characters") }

// Checks that the text may end here, and appends the bytes of its last group if that's short.
pub fn Decoder.finish(take self, edit out: List<u8>) fails Fault {
  claim never panics
  claim terminates
  claim (old out).is_prefix_of(out)
    and @output + out[(old out).size..] == bytes_of(@rules(), @input)
  claim if succeeds { flaw_in(@rules(), @input) is none }
  claim if fails fault { is_same_fault(flaw_in(@rules(), @input), fault) }

  if @fault is some(fault) { fail fault }
  @reader.finish(edit out)
}

// A Decoder's place in the text. It's apart so that its methods can each do part of a change.
type Reader {
  format: Format,
  // The position of the next character.
  position: Position = 0,
  // The values of the `group_size` characters that have come since the last whole group.
  group: u64 = 0,
  group_size: Size = 0,
  // The position after the last character of data or padding, while a group is unfinished.
  content_end: Position = 0,
  padding_start: Int? = none,
  padding_size: Size = 0,
  // The number of characters on the current line, if the format has lines.
  column: Column = 0,
  pending_break: PendingBreak? = none,
  // Scratch space for a block's characters, without their line breaks.
  unwrapped: List<u8> = [],
  // What the model has made of the same text.
  seen: ProofOnly<Reading> = proof_only(Reading {}),
}

spec fn Reader.rules(self) -> Rules { @format.rules() }

spec fn Reader.is_valid(self) -> Bool { @position == @seen.position and @agrees_with(@seen) }

// The other fields say what `state` does.
spec fn Reader.agrees_with(self, state: Reading) -> Bool {
  is_consistent(@rules(), state)
    and state.flaw is none
    and @column == state.column
    and @group_size == state.data.size % @rules().group_size()
    and @group == number_of(@rules().alphabet, @format.bits, state.data, @group_size)
    and (@group_size == 0 or @content_end == content_end(@rules(), state))
    and @padding_size == state.pads
    and match @padding_start {
      some(start) => state.pads > 0 and start == state.padding_start
      none => state.pads == 0
    }
    and match @pending_break {
      some(:half(start)) => state.is_after_cr and start == state.position - 1
      some(:early(start)) =>
        state.is_after_last_line and start == state.position - @rules().newline.size
      none => not state.is_after_cr and not state.is_after_last_line
    }
}

fn Reader.finish(self, edit out: List<u8>) fails Fault {
  proved require @is_valid()
  claim if succeeds {
    flaw_at_end(@rules(), @seen) is none
      and (old out).is_prefix_of(out)
      and given(@rules(), @seen) + out[(old out).size..]
        == decoded(@rules().alphabet, @format.bits, @seen.data)
  }

  claim if fails fault {
    is_same_fault(flaw_at_end(@rules(), @seen), fault) and out == old out
  }

  proof last_group(@rules(), @seen)
  if @pending_break is some(:half(start)) { fail Fault { kind: :stray_character, position: start } }
  if @group_size == 0 { return }

  cut_short = Fault { kind: :cut_short, position: @content_end }
  if @padding_size == 0 {
    if not @can_end_group() { fail cut_short }
    @check_leftover_bits()
    if @format.padding is :required(_) { fail cut_short }
  } else if not @is_fully_padded() {
    fail cut_short
  }

  @format.write_group(@group, @group_size, proof_only(@seen.data), edit out)
}

// Vectors take the whole groups in the middle of a piece. The characters before and after those are
// read one at a time, and that's where every fault is found.
fn Reader.read(edit self, text: [u8], edit out: List<u8>) fails Fault {
  spec rules = old @rules()
  spec after = read(rules, old @seen, text)

  proved require @is_valid() and @position + text.size <= Int.max_value()
  claim @format == old @format and adds_bytes(rules, old @seen, after, old out, out)
  claim if succeeds { @is_valid() and @seen == after }
  claim if fails fault { is_same_fault(after.flaw, fault) }

  proof read_nothing(rules, @seen, text[..0])
  var at: Size = 0
  while at < text.size and not @is_between_groups() {
    invariant at <= text.size
      and @format == old @format
      and @is_valid()
      and @seen == read(rules, old @seen, text[..at])
    invariant @position == old @position + at and adds_bytes(rules, old @seen, @seen, old out, out)

    proof read_one_more(rules, old @seen, text, at)
    proof flaw_stays(rules, old @seen, text, at + 1)
    @read_character(text[at], edit out)
    at += 1
  }

  if text.size - at >= 8 {
    used = @read_groups(text[at..], edit out)
    proof passes_grow(rules, old @seen, text, at, at + used)
    prove text[at..][..used] == text[at..at + used]
    at += used
  }

  for next in at..text.size {
    invariant @format == old @format
      and @is_valid()
      and @seen == read(rules, old @seen, text[..next])
    invariant @position == old @position + next
      and adds_bytes(rules, old @seen, @seen, old out, out)

    proof read_one_more(rules, old @seen, text, next)
    proof flaw_stays(rules, old @seen, text, next + 1)
    @read_character(text[next], edit out)
  }

  prove text[..text.size] == text
}

// Padding never completes a group here, so `group_size` stays above 0 once there's been any.
fn Reader.is_between_groups(self) -> Bool { @group_size == 0 and @pending_break is none }

// Decodes whole groups from the start of `text`, and returns how much of it they took.
inline fn Reader.read_groups(edit self, text: [u8], edit out: List<u8>) -> Size {
  proved require @is_valid() and @is_between_groups() and @position + text.size <= Int.max_value()
  claim result <= text.size
    and @position == old @position + result
    and @format == old @format
    and @is_valid()
  claim @seen == read(@rules(), old @seen, text[..result])
  claim adds_bytes(@rules(), old @seen, @seen, old out, out)

  proof last_group(@rules(), @seen)
  used = @format.read_groups(text, @seen, edit @column, edit @unwrapped, edit out)
  proof read_is_consistent(@rules(), @seen, text[..used])
  @position += used
  @seen = proof_only(read(@rules(), @seen, text[..used]))
  used
}

fn Format.read_groups(
  self,
  text: [u8],
  seen: ProofOnly<Reading>,
  edit column: Column,
  edit unwrapped: List<u8>,
  edit out: List<u8>,
) -> Size {
  proved require is_between_groups(@rules(), seen) and column == seen.column
  claim result <= text.size and (old out).is_prefix_of(out)
  claim passes_over(@rules(), seen, text[..result], out[(old out).size..], column)

  layout = @layout else return @read_run(text, seen, edit out)
  if @decoding.reads_lines(layout) {
    return @read_usual_lines(layout, text, seen, edit column, edit out)
  }

  proof passes_over_nothing(@rules(), seen, text[..0], out[out.size..])
  var at: Size = 0
  while at < text.size {
    decreases text.size - at
    invariant at <= text.size and (old out).is_prefix_of(out)
    invariant passes_over(@rules(), seen, text[..at], out[(old out).size..], column)

    spec middle = out
    spec now = read(@rules(), seen, text[..at])
    layout.unwrap(text[at..], column, block_characters, edit unwrapped)
    count = @decoding.decode(unwrapped, edit out)
    spec first_column = column
    used = layout.advance(edit column, count)
    proof passes_over_block(self, layout, now, text[at..], unwrapped[..count], used, column)
    proof passes_join(
      @rules(),
      seen,
      text,
      at,
      used,
      middle[(old out).size..],
      out[middle.size..],
      first_column,
      column,
    )
    at += used
    if count < block_characters { break }
  }

  at
}

// Decodes whole groups that have no line break among them.
inline fn Format.read_run(self, text: [u8], _seen: ProofOnly<Reading>, edit out: List<u8>) -> Size {
  proved require is_between_groups(@rules(), _seen)
  proved require if @layout is some(layout) { _seen.column + text.size <= layout.length }
  claim result <= text.size and (old out).is_prefix_of(out)
  claim passes_over(
    @rules(),
    _seen,
    text[..result],
    out[(old out).size..],
    if @layout is none { 0 } else { _seen.column + result },
  )

  count = @decoding.decode(text, edit out)
  proof passes_over_run(@rules(), _seen, text[..count])
  count
}

// These lines hold whole groups, so each can be decoded where it lies.
fn Format.read_usual_lines(
  self,
  layout: lines.Layout,
  text: [u8],
  _seen: ProofOnly<Reading>,
  edit column: Column,
  edit out: List<u8>,
) -> Size {
  proved require @layout == layout and @decoding.reads_lines(layout)
  proved require is_between_groups(@rules(), _seen) and column == _seen.column
  claim result <= text.size and (old out).is_prefix_of(out)
  claim passes_over(@rules(), _seen, text[..result], out[(old out).size..], column)

  proof passes_over_nothing(@rules(), _seen, text[..0], out[out.size..])
  var at: Size = 0
  loop {
    decreases text.size - at
    invariant at <= text.size and (old out).is_prefix_of(out)
    invariant passes_over(@rules(), _seen, text[..at], out[(old out).size..], column)

    if column == 0 {
      spec before = out
      used = @read_full_lines(
        layout,
        text[at..],
        proof_only(read(@rules(), _seen, text[..at])),
        edit out,
      )
      proof passes_join(
        @rules(),
        _seen,
        text,
        at,
        used,
        before[(old out).size..],
        out[before.size..],
        0,
        0,
      )
      at += used
    }

    prove at <= text.size
      and (old out).is_prefix_of(out)
      and passes_over(@rules(), _seen, text[..at], out[(old out).size..], column)
    spec middle = out
    line = text[at..].first_items(layout.length - column)
    count = @read_run(line, proof_only(read(@rules(), _seen, text[..at])), edit out)
    prove line[..count] == text[at..][..count]
    proof passes_join(
      @rules(),
      _seen,
      text,
      at,
      count,
      middle[(old out).size..],
      out[middle.size..],
      column,
      column + count,
    )
    at += count
    column += count
    prove passes_over(@rules(), _seen, text[..at], out[(old out).size..], column)
    if column < layout.length or not text[at..].starts_with(@line_break.characters) { return at }
    proof passes_over_newline(@rules(), _seen, text, at, out[(old out).size..], column)
    at += layout.newline_size
    column = 0
  }
}

inline fn Format.read_full_lines(
  self,
  layout: lines.Layout,
  text: [u8],
  _seen: ProofOnly<Reading>,
  edit out: List<u8>,
) -> Size {
  proved require @layout == layout and @decoding.reads_lines(layout)
  proved require is_between_groups(@rules(), _seen) and _seen.column == 0
  claim result <= text.size and (old out).is_prefix_of(out)
  claim passes_over(@rules(), _seen, text[..result], out[(old out).size..], 0)

  used = @decoding.decode_lines(layout, text, edit out)
  spec bytes = out[(old out).size..]
  prove layout.line_break() == lines.usual_characters(layout.newline_size)
  prove 8 * bytes.size % 6 == 0 and @rules().data(bytes).size % layout.length == 0 by {
    cases layout.length == 64
  }

  proof passes_over_full_lines(@rules(), _seen, bytes)
  used
}

fn Reader.read_character(edit self, character: u8, edit out: List<u8>) fails Fault {
  spec after = step(old @rules(), old @seen, character)

  proved require @is_valid() and @position < Int.max_value()
  claim @format == old @format and adds_bytes(@rules(), old @seen, after, old out, out)
  claim if succeeds {
    @position == old @position + 1 and @is_valid() and @seen == after
  }

  claim if fails fault { is_same_fault(after.flaw, fault) }

  proof step_is_consistent(@rules(), @seen, character)
  proof unfold step(@rules(), @seen, character)
  if @pending_break is some(pending) {
    match pending {
      :half(start) if character == '\n' => @end_line(start)
      :half(start) => fail Fault { kind: :stray_character, position: start }
      :early(start) => fail Fault { kind: :misplaced_line_break, position: start }
    }
  } else if @format.decoding.values.get(character) is some(value) {
    @read_value(value, edit out)
  } else if @format.padding.character() == character {
    @read_padding()
  } else if @format.layout is not none and character == @format.line_break.characters[0] {
    if character == '\n' { @end_line(@position) } else { @pending_break = :half(@position) }
  } else {
    fail Fault { kind: :stray_character, position: @position }
  }

  @position += 1
  @seen = proof_only(after)
}

fn Reader.read_value(edit self, value: u8, edit out: List<u8>) fails Fault {
  spec character = item(old @rules().alphabet, value)
  spec after = step(old @rules(), old @seen, character)

  proved require @is_valid() and @pending_break is none and @position < Int.max_value()
  proved require value < 64 and value == value_of(@rules().alphabet, character)
  claim @format == old @format and @position == old @position
  claim adds_bytes(@rules(), old @seen, after, old out, out)
  claim if succeeds { @agrees_with(after) }
  claim if fails fault { is_same_fault(after.flaw, fault) }

  proof step_is_consistent(@rules(), @seen, character)
  proof unfold step(@rules(), @seen, character)
  proof last_group(@rules(), @seen)
  if @padding_start is some(start) { fail Fault { kind: :misplaced_padding, position: start } }
  @add_to_line()
  proof group_grows(@rules(), @seen, character, after)
  @group = (@group << @format.bits) | value
  prove @group == (old @group << @format.bits) + value by { cases @format.bits }
  @group_size += 1
  if @format.is_whole_groups(@group_size) {
    @format.write_group(@group, @group_size, proof_only(after.data), edit out)
    @group = 0
    @group_size = 0
  }
}

fn Reader.read_padding(edit self) fails Fault {
  spec character = old @rules().pad else 0
  spec after = step(old @rules(), old @seen, character)

  proved require @is_valid()
    and @pending_break is none
    and @position < Int.max_value()
    and @rules().pad is not none
  claim @format == old @format and @position == old @position and after.data == (old @seen).data
  claim if succeeds { @agrees_with(after) }
  claim if fails fault { is_same_fault(after.flaw, fault) }

  proof step_is_consistent(@rules(), @seen, character)
  proof unfold step(@rules(), @seen, character)
  proof last_group(@rules(), @seen)
  if not @can_end_group() or @is_fully_padded() {
    fail Fault { kind: :misplaced_padding, position: @position }
  }

  if @padding_start is none {
    @check_leftover_bits()
    @padding_start = @position
  }

  @add_to_line()
  @padding_size += 1
}

fn Reader.add_to_line(edit self) fails Fault {
  if @format.layout is some(layout) {
    if @column == layout.length { fail Fault { kind: :line_too_long, position: @position } }
    @column += 1
  }

  @content_end = @position + 1
}

fn Reader.end_line(edit self, break_start: Int) fails Fault {
  if @column == 0 {
    fail Fault { kind: :misplaced_line_break, position: break_start }
  }

  @pending_break = if @format.layout?.length == @column { none } else { :early(break_start) }
  @column = 0
}

fn Reader.leftover_bits(self) -> Int { @group_size * @format.bits % 8 }

// The encoder never writes a character that has no bit of any byte in it.
fn Reader.can_end_group(self) -> Bool { @leftover_bits() < @format.bits }

fn Reader.is_fully_padded(self) -> Bool { @format.is_whole_groups(@group_size + @padding_size) }

// This is only called before any padding is read, so the content ends with the last of the data.
fn Reader.check_leftover_bits(self) fails Fault {
  claim succeeds == (@group % (1 << @leftover_bits()) == 0) by { cases @leftover_bits() }
  claim if fails fault {
    fault.kind is :nonzero_leftover_bits and fault.position == @content_end - 1
  }

  if @group.trailing_zeros() < @leftover_bits() {
    fail Fault { kind: :nonzero_leftover_bits, position: @content_end - 1 }
  }
}

// Appends the whole bytes of `group`, which holds the values of the last `size` of `_data`.
fn Format.write_group(
  self,
  group: u64,
  size: Size,
  _data: ProofOnly<List<u8>>,
  edit out: List<u8>,
) {
  spec last = _data[_data.size - size..]

  proved require size <= min(8, _data.size) and is_data(@rules().alphabet, _data)
  proved require group == number_of(@rules().alphabet, @bits, _data, size)
  claim out == old out + decoded(@rules().alphabet, @bits, last)

  bytes = group >> (size * @bits % 8)
  count = size * @bits / 8
  for place in reverse 0..count {
    invariant out == old out + decoded(@rules().alphabet, @bits, last)[..count - place]

    proof byte_of_number(@rules().alphabet, @bits, _data, size, count - 1 - place)
    out.push(u8.wrap(bytes >> (8 * place)))
  }
}
