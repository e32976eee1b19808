part of printable

// What's wrong with a text. Each comment says which character the fault's position names.
pub table FaultKind     | description: Str {
  // One that isn't in the alphabet, and isn't the format's padding or line break.
  stray_character       | "stray character"
  // Padding where a group can't end, one more than the group needs, or the first of some padding
  // that more data follows.
  misplaced_padding     | "misplaced padding"
  // The last of the data, if the bits that it has to spare aren't all zero.
  nonzero_leftover_bits | "nonzero leftover bits"
  // The start of a line break that ends an empty line, or a short one that isn't the last.
  misplaced_line_break  | "misplaced line break"
  // The first that doesn't fit on its line.
  line_too_long         | "line too long"
  // The place just after the last data or padding, where the group needed more.
  cut_short             | "text cut short"
}

// `position` counts bytes from the start of the whole text, from 0, including its line breaks.
pub data Fault { kind: FaultKind, position: Int }

Fault is Shown {
  fn text(self) -> Text { "{@kind.description} at position {@position}" }
}

// A line break can't always be judged when it begins. Each case holds the position of its start.
type PendingBreak =
  // A CR has come, and the LF hasn't.
  | half(Int)
  // It ended a short line, which is only right if nothing follows.
  | early(Int)

// Decodes text that arrives in pieces. Call `push` for each piece, and then `finish`. Only when
// that succeeds is the text known to be sound.
pub unique type Decoder {
  format: Format,
  // The position of the next character.
  position: Int = 0,
  // The values of the `group_size` characters that have come since the last whole group.
  group: u64 = 0,
  group_size: Size = 0,
  // The position after the last character of data or padding, while a group is unfinished.
  content_end: Int = 0,
  padding_start: Int? = none,
  padding_size: Size = 0,
  // The number of characters on the current line, if the format has lines.
  column: Size = 0,
  pending_break: PendingBreak? = none,
  fault: Fault? = none,
  // Scratch space for a block's characters, without their line breaks.
  unwrapped: List<u8> = [],
}

pub fn Decoder.new(format: Format) -> Decoder { Decoder { format } }

// Appends the bytes of each group that `text` completes to `out`. If it fails, `out` still gets
// those of the whole groups before the fault, and every later call fails with the same fault.
pub fn Decoder.push(edit self, text: [u8], edit out: List<u8>) fails Fault {
  if @fault is some(fault) { fail fault }
  @read(text, edit out) catch fault {
    @fault = fault
    fail fault
  }
}

// Checks that the text may end here, and appends the bytes of its last group if that's short.
pub fn Decoder.finish(take self, edit out: List<u8>) fails Fault {
  if @fault is some(fault) { fail fault }
  if @pending_break is some(:half(start)) { fail Fault { kind: :stray_character, position: start } }
  if @group_size == 0 { return }

  cut_short = Fault { kind: :cut_short, position: @content_end }
  if @padding_size == 0 {
    if not @can_end_group() { fail cut_short }
    @check_leftover_bits()
    if @format.padding is :required(_) { fail cut_short }
  } else if not @is_fully_padded() {
    fail cut_short
  }

  @write_group(edit out)
}

// Vectors take the whole groups in the middle of a piece. The characters before and after those are
// read one at a time, and that's where every fault is found.
fn Decoder.read(edit self, text: [u8], edit out: List<u8>) fails Fault {
  var at: Size = 0
  while at < text.size and not @is_between_groups() {
    @read_character(text[at], edit out)
    at += 1
  }

  if text.size - at >= 8 {
    used = @format.read_groups(text[at..], edit @column, edit @unwrapped, edit out)
    at += used
    @position += used
  }

  for character in text[at..] { @read_character(character, edit out) }
}

// Padding never completes a group here, so `group_size` stays above 0 once there's been any.
fn Decoder.is_between_groups(self) -> Bool { @group_size == 0 and @pending_break is none }

// Decodes whole groups from the start of `text`, and returns how much of it they took.
fn Format.read_groups(
  self,
  text: [u8],
  edit column: Size,
  edit unwrapped: List<u8>,
  edit out: List<u8>,
) -> Size {
  layout = @layout else return @decoding.decode(text, edit out)
  if @decoding.reads_lines(layout) {
    return @read_usual_lines(layout, text, edit column, edit out)
  }

  var at: Size = 0
  while at < text.size {
    decreases text.size - at

    layout.unwrap(text[at..], column, block_characters, edit unwrapped)
    count = @decoding.decode(unwrapped, edit out)
    at += layout.advance(edit column, count)
    if count < block_characters { break }
  }

  at
}

// These lines hold whole groups, so each can be decoded where it lies.
fn Format.read_usual_lines(
  self,
  layout: lines.Layout,
  text: [u8],
  edit column: Size,
  edit out: List<u8>,
) -> Size {
  var at: Size = 0
  loop {
    decreases text.size - at

    if column == 0 { at += @decoding.decode_lines(layout, text[at..], edit out) }

    count = @decoding.decode(text[at..].first_items(layout.length - column), edit out)
    at += count
    column += count
    if column < layout.length or not text[at..].starts_with(@line_break.characters) { return at }
    at += layout.newline_size
    column = 0
  }
}

fn Decoder.read_character(edit self, character: u8, edit out: List<u8>) fails Fault {
  if @pending_break is some(pending) {
    match pending {
      :half(start) if character == '\n' => @end_line(start)
      :half(start) => fail Fault { kind: :stray_character, position: start }
      :early(start) => fail Fault { kind: :misplaced_line_break, position: start }
    }
  } else if @format.decoding.values.get(character) is some(value) {
    @read_value(value, edit out)
  } else if @format.padding.character() == character {
    @read_padding()
  } else if @format.layout is not none and character == @format.line_break.characters[0] {
    if character == '\n' { @end_line(@position) } else { @pending_break = :half(@position) }
  } else {
    fail Fault { kind: :stray_character, position: @position }
  }

  @position += 1
}

fn Decoder.read_value(edit self, value: u8, edit out: List<u8>) fails Fault {
  if @padding_start is some(start) { fail Fault { kind: :misplaced_padding, position: start } }
  @add_to_line()
  @group = (@group << @format.bits) | value
  @group_size += 1
  if @format.is_whole_groups(@group_size) { @write_group(edit out) }
}

fn Decoder.read_padding(edit self) fails Fault {
  if not @can_end_group() or @is_fully_padded() {
    fail Fault { kind: :misplaced_padding, position: @position }
  }

  if @padding_start is none {
    @check_leftover_bits()
    @padding_start = @position
  }

  @add_to_line()
  @padding_size += 1
}

fn Decoder.add_to_line(edit self) fails Fault {
  if @format.layout is some(layout) {
    if @column == layout.length { fail Fault { kind: :line_too_long, position: @position } }
    @column += 1
  }

  @content_end = @position + 1
}

fn Decoder.end_line(edit self, break_start: Int) fails Fault {
  if @column == 0 {
    fail Fault { kind: :misplaced_line_break, position: break_start }
  }

  @pending_break = if @format.layout?.length == @column { none } else { :early(break_start) }
  @column = 0
}

fn Decoder.leftover_bits(self) -> Int { @group_size * @format.bits % 8 }

// The encoder never writes a character that has no bit of any byte in it.
fn Decoder.can_end_group(self) -> Bool { @leftover_bits() < @format.bits }

fn Decoder.is_fully_padded(self) -> Bool { @format.is_whole_groups(@group_size + @padding_size) }

// This is only called before any padding is read, so the content ends with the last of the data.
fn Decoder.check_leftover_bits(self) fails Fault {
  if @group.trailing_zeros() < @leftover_bits() {
    fail Fault { kind: :nonzero_leftover_bits, position: @content_end - 1 }
  }
}

fn Decoder.write_group(edit self, edit out: List<u8>) {
  bytes = @group >> @leftover_bits()
  for place in reverse 0..@group_size * @format.bits / 8 { out.push(u8.wrap(bytes >> (8 * place))) }
  @group = 0
  @group_size = 0
}
