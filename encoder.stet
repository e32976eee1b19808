part of printable

// Encodes bytes that arrive in pieces. Call `push` for each piece, and then `finish` or `give_up`.
pub unique type Encoder {
  format: Format,
  // The first `held_size` bytes begin a group that the next piece may complete.
  held: [u8; max_group_bytes] = [0; max_group_bytes],
  held_size: Size = 0,
  // The number of characters on the current line, if the format has lines. With a separator, a full
  // line stays the current one until more text follows.
  column: Column = 0,
  // Characters on their way to being cut into lines. It's empty between calls.
  unwrapped: List<u8> = [],
  // All the bytes that have been pushed, and all the text that's been appended for them.
  pub readonly input: ProofOnly<List<u8>> = proof_only([]),
  pub readonly output: ProofOnly<List<u8>> = proof_only([]),
} must finish
  claim @held_size == @input.size % group_bytes(@format.bits)
    and @held_size <= @input.size
    and @held_size < max_group_bytes
  claim @held[..@held_size] == @input[@input.size - @held_size..]
  claim @format.rules().emits(@input[..@input.size - @held_size], 0, @output, @column)
  claim @unwrapped.is_empty()
  claim @format.is_aligned(@column)

internal spec fn Encoder.rules(self) -> Rules { @format.rules() }

pub fn Encoder.new(format: Format) -> Encoder {
  claim never panics
  claim terminates
  claim result.rules() == format.rules() and result.input.is_empty() and result.output.is_empty()

  Encoder { format }
}

// Appends the text for `bytes` to `out`. Up to four bytes are held back until their group is whole,
// and a separator until there's text to follow it.
pub fn Encoder.push(edit self, bytes: [u8], edit out: List<u8>) {
  claim never panics
  claim terminates
  claim @rules() == (old self).rules() and @input == old @input + bytes
  claim (old out).is_prefix_of(out) and @output == old @output + out[(old out).size..]

  spec start = @input.size - @held_size
  @input = proof_only(@input + bytes)
  group_size = group_bytes(@format.bits)
  var at: Size = 0
  if @held_size > 0 {
    at = min(group_size - @held_size, bytes.size)
    @held[@held_size..@held_size + at].copy_from(bytes[..at])
    @held_size += at
    if @held_size < group_size { return }
    prove @held[..@held_size] == @input[start..start + group_size]
    prove @input[..start] == (old @input)[..start] and 8 * start % @format.bits == 0
    @format.write(@held[..@held_size], edit @column, edit @unwrapped, edit out)
    proof writes_grow(@format.rules(), @input, start, start + group_size, 0)
  }

  spec middle = (old @input).size + at
  prove 8 * middle % @format.bits == 0
  prove @format.rules().emits(@input[..middle], 0, @output + out[(old out).size..], @column)
  @held_size = (bytes.size - at) % group_size
  end = bytes.size - @held_size
  @held[..@held_size].copy_from(bytes[end..])
  prove bytes[at..end] == @input[middle..@input.size - @held_size]
  @format.write(bytes[at..end], edit @column, edit @unwrapped, edit out)
  proof writes_grow(@format.rules(), @input, middle, @input.size - @held_size, 0)
  @output = proof_only(@output + out[(old out).size..])
}

// Appends the end of the text to `out`: the bytes that were held back, any padding, and the line
// break that ends the last line, unless the format has a separator.
pub fn Encoder.finish(take self, edit out: List<u8>) {
  claim never panics
  claim terminates
  claim (old out).is_prefix_of(out) and @output + out[(old out).size..] == @rules().text(@input)

  var column: Column = @column
  if @held_size > 0 {
    @format.write(@held[..@held_size], edit column, edit @unwrapped, edit out)
    proof writes_grow(@format.rules(), @input, @input.size - @held_size, @input.size, 0)
  }

  proof emits_text(@format.rules(), @input, @output + out[(old out).size..], column)
  @format.end_line(edit column, edit out)
  Encoder { .. } = take self
}

// Ends the stream without writing what was held back. The text so far may look complete, but lacks
// those bytes.
pub fn Encoder.give_up(take self) {
  claim never panics
  claim terminates

  Encoder { .. } = take self
}

// The usual lines of base64 hold whole groups, so `column` has to be between two of them.
spec fn Format.is_aligned(self, column: Int) -> Bool {
  if @bits == 6 and @line_length is some(64 | 76) { column % 4 == 0 }
}

// Appends the text for `bytes`. They're whole groups, unless they're the last.
fn Format.write(
  self,
  bytes: [u8],
  edit column: Column,
  edit unwrapped: List<u8>,
  edit out: List<u8>,
) {
  proved require @rules().is_column(column)
    or @rules().has_separator() and @rules().line_length == column
  proved require unwrapped.is_empty()
  proved require @is_aligned(column)
  claim (old out).is_prefix_of(out)
    and @rules().emits(bytes, old column, out[(old out).size..], column)
  claim unwrapped.is_empty()
  claim @is_aligned(column) or bytes.size % 3 != 0

  layout = @layout() else return @write_unwrapped(bytes, edit out)
  if @encoding.writes_lines(layout) {
    return @write_usual_lines(layout, bytes, edit column, edit out)
  }

  @write_blocks(layout, bytes, edit column, edit unwrapped, edit out)
}

// Other lines are encoded a block at a time, and then cut.
fn Format.write_blocks(
  self,
  layout: Layout,
  bytes: [u8],
  edit column: Column,
  edit unwrapped: List<u8>,
  edit out: List<u8>,
) {
  proved require @has_layout(layout) and unwrapped.is_empty()
  proved require column < layout.length or @rules().has_separator() and column == layout.length
  claim (old out).is_prefix_of(out)
    and @rules().emits(bytes, old column, out[(old out).size..], column)
  claim unwrapped.is_empty()

  var at: Size = 0
  while at < bytes.size {
    invariant at <= bytes.size
      and (at == bytes.size or 8 * at % @bits == 0)
      and unwrapped.is_empty()
    invariant (old out).is_prefix_of(out)
      and @rules().emits(bytes[..at], old column, out[(old out).size..], column)

    end = min(at + block_characters / 8 * @bits, bytes.size)
    @write_unwrapped(bytes[at..end], edit unwrapped)
    prove unwrapped == @rules().content(bytes[at..end])
    proof if @rules().has_separator() {
      holds_separator_back(@rules(), bytes[at..end], column, layout.length)
    }

    layout.wrap(edit unwrapped, edit column, edit out)
    proof writes_grow(@rules(), bytes, at, end, @rules().next_column(old column))
    prove end == bytes.size or 8 * end % @bits == 0
    at = end
  }
}

// These lines hold whole groups, so each can be encoded where it belongs.
fn Format.write_usual_lines(
  self,
  layout: Layout,
  bytes: [u8],
  edit column: Column,
  edit out: List<u8>,
) {
  require @encoding.writes_lines(layout)
  proved require @has_layout(layout) and column < layout.length and column % 4 == 0
  claim (old out).is_prefix_of(out)
    and @rules().writes(bytes, old column, out[(old out).size..], column)

  var at: Size = 0
  if column > 0 {
    at = min((layout.length - column) / 4 * 3, bytes.size)
    @write_on_line(layout, bytes[..at], edit column, edit out)
  }

  spec before = out
  used = @encoding.encode_lines(layout, bytes[at..], edit out)
  prove used % 3 == 0 and @rules().data(bytes[at..at + used]).size % layout.length == 0

  prove @rules().content(bytes[at..at + used]) == @rules().data(bytes[at..at + used])
  proof if used == 0 { writes_nothing(@rules(), bytes[at..at + used], column) }

  prove @rules().writes(bytes[at..at + used], column, out[before.size..], column)
  proof writes_grow(@rules(), bytes, at, at + used, old column)
  at += used
  while at < bytes.size {
    invariant at == bytes.size or at < bytes.size and column == 0 and at % 3 == 0
    invariant (old out).is_prefix_of(out)
      and @rules().writes(bytes[..at], old column, out[(old out).size..], column)

    end = min(at + layout.length / 4 * 3, bytes.size)
    @write_on_line(layout, bytes[at..end], edit column, edit out)
    proof writes_grow(@rules(), bytes, at, end, old column)
    at = end
  }
}

// The characters for `bytes` have to fit on the current line.
fn Format.write_on_line(
  self,
  layout: Layout,
  bytes: [u8],
  edit column: Column,
  edit out: List<u8>,
) {
  proved require @has_layout(layout) and not @rules().has_separator()
  proved require @bits == 6 and layout.length is 64 | 76
  proved require column < layout.length
    and column % 4 == 0
    and bytes.size <= (layout.length - column) / 4 * 3
  claim (old out).is_prefix_of(out)
    and @rules().writes(bytes, old column, out[(old out).size..], column)
  claim if bytes.size == (layout.length - old column) / 4 * 3 { column == 0 }

  proof wrapped_line(@rules().content(bytes), column, layout.length, layout.newline.text())
  start = out.size
  @write_unwrapped(bytes, edit out)
  column += out.size - start
  if column == layout.length { @end_line(edit column, edit out) }
}

fn Format.end_line(self, edit column: Column, edit out: List<u8>) {
  proved require column == 0 or @line_length is not none
  claim column == 0 and out == old out + @rules().ending(old column)

  if column > 0 and not @newline.is_separator() { @newline.write(edit out) }
  column = 0
}

// Appends the characters for `bytes`, with padding if they end partway through a group.
fn Format.write_unwrapped(self, bytes: [u8], edit out: List<u8>) {
  claim out == old out + @rules().content(bytes)

  start = out.size
  @encoding.encode(bytes, edit out)
  out.grow_to(start + @padded_size(out.size - start), @filler)
}
