part of printable

// Encodes bytes that arrive in pieces. Call `push` for each piece, and then `finish`.
pub unique type Encoder {
  format: Format,
  // The first `held_size` bytes begin a group that the next piece may complete.
  held: [u8; max_group_bytes] = [0; max_group_bytes],
  held_size: Size = 0,
  // The number of characters on the current line, if the format has lines.
  column: Size = 0,
  // Characters on their way to being cut into lines. It's empty between calls.
  unwrapped: List<u8> = [],
}

pub fn Encoder.new(format: Format) -> Encoder { Encoder { format } }

// Appends the text for `bytes` to `out`. Up to four bytes are held back until their group is whole.
pub fn Encoder.push(edit self, bytes: [u8], edit out: List<u8>) {
  group_size = @format.group_bytes()
  var at: Size = 0
  if @held_size > 0 {
    at = min(group_size - @held_size, bytes.size)
    @held[@held_size..@held_size + at].copy_from(bytes[..at])
    @held_size += at
    if @held_size < group_size { return }
    @write_held(edit out)
  }

  @held_size = (bytes.size - at) % group_size
  end = bytes.size - @held_size
  @held[..@held_size].copy_from(bytes[end..])
  @format.write(bytes[at..end], edit @column, edit @unwrapped, edit out)
}

// Appends the end of the text to `out`: the bytes that were held back, any padding, and the line
// break that ends the last line.
pub fn Encoder.finish(take self, edit out: List<u8>) {
  if @held_size > 0 { @write_held(edit out) }
  @format.end_line(edit @column, edit out)
}

fn Encoder.write_held(edit self, edit out: List<u8>) {
  @format.write(@held[..@held_size], edit @column, edit @unwrapped, edit out)
}

// Appends the text for `bytes`. They're whole groups, unless they're the last.
fn Format.write(
  self,
  bytes: [u8],
  edit column: Size,
  edit unwrapped: List<u8>,
  edit out: List<u8>,
) {
  layout = @layout else return @write_unwrapped(bytes, edit out)
  if @encoding.writes_lines(layout) {
    return @write_usual_lines(layout, bytes, edit column, edit out)
  }

  for block in bytes.chunks(block_characters / 8 * @bits) {
    @write_unwrapped(block, edit unwrapped)
    layout.wrap(edit unwrapped, edit column, edit out)
  }
}

// These lines hold whole groups, so each can be encoded where it belongs.
fn Format.write_usual_lines(
  self,
  layout: lines.Layout,
  bytes: [u8],
  edit column: Size,
  edit out: List<u8>,
) {
  var at: Size = 0
  if column > 0 {
    at = min((layout.length - column) / 4 * 3, bytes.size)
    @write_on_line(layout, bytes[..at], edit column, edit out)
  }

  at += @encoding.encode_lines(layout, bytes[at..], edit out)
  for line in bytes[at..].chunks(layout.length / 4 * 3) {
    @write_on_line(layout, line, edit column, edit out)
  }
}

// The characters for `bytes` have to fit on the current line.
fn Format.write_on_line(
  self,
  layout: lines.Layout,
  bytes: [u8],
  edit column: Size,
  edit out: List<u8>,
) {
  start = out.size
  @write_unwrapped(bytes, edit out)
  column += out.size - start
  if column == layout.length { @end_line(edit column, edit out) }
}

fn Format.end_line(self, edit column: Size, edit out: List<u8>) {
  if column > 0 { out.extend(@line_break.characters) }
  column = 0
}

// Appends the characters for `bytes`, with padding if they end partway through a group.
fn Format.write_unwrapped(self, bytes: [u8], edit out: List<u8>) {
  start = out.size
  @encoding.encode(bytes, edit out)
  out.grow_to(start + @padded_size(out.size - start), @filler)
}
