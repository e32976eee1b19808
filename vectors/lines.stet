// Puts newlines into text, and takes them out. A newline is whatever ends a line, which is a line
// break or a separator. Lines are copied in whole vectors, which is faster than copying them
// exactly. What a copy writes past the end of a line is overwritten by the next one, or cut off.

part proofs/lines

import ../model/groups { encoded, encoded_grows }
import ../model/wrapping { wrapped, wrapped_joins, wrapped_size }

// A copy moves this many bytes at a time, so it may read and write that far past the end of its
// line. The usual lines, of 64 and 76 characters, take just one step.
const overshoot = 80

pub type Length = Int where it >= 1

// The number of characters on a line so far. A stream's line can be longer than any list.
pub type Column = Int where it >= 0

// LF, CR LF or a separator. `word` holds its characters, the first in the low byte. The loops over
// lines are slower if this is a variant or holds an array.
pub type Newline { word: u16, pub readonly size: Int } where 1 <= size <= 2

pub fn Newline.new(characters: [u8]) -> Newline {
  require 1 <= characters.size <= 2
  claim result.text() == characters

  Newline { word: u16(characters.load_le64_padded()), size: characters.size }
}

pub spec fn Newline.text(self) -> [u8] {
  if @size == 1 { [u8.wrap(@word)] } else { [u8.wrap(@word), u8.wrap(@word >> 8)] }
}

pub inline fn Newline.first(self) -> u8 { u8.wrap(@word) }

pub inline fn Newline.is_separator(self) -> Bool { @first() >= ' ' }

inline fn Newline.second(self) -> u8 { u8(@word >> 8) }

pub inline fn Newline.is_at(self, text: [u8], at: Int) -> Bool {
  claim result == appears_at(text, @text(), at)

  0 <= at <= text.size - @size
    and text[at] == @first()
    and (@size == 1 or text[at + 1] == @second())
}

pub inline fn Newline.write(self, edit out: List<u8>) {
  claim out == old out + @text()

  out.push(@first())
  if @size == 2 { out.push(@second()) }
}

pub data Layout { length: Length, newline: Newline }

pub spec fn Layout.lines(self, characters: [u8], column: Int) -> [u8] {
  require 0 <= column <= @length

  wrapped(characters, column, @length, @newline.text())
}

// PEM's lines and MIME's, for which base64 has code of its own.
pub fn Layout.is_usual(self) -> Bool {
  (@length == 64 or @length == 76) and @newline.word == usual_break(@newline.size)
}

// Returns LF or CR LF as one number, with the first character in the low byte.
pub inline fn usual_break(size: Int) -> u16 {
  if size == 1 { 0x0a } else { 0x0a0d }
}

pub spec fn usual_characters(size: Int) -> [u8] {
  if size == 1 { ['\n'] } else { ['\r', '\n'] }
}

// Moves `characters` to the end of `out`, in lines. `column` is the number of characters that are
// already on the current line. A line break is written as soon as its line is full, but a separator
// only with the character after it, so a line that needs one may be left full.
pub simd fn Layout.wrap(self, edit characters: List<u8>, edit column: Column, edit out: List<u8>) {
  spec front = (old characters)[..@front_size((old characters).size)]

  require column <= @length, not characters.is_empty()
  claim out == old out + @lines(front, old column) + (old characters)[front.size..]
  claim column == (old column + front.size) % @length + (old characters).size - front.size
  claim characters.is_empty()

  size = characters.size
  front_size = @front_size(size)
  characters.grow_by(overshoot, 0)

  start = out.size
  (newlines, front_column) = @divide(column, front_size)
  end = start + size + newlines * @newline.size
  out.grow_to(end + overshoot, 0)
  proof wrapped_size(front, column, @length, @newline.text())
  (from, to) =
    @write_full_lines(characters[..front_size + overshoot], @length - column, edit out[start..])
  copy_line(characters, from, edit out, start + to, size - from)
  column = front_column + (size - front_size)
  out.truncate(end)
  characters.clear()
}

// The front is the characters that get a newline after them if they fill a line. With a separator,
// that leaves out the last.
inline fn Layout.front_size(self, size: Size) -> Int {
  if @newline.is_separator() { size - 1 } else { size }
}

// Returns how much it read and wrote. The loop tests both sizes so that it needs no guards.
inline fn Layout.write_full_lines(
  self,
  source: [u8],
  first_room: Column,
  edit target: [u8],
) -> (Size, Size) {
  spec whole = @lines(source[..source.size - overshoot], @length - first_room)

  proved require first_room <= @length, source.size >= overshoot
  proved require target.size >= whole.size + overshoot
  claim result.0 <= source.size - overshoot and result.1 <= target.size
  claim whole == target[..result.1] + source[result.0..source.size - overshoot]

  var from: Size = 0, to: Size = 0, room = first_room
  while room <= source.size - overshoot - from and room <= target.size - overshoot - to {
    invariant from <= source.size - overshoot and to <= target.size and room <= @length
    invariant whole == target[..to] + @lines(source[from..source.size - overshoot], @length - room)

    copy_line(source, from, edit target, to, room)
    target.store_le16(to + room, @newline.word)
    from += room
    to += room + @newline.size
    room = @length
  }

  (from, to)
}

// Sets `characters` to the first `limit` characters of `text`, without the newline after each
// full line. There are fewer if the text ends, or if one of those newlines is missing. It doesn't
// look inside the lines.
pub simd fn Layout.unwrap(
  self,
  text: [u8],
  column: Column,
  limit: Size,
  edit characters: List<u8>,
) {
  require column <= @length
  claim characters.size <= limit and characters.size <= text.size
  claim characters.is_prefix_of(@unwrapped(text, column))

  spec whole = @unwrapped(text, column)
  characters.grow_to(min(limit, text.size) + overshoot, 0)
  mask: u16 = if @newline.size == 1 { 0xff } else { 0xffff }
  var from: Size = 0, to: Size = 0, room: Int = @length - column
  while room <= limit - to and room <= text.size - from - overshoot {
    invariant 0 <= room <= @length and to <= from <= text.size and to <= limit
    invariant whole == characters[..to] + @unwrapped(text[from..], @length - room)

    proof unfold @unwrapped(text[from..], @length - room)
    copy_line(text, from, edit characters, to, room)
    to += room
    if (text.load_le16(from + room) & mask) != @newline.word { return characters.truncate(to) }
    from += room + @newline.size
    room = @length
  }

  // What's left is part of a line, or is too near the end of the text to overshoot.
  loop {
    decreases text.size - from
    invariant 0 <= room <= @length and to <= from <= text.size and to <= limit
    invariant whole == characters[..to] + @unwrapped(text[from..], @length - room)

    proof unfold @unwrapped(text[from..], @length - room)
    size = min(room, min(limit - to, text.size - from))
    characters[to..to + size].copy_from(text[from..from + size])
    to += size
    has_newline =
      size == room and text.le16(from + size) is some(next) and (next & mask) == @newline.word
    if not has_newline { return characters.truncate(to) }
    from += size + @newline.size
    room = @length
  }
}

// All that `unwrap` could find.
pub spec fn Layout.unwrapped(self, text: [u8], column: Int) -> [u8] {
  opaque

  require 0 <= column <= @length
  decreases text.size

  room = @length - column
  if not appears_at(text, @newline.text(), room) { return text[..min(room, text.size)] }
  text[..room] + @unwrapped(text[room + @newline.size..], 0)
}

// Moves `column` past `count` characters, and returns how much text they take up with the
// newlines before and between them.
pub fn Layout.advance(self, edit column: Column, count: Size) -> Size {
  spec final = old column + count - 1

  require column <= @length, count <= 1 << 48
  claim result >= count
  claim if count == 0 {
    result == 0 and column == old column
  } else {
    result == count + final / @length * @newline.size and column == final % @length + 1
  }

  if count == 0 { return 0 }
  (newlines, last_column) = @divide(column, count - 1)
  column = last_column + 1
  count + newlines * @newline.size
}

// Returns how many lines `count` more characters fill, and the column that they end at.
inline fn Layout.divide(self, column: Column, count: Size) -> (Column, Column) {
  proved require column <= @length
  claim result.0 == (column + count) / @length and result.0 <= count + 1
  claim result.1 == (column + count) % @length and result.1 < @length

  // With a long enough line, this wouldn't fit an Int.
  total = u64(column) + u64(count)
  (Int(total / u64(@length)), Int(total % u64(@length)))
}

inline fn copy_line(source: [u8], from: Size, edit target: [u8], to: Size, size: Size) {
  // Written as sums, these would be tested in 128 bits.
  require size <= source.size - overshoot - from, size <= target.size - overshoot - to
  claim target[..to + size] == (old target)[..to] + source[from..from + size]

  // Each of these loops is one load and one store.
  var done: Size = 0
  loop {
    invariant done <= size and target[..to] == (old target)[..to]
    invariant every k in to..to + done { target[k] == source[from + k - to] }

    for k in 0..32 { target[to + done + k] = source[from + done + k] }
    for k in 32..64 { target[to + done + k] = source[from + done + k] }
    for k in 64..80 { target[to + done + k] = source[from + done + k] }
    if size - done <= overshoot { return }
    done += overshoot
  }
}

pub spec fn usual_lines(alphabet: [u8], bytes: [u8], length: Int, break_size: Int) -> [u8] {
  require length >= 1

  wrapped(encoded(alphabet, 6, bytes), 0, length, usual_characters(break_size))
}
