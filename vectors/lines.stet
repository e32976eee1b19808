// Puts line breaks into text. Lines are copied in whole vectors, which is faster than copying them
// exactly. What a copy writes past the end of a line is overwritten by the next one, or cut off.

// How far a copy may read or write past the end of its line.
const overshoot = 32

pub type Length = Int where it >= 1

// `newline` holds the one or two characters of a line break, the first in its low byte.
pub type Layout { pub readonly length: Length, newline: u16, pub readonly newline_size: Int }
  where 1 <= newline_size <= 2

pub fn Layout.new(length: Length, newline: [u8]) -> Layout {
  require 1 <= newline.size <= 2

  Layout { length, newline: u16(newline.load_le64_padded()), newline_size: newline.size }
}

// Moves `characters` to the end of `out`, with a line break after each line that they fill.
// `column` is the number of characters that are already on the current line.
pub simd fn Layout.wrap(self, edit characters: List<u8>, edit column: Size, edit out: List<u8>) {
  require column < @length

  size = characters.size
  characters.grow_by(overshoot, 0)

  var from: Size = 0, to: Size = out.size, room: Int = @length - column
  end = to + size + (column + size) / @length * @newline_size
  out.grow_to(end + overshoot, 0)
  while room <= size - from {
    copy_line(characters, from, edit out, to, room)
    out.store_le16(to + room, @newline)
    from += room
    to += room + @newline_size
    room = @length
  }

  copy_line(characters, from, edit out, to, size - from)
  column = @length - room + (size - from)
  out.truncate(end)
  characters.clear()
}

inline fn copy_line(source: [u8], from: Size, edit target: [u8], to: Size, size: Size) {
  require from + size + overshoot <= source.size, to + size + overshoot <= target.size

  var done: Size = 0
  while done < size {
    for k in 0..overshoot { target[to + done + k] = source[from + done + k] }
    done += overshoot
  }
}
