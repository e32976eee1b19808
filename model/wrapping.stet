// What it means to cut characters into lines, for claims. Nothing here is ever compiled.

// `characters`, with `newline` after each line that they fill. The first line already has `column`.
pub spec fn wrapped(characters: [u8], column: Int, length: Int, newline: [u8]) -> [u8] {
  opaque

  require 0 <= column <= length, length >= 1
  decreases 2 * characters.size + if column == length { 1 } else { 0 }

  room = length - column
  if characters.size < room { return characters }
  characters[..room] + newline + wrapped(characters[room..], 0, length, newline)
}

pub proof fn wrapped_size(characters: [u8], column: Int, length: Int, newline: [u8]) {
  require 0 <= column <= length, length >= 1
  decreases 2 * characters.size + if column == length { 1 } else { 0 }
  claim wrapped(characters, column, length, newline).size
    == characters.size + (column + characters.size) / length * newline.size

  room = length - column
  if characters.size >= room { wrapped_size(characters[room..], 0, length, newline) }
}

pub proof fn one_more_line(size: Int, length: Int) {
  require size >= 0, length >= 1
  claim (length + size) / length == size / length + 1, (length + size) % length == size % length
}

pub proof fn columns_add(first: Int, second: Int, length: Int) {
  require first >= 0, second >= 0, length >= 1
  claim (first % length + second) % length == (first + second) % length
}

pub proof fn wrapped_joins(front: [u8], back: [u8], column: Int, length: Int, newline: [u8]) {
  require 0 <= column <= length, length >= 1
  decreases 2 * front.size + if column == length { 1 } else { 0 }
  claim wrapped(front + back, column, length, newline)
    == wrapped(front, column, length, newline)
      + wrapped(back, (column + front.size) % length, length, newline)

  room = length - column
  if front.size >= room { wrapped_joins(front[room..], back, 0, length, newline) }
}

// Characters that fit on the current line.
pub proof fn wrapped_line(characters: [u8], column: Int, length: Int, newline: [u8]) {
  require 0 <= column, column + characters.size <= length, length >= 1
  claim wrapped(characters, column, length, newline)
    == if column + characters.size == length { characters + newline } else { characters }
}

// Characters that end with a full line.
pub proof fn wrapped_ends(characters: [u8], column: Int, length: Int, newline: [u8]) {
  spec text = wrapped(characters, column, length, newline)

  require 0 <= column < length
  decreases characters.size

  claim if characters.size > 0 and (column + characters.size) % length == 0 {
    text.size >= newline.size and text[text.size - newline.size..] == newline
  }

  room = length - column
  if characters.size >= room { wrapped_ends(characters[room..], 0, length, newline) }
}

pub proof fn wrapped_is_ascii(characters: [u8], column: Int, length: Int, newline: [u8]) {
  require 0 <= column < length
  require every character in characters { character < 128 }
  require every character in newline { character < 128 }
  decreases characters.size
  claim every character in wrapped(characters, column, length, newline) { character < 128 }

  if characters.size >= length - column {
    wrapped_is_ascii(characters[length - column..], 0, length, newline)
  }
}
