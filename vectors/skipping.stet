// Takes the skipped characters out of a text.

import masks
import ./lookup { Table, lookup_row }

// Vectors search this many characters at a time.
const window = 64

// As in translators.stet, picture the characters in a grid, with their high four bits as the line
// and their low four as the column. A column's entry has a bit for each line in which it's skipped.
pub type Skipper { by_column: Table }

const line_bits: Table = [1, 2, 4, 8, 16, 32, 64, 128, 0, 0, 0, 0, 0, 0, 0, 0]

// Returns none if nothing is skipped.
pub fn Skipper.find(is_skipped: [Bool; 128]) -> Skipper? {
  if not is_skipped.has(true) { return none }

  var by_column = [u8(0); 16]
  for character in 0..128 {
    if is_skipped[character] { by_column[character % 16] |= line_bits[character / 16] }
  }

  Skipper { by_column }
}

pub fn Skipper.skips(self, character: u8) -> Bool {
  (@by_column[character % 16] & line_bits[character / 16]) != 0
}

// Sets `kept` to the characters of `text` that aren't skipped.
pub simd fn Skipper.sift(self, text: [u8], edit kept: List<u8>) {
  kept.grow_to(text.size, 0)
  var from: Size = 0, to: Size = 0
  while from <= text.size - 2 * window {
    to += @sift_window(text[from..from + 2 * window], edit kept[to..to + 2 * window])
    from += window
  }

  for character in text[from..] {
    kept[to] = character
    to += if @skips(character) { 0 } else { 1 }
  }

  kept.truncate(to)
}

// Copies what's kept of the first of two windows, and returns its size. What follows each skipped
// character is copied over it in whole vectors, which reach into the second window and leave junk.
inline fn Skipper.sift_window(self, text: [u8], edit target: [u8]) -> Size {
  require text.size == 2 * window, target.size == 2 * window

  var skipped = u64(@skipped_in_row(text, 0)) | (u64(@skipped_in_row(text, 32)) << 32)
  var count: Size = 0
  copy_window(text, 0, edit target, 0)
  while skipped != 0 {
    at = masks.first_set_bit(skipped)
    copy_window(text, at + 1, edit target, at - count)
    count += 1
    skipped = masks.clear_first_set_bit(skipped)
  }

  window - count
}

inline fn Skipper.skipped_in_row(self, text: [u8], at: Size) -> u32 {
  var row = [u8(0); 32], lines = [u8(0); 32]
  for k in 0..32 { row[k] = text[at + k] }
  for k in 0..32 { lines[k] = row[k] >> 4 }
  by_column = lookup_row(@by_column, row)
  by_line = lookup_row(line_bits, lines)
  masks.bitmask_x32(k => (by_column[k] & by_line[k]) != 0)
}

// Each of these loops is one load and one store.
inline fn copy_window(source: [u8], from: Size, edit target: [u8], to: Size) {
  require from <= source.size - window, to <= target.size - window

  for k in 0..32 { target[to + k] = source[from + k] }
  for k in 32..64 { target[to + k] = source[from + k] }
}

// Returns where `text` has the character that's at `at` among the `count` that are kept. It
// searches from the end, which is where a sound text's unfinished group is.
pub fn Skipper.locate(self, text: [u8], count: Size, at: Size) -> Size {
  var place: Size = text.size, left = count
  while left > at {
    place -= 1
    if not @skips(text[place]) { left -= 1 }
  }

  place
}
