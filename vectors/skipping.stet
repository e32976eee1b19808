// Takes the skipped characters out of a text.

import masks
import ../model/skips { Skips, all_are_kept, kept_grows, kept_one_more }
import ./lookup { Table, lookup_row }

// Vectors search this many characters at a time.
const window = 64

// As in translators.stet, picture the characters in a grid, with their high four bits as the line
// and their low four as the column. A column's entry has a bit for each line in which it's skipped.
pub type Skipper { by_column: Table, pub readonly set: ProofOnly<Skips> }
  claim every character: u8 { is_marked(@by_column, character) == @set.has(character) }

const line_bits: Table = [1, 2, 4, 8, 16, 32, 64, 128, 0, 0, 0, 0, 0, 0, 0, 0]

fn is_marked(by_column: Table, character: u8) -> Bool {
  claim result == (character < 128 and has_bit(by_column[character % 16], character / 16))

  (by_column[character % 16] & line_bits[character / 16]) != 0
}

// Returns none if nothing is skipped.
pub fn Skipper.find(is_skipped: [Bool; 128]) -> Skipper? {
  claim match result {
    some(skipper) => skipper.set == Skips { entries: is_skipped } and is_skipped.has(true)
    none => not is_skipped.has(true)
  }

  if not is_skipped.has(true) { return none }

  var by_column = [u8(0); 16]
  for character in 0..128 {
    invariant every other in 0..128 {
      has_bit(by_column[other % 16], other / 16) == (other < character and is_skipped[other])
    }

    if is_skipped[character] { by_column[character % 16] |= u8(1) << (character / 16) }
  }

  Skipper { by_column, set: proof_only(Skips { entries: is_skipped }) }
}

pub fn Skipper.skips(self, character: u8) -> Bool {
  claim result == @set.has(character)

  is_marked(@by_column, character)
}

// Sets `kept` to the characters of `text` that aren't skipped.
pub simd fn Skipper.sift(self, text: [u8], edit kept: List<u8>) {
  claim kept == @set.kept(text)

  kept.grow_to(text.size, 0)
  var from: Size = 0, to: Size = 0
  while from <= text.size - 2 * window {
    invariant to <= from <= text.size and kept[..to] == @set.kept(text[..from])

    to += @sift_window(text[from..from + 2 * window], edit kept[to..to + 2 * window])
    from += window
  }

  for at in from..text.size {
    invariant to <= at and kept[..to] == @set.kept(text[..at])

    kept[to] = text[at]
    to += if @skips(text[at]) { 0 } else { 1 }
  }

  kept.truncate(to)
}

// Copies what's kept of the first of two windows, and returns its size. What follows each skipped
// character is copied over it in whole vectors, which reach into the second window and leave junk.
inline fn Skipper.sift_window(self, text: [u8], edit target: [u8]) -> Size {
  require text.size == 2 * window, target.size == 2 * window
  claim result <= window and target[..result] == @set.kept(text[..window])

  var skipped = u64(@skipped_in_row(text, 0)) | (u64(@skipped_in_row(text, 32)) << 32)
  var count: Size = 0
  copy_window(text, 0, edit target, 0)
  spec var done = 0
  while skipped != 0 {
    decreases skipped
    invariant count <= done <= window and target[..done - count] == @set.kept(text[..done])
    invariant every k in done - count..window - count { target[k] == text[k + count] }
    invariant every k in 0..64 { has_bit(skipped, k) == (k >= done and @set.has(text[k])) }

    at = masks.first_set_bit(skipped)
    proof all_are_kept(@set, text[done..at])
    proof kept_grows(@set, text, done, at)
    proof kept_one_more(@set, text, at)
    prove target[..at - count] == @set.kept(text[..at + 1])
    spec done = at + 1
    copy_window(text, at + 1, edit target, at - count)
    count += 1
    skipped = masks.clear_first_set_bit(skipped)
  }

  proof all_are_kept(@set, text[done..window])
  proof kept_grows(@set, text, done, window)
  window - count
}

inline fn Skipper.skipped_in_row(self, text: [u8], at: Size) -> u32 {
  require at <= text.size - 32
  claim every k in 0..32 { has_bit(result, k) == @set.has(text[at + k]) }

  var row = [u8(0); 32], lines = [u8(0); 32]
  for k in 0..32 { row[k] = text[at + k] }
  for k in 0..32 { lines[k] = row[k] >> 4 }
  by_column = lookup_row(@by_column, row)
  by_line = lookup_row(line_bits, lines)
  masks.bitmask_x32(k => (by_column[k] & by_line[k]) != 0)
}

// Each of these loops is one load and one store.
inline fn copy_window(source: [u8], from: Size, edit target: [u8], to: Size) {
  require from <= source.size - window, to <= target.size - window

  for k in 0..32 { target[to + k] = source[from + k] }
  for k in 32..64 { target[to + k] = source[from + k] }
}
