// Takes the skipped characters out of a text.

// As in translators.stet, picture the characters in a grid, with their high four bits as the line
// and their low four as the column. A column's entry has a bit for each line in which it's skipped.
pub type Skipper { by_column: [u8; 16] }

const line_bits: [u8; 16] = [1, 2, 4, 8, 16, 32, 64, 128, 0, 0, 0, 0, 0, 0, 0, 0]

// Returns none if nothing is skipped.
pub fn Skipper.find(is_skipped: [Bool; 128]) -> Skipper? {
  if not is_skipped.has(true) { return none }

  var by_column = [u8(0); 16]
  for character in 0..128 {
    if is_skipped[character] { by_column[character % 16] |= line_bits[character / 16] }
  }

  Skipper { by_column }
}

pub fn Skipper.skips(self, character: u8) -> Bool {
  (@by_column[character % 16] & line_bits[character / 16]) != 0
}

// Sets `kept` to the characters of `text` that aren't skipped.
pub fn Skipper.sift(self, text: [u8], edit kept: List<u8>) {
  kept.clear()
  for character in text {
    if not @skips(character) { kept.push(character) }
  }
}

// Returns where `text` has the character that's at `at` among the `count` that are kept. It
// searches from the end, which is where a sound text's unfinished group is.
pub fn Skipper.locate(self, text: [u8], count: Size, at: Size) -> Size {
  var place: Size = text.size, left = count
  while left > at {
    place -= 1
    if not @skips(text[place]) { left -= 1 }
  }

  place
}
