// Drops a text's skipped characters, and replaces its stand-ins with the alphabet's own.

// The entry for a character that's skipped.
pub const dropped: u8 = 128

// `table` holds what each ASCII character is read as.
pub type Cleaner { table: [u8; 128] }

// Returns none if `table` would leave every text as it is.
pub fn Cleaner.find(table: [u8; 128]) -> Cleaner? {
  for character, entry in table {
    if entry != character { return Cleaner { table } }
  }

  none
}

pub fn Cleaner.skips(self, character: u8) -> Bool { @table.get(character) == dropped }

// Sets `characters` to the cleaned text.
pub fn Cleaner.clean(self, text: [u8], edit characters: List<u8>) {
  characters.clear()
  for character in text {
    if not @skips(character) { characters.push(@table.get(character) else character) }
  }
}

// Returns where `text` has the character that's at `at` among the `count` that it's cleaned to. It
// searches from the end, which is where a sound text's unfinished group is.
pub fn Cleaner.locate(self, text: [u8], count: Size, at: Size) -> Size {
  var place: Size = text.size, left = count
  while left > at {
    place -= 1
    if not @skips(text[place]) { left -= 1 }
  }

  place
}
