// What it means to skip characters, for claims. Nothing here is ever compiled.

// A character is skipped if its entry is true, and not if it has none.
pub spec data Skips { entries: [Bool] = [] }

pub spec fn Skips.has(self, character: u8) -> Bool {
  character < @entries.size and @entries[character]
}

// The text without its skipped characters.
pub spec fn Skips.kept(self, text: [u8]) -> [u8] {
  opaque

  decreases text.size
  claim result.size <= text.size
  claim if @entries.is_empty() { result == text }
  claim result == text.filter(character => not @has(character))

  last = text.last() else return []
  @kept(text[..text.size - 1]) + if @has(last) { [] } else { [last] }
}

// Where the text has the character that's at `at` among those kept. Past the last of them, it's as
// if the text went on with nothing skipped.
pub spec fn Skips.place(self, text: [u8], at: Int) -> Int {
  opaque

  decreases text.size
  claim if @entries.is_empty() { result == at }
  claim if at >= @kept(text).size {
    result == text.size + at - @kept(text).size
  } else {
    result < text.size
  }

  if at >= @kept(text).size or text.is_empty() { return text.size + at - @kept(text).size }
  @place(text[..text.size - 1], at)
}

pub proof fn kept_joins(skips: Skips, front: [u8], back: [u8]) {
  decreases back.size
  claim skips.kept(front + back) == skips.kept(front) + skips.kept(back)

  if back.size > 0 { kept_joins(skips, front, back[..back.size - 1]) }
}

// The same, for a loop that has done `text[..from]`.
pub proof fn kept_grows(skips: Skips, text: [u8], from: Int, to: Int) {
  require 0 <= from <= to <= text.size
  claim skips.kept(text[..to]) == skips.kept(text[..from]) + skips.kept(text[from..to])
}

pub proof fn kept_one_more(skips: Skips, text: [u8], at: Int) {
  require 0 <= at < text.size
  claim skips.kept(text[..at + 1])
    == skips.kept(text[..at]) + if skips.has(text[at]) { [] } else { [text[at]] }
}

pub proof fn all_are_kept(skips: Skips, text: [u8]) {
  require every character in text { not skips.has(character) }
  claim skips.kept(text) == text
}

pub proof fn place_joins(skips: Skips, front: [u8], back: [u8], at: Int) {
  spec count = skips.kept(front).size

  decreases back.size

  claim skips.place(front + back, at)
    == if at < count { skips.place(front, at) } else { front.size + skips.place(back, at - count) }

  if back.size > 0 { place_joins(skips, front, back[..back.size - 1], at) }
}
