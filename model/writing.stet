// The text that a format writes, for claims. Nothing here is ever compiled.

import ./groups { Bits, encoded, encoded_joins, is_distinct }
import ./wrapping { wrapped, wrapped_ends, wrapped_is_ascii, wrapped_joins }

// What a format was made from, with none of what it works out for speed.
pub spec data Rules {
  alphabet: [u8],
  bits: Bits,
  pad: u8?,
  is_pad_required: Bool,
  line_length: Int?,
  // LF, CR LF or a separator.
  newline: [u8],
} where (line_length else 1) >= 1

// What `Format.new` and `Format.with_separator` make sure of.
pub spec fn Rules.is_sound(self) -> Bool {
  @alphabet.size == 1 << @bits
    and is_distinct(@alphabet)
    and (every character in @alphabet { 32 <= character <= 126 })
    and (if @pad is some(pad) {
      32 <= pad <= 126 and not @alphabet.has(pad)
    } else {
      not @is_pad_required
    })
    and (@newline == ['\n']
      or @newline == ['\r', '\n']
      or @newline.size == 1 and @can_separate(@newline[0]))
}

pub spec fn Rules.can_separate(self, character: u8) -> Bool {
  32 <= character <= 126 and not @alphabet.has(character) and @pad != character
}

pub spec fn Rules.separator(self) -> u8? {
  if @newline.size == 1 and @newline[0] != '\n' { @newline[0] } else { none }
}

// The rules for a text whose separator is skipped still name it, but have no lines.
pub spec fn Rules.has_separator(self) -> Bool {
  @line_length is not none and @separator() is not none
}

// A group is the fewest characters that stand for a whole number of bytes.
pub spec fn Rules.group_size(self) -> Int {
  if @bits == 4 { 2 } else if @bits == 5 { 8 } else { 4 }
}

// Rounds a number of characters up to whole groups, if there's padding.
pub spec fn Rules.padded_size(self, size: Int) -> Int {
  if @pad is none { return size }
  if @bits == 4 {
    (size + 1) / 2 * 2
  } else if @bits == 5 {
    (size + 7) / 8 * 8
  } else {
    (size + 3) / 4 * 4
  }
}

pub spec fn Rules.data(self, bytes: [u8]) -> [u8] { encoded(@alphabet, @bits, bytes) }

// The characters for `bytes`, and their padding.
pub spec fn Rules.content(self, bytes: [u8]) -> [u8] {
  size = @data(bytes).size
  @data(bytes) + repeated_byte(@pad else 0, @padded_size(size) - size)
}

// A line's length so far, or 0 if there are no lines.
pub spec fn Rules.is_column(self, column: Int) -> Bool { 0 <= column < (@line_length else 1) }

pub spec fn Rules.column_after(self, column: Int, count: Int) -> Int {
  require 0 <= column <= (@line_length else 0), count >= 0
  claim @is_column(result)

  if @line_length is some(length) { (column + count) % length } else { 0 }
}

// Puts a break after each line that `characters` fill.
pub spec fn Rules.lines(self, characters: [u8], column: Int) -> [u8] {
  require 0 <= column <= (@line_length else 0)

  if @line_length is some(length) {
    wrapped(characters, column, length, @newline)
  } else {
    characters
  }
}

// A last line that's short has a break too.
pub spec fn Rules.all_lines(self, content: [u8]) -> [u8] {
  @lines(content, 0) + if @column_after(0, content.size) > 0 { @newline } else { [] }
}

// The whole text for `bytes`. No separator follows the last line.
pub spec fn Rules.text(self, bytes: [u8]) -> [u8] {
  all = @all_lines(@content(bytes))
  if @has_separator() and all.size > 0 { all[..all.size - 1] } else { all }
}

// Says whether `text` is the lines for `bytes`, or lacks only optional padding or the break or
// separator after the last of them.
pub spec fn Rules.spells(self, text: [u8], bytes: [u8]) -> Bool {
  @is_nearly(text, @all_lines(@content(bytes)))
    or not @is_pad_required and @is_nearly(text, @all_lines(@data(bytes)))
}

pub spec fn Rules.is_nearly(self, text: [u8], written: [u8]) -> Bool {
  text == written or @line_length is not none and text + @newline == written
}

// Says whether `written` is what `bytes` add to a text, and `to` is where that leaves the line.
pub spec fn Rules.writes(self, bytes: [u8], from: Int, written: [u8], to: Int) -> Bool {
  @is_column(from)
    and written == @lines(@content(bytes), from)
    and to == @column_after(from, @content(bytes).size)
}

// What an encoder has held back, if it's at the end of a full line.
pub spec fn Rules.held_back(self, column: Int) -> [u8] {
  if @line_length == column { @newline } else { [] }
}

// The column once that has been written.
pub spec fn Rules.next_column(self, column: Int) -> Int {
  if @line_length == column { 0 } else { column }
}

// This is `writes`, except that a separator is held back until more text follows.
pub spec fn Rules.emits(self, bytes: [u8], from: Int, written: [u8], to: Int) -> Bool {
  if not @has_separator() { return @writes(bytes, from, written, to) }

  start = @next_column(from)
  @is_column(start)
    and written + @held_back(to) == @held_back(from) + @lines(@content(bytes), start)
    and @next_column(to) == @column_after(start, @content(bytes).size)
    and (to > 0 or from == 0 and written.is_empty())
}

// What's still to be written when the bytes end at `column`.
pub spec fn Rules.ending(self, column: Int) -> [u8] {
  if column > 0 and not @has_separator() { @newline } else { [] }
}

pub proof fn writes_nothing(rules: Rules, bytes: [u8], column: Int) {
  require rules.is_column(column), bytes.size == 0
  claim rules.writes(bytes, column, [], column)
}

// Whole groups can be written apart from what follows them.
pub proof fn writes_join(rules: Rules, front: [u8], back: [u8], column: Int) {
  spec middle = rules.column_after(column, rules.content(front).size)

  require rules.is_column(column), 8 * front.size % rules.bits == 0

  claim rules.writes(
    front + back,
    column,
    rules.lines(rules.content(front), column) + rules.lines(rules.content(back), middle),
    rules.column_after(middle, rules.content(back).size),
  )

  encoded_joins(rules.alphabet, rules.bits, front, back)
  prove rules.content(front + back) == rules.content(front) + rules.content(back)

  if rules.line_length is some(length) {
    wrapped_joins(rules.content(front), rules.content(back), column, length, rules.newline)
  }
}

// The same, for a loop that has done `bytes[..from]`.
pub proof fn writes_grow(rules: Rules, bytes: [u8], from: Int, to: Int, column: Int) {
  spec middle = rules.column_after(column, rules.content(bytes[..from]).size)

  require rules.is_column(column), 0 <= from <= to <= bytes.size
  require 8 * from % rules.bits == 0 or from == to

  claim rules.writes(
    bytes[..to],
    column,
    rules.lines(rules.content(bytes[..from]), column)
      + rules.lines(rules.content(bytes[from..to]), middle),
    rules.column_after(middle, rules.content(bytes[from..to]).size),
  )

  if from < to { writes_join(rules, bytes[..from], bytes[from..to], column) }
}

pub proof fn emits_text(rules: Rules, bytes: [u8], written: [u8], column: Int) {
  require rules.emits(bytes, 0, written, column)
  claim written + rules.ending(column) == rules.text(bytes)
}

pub proof fn text_lacks_separator(rules: Rules, bytes: [u8]) {
  spec all = rules.all_lines(rules.content(bytes))

  require rules.has_separator()

  claim if bytes.is_empty() { all.is_empty() } else { rules.text(bytes) + rules.newline == all }

  if rules.line_length is some(length) {
    wrapped_ends(rules.content(bytes), 0, length, rules.newline)
  }
}

pub proof fn text_is_ascii(rules: Rules, bytes: [u8]) {
  require rules.is_sound()
  claim every character in rules.text(bytes) { character < 128 }

  if rules.line_length is some(length) {
    wrapped_is_ascii(rules.content(bytes), 0, length, rules.newline)
  }
}
