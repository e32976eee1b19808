// What cleaning does to a text and to its fault. Nothing here is ever compiled.

import ./cleaning { Cleaning }
import ./wrapping { wrapped }
import ./writing { Rules, text_lacks_separator }

// Says whether `text` has at `place` the character that the cleaned text has at `at`.
pub spec fn is_same_character(cleaning: Cleaning, text: [u8], place: Int, at: Int) -> Bool {
  0 <= place < text.size
    and 0 <= at < cleaning.cleaned(text).size
    and not cleaning.skips.has(text[place])
    and cleaning.alphabet.own(text[place]) == cleaning.cleaned(text)[at]
    and cleaning.cleaned(text[..place]) == cleaning.cleaned(text)[..at]
}

pub proof fn character_is_placed(cleaning: Cleaning, text: [u8], at: Int) {
  require 0 <= at < cleaning.cleaned(text).size
  claim is_same_character(cleaning, text, cleaning.skips.place(text, at), at)
}

pub proof fn nothing_moves(cleaning: Cleaning, text: [u8], at: Int) {
  require cleaning.does_nothing()
  decreases text.size
  claim cleaning.cleaned(text) == text and cleaning.skips.place(text, at) == at

  if text.size > 0 { nothing_moves(cleaning, text[..text.size - 1], at) }
}

// All that cleaning can do to what's written is to take out all its line breaks or separators.
pub proof fn written_text_is_clean(cleaning: Cleaning, rules: Rules, bytes: [u8]) {
  require rules.is_sound(), cleaning.suits(rules)
  claim cleaning.cleaned(rules.text(bytes)) == cleaning.relaxed(rules).text(bytes)

  content = rules.content(bytes)
  prove every character in content { rules.alphabet.has(character) or rules.pad == character }
  stays_as_it_is(cleaning, content)
  if rules.line_length is some(length) {
    newline = cleaning.cleaned(rules.newline)
    if cleaning.skips.has(rules.newline[0]) {
      unfold cleaning.skips.kept(rules.newline) 3
      prove newline == []
    } else {
      stays_as_it_is(cleaning, rules.newline)
    }

    lines_are_cleaned(cleaning, content, length, rules.newline)
    parts_are_cleaned(cleaning, rules.lines(content, 0), rules.newline)
    prove cleaning.cleaned(rules.all_lines(content)) == cleaning.relaxed(rules).all_lines(content)
    if rules.has_separator() {
      text_lacks_separator(rules, bytes)
      parts_are_cleaned(cleaning, rules.text(bytes), rules.newline)
    }
  }
}

spec fn is_clean(cleaning: Cleaning, text: [u8]) -> Bool {
  every character in text {
    not cleaning.skips.has(character) and cleaning.alphabet.own(character) == character
  }
}

proof fn stays_as_it_is(cleaning: Cleaning, text: [u8]) {
  require is_clean(cleaning, text)
  claim cleaning.cleaned(text) == text
}

proof fn parts_are_cleaned(cleaning: Cleaning, front: [u8], back: [u8]) {
  claim cleaning.cleaned(front + back) == cleaning.cleaned(front) + cleaning.cleaned(back)
}

proof fn lines_are_cleaned(cleaning: Cleaning, content: [u8], length: Int, newline: [u8]) {
  spec cleaned = cleaning.cleaned(wrapped(content, 0, length, newline))

  require is_clean(cleaning, content), length >= 1
  decreases content.size

  claim cleaned == wrapped(content, 0, length, cleaning.cleaned(newline))
  claim if cleaning.cleaned(newline).is_empty() { cleaned == content }

  if content.size >= length {
    stays_as_it_is(cleaning, content[..length])
    lines_are_cleaned(cleaning, content[length..], length, newline)
    parts_are_cleaned(cleaning, content[..length], newline)
  }
}
