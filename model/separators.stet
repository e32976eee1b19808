// How a format with a separator compares with one that has LF lines. Nothing here is ever compiled.

import ./reading { Reading, bytes_of, flaw_in, read_is_consistent, reading_of, step }
import ./wrapping { wrapped }
import ./writing { Rules }

pub spec fn with_lf(rules: Rules) -> Rules { Rules { ..rules, newline: ['\n'] } }

// The text with the separator for each LF, and LF for each separator.
pub spec fn swapped(text: [u8], separator: u8) -> [u8] {
  text.map(character => swap_one(character, separator))
}

spec fn swap_one(character: u8, separator: u8) -> u8 {
  if character == '\n' { separator } else if character == separator { '\n' } else { character }
}

pub proof fn is_written_as_lf(rules: Rules, separator: u8, bytes: [u8]) {
  spec lined = with_lf(rules).text(bytes)

  require rules.is_sound(), rules.has_separator(), rules.separator() == separator

  claim rules.text(bytes) == swapped(lined[..max(lined.size - 1, 0)], separator)
  claim not lined.has(separator)

  content = rules.content(bytes)
  prove every character in content { character != '\n' and character != separator }
  if rules.line_length is some(length) { lines_are_swapped(content, length, separator) }
}

proof fn lines_are_swapped(content: [u8], length: Int, separator: u8) {
  spec lined = wrapped(content, 0, length, ['\n'])

  require length >= 1, separator != '\n'
  require every character in content { character != '\n' and character != separator }
  decreases content.size

  claim wrapped(content, 0, length, [separator]) == swapped(lined, separator)
  claim not lined.has(separator)

  if content.size >= length { lines_are_swapped(content[length..], length, separator) }
}

pub proof fn is_read_as_lf(rules: Rules, separator: u8, text: [u8]) {
  require rules.is_sound(), rules.separator() == separator
  claim flaw_in(rules, text) == flaw_in(with_lf(rules), swapped(text, separator))
  claim bytes_of(rules, text) == bytes_of(with_lf(rules), swapped(text, separator))

  readings_match(rules, separator, text)
}

proof fn readings_match(rules: Rules, separator: u8, text: [u8]) {
  require rules.is_sound(), rules.separator() == separator
  decreases text.size
  claim reading_of(rules, text) == reading_of(with_lf(rules), swapped(text, separator))

  if text.size > 0 {
    front = text[..text.size - 1]
    readings_match(rules, separator, front)
    read_is_consistent(rules, Reading {}, front)
    steps_match(rules, separator, reading_of(rules, front), text[text.size - 1])
  }
}

proof fn steps_match(rules: Rules, separator: u8, state: Reading, character: u8) {
  require rules.is_sound(), rules.separator() == separator
  require not state.is_after_cr
  claim step(rules, state, character) == step(with_lf(rules), state, swap_one(character, separator))

  unfold step(with_lf(rules), state, swap_one(character, separator))
}
