// Which texts the model accepts, in terms of those that it writes. Nothing here is ever compiled.

import ./groups {
  can_end, decoded_joins, decoded_undoes_encoded, decodes, encoded_undoes_decoded, has_no_leftover,
  is_data,
}
import ./reading {
  Reading, bytes_of, flaw_in, given, is_consistent, is_padded, passes_over, read, read_grows,
  read_is_consistent, read_joins, reading_of, step, takes_lines, takes_newline, takes_on_line,
}
import ./wrapping { columns_add, wrapped_joins, wrapped_line }
import ./writing { Rules }

pub proof fn spelling_is_accepted(rules: Rules, text: [u8], bytes: [u8]) {
  require rules.is_sound(), rules.spells(text, bytes)
  claim flaw_in(rules, text) is none and bytes_of(rules, text) == bytes

  characters = rules.data(bytes)
  decoded_undoes_encoded(rules.alphabet, rules.bits, bytes)
  is_padded_text = rules.is_nearly(text, rules.all_lines(rules.content(bytes)))
  pads = if is_padded_text { rules.padded_size(characters.size) - characters.size } else { 0 }
  content = characters + repeated_byte(rules.pad else 0, pads)
  prove content == if is_padded_text { rules.content(bytes) } else { characters }
  content_is_accepted(rules, characters, pads)
  if text != rules.all_lines(content) { last_break_is_optional(rules, text) }
}

proof fn content_is_accepted(rules: Rules, characters: [u8], pads: Int) {
  spec padding = repeated_byte(rules.pad else 0, pads)
  spec text = rules.all_lines(characters + padding)

  require rules.is_sound(), is_data(rules.alphabet, characters), pads >= 0
  require can_end(rules.bits, characters.size)
  require has_no_leftover(rules.alphabet, rules.bits, characters)
  require pads == rules.padded_size(characters.size) - characters.size
    or pads == 0 and not rules.is_pad_required

  claim flaw_in(rules, text) is none and reading_of(rules, text).data == characters

  front = rules.lines(characters, 0)
  back = rules.lines(padding, rules.column_after(0, characters.size))
  takes_lines(rules, Reading {}, characters, false)
  takes_lines(rules, reading_of(rules, front), padding, true)
  read_joins(rules, Reading {}, front, back)
  if rules.line_length is some(length) {
    wrapped_joins(characters, padding, 0, length, rules.newline)
    columns_add(characters.size, pads, length)
  }

  prove rules.lines(characters + padding, 0) == front + back
  state = reading_of(rules, front + back)
  prove state.column == rules.column_after(0, characters.size + pads)
  prove state.data == characters and state.pads == pads
  prove is_padded(rules, state) or pads == 0 and not rules.is_pad_required by { cases rules.bits }
  if state.column > 0 {
    takes_newline(rules, state)
    read_joins(rules, Reading {}, front + back, rules.newline)
  } else {
    prove text == front + back
  }
}

proof fn last_break_is_optional(rules: Rules, text: [u8]) {
  require rules.is_sound(), flaw_in(rules, text + rules.newline) is none
  claim flaw_in(rules, text) is none
  claim reading_of(rules, text).data == reading_of(rules, text + rules.newline).data

  state = reading_of(rules, text)
  read_is_consistent(rules, Reading {}, text)
  read_joins(rules, Reading {}, text, rules.newline)
  unfold read(rules, state, rules.newline) 3
  unfold step(rules, state, rules.newline[0])
  unfold step(rules, step(rules, state, '\r'), '\n')
}

// Says whether `ending` is `size` characters and sound padding, if those are in the alphabet.
pub spec fn ends_soundly(rules: Rules, ending: [u8], size: Int) -> Bool {
  require 0 <= size <= ending.size

  can_end(rules.bits, size)
    and (ending.size == rules.padded_size(size)
      or ending.size == size and not rules.is_pad_required)
    and (every at in size..ending.size { rules.pad == ending[at] })
    and if is_data(rules.alphabet, ending[..size]) {
      has_no_leftover(rules.alphabet, rules.bits, ending[..size])
    }
}

// Says whether `text[from..to]` fits on a line, and has nothing after it but a break.
pub spec fn is_last_line(rules: Rules, text: [u8], from: Int, to: Int) -> Bool {
  require 0 <= from <= to <= text.size

  match rules.line_length {
    some(length) => to - from <= length and (to == text.size or text[to..] == rules.newline)
    none => to == text.size
  }
}

// Whole groups in whole lines, and then a sound ending.
pub proof fn ending_is_accepted(
  rules: Rules,
  text: [u8],
  from: Int,
  to: Int,
  size: Int,
  before: [u8],
  after: [u8],
) {
  require rules.is_sound(), 0 <= from <= to <= text.size, 0 < size <= to - from
  require passes_over(rules, Reading {}, text[..from], before, 0),
    is_last_line(rules, text, from, to)
  require ends_soundly(rules, text[from..to], size)
  require decodes(rules.alphabet, rules.bits, text[from..to][..size], before, after)
  claim flaw_in(rules, text) is none and bytes_of(rules, text) == after

  (run, padding) = (text[from..from + size], text[from + size..to])
  start = reading_of(rules, text[..from])
  total = start.data.size + size
  prove start.data.size * rules.bits % 8 == 0
    and total * rules.bits % 8 == size * rules.bits % 8
    and rules.padded_size(total) == start.data.size + rules.padded_size(size)

  takes_on_line(rules, start, run, false)
  read_grows(rules, Reading {}, text, from, size)
  prove has_no_leftover(rules.alphabet, rules.bits, start.data + run)

  takes_on_line(rules, reading_of(rules, text[..from + size]), padding, true)
  read_grows(rules, Reading {}, text, from + size, padding.size)
  end = reading_of(rules, text[..to])
  prove is_padded(rules, end) or end.pads == 0 and not rules.is_pad_required
  read_grows(rules, Reading {}, text, to, text.size - to)
  if to < text.size { takes_newline(rules, end) }
  prove flaw_in(rules, text) is none and reading_of(rules, text).data == start.data + run
  decoded_joins(rules.alphabet, rules.bits, start.data, run)
  prove start.data[..start.data.size] == start.data and given(rules, Reading {}).is_empty()
}

pub proof fn accepted_is_spelling(rules: Rules, text: [u8]) {
  require rules.is_sound(), flaw_in(rules, text) is none
  claim rules.spells(text, bytes_of(rules, text))

  state = reading_of(rules, text)
  bytes = bytes_of(rules, text)
  read_is_consistent(rules, Reading {}, text)
  reading_is_written(rules, text)
  prove rules.is_nearly(text, rules.all_lines(content_of(rules, state)))
  prove can_end(rules.bits, state.data.size)
      and has_no_leftover(rules.alphabet, rules.bits, state.data) by {
    cases rules.bits
  }

  encoded_undoes_decoded(rules.alphabet, rules.bits, state.data)
  prove rules.data(bytes) == state.data

  // The two ways to spell the bytes are with all of the padding, and with none.
  prove content_of(rules, state)
      == if is_padded(rules, state) { rules.content(bytes) } else { rules.data(bytes) } by {
    cases rules.bits
  }
}

spec fn content_of(rules: Rules, state: Reading) -> [u8] {
  state.data + repeated_byte(rules.pad else 0, max(state.pads, 0))
}

// Says whether `text` is the state's content in lines, as far as the text has got.
spec fn is_written(rules: Rules, state: Reading, text: [u8]) -> Bool {
  filled = rules.lines(content_of(rules, state), 0)
  column = rules.column_after(0, content_of(rules, state).size)
  if state.is_after_last_line { return column > 0 and text == filled + rules.newline }
  if rules.line_length == state.column {
    return column == 0 and filled == text + if state.is_after_cr { ['\n'] } else { rules.newline }
  }

  column == state.column and text == filled + if state.is_after_cr { ['\r'] } else { [] }
}

proof fn reading_is_written(rules: Rules, text: [u8]) {
  require rules.is_sound(), reading_of(rules, text).flaw is none
  decreases text.size
  claim is_written(rules, reading_of(rules, text), text)

  if text.size > 0 {
    (front, last) = (text[..text.size - 1], text[text.size - 1])

    reading_is_written(rules, front)
    read_is_consistent(rules, Reading {}, front)
    step_is_written(rules, reading_of(rules, front), front, last)
  }
}

proof fn step_is_written(rules: Rules, state: Reading, text: [u8], character: u8) {
  spec after = step(rules, state, character)

  require rules.is_sound(),
    is_consistent(rules, state),
    is_written(rules, state, text),
    after.flaw is none

  claim is_written(rules, after, text + [character])

  unfold step(rules, state, character)
  content = content_of(rules, state)
  if after.data.size + after.pads == state.data.size + state.pads {
    prove content_of(rules, after) == content
  } else {
    prove content_of(rules, after) == content + [character]
    if rules.line_length is some(length) {
      wrapped_joins(content, [character], 0, length, rules.newline)
      wrapped_line([character], state.column, length, rules.newline)
      columns_add(content.size, 1, length)
    }
  }
}
