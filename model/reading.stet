// How a format reads a text, a character at a time, for claims. Nothing here is ever compiled.

part proofs/reading

import ../printable { Fault, FaultKind }
import ./groups { can_end, decoded, decoded_joins, has_no_leftover, is_data, value_of }
import ./wrapping { one_more_line }
import ./writing { Rules }

// A Fault whose position has no limit.
pub spec data Flaw { kind: FaultKind, position: Int }

pub spec fn is_same_fault(flaw: Flaw?, fault: Fault) -> Bool {
  flaw is some(found) and found.kind == fault.kind and found.position == fault.position
}

// What's been made of a text so far. Nothing changes once there's a flaw.
pub spec data Reading {
  position: Int = 0,
  // All the alphabet's characters that have come, and the amount of padding after them.
  data: [u8] = [],
  pads: Int = 0,
  padding_start: Int = 0,
  column: Int = 0,
  is_after_cr: Bool = false,
  // A short line has ended, so the text has to.
  is_after_last_line: Bool = false,
  flaw: Flaw? = none,
}

pub spec fn read(rules: Rules, state: Reading, text: [u8]) -> Reading {
  opaque

  decreases text.size

  if text.is_empty() { return state }
  step(rules, read(rules, state, text[..text.size - 1]), text[text.size - 1])
}

pub spec fn step(rules: Rules, state: Reading, character: u8) -> Reading {
  opaque

  here = state.position
  if state.flaw is not none { return state }
  if state.is_after_last_line {
    return state.refuse(:misplaced_line_break, here - rules.newline.size)
  }

  if state.is_after_cr {
    return if character == '\n' {
      end_line(rules, state)
    } else {
      state.refuse(:stray_character, here - 1)
    }
  }

  if value_of(rules.alphabet, character) < 64 {
    if state.pads > 0 { return state.refuse(:misplaced_padding, state.padding_start) }
    return add_to_line(rules, state, Reading { ..state, data: state.data + [character] })
  }

  if rules.pad == character {
    if not can_end(rules.bits, state.data.size) or is_padded(rules, state) {
      return state.refuse(:misplaced_padding, here)
    }

    if state.pads == 0 and not has_no_leftover(rules.alphabet, rules.bits, state.data) {
      return state.refuse(:nonzero_leftover_bits, content_end(rules, state) - 1)
    }

    padding_start = if state.pads == 0 { here } else { state.padding_start }
    return add_to_line(rules, state, Reading { ..state, pads: state.pads + 1, padding_start })
  }

  if rules.line_length is none or rules.newline.first() != character {
    return state.refuse(:stray_character, here)
  }

  if rules.newline.size == 1 {
    end_line(rules, state)
  } else {
    Reading { ..state, position: here + 1, is_after_cr: true }
  }
}

pub spec fn Reading.refuse(self, kind: FaultKind, position: Int) -> Reading {
  Reading { ..self, flaw: Flaw { kind, position } }
}

// `added` is `state` with one more character of data or padding.
pub spec fn add_to_line(rules: Rules, state: Reading, added: Reading) -> Reading {
  if rules.line_length == state.column { return state.refuse(:line_too_long, state.position) }
  Reading {
    ..added,
    position: state.position + 1,
    column: if rules.line_length is none { 0 } else { state.column + 1 },
  }
}

pub spec fn end_line(rules: Rules, state: Reading) -> Reading {
  if state.column == 0 {
    return state.refuse(:misplaced_line_break, state.position + 1 - rules.newline.size)
  }

  Reading {
    ..state,
    position: state.position + 1,
    column: 0,
    is_after_cr: false,
    is_after_last_line: rules.line_length != state.column,
  }
}

// The data and the padding make whole groups.
pub spec fn is_padded(rules: Rules, state: Reading) -> Bool {
  (state.data.size + state.pads) % rules.group_size() == 0
}

// The position after the last data or padding.
pub spec fn content_end(rules: Rules, state: Reading) -> Int {
  state.position
    - (if state.is_after_cr { 1 } else { 0 })
    - if rules.line_length is not none and state.column == 0 { rules.newline.size } else { 0 }
}

// What's wrong with a text that ends here.
pub spec fn flaw_at_end(rules: Rules, state: Reading) -> Flaw? {
  if state.flaw is not none { return state.flaw }
  if state.is_after_cr {
    return Flaw { kind: :stray_character, position: state.position - 1 }
  }

  if is_padded(rules, state) { return none }

  end = content_end(rules, state)
  if state.pads == 0 and can_end(rules.bits, state.data.size) {
    if not has_no_leftover(rules.alphabet, rules.bits, state.data) {
      return Flaw { kind: :nonzero_leftover_bits, position: end - 1 }
    }

    if not rules.is_pad_required { return none }
  }

  Flaw { kind: :cut_short, position: end }
}

// The bytes of the whole groups so far, which are all that a caller gets before the text's end.
pub spec fn given(rules: Rules, state: Reading) -> [u8] {
  decoded(
    rules.alphabet,
    rules.bits,
    state.data[..state.data.size - state.data.size % rules.group_size()],
  )
}

// Says whether `after` is `before` with the bytes that were given between two states.
pub spec fn adds_bytes(
  rules: Rules,
  from: Reading,
  to: Reading,
  before: [u8],
  after: [u8],
) -> Bool {
  before.is_prefix_of(after) and given(rules, to) == given(rules, from) + after[before.size..]
}

pub spec fn reading_of(rules: Rules, text: [u8]) -> Reading { read(rules, Reading {}, text) }

// The first fault of a whole text, or none if it's accepted.
pub spec fn flaw_in(rules: Rules, text: [u8]) -> Flaw? {
  flaw_at_end(rules, reading_of(rules, text))
}

// The bytes of a whole text, or those of its whole groups before the fault.
pub spec fn bytes_of(rules: Rules, text: [u8]) -> [u8] {
  state = reading_of(rules, text)
  if flaw_in(rules, text) is none {
    decoded(rules.alphabet, rules.bits, state.data)
  } else {
    given(rules, state)
  }
}

// There's no flaw, and no line break is in doubt.
pub spec fn is_open(rules: Rules, state: Reading) -> Bool {
  state.flaw is none
    and not state.is_after_cr
    and not state.is_after_last_line
    and state.pads >= 0
    and 0 <= state.column <= (rules.line_length else 0)
}

pub spec fn is_between_groups(rules: Rules, state: Reading) -> Bool {
  is_open(rules, state) and state.pads == 0 and state.data.size % rules.group_size() == 0
}

// Says whether `text` is whole groups that stand for `bytes`, and leaves the line at `column`.
pub spec fn passes_over(
  rules: Rules,
  state: Reading,
  text: [u8],
  bytes: [u8],
  column: Int,
) -> Bool {
  after = read(rules, state, text)
  is_between_groups(rules, after)
    and after.position == state.position + text.size
    and after.column == column
    and given(rules, after) == given(rules, state) + bytes
}

// What's true of every state that a text leads to, until there's a flaw.
pub spec fn is_consistent(rules: Rules, state: Reading) -> Bool {
  0 <= state.column <= (rules.line_length else 0)
    and is_data(rules.alphabet, state.data)
    and (state.pads == 0
      or state.pads > 0
        and rules.pad is not none
        and can_end(rules.bits, state.data.size)
        and has_no_leftover(rules.alphabet, rules.bits, state.data)
        and state.data.size + state.pads <= rules.padded_size(state.data.size))
    and (if state.is_after_cr {
      rules.line_length is not none and rules.newline.size == 2 and not state.is_after_last_line
    })
    and (if state.is_after_last_line { rules.line_length is not none and state.column == 0 })
}
