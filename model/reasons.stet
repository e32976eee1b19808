// Why the character that a fault names is wrong. The reasons are stated on the text alone, so that
// they can't share a slip with the model of reading. Nothing here is ever compiled.

import ./groups { can_end, value_of }
import ./reading {
  Flaw, Reading, content_end, flaw_at_end, flaw_in, is_consistent, read_is_consistent, reading_of,
  step,
}
import ./writing { Rules }

// Says whether the text breaks the rule that the flaw's kind names, at its position.
pub spec fn has_reason(rules: Rules, text: [u8], flaw: Flaw) -> Bool {
  at = flaw.position
  if at < 0 or at > text.size { return false }

  data = data_before(rules, text, at)
  pads = pads_before(rules, text, at)
  column = column_at(rules, text, at)
  is_whole_groups = (data + pads) % rules.group_size() == 0
  match flaw.kind {
    // It's wrong wherever it is.
    :stray_character => true
    :misplaced_padding => not can_end(rules.bits, data)
      or is_whole_groups
      or pads == 0 and data_before(rules, text, text.size) > data
    :nonzero_leftover_bits => at < text.size
      and ends_data(rules, text, at + 1)
      and can_end(rules.bits, data + 1)
      and value_of(rules.alphabet, text[at]) % (1 << ((data + 1) * rules.bits % 8)) != 0
    :misplaced_line_break =>
      column == 0 or column < (rules.line_length else 0) and at + rules.newline.size < text.size
    :line_too_long => rules.line_length == column
    :cut_short => column > 0
      and not is_whole_groups
      and (pads > 0 or rules.is_pad_required or not can_end(rules.bits, data))
  }
}

spec fn data_before(rules: Rules, text: [u8], at: Int) -> Int {
  require 0 <= at <= text.size

  text[..at].count(character => rules.alphabet.has(character))
}

spec fn pads_before(rules: Rules, text: [u8], at: Int) -> Int {
  require 0 <= at <= text.size

  text[..at].count(character => rules.pad == character)
}

// The number of characters since the last line break or separator, or since the start.
spec fn column_at(rules: Rules, text: [u8], at: Int) -> Int {
  require 0 <= at <= text.size
  decreases at
  claim result >= 0

  if at == 0 or rules.newline.last() == text[at - 1] {
    0
  } else {
    column_at(rules, text, at - 1) + 1
  }
}

// Says whether padding or the text's end comes at `at`, or after a line break there.
spec fn ends_data(rules: Rules, text: [u8], at: Int) -> Bool {
  require 0 <= at <= text.size

  next = if appears_at(text, rules.newline, at) { at + rules.newline.size } else { at }
  next == text.size or rules.pad == text[next]
}

pub proof fn fault_has_reason(rules: Rules, text: [u8], flaw: Flaw) {
  require rules.is_sound(), flaw_in(rules, text) == flaw
  claim has_reason(rules, text, flaw)

  reading_is_justified(rules, text, text.size)
  read_is_consistent(rules, Reading {}, text)
}

// Says whether `state`, which has no flaw, describes the text before its position.
spec fn describes(rules: Rules, text: [u8], state: Reading) -> Bool {
  here = state.position
  end = content_end(rules, state)
  line_end = if state.is_after_cr { here - 1 } else { here }
  0 <= line_end
    and here <= text.size
    and state.data.size == data_before(rules, text, here)
    and state.pads == pads_before(rules, text, here)
    and (if rules.line_length is not none { state.column == column_at(rules, text, line_end) })
    and (if state.is_after_cr { text[line_end] == '\r' })
    and (if state.is_after_last_line {
      0 <= end and column_at(rules, text, end) < (rules.line_length else 0)
    })
    and (if state.pads > 0 {
      0 <= state.padding_start < here
        and data_before(rules, text, state.padding_start) == state.data.size
        and pads_before(rules, text, state.padding_start) == 0
    })
    and (if state.data.size > 0 {
      end > 0
        and column_at(rules, text, end) > 0
        and data_before(rules, text, end) == state.data.size
        and pads_before(rules, text, end) == state.pads
        and (if end < line_end { appears_at(text, rules.newline, end) })
        and (if state.pads == 0 {
          text[end - 1] == state.data[state.data.size - 1]
            and data_before(rules, text, end - 1) == state.data.size - 1
        })
    })
}

proof fn reading_is_justified(rules: Rules, text: [u8], at: Int) {
  spec after = reading_of(rules, text[..at])

  require rules.is_sound(), 0 <= at <= text.size
  decreases at

  claim match after.flaw {
    some(flaw) => has_reason(rules, text, flaw)
    none => after.position == at and describes(rules, text, after)
  }

  if at > 0 {
    state = reading_of(rules, text[..at - 1])
    reading_is_justified(rules, text, at - 1)
    read_is_consistent(rules, Reading {}, text[..at - 1])
    if state.flaw is none {
      if step(rules, state, text[at - 1]).flaw is some(flaw) {
        step_has_reason(rules, text, state, flaw)
      } else {
        step_describes(rules, text, state, step(rules, state, text[at - 1]))
      }
    }
  }
}

proof fn step_describes(rules: Rules, text: [u8], state: Reading, after: Reading) {
  require rules.is_sound(), is_consistent(rules, state), 0 <= state.position < text.size
  require describes(rules, text, state)
  require after == step(rules, state, text[state.position]), after.flaw is none
  claim after.position == state.position + 1 and describes(rules, text, after)

  unfold step(rules, state, text[state.position])
  counts_grow(rules, text, state.position)
}

proof fn step_has_reason(rules: Rules, text: [u8], state: Reading, flaw: Flaw) {
  require rules.is_sound(), is_consistent(rules, state), 0 <= state.position < text.size
  require state.flaw is none, describes(rules, text, state)
  require step(rules, state, text[state.position]).flaw == flaw
  claim has_reason(rules, text, flaw)

  unfold step(rules, state, text[state.position])
  counts_grow(rules, text, state.position)
}

proof fn counts_grow(rules: Rules, text: [u8], at: Int) {
  require 0 <= at < text.size
  claim data_before(rules, text, at + 1)
    == data_before(rules, text, at) + if rules.alphabet.has(text[at]) { 1 } else { 0 }
  claim pads_before(rules, text, at + 1)
    == pads_before(rules, text, at) + if rules.pad == text[at] { 1 } else { 0 }
  claim data_before(rules, text, at + 1) <= data_before(rules, text, text.size)
}
