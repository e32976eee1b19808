// What the place of the model's fault means for the text. Nothing here is ever compiled.

import ./groups { has_no_leftover }
import ./reading {
  Flaw, Reading, bytes_of, content_end, flaw_in, given, is_consistent, is_open, read_is_consistent,
  read_joins, reading_of, step, takes_lines,
}
import ./writing { Rules }

// Says whether the text has what the flaw's kind says, at its position.
pub spec fn is_there(rules: Rules, text: [u8], flaw: Flaw) -> Bool {
  at = flaw.position
  if at < 0 or at > text.size { return false }

  is_data = at < text.size and rules.alphabet.has(text[at])
  is_padding = at < text.size and rules.pad == text[at]
  is_break = rules.line_length is not none and appears_at(text, rules.newline, at)
  match flaw.kind {
    :stray_character => at < text.size and not is_data and not is_padding and not is_break
    :misplaced_padding => is_padding
    :nonzero_leftover_bits => is_data
    :misplaced_line_break => is_break
    :line_too_long => is_data or is_padding
    :cut_short => at == text.size or is_break and at + rules.newline.size == text.size
  }
}

// The characters that fill out the last group of `text`.
pub spec fn completion(rules: Rules, text: [u8]) -> [u8] {
  state = reading_of(rules, text)
  if not is_open(rules, state) { return [] }
  rules.lines(filling(rules, state), state.column)
}

spec fn filling(rules: Rules, state: Reading) -> [u8] {
  size = state.data.size + max(state.pads, 0)
  repeated_byte(
    if state.pads > 0 { rules.pad else 0 } else { rules.alphabet.first() else 0 },
    (rules.group_size() - size % rules.group_size()) % rules.group_size(),
  )
}

pub proof fn fault_is_first(rules: Rules, text: [u8], flaw: Flaw) {
  require rules.is_sound(), flaw_in(rules, text) == flaw
  claim is_there(rules, text, flaw)
  claim flaw_in(rules, text[..flaw.position] + completion(rules, text[..flaw.position])) is none
  claim bytes_of(rules, text) == given(rules, reading_of(rules, text[..flaw.position]))

  reading_is_explained(rules, text, text.size)
  read_is_consistent(rules, Reading {}, text)
  end_is_explained(rules, text, reading_of(rules, text), flaw)
  can_be_completed(rules, text[..flaw.position])
}

proof fn can_be_completed(rules: Rules, text: [u8]) {
  require rules.is_sound(), is_open(rules, reading_of(rules, text))
  claim flaw_in(rules, text + completion(rules, text)) is none

  state = reading_of(rules, text)
  run = filling(rules, state)
  read_is_consistent(rules, Reading {}, text)

  takes_lines(rules, state, run, state.pads > 0)
  read_joins(rules, Reading {}, text, completion(rules, text))
}

// Says whether nothing is wrong or in doubt before `at`, and `data` has come by then.
spec fn is_open_at(rules: Rules, text: [u8], at: Int, data: [u8]) -> Bool {
  0 <= at <= text.size
    and is_open(rules, reading_of(rules, text[..at]))
    and reading_of(rules, text[..at]).data == data
}

spec fn is_explained(rules: Rules, text: [u8], state: Reading, flaw: Flaw) -> Bool {
  is_there(rules, text, flaw)
    and is_open(rules, reading_of(rules, text[..flaw.position]))
    and given(rules, reading_of(rules, text[..flaw.position])) == given(rules, state)
}

// What the text has at each earlier place that a flaw could still name.
spec fn remembers(rules: Rules, text: [u8], state: Reading) -> Bool {
  here = state.position
  end = content_end(rules, state)
  break_start = here - rules.newline.size
  0 <= here <= text.size
    and (if state.is_after_cr {
      here > 0 and text[here - 1] == '\r' and is_open_at(rules, text, here - 1, state.data)
    })
    and (if state.is_after_last_line {
      appears_at(text, rules.newline, break_start)
        and is_open_at(rules, text, break_start, state.data)
    })
    and (if state.pads > 0 {
      0 <= state.padding_start < here
        and rules.pad == text[state.padding_start]
        and is_open_at(rules, text, state.padding_start, state.data)
    })
    and (if state.data.size > 0 {
      is_open_at(rules, text, end, state.data)
        and (if rules.line_length is not none and state.column == 0 {
          appears_at(text, rules.newline, end)
        })
        and (if state.pads == 0 {
          end > 0
            and rules.alphabet.has(text[end - 1])
            and is_open_at(rules, text, end - 1, state.data[..state.data.size - 1])
        })
    })
}

spec fn is_accounted_for(rules: Rules, text: [u8], at: Int, state: Reading) -> Bool {
  match state.flaw {
    some(flaw) => is_explained(rules, text, state, flaw)
    none => state.position == at and remembers(rules, text, state)
  }
}

proof fn reading_is_explained(rules: Rules, text: [u8], at: Int) {
  require rules.is_sound(), 0 <= at <= text.size
  decreases at
  claim is_accounted_for(rules, text, at, reading_of(rules, text[..at]))

  if at > 0 {
    state = reading_of(rules, text[..at - 1])
    reading_is_explained(rules, text, at - 1)
    read_is_consistent(rules, Reading {}, text[..at - 1])
    if state.flaw is none {
      if step(rules, state, text[at - 1]).flaw is some(flaw) {
        step_is_explained(rules, text, state, flaw)
      } else {
        step_remembers(rules, text, state, reading_of(rules, text[..at]))
      }
    }
  }
}

proof fn step_remembers(rules: Rules, text: [u8], state: Reading, after: Reading) {
  require rules.is_sound(),
    is_consistent(rules, state),
    is_consistent(rules, after),
    0 <= state.position < text.size
  require state == reading_of(rules, text[..state.position]), remembers(rules, text, state)
  require after == reading_of(rules, text[..state.position + 1]), after.flaw is none
  require after == step(rules, state, text[state.position])
  claim after.position == state.position + 1 and remembers(rules, text, after)

  unfold step(rules, state, text[state.position])
  if after.data.size > state.data.size { prove after.data[..after.data.size - 1] == state.data }
}

proof fn step_is_explained(rules: Rules, text: [u8], state: Reading, flaw: Flaw) {
  require rules.is_sound(),
    is_consistent(rules, state),
    0 <= state.position < text.size,
    state.flaw is none
  require state == reading_of(rules, text[..state.position]), remembers(rules, text, state)
  require step(rules, state, text[state.position]).flaw == flaw
  claim is_explained(rules, text, step(rules, state, text[state.position]), flaw)

  unfold step(rules, state, text[state.position])
  last_data_gives_nothing(rules, state)
}

proof fn end_is_explained(rules: Rules, text: [u8], state: Reading, flaw: Flaw) {
  require rules.is_sound(),
    is_consistent(rules, state),
    is_accounted_for(rules, text, text.size, state)
  require reading.flaw_at_end(rules, state) == flaw
  claim is_explained(rules, text, state, flaw)
}

// A character that has leftover bits doesn't end a whole group.
proof fn last_data_gives_nothing(rules: Rules, state: Reading) {
  spec size = state.data.size

  claim if not has_no_leftover(rules.alphabet, rules.bits, state.data) {
    size > 0
      and state.data[..size - 1][..size - 1 - (size - 1) % rules.group_size()]
        == state.data[..size - size % rules.group_size()]
  }
}
