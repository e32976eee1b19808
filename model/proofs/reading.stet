part of reading

// What reading more than one character does.

pub proof fn read_joins(rules: Rules, state: Reading, front: [u8], back: [u8]) {
  decreases back.size
  claim read(rules, state, front + back) == read(rules, read(rules, state, front), back)

  if back.size > 0 { read_joins(rules, state, front, back[..back.size - 1]) }
}

// The same, for a loop that has read `text[..at]` and goes on over `size` more.
pub proof fn read_grows(rules: Rules, state: Reading, text: [u8], at: Int, size: Int) {
  spec middle = read(rules, state, text[..at])

  require 0 <= at, 0 <= size <= text.size - at

  claim read(rules, state, text[..at + size]) == read(rules, middle, text[at..at + size])
  claim text[at..][..size] == text[at..at + size]
}

pub proof fn read_one_more(rules: Rules, state: Reading, text: [u8], at: Int) {
  require 0 <= at < text.size
  claim read(rules, state, text[..at + 1]) == step(rules, read(rules, state, text[..at]), text[at])
}

pub proof fn flaw_stays(rules: Rules, state: Reading, text: [u8], at: Int) {
  require 0 <= at <= text.size
  decreases text.size - at
  claim if read(rules, state, text[..at]).flaw is not none {
    read(rules, state, text) == read(rules, state, text[..at])
  }

  if at < text.size { flaw_stays(rules, state, text, at + 1) }
}

// Says whether `run`, which is all data or all padding, may come next, apart from line breaks.
pub spec fn may_take(rules: Rules, state: Reading, run: [u8], is_padding: Bool) -> Bool {
  if not is_padding { return state.pads == 0 and is_data(rules.alphabet, run) }
  run.is_empty()
    or (every character in run { rules.pad == character })
      and can_end(rules.bits, state.data.size)
      and has_no_leftover(rules.alphabet, rules.bits, state.data)
      and state.data.size + state.pads + run.size <= rules.padded_size(state.data.size)
}

pub spec fn has_taken(
  rules: Rules,
  before: Reading,
  run: [u8],
  is_padding: Bool,
  after: Reading,
) -> Bool {
  is_open(rules, after)
    and after.data == (if is_padding { before.data } else { before.data + run })
    and after.pads == before.pads + if is_padding { run.size } else { 0 }
}

pub proof fn takes_one(rules: Rules, state: Reading, character: u8, is_padding: Bool) {
  spec after = step(rules, state, character)

  require rules.is_sound(), is_open(rules, state), may_take(rules, state, [character], is_padding)
  require rules.line_length != state.column

  claim has_taken(rules, state, [character], is_padding, after)
  claim after.position == state.position + 1
  claim after.column == if rules.line_length is none { 0 } else { state.column + 1 }
}

pub proof fn takes_on_line(rules: Rules, state: Reading, run: [u8], is_padding: Bool) {
  spec after = read(rules, state, run)

  require rules.is_sound(), is_open(rules, state), may_take(rules, state, run, is_padding)
  require if rules.line_length is some(length) { state.column + run.size <= length }
  decreases run.size

  claim has_taken(rules, state, run, is_padding, after)
  claim after.position == state.position + run.size
  claim after.column == if rules.line_length is none { 0 } else { state.column + run.size }

  if run.size > 0 {
    front = run[..run.size - 1]
    takes_on_line(rules, state, front, is_padding)
    takes_one(rules, read(rules, state, front), run[run.size - 1], is_padding)
  }
}

pub proof fn takes_newline(rules: Rules, state: Reading) {
  require rules.is_sound(), is_open(rules, state), state.column > 0
  claim read(rules, state, rules.newline) == Reading {
    ..state,
    position: state.position + rules.newline.size,
    column: 0,
    is_after_last_line: rules.line_length != state.column,
  }

  unfold read(rules, state, rules.newline) 3
  unfold step(rules, state, rules.newline[0])
  unfold step(rules, step(rules, state, '\r'), '\n')
}

pub proof fn takes_lines(rules: Rules, state: Reading, run: [u8], is_padding: Bool) {
  spec text = rules.lines(run, state.column)
  spec after = read(rules, state, text)

  require rules.is_sound(), is_open(rules, state), may_take(rules, state, run, is_padding)
  decreases 2 * run.size + if rules.line_length == state.column { 1 } else { 0 }

  claim has_taken(rules, state, run, is_padding, after)
  claim after.position == state.position + text.size
  claim after.column == rules.column_after(state.column, run.size)

  if rules.line_length is some(length) {
    room = length - state.column
    if run.size < room {
      takes_on_line(rules, state, run, is_padding)
    } else {
      takes_on_line(rules, state, run[..room], is_padding)
      takes_newline(rules, read(rules, state, run[..room]))
      read_joins(rules, state, run[..room], rules.newline)
      takes_lines(rules, read(rules, state, run[..room] + rules.newline), run[room..], is_padding)
      read_joins(rules, state, run[..room] + rules.newline, rules.lines(run[room..], 0))
      one_more_line(run.size - room, length)
    }
  } else {
    takes_on_line(rules, state, run, is_padding)
  }
}

pub proof fn passes_over_nothing(rules: Rules, state: Reading, text: [u8], bytes: [u8]) {
  require is_between_groups(rules, state), text.is_empty(), bytes.is_empty()
  claim passes_over(rules, state, text, bytes, state.column)
}

pub proof fn passes_over_newline(
  rules: Rules,
  state: Reading,
  text: [u8],
  at: Int,
  bytes: [u8],
  column: Int,
) {
  require rules.is_sound(), rules.line_length == column, 0 <= at <= text.size
  require passes_over(rules, state, text[..at], bytes, column),
    rules.newline.is_prefix_of(text[at..])
  claim passes_over(rules, state, text[..at + rules.newline.size], bytes, 0)

  takes_newline(rules, read(rules, state, text[..at]))
}

pub proof fn given_grows(rules: Rules, before: Reading, run: [u8], after: Reading) {
  require before.data.size % rules.group_size() == 0,
    run.size * rules.bits % 8 == 0,
    after.data == before.data + run
  claim after.data.size % rules.group_size() == 0
  claim given(rules, after) == given(rules, before) + decoded(rules.alphabet, rules.bits, run)

  decoded_joins(rules.alphabet, rules.bits, before.data, run)
}

pub proof fn passes_over_run(rules: Rules, state: Reading, run: [u8]) {
  require rules.is_sound(),
    is_between_groups(rules, state),
    is_data(rules.alphabet, run),
    run.size * rules.bits % 8 == 0
  require if rules.line_length is some(length) { state.column + run.size <= length }
  claim passes_over(
    rules,
    state,
    run,
    decoded(rules.alphabet, rules.bits, run),
    if rules.line_length is none { 0 } else { state.column + run.size },
  )

  takes_on_line(rules, state, run, false)
  given_grows(rules, state, run, read(rules, state, run))
}

// The break after the last character is left unread.
pub proof fn passes_over_lines(rules: Rules, state: Reading, run: [u8], length: Int) {
  spec last = run.size - 1

  require rules.is_sound(),
    is_between_groups(rules, state),
    is_data(rules.alphabet, run),
    run.size * rules.bits % 8 == 0
  require rules.line_length == length, run.size > 0

  claim passes_over(
    rules,
    state,
    rules.lines(run[..last], state.column) + [run[last]],
    decoded(rules.alphabet, rules.bits, run),
    (state.column + last) % length + 1,
  )

  front = rules.lines(run[..last], state.column)
  takes_lines(rules, state, run[..last], false)
  takes_on_line(rules, read(rules, state, front), [run[last]], false)
  given_grows(rules, state, run, read(rules, state, front + [run[last]]))
}

pub proof fn passes_over_full_lines(rules: Rules, state: Reading, bytes: [u8]) {
  require rules.is_sound(), is_between_groups(rules, state), 8 * bytes.size % rules.bits == 0
  claim passes_over(
    rules,
    state,
    rules.lines(rules.data(bytes), state.column),
    bytes,
    rules.column_after(state.column, rules.data(bytes).size),
  )

  groups.decoded_undoes_encoded(rules.alphabet, rules.bits, bytes)
  takes_lines(rules, state, rules.data(bytes), false)
  given_grows(
    rules,
    state,
    rules.data(bytes),
    read(rules, state, rules.lines(rules.data(bytes), state.column)),
  )
}

pub proof fn step_is_consistent(rules: Rules, state: Reading, character: u8) {
  require rules.is_sound(), is_consistent(rules, state)
  claim is_consistent(rules, step(rules, state, character))

  unfold step(rules, state, character)
  if not is_padded(rules, state) and rules.pad is not none {
    prove state.data.size + state.pads < rules.padded_size(state.data.size)
  }
}

pub proof fn read_is_consistent(rules: Rules, state: Reading, text: [u8]) {
  require rules.is_sound(), is_consistent(rules, state)
  decreases text.size
  claim is_consistent(rules, read(rules, state, text))

  if text.size > 0 {
    front = text[..text.size - 1]
    read_is_consistent(rules, state, front)
    step_is_consistent(rules, read(rules, state, front), text[text.size - 1])
  }
}
