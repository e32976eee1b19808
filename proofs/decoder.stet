part of printable

// Lemmas that tie the decoder's code to the model.

// `run` is the whole groups that were decoded from a block, and they took `used` of the text.
proof fn passes_over_block(
  format: Format,
  layout: lines.Layout,
  seen: Reading,
  text: [u8],
  run: [u8],
  used: Int,
  column: Int,
) {
  spec rules = format.rules()
  spec last = seen.column + run.size - 1

  require format.layout == layout, is_between_groups(rules, seen)
  require run.is_prefix_of(layout.unwrapped(text, seen.column))
  require is_data(rules.alphabet, run), run.size * rules.bits % 8 == 0
  require if run.is_empty() {
    used == 0 and column == seen.column
  } else {
    used == run.size + last / layout.length * layout.newline_size
      and column == last % layout.length + 1
  }

  claim 0 <= used <= text.size
    and passes_over(rules, seen, text[..used], decoded(rules.alphabet, rules.bits, run), column)

  if run.is_empty() {
    passes_over_nothing(rules, seen, text[..used], decoded(rules.alphabet, rules.bits, run))
  } else {
    lines.unwrapped_wraps(layout, text, seen.column, run.size)
    prove layout.unwrapped(text, seen.column)[..run.size - 1] == run[..run.size - 1]
    wrapping.wrapped_size(run[..run.size - 1], seen.column, layout.length, rules.newline)
    passes_over_lines(rules, seen, run, layout.length)
    prove text[..used] == rules.lines(run[..run.size - 1], seen.column) + [run[run.size - 1]]
  }
}
