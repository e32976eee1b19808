part of printable

// A lemma that ties the encoder's code to the model.

// To put all but the last character in lines is to hold back the separator that it might bring.
proof fn holds_separator_back(rules: Rules, bytes: [u8], column: Int, length: Int) {
  spec content = rules.content(bytes)
  spec last = content.size - 1

  require rules.has_separator(), rules.line_length == length
  require bytes.size > 0, 0 <= column <= length

  claim rules.emits(
    bytes,
    column,
    rules.lines(content[..last], column) + content[last..],
    (column + last) % length + 1,
  )

  prove content[..last] + content[last..] == content
  wrapping.wrapped_joins(content[..last], content[last..], column, length, rules.newline)
  wrapped_line(content[last..], (column + last) % length, length, rules.newline)
  wrapping.columns_add(column + last, 1, length)
  wrapping.one_more_line(content.size, length)
  unfold wrapping.wrapped(content, column, length, rules.newline)
}
