part of printable

// A separator takes the place of the line break, so it's read and written by the code for lines.
// The one difference is that `Layout.wrap` doesn't write it until more text follows.

// Why `Format.with_separator` refused a character.
pub type SeparatorError =
  | unprintable_separator
  | no_line_length
  // It's in the alphabet, or is a stand-in or the other case of a letter that's read.
  | separator_has_value
  | separator_is_padding

SeparatorError is Shown {
  fn text(self) -> Text {
    claim never panics
    claim terminates

    match self {
      :unprintable_separator => "the separator isn't printable ASCII"
      :no_line_length => "a separator needs a format with a line length"
      :separator_has_value => "the separator is already read as a character of the alphabet"
      :separator_is_padding => "the separator is also the padding character"
    }
  }
}

// Returns a format that has `separator` in place of this one's line break. It's written between
// lines and not after the last, and is read as LF is in a format with LF lines. Any lenient
// settings are kept.
pub fn Format.with_separator(self, separator: Char) -> Format fails SeparatorError {
  claim never panics
  claim terminates
  claim if fails error { @refuses_separator(separator, error) }
  claim if succeeds {
    every error: SeparatorError { not @refuses_separator(separator, error) }
  }

  claim if succeeds {
    result.rules() == Rules { ..@rules(), newline: [u8(Int(separator))] }
      and result.cleaning() == @cleaning()
  }

  if not is_printable(separator) { fail :unprintable_separator }
  if @line_length is none { fail :no_line_length }
  character = u8(Int(separator))
  if @decoding.values.get(character) is not none { fail :separator_has_value }
  if @padding.character() == character { fail :separator_is_padding }

  Format { ..self, newline: Newline.new([character]) }
}

// Says whether `error` is true of this format and `separator`.
spec fn Format.refuses_separator(self, separator: Char, error: SeparatorError) -> Bool {
  code = Int(separator)
  match error {
    :unprintable_separator => not 32 <= code <= 126
    :no_line_length => @rules().line_length is none
    :separator_has_value => code <= 255 and @rules().alphabet.has(@letters().own(u8(code)))
    :separator_is_padding => code <= 255 and @rules().pad == u8(code)
  }
}
