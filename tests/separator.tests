import printable { Encoder, Format, LineBreak, Padding }
import ./lenient_trial
import ./plain { Outcome, Settings }
import ./samples
import ./streams
import ./trial
import ./verdicts { outcome, verdict, written }

fn key_format() -> Format {
  Format.new(printable.base32, :omitted, line_length: 4).with_separator('-')
}

fn fingerprint_format() -> Format {
  Format.new(printable.base16, line_length: 2).with_separator(':')
}

fn padded_format() -> Format {
  Format.new(printable.base32, line_length: 4).with_separator(' ')
}

test "a separator goes between lines, and not after the last" {
  expect written(key_format(), [0x48, 0x65, 0x6c, 0x6c, 0x6f, 0x21, 0xde, 0xad, 0xbe, 0xef])
    == "JBSW-Y3DP-EHPK-3PXP"
  expect written(key_format(), "foobar") == "MZXW-6YTB-OI"
  expect written(key_format(), "") == ""
  expect written(fingerprint_format(), [0xde, 0xad, 0xbe, 0xef]) == "DE:AD:BE:EF"
  expect written(fingerprint_format(), [0xde]) == "DE"
}

test "padding counts toward the line length" { expect written(padded_format(), "f") == "MY== ====" }

test "a line may have any length" {
  expect written(Format.new(printable.base64, line_length: 1).with_separator('.'), "f") == "Z.g.=.="
  longest = Format.new(printable.base64, line_length: Int.max_value()).with_separator('.')
  expect written(longest, "foob") == "Zm9vYg=="
}

test "a separator replaces either line break, or another separator" {
  format = Format.new(printable.base16, line_length: 2, line_break: each(LineBreak.all))
  expect written(format.with_separator(':'), "fo") == "66:6F"
  expect written(format.with_separator(':').with_separator('-'), "fo") == "66-6F"
}

test "a separator waits for the text after it, and the caller may empty the output" {
  var encoder = Encoder.new(fingerprint_format()), out = List<u8>()
  encoder.push([0xde], edit out)
  expect out == "DE"
  out.clear()
  encoder.push([], edit out)
  expect out.is_empty()
  encoder.push([0xad], edit out)
  expect out == ":AD"
  out.clear()
  encoder.finish(edit out)
  expect out.is_empty()
}

test "one separator may follow the last line" {
  expect verdict(key_format(), each("MZXW-6YTB-OI", "MZXW-6YTB-OI-")) == "foobar"
  expect outcome(fingerprint_format(), each("DE:AD", "DE:AD:"))
    == Outcome { bytes: [0xde, 0xad], fault: none }
}

fn fingerprint(text: Str) -> Text { verdict(fingerprint_format(), text) }

test fingerprint {
  ""        => ""
  "DEAD"    => "line too long at position 2"
  "D:EAD"   => "misplaced line break at position 1"
  "DE::AD"  => "misplaced line break at position 3"
  "DE:AD::" => "misplaced line break at position 6"
  ":"       => "misplaced line break at position 0"
  "DE\nAD"  => "stray character at position 2"
  "DE\r"    => "stray character at position 2"
  "DE:A"    => "text cut short at position 4"
  "DE:A:"   => "text cut short at position 4"
}

fn padded(text: Str) -> Text { verdict(padded_format(), text) }

test padded {
  "MY== ====" => "f"
  "MZ== ====" => "nonzero leftover bits at position 1"
  "MY======"  => "line too long at position 4"
}

fn threes_format() -> Format {
  Format.new(printable.base32, :optional('='), line_length: 3).with_separator('-')
}

expect written(threes_format(), "f") == "MY=-===-=="

fn in_threes(text: Str) -> Text { verdict(threes_format(), text) }

test in_threes {
  "MY=-===-=="  => "f"
  "MY"          => "f"
  "MY-"         => "f"
  "MY=-="       => "text cut short at position 5"
  "MY-======"   => "misplaced line break at position 2"
  "MY=-===-===" => "misplaced padding at position 10"
}

fn refusal(line_length: Int?, separator: Char) -> Text {
  format = Format.new(printable.base16, line_length: line_length)
  _ = format.with_separator(separator) catch error { return "{error}" }
  "accepted"
}

test refusal {
  2, '\t'     => "the separator isn't printable ASCII"
  2, '\n'     => "the separator isn't printable ASCII"
  2, '\u{7f}' => "the separator isn't printable ASCII"
  2, 'é'      => "the separator isn't printable ASCII"
  2, 'ĺ'      => "the separator isn't printable ASCII"
  none, ':'   => "a separator needs a format with a line length"
  2, 'A'      => "the separator is already read as a character of the alphabet"
  2, '='      => "the separator is also the padding character"
  2, ' '      => "accepted"
  2, '~'      => "accepted"
  2, 'a'      => "accepted"
}

test "only the format's own padding is ruled out" {
  padded = Format.new(printable.base32, each(Padding.required('.'), :optional('.')), 4)
  expect padded.with_separator('.') fails :separator_is_padding
  expect padded.with_separator('=') succeeds
  expect Format.new(printable.base32, :omitted, 4).with_separator('=') succeeds
}

// Gives the separator and the lenient settings in either order.
fn lenient(format: Format, separator: Char, skipped: Str, either_case: Bool = false) -> Format {
  if each(false, true) {
    format.with_separator(separator).with_leniency(skipped, either_case: either_case)
  } else {
    format.with_leniency(skipped, either_case: either_case).with_separator(separator)
  }
}

test "a format that skips its separator still writes it, but reads no lines" {
  format = lenient(Format.new(samples.crockford, :omitted, 4), '-', "- ", either_case: true)
  expect written(format, "foobar") == "CSQP-YRK1-E8"
  expect verdict(format, "-cs-qpyr k1e8") == "foobar"
  expect verdict(format, "cs-u") == "stray character at position 3"
}

test "a format that skips LF still needs its separators" {
  format = lenient(Format.new(printable.base16, line_length: 2), ':', " \n")
  expect outcome(format, " DE : AD\n") == Outcome { bytes: [0xde, 0xad], fault: none }
  expect verdict(format, "DE AD") == "line too long at position 3"
}

test "a separator leaves no CRLF to skip half of" {
  format = Format.new(printable.base16, line_length: 2, line_break: :crlf).with_separator(':')
  expect verdict(format.with_leniency(skipped: "\r"), "66:\r6F") == "fo"
  expect verdict(format.with_leniency(skipped: "\n"), "66:\r6F") == "stray character at position 3"
}

test "half of a CRLF can only be skipped once the separator has replaced it" {
  format = Format.new(printable.base16, line_length: 2, line_break: :crlf)
  expect format.with_leniency(skipped: "\r") fails :half_of_line_break('\r')
  expect written(format.with_separator(':').with_leniency(skipped: "\r"), "fo") == "66:6F"
}

test "a separator that has been replaced is a stray character" {
  format = fingerprint_format().with_separator('-')
  expect verdict(format, "66-6F") == "fo"
  expect verdict(format, "66:6F") == "stray character at position 2"
}

test "lines count again once a skipped separator is replaced" {
  format = fingerprint_format().with_leniency(skipped: ":").with_separator('-')
  expect verdict(format, "6:6-6F") == "fo"
  expect verdict(format, "66:6F") == "line too long at position 3"
}

test "a stand-in that has been dropped can be the separator" {
  format = Format.new(printable.base16, line_length: 2).with_leniency(stand_ins: [('O', '0')])
  expect outcome(format, "6O") == Outcome { bytes: [0x60], fault: none }
  expect format.with_separator('O') fails :separator_has_value

  strict = format.with_leniency()
  expect verdict(strict, "6O") == "stray character at position 1"
  expect written(strict.with_separator('O'), "fo") == "66O6F"
}

test "a separator can't be a stand-in or another case, whichever comes first" {
  hex = Format.new(printable.base16, line_length: 2)
  stand_ins: List<(Char, Char)> = [('O', '0')]
  separator = each('a', 'O', 'o')
  expect hex.with_leniency("", stand_ins, true).with_separator(separator) fails :separator_has_value
  expect hex.with_separator(separator).with_leniency("", stand_ins, true) fails :two_meanings(
    character
  ) and character == separator
}

test "a separator has no other case" {
  format = lenient(Format.new(printable.base16, line_length: 2), 'x', "", either_case: true)
  expect verdict(format, "66x6f") == "fo"
  expect verdict(format, "66X6f") == "stray character at position 2"
}

test "any separated format, in any pieces, sound or damaged, matches the plain version" (
  seed: u64,
  use_avx512: Bool,
) {
  expect trial.run(seed, streams.any_separated_settings, use_avx512) == none
}

test "so does any that's lenient too" (seed: u64, use_avx512: Bool) {
  expect lenient_trial.run(seed, streams.any_separated_settings, use_avx512) == none
}

// A block is 4,096 characters, so these lines end with it, or a character to either side.
test "a separator is written and read at a block's edge" {
  settings = Settings {
    alphabet: printable.base16,
    line_length: each(2, 4095, 4096, 4097),
    separator: ':',
  }

  format = streams.format_of(settings)
  bytes = List.filled(each(2047, 2048, 2049, 4096), u8(0xa7))
  text = plain.encode(settings, bytes)
  expect format.encode(bytes).bytes == text
  expect streams.encode(format, bytes, [2047, bytes.size - 2047]) == text
  expect format.decode(text) == bytes
}
