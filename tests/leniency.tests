import printable { Decoder, Format, LineBreak, Padding }
import random
import ./lenient_trial
import ./plain { Outcome }
import ./plain_leniency
import ./samples
import ./streams
import ./verdicts { outcome, verdict }

fn spaced_format() -> Format { Format.new(printable.base64).with_leniency(skipped: " \r\n") }

fn spaced(text: Str) -> Text { verdict(spaced_format(), text) }

test spaced {
  " Zm9v\r\nYg= =\n\n" => "foob"
  " \r\n"              => ""
  "Zm9v\n\tYmFy"       => "stray character at position 5"
  " Zm9é"              => "stray character at position 4"
  " Z h \n =="         => "nonzero leftover bits at position 3"
  " Z h \n"            => "nonzero leftover bits at position 3"
  "Zg \n= =\nZg=="     => "misplaced padding at position 4"
  "Zg = = ="           => "misplaced padding at position 7"
  "Zm9v Yg= \n"        => "text cut short at position 8"
}

// `decode` has a shortcut for texts of this size, which has to leave these to the code that skips.
test "a skipped character is found in a text that's as long as a token" {
  format = Format.new(printable.base64).with_leniency(skipped: " ")
  text = each("Zm9vYmFyZm9vYmFyZm9v Yg==", "Zm9vYmFyZm9vYmFyZm9vYg== ")
  expect verdict(format, text) == "foobarfoobarfoob"
  expect verdict(format, "Zm9vYmFyZm9vYmFyZm9v Yh==") == "nonzero leftover bits at position 22"
}

test "bytes come with the piece that completes their group" {
  var decoder = Decoder.new(spaced_format()), out = List<u8>()
  expect decoder.push("Zm 9\n", edit out) succeeds
  expect out.is_empty()
  expect decoder.push("v", edit out) succeeds
  expect out == "foo"
  decoder.give_up()
  expect streams.decode(spaced_format(), "Zm9v\n\tYmFy", [10]).bytes == "foo"
}

test "a fault is placed across a million skipped characters" {
  text = "Zh" + " ".repeat(1_000_000) + "=="
  expected = printable.Fault { kind: :nonzero_leftover_bits, position: 1 }
  expect spaced_format().decode(text) fails fault and fault == expected
  expect streams.decode(spaced_format(), text, [1, 500_001, 500_001, 1]).fault == expected
}

fn lines_of_four(line_break: LineBreak, skipped: Str) -> Format {
  Format.new(printable.base64, line_length: 4, line_break: line_break).with_leniency(skipped)
}

fn in_lines(line_break: LineBreak, skipped: Str, text: Str) -> Text {
  verdict(lines_of_four(line_break, skipped), text)
}

test in_lines {
  :crlf, "\r\n", "Zm\n\n9vYmF\ry"      => "foobar"
  :lf, "\n", "\nZm9vYm\n\nFy"          => "foobar"
  :lf, "\n", "Zm9v\r\n"                => "stray character at position 4"
  :lf, " \r", "  Zm9v\r\n  Yg==\r\n  " => "foob"
  :lf, " \r", "Zm 9v Yg=="             => "line too long at position 6"
  :lf, " \r", "Zm\r\n9v"               => "misplaced line break at position 3"
  :lf, " \r", "Zg= \r\n "              => "text cut short at position 3"
  :crlf, " ", "Zm9v\r \nYmFy"          => "foobar"
  :crlf, " ", " Zm\r \n9v"             => "misplaced line break at position 3"
  :crlf, " ", " Zm9v \r "              => "stray character at position 6"
}

test "a format that skips its line break still writes it" {
  expect lines_of_four(:crlf, "\r\n").encode("foobar") == "Zm9v\r\nYmFy\r\n"
}

fn key_format() -> Format {
  Format.new(samples.crockford, :omitted)
    .with_leniency(skipped: "-", stand_ins: [('O', '0'), ('I', '1'), ('L', '1')], either_case: true)
}

fn key(text: Str) -> Text { verdict(key_format(), text) }

test key {
  "csqp-yrk1-e8" => "foobar"
  "cs-u"         => "stray character at position 3"
  "0-l-"         => "nonzero leftover bits at position 2"
}

test "a stand-in is read in either case, and never written" {
  bytes: List<u8> = [0x00, 0x00, 0x10, 0x84, 0x21]
  expect outcome(key_format(), "oO0-iIl-L1") == Outcome { bytes, fault: none }
  expect key_format().encode(bytes) == "00011111"
}

test "hex is read in either case" {
  format = Format.new(printable.base16).with_leniency(either_case: true)
  expect verdict(format, "666f6F") == "foo"
  expect verdict(format, "66g6") == "stray character at position 2"
  expect format.encode("foo") == "666F6F"
}

test "one format reads both kinds of base64" {
  format =
    Format.new(printable.base64, :optional('=')).with_leniency(stand_ins: [('-', '+'), ('_', '/')])
  expect outcome(format, each("-_8", "+/8=", "-/8")) == Outcome { bytes: [0xfb, 0xff], fault: none }
}

test "a format with no padding may skip the usual character" {
  format = Format.new(printable.base64, :omitted).with_leniency(skipped: "=")
  expect verdict(format, "Z=g=") == "f"
}

test "new settings replace the old ones" {
  format = lines_of_four(:lf, " \n").with_leniency()
  expect verdict(format, "Zm9v\n YmFy") == "stray character at position 5"
  expect verdict(format, "Zm9vYmFy") == "line too long at position 4"
}

fn refusal(alphabet: Str, skipped: Str, stand_ins: [(Char, Char)], either_case: Bool) -> Text {
  format = Format.new(alphabet)
  _ = format.with_leniency(skipped, stand_ins, either_case) catch error { return "{error}" }
  "accepted"
}

test refusal {
  printable.base64, "", [], true                                  => "'a' would have two meanings"
  printable.base64_url, "-", [], false                            => "'-' would have two meanings"
  printable.base64, "=", [], false                                => "'=' would have two meanings"
  printable.base32, "", [('A', 'B')], false                       => "'A' would have two meanings"
  printable.base32, "", [('=', 'B')], false                       => "'=' would have two meanings"
  printable.base32, "", [('1', 'I'), ('1', 'L')], false           => "'1' would have two meanings"
  printable.base32, "0", [('0', 'O')], false                      => "'0' would have two meanings"
  printable.base16, "o", [('O', '0')], true                       => "'o' would have two meanings"
  printable.base32, "é", [], false                                => "the skipped character 'é' isn't ASCII"
  printable.base32, "", [('\t', 'A')], false                      => "the stand-in U+0009 isn't printable ASCII"
  printable.base32, "", [('\u{7f}', 'A')], false                  => "the stand-in U+007F isn't printable ASCII"
  printable.base32, "", [('0', 'o')], true                        => "a stand-in is for 'o', which isn't in the alphabet"
  printable.base32, "", [('0', 'Ł')], false                       => "a stand-in is for 'Ł', which isn't in the alphabet"
  printable.base32, "  ", [('a', 'A')], true                      => "accepted"
  printable.base32, "\u{0}\u{7f}", [(' ', 'A'), ('~', 'A')], true => "accepted"
}

test "the other case of a letter can't be the padding" {
  format = Format.new(printable.base16, each(Padding.required('a'), :optional('a')))
  expect format.with_leniency(either_case: true) fails :two_meanings('a')
}

test "CRLF lines can't skip half of their break" {
  mail = Format.new(printable.base64, line_length: 76, line_break: :crlf)
  expect mail.with_leniency(skipped: "\r") fails :half_of_line_break('\r')
  expect mail.with_leniency(skipped: "\n") fails error
    and "{error}" == "U+000A is skipped, but the other half of the line break isn't"

  unbroken = Format.new(printable.base64, line_break: :crlf)
  expect unbroken.with_leniency(skipped: each("\r", "\n")) succeeds
}

test "any settings, with a separator or without, are refused for a true reason or else have none" (
  seed: u64,
) {
  var rng = random.new(seed)
  settings = if each(false, true) {
    streams.any_separated_settings(edit rng)
  } else {
    streams.any_settings(edit rng)
  }

  leniency = lenient_trial.any_leniency(edit rng, settings)
  reasons = plain_leniency.refusals(settings, leniency)
  _ = lenient_trial.format_of(settings, leniency) catch printable.LeniencyError(error) {
    expect reasons.has(error)
    return
  }

  expect reasons.is_empty()
}

test "any lenient format, in any pieces, sound or damaged, matches the plain version" (
  seed: u64,
  use_avx512: Bool,
) {
  expect lenient_trial.run(seed, streams.any_settings, use_avx512) == none
}
