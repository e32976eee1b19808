import printable { Decoder, Format, Padding }
import random
import ./plain { Settings }
import ./samples
import ./streams
import ./trial
import ./verdicts { outcome, verdict }

// Returns the verdict on `text`, once the plain version has agreed with it.
fn judged(settings: Settings, text: Str) -> Text {
  format = streams.format_of(settings)
  expect streams.decode(format, text, [text.size]) == plain.decode(settings, text)
  verdict(format, text)
}

fn base64(text: Str) -> Text { judged(Settings { alphabet: printable.base64 }, text) }

test base64 {
  ""         => ""
  "Zg=="     => "f"
  "Zm8="     => "fo"
  "Zm9vYmFy" => "foobar"
  "Zm9v!mFy" => "stray character at position 4"
  "Zm9v\n"   => "stray character at position 4"
  "Zm9é"     => "stray character at position 3"
  "Zg== "    => "stray character at position 4"
  "="        => "misplaced padding at position 0"
  "Z==="     => "misplaced padding at position 1"
  "Zm9v="    => "misplaced padding at position 4"
  "Zg==="    => "misplaced padding at position 4"
  "Zg=g"     => "misplaced padding at position 2"
  "Zg==Zg==" => "misplaced padding at position 2"
  "Zh=="     => "nonzero leftover bits at position 1"
  "Zm9="     => "nonzero leftover bits at position 2"
  "Zh=!"     => "nonzero leftover bits at position 1"
  "Zh"       => "nonzero leftover bits at position 1"
  "Z"        => "text cut short at position 1"
  "Zg"       => "text cut short at position 2"
  "Zg="      => "text cut short at position 3"
}

fn other(alphabet: Str, text: Str) -> Text { judged(Settings { alphabet }, text) }

test other {
  printable.base32, "MZXW6YTBOI======" => "foobar"
  printable.base32, "MZXW6YQ="         => "foob"
  printable.base32, "MZX====="         => "misplaced padding at position 3"
  printable.base32, "MZXW6Y=="         => "misplaced padding at position 6"
  printable.base32, "MZXW7==="         => "nonzero leftover bits at position 4"
  printable.base32, "MY====="          => "text cut short at position 7"
  printable.base16, "666F6F"           => "foo"
  printable.base16, "666f"             => "stray character at position 3"
  printable.base16, "666"              => "text cut short at position 3"
  printable.base16, "6="               => "misplaced padding at position 1"
}

fn padded(padding: Padding, text: Str) -> Text {
  judged(Settings { alphabet: printable.base64, padding }, text)
}

test padded {
  :optional('='), "Zg==" => "f"
  :optional('='), "Zg"   => "f"
  :optional('='), "Zg="  => "text cut short at position 3"
  :optional('='), "Z"    => "text cut short at position 1"
  :omitted, "Zg"         => "f"
  :omitted, "Zh"         => "nonzero leftover bits at position 1"
  :omitted, "Zg=="       => "stray character at position 2"
  :required('.'), "Zg.." => "f"
  :required('.'), "Zg==" => "stray character at position 2"
}

fn lines_of_three(text: Str) -> Text {
  judged(Settings { alphabet: printable.base64, line_length: 3, line_break: :crlf }, text)
}

test lines_of_three {
  "Zg=\r\n=\r\n" => "f"
  "Zg=\r\n="     => "f"
  "Zm9v"         => "line too long at position 3"
  "Zm\r\n9v"     => "misplaced line break at position 2"
  "\r\n"         => "misplaced line break at position 0"
  "Zm9\r\n\r\nv" => "misplaced line break at position 5"
  "Zm9\nv"       => "stray character at position 3"
  "Zm9\rv"       => "stray character at position 3"
  "Zm9\r\nv\r"   => "stray character at position 6"
  "Zm9\r\n="     => "nonzero leftover bits at position 2"
  "Zg=\r\n"      => "text cut short at position 3"
}

fn in_lines(line_length: Int, text: Str) -> Text {
  judged(Settings { alphabet: printable.base64, line_length }, text)
}

// What lies beyond a fault isn't held against anything before it.
test in_lines {
  4, "Zg==\nZg==\n"  => "misplaced padding at position 2"
  76, "Zg==\nZg==\n" => "misplaced line break at position 4"
  76, "Zg==!Zg=="    => "stray character at position 4"
  76, "Zg===Zg"      => "misplaced padding at position 4"
  76, "Zh\n"         => "nonzero leftover bits at position 1"
  76, "Zh\n\n"       => "misplaced line break at position 2"
  2, "Zg=g"          => "line too long at position 2"
  4, "Zg==="         => "misplaced padding at position 4"
}

test "whole groups aren't read past a line break that's still in doubt" {
  settings = Settings { alphabet: printable.base64, line_length: 8, line_break: :crlf }
  expect judged(settings, "Zm9v\r\nYmFy") == "misplaced line break at position 4"
  expect judged(settings, "Zm9v\rYmFy\n") == "stray character at position 4"
}

test "a fault after the last line withholds its padded group" {
  settings = Settings { alphabet: printable.base64, line_length: 4, line_break: :crlf }
  (text, fault) = each(
    ("Zm9v\r\nYg==\r", "stray character at position 10"),
    ("Zm9v\r\nYg==\r\n\r\n", "misplaced line break at position 12"),
  )
  expect judged(settings, text) == fault
  expect outcome(streams.format_of(settings), text).bytes == "foo"
}

test "after a fault, the decoder gives nothing more" {
  var decoder = Decoder.new(Format.new(printable.base64)), out = List<u8>()
  expect decoder.push("Zm9vYm!", edit out) fails printable.Fault { position: 6, .. }
  expect decoder.push("Fy", edit out) fails printable.Fault { position: 6, .. }
  expect decoder.finish(edit out) fails printable.Fault { position: 6, .. }
  expect out == "foo"
}

test "any format, in any pieces, sound or damaged, matches the plain version" (
  seed: u64,
  use_avx512: Bool,
) {
  expect trial.run(seed, streams.any_settings, use_avx512) == none
}

test "a whole text of each short size is decoded" {
  settings = Settings {
    alphabet: each(printable.base16, samples.crockford, printable.base64_url),
    padding: each(Padding.required('='), :omitted),
  }

  format = streams.format_of(settings, use_avx512: each(false, true))
  var rng = random.new(1)
  for size in 0..400 {
    bytes = samples.bytes(edit rng, size)
    expect format.decode(plain.encode(settings, bytes)) == bytes
  }
}
