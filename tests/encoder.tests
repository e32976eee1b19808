import printable { Encoder, Format }
import random
import ./plain { Settings }
import ./samples
import ./streams
import ./trial
import ./verdicts { written }

fn foobar(alphabet: Str) -> List<Text> {
  format = Format.new(alphabet)
  List.filled_by(7, size => format.encode("foobar"[..size]))
}

test "the examples of RFC 4648" {
  expect foobar(printable.base64)
    == ["", "Zg==", "Zm8=", "Zm9v", "Zm9vYg==", "Zm9vYmE=", "Zm9vYmFy"]
  expect foobar(printable.base32)
    == ["", "MY======", "MZXQ====", "MZXW6===", "MZXW6YQ=", "MZXW6YTB", "MZXW6YTBOI======"]
  expect foobar(printable.base32_hex)
    == ["", "CO======", "CPNG====", "CPNMU===", "CPNMUOG=", "CPNMUOJ1", "CPNMUOJ1E8======"]
  expect foobar(printable.base16)
    == ["", "66", "666F", "666F6F", "666F6F62", "666F6F6261", "666F6F626172"]
}

test "padding is written unless it's omitted" {
  expect Format.new(printable.base64, :optional('.')).encode("f") == "Zg.."
  expect Format.new(printable.base64, :omitted).encode("f") == "Zg"
}

test "every line ends with one line break, and padding counts toward its length" {
  format = Format.new(printable.base64, line_length: 4, line_break: :crlf)
  expect format.encode("") == ""
  expect format.encode("foobar") == "Zm9v\r\nYmFy\r\n"
  expect Format.new(printable.base64, line_length: 3).encode("f") == "Zg=\n=\n"
  expect Format.new(printable.base64, line_length: Int.max_value()).encode("f") == "Zg==\n"
}

test "a group is written as soon as it's whole, and the caller may empty the output" {
  var encoder = Encoder.new(Format.new(printable.base64, line_length: 6)), out = List<u8>()
  encoder.push("foob", edit out)
  expect out == "Zm9v"
  out.clear()
  encoder.push("ar!", edit out)
  expect out == "Ym\nFy"
  encoder.finish(edit out)
  expect out == "Ym\nFyIQ==\n"
}

test "every way to cut a short input in three gives the same text" {
  alphabet = each(printable.base16, printable.base32, printable.base64)
  settings = Settings { alphabet, line_length: each(none, 1, 5, 8), line_break: :crlf }
  bytes = "many hands!".bytes
  expect written(streams.format_of(settings), bytes).bytes == plain.encode(settings, bytes)
}

test "any format, in any pieces, matches the plain version" (seed: u64, use_avx512: Bool) {
  var rng = random.new(seed)
  settings = streams.any_settings(edit rng)
  sample = trial.any_sample(edit rng, settings)
  expect trial.is_written(edit rng, streams.format_of(settings, use_avx512), sample)
}

test "a whole input of each short size matches the plain version" {
  settings = Settings {
    alphabet: each(printable.base16, printable.base32, printable.base64_url),
    padding: each(printable.Padding.required('='), :omitted),
  }

  format = streams.format_of(settings, use_avx512: each(false, true))
  var rng = random.new(1)
  for size in 0..330 {
    bytes = samples.bytes(edit rng, size)
    expect format.encode(bytes).bytes == plain.encode(settings, bytes)
  }
}

test "the usual lines match the plain version, from any column and at any size" {
  settings = Settings {
    alphabet: printable.base64,
    line_length: each(64, 76),
    line_break: each(printable.LineBreak.lf, :crlf),
  }

  format = streams.format_of(settings, use_avx512: each(false, true))
  var rng = random.new(1)
  for size in 0..600 {
    bytes = samples.bytes(edit rng, size)
    expected = plain.encode(settings, bytes)
    cut = rng.below(min(size, 60) + 1)
    expect streams.encode(format, bytes, [cut, size - cut]) == expected
    expect format.encode(bytes).bytes == expected
  }
}
