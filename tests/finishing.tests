// Finishing a stream, and giving it up. test/unfinished.py has the programs that do neither.

import printable { Decoder, Encoder, Fault, Format }

const base64 = Format.new(printable.base64)

test "an encoder writes its last bytes if it's finished, and not if it's given up" {
  var encoder = Encoder.new(base64), out = List<u8>()
  encoder.push("foob", edit out)
  if each(true, false) {
    encoder.finish(edit out)
    expect out == "Zm9vYg=="
  } else {
    encoder.give_up()
    expect out == "Zm9v"
  }
}

fn given_up(format: Format, bytes: [u8]) -> Text {
  var encoder = Encoder.new(format), out = List<u8>()
  encoder.push(bytes, edit out)
  encoder.give_up()
  out.utf8_lossy()
}

test "an encoder that's given up ends no line" {
  fingerprint = Format.new(printable.base16, line_length: 2).with_separator(':')
  expect given_up(fingerprint, [0xde, 0xad]) == "DE:AD"

  mail = Format.new(printable.base64, line_length: 76, line_break: :crlf)
  expect given_up(mail, "foobar") == "Zm9vYmFy"

  fours = Format.new(printable.base64, line_length: 4, line_break: :crlf)
  expect given_up(fours, "foob") == "Zm9v\r\n"
}

test "finishing a decoder gives its last bytes" {
  var decoder = Decoder.new(base64), out = List<u8>()
  expect decoder.push("Zm9vYg==", edit out) succeeds
  decoder.finish(edit out)
  expect out == "foob"
}

test "finishing a decoder finds that its text is cut short" {
  var decoder = Decoder.new(base64), out = List<u8>()
  expect decoder.push("Zm9vY", edit out) succeeds
  expect out == "foo"
  expect decoder.finish(edit out) fails Fault { kind: :cut_short, position: 5 }
}

test "a decoder can be given up partway through a group" {
  var decoder = Decoder.new(base64), out = List<u8>()
  expect decoder.push("Zg=", edit out) succeeds
  decoder.give_up()
  expect out.is_empty()
}

test "a decoder can be given up after a fault" {
  var decoder = Decoder.new(base64), out = List<u8>()
  expect decoder.push("Zm9v!", edit out) fails Fault { kind: :stray_character, position: 4 }
  decoder.give_up()
  expect out == "foo"
}

test "either can be given up at any point, even before it's given anything" {
  size = each(0..=6)
  var encoder = Encoder.new(base64), decoder = Decoder.new(base64)
  var text = List<u8>(), bytes = List<u8>()
  for at in 0..size {
    encoder.push("foobar"[at..=at], edit text)
    expect decoder.push("Zm9vYm"[at..=at], edit bytes) succeeds
  }

  encoder.give_up()
  decoder.give_up()
  expect text == "Zm9vYmFy"[..size / 3 * 4] and bytes == "foo"[..size / 4 * 3]
}

test "a padded group that a fault follows is withheld, but can be decoded by itself" {
  text = "Zm9vYg==\n"
  var decoder = Decoder.new(base64), out = List<u8>()
  expect decoder.push(text, edit out) fails Fault { kind: :stray_character, position: 8 }
  decoder.give_up()
  expect out == "foo"
  expect base64.decode(text[..8]) == "foob"
}

test "decoders are kept in a map, by connection" {
  var decoders = Map<Int, Decoder>(), outs = [List<u8>(), [], []]
  for connection in 0..3 {
    if decoders.put(connection, Decoder.new(base64)) is not none { panic("it was there already") }
  }

  for (connection, piece) in [(0, "Zm"), (1, "Yg"), (2, "Zm"), (0, "9v"), (1, "==")] {
    expect decoders[connection].push(piece, edit outs[connection]) succeeds
  }

  for connection in 0..3 {
    decoder = decoders.swap_remove(connection) else panic("it was kept")
    if connection < 2 {
      expect decoder.finish(edit outs[connection]) succeeds
    } else {
      decoder.give_up()
    }
  }

  decoders.drop_empty()
  expect outs[0] == "foo" and outs[1] == "b" and outs[2].is_empty()
}
