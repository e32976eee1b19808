// Calls every public function, for the scripts that release a caller. A release only looks at the
// code that it reaches, so a function that's missing here could spoil one unnoticed.

must not panic

import printable { Decoder, Encoder, Format }

fn main() {
  // The prover can't know these settings.
  use(Format.new(printable.base64, use_avx512: Chip.vector_width() is :bytes64))
  lined = Format.new(printable.base64, line_length: Env.args().first()?.to_int() else 76)
  use(lined.with_separator('-').with_leniency(" ", [('.', '/')]))
  Console.print("{lined.encoding_method()} {lined.decoding_method()}")

  _ = Format.new("abc") catch error { Console.print("{error}") }
  _ = lined.with_separator('=') catch error { Console.print("{error}") }
  _ = lined.with_leniency(skipped: "A") catch error { Console.print("{error}") }
}

fn use(format: Format) {
  Console.print(format.encode("foobar"))
  _ = format.decode("Zm9v!mFy") catch fault { Console.print("{fault}") }

  var encoder = Encoder.new(format), text = List<u8>()
  for piece in ["fo", "obar"] { encoder.push(piece, edit text) }
  encoder.finish(edit text)
  Console.print(text.utf8_lossy())

  var decoder = Decoder.new(format), bytes = List<u8>()
  for piece in ["Zm9", "v!m", "Fy"] {
    decoder.push(piece, edit bytes) catch _ { break }
  }

  decoder.finish(edit bytes) catch fault { Console.print("{fault}") }

  Encoder.new(format).give_up()
  Decoder.new(format).give_up()
}
