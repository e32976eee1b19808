// Encodes or decodes standard input, a piece at a time.

import io
import printable { Decoder, Encoder, Format }

const usage = """
  usage: demo encode|decode ALPHABET [LINE_LENGTH]
  ALPHABET is base16, base32, base64, or your own 16, 32 or 64 characters other than =.
  """

fn main() -> u8 {
  match Env.args() {
    [action, alphabet] => run(action, alphabet, none)
    [action, alphabet, length] if length.to_int() is some(line_length) =>
      run(action, alphabet, line_length)
    else => print_usage()
  }
}

fn print_usage() -> u8 {
  io.print_error(usage)
  2
}

fn run(action: Str, name: Str, line_length: Int?) -> u8 {
  alphabet = match name {
    "base16" => printable.base16
    "base32" => printable.base32
    "base64" => printable.base64
    else => name
  }

  format =
    Format.new(alphabet, line_length: line_length, use_avx512: Chip.vector_width() is :bytes64)
  match action {
    "encode" => encode(format)
    "decode" => decode(format)
    else => return print_usage()
  }

  0
}

fn encode(format: Format) {
  var encoder = Encoder.new(format), text = List<u8>()
  each_piece(piece => {
    encoder.push(piece, edit text)
    Stdout.write(text)
    text.clear()
  }) catch error {
    encoder.give_up()
    fail error
  }

  encoder.finish(edit text)
  Stdout.write(text)
}

// A fault passes up to main, which prints it and exits with 1.
fn decode(format: Format) {
  var decoder = Decoder.new(format), bytes = List<u8>()
  each_piece(piece => {
    decoder.push(piece, edit bytes)
    Stdout.write(bytes)
    bytes.clear()
  }) catch error {
    decoder.give_up()

    // Without the last bytes before a fault, the output would depend on where its piece began.
    Stdout.write(bytes)
    fail error
  }

  decoder.finish(edit bytes)
  Stdout.write(bytes)
}

fn each_piece<E>(use: fn([u8]) fails E) fails E | io.Error {
  while io.read_stdin_chunk() is some(piece) { use(piece) }
}
