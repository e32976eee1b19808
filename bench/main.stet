// Prints how many megabytes of data are encoded and decoded in a second. The same piece is pushed
// again and again, so it stays in the cache as a stream's buffer would.

import printable { Decoder, Encoder, Format }
import random
import /tests/plain { Settings }
import /tests/samples
import /tests/streams

// This is a whole number of groups and of lines in every format below, so the pieces can be joined.
const piece_size = 76 * 15 * 32

fn main() {
  var rng = random.new(1)
  bytes = samples.bytes(edit rng, piece_size)
  cases = [
    ("base64", Settings { alphabet: printable.base64 }),
    (
      "base64, lines of 76",
      Settings { alphabet: printable.base64, line_length: 76, line_break: :crlf },
    ),
    ("bcrypt", Settings { alphabet: samples.bcrypt }),
    ("base32", Settings { alphabet: printable.base32 }),
    ("Crockford's base32", Settings { alphabet: samples.crockford }),
    ("base16", Settings { alphabet: printable.base16 }),
    (
      "base32, separated fours",
      Settings { alphabet: printable.base32, line_length: 4, separator: '-' },
    ),
    (
      "base16, separated twos",
      Settings { alphabet: printable.base16, line_length: 2, separator: ':' },
    ),
  ]

  print_row("MB/s", "encode", "decode")
  for (name, settings) in cases {
    time_streams(name, streams.format_of(settings), bytes, settings.separator)
    if Chip.vector_width() is :bytes64 {
      time_streams(
        "  with AVX-512",
        streams.format_of(settings, use_avx512: true),
        bytes,
        settings.separator,
      )
    }
  }

  base64 = Format.new(printable.base64)
  time_streams("base64, pieces of 3 bytes", base64, bytes[..3])
  time_whole("base64, whole, 32 bytes", base64, bytes[..32])
  time_whole("base64, whole, 100 MB", base64, bytes.repeat(100_000_000 / piece_size))

  settings = Settings { alphabet: printable.base64 }
  text = plain.encode(settings, bytes)
  print_row(
    "base64, plain version",
    speed(bytes.size, () => plain.encode(settings, bytes).size),
    speed(bytes.size, () => plain.decode(settings, text).bytes.size),
  )

  Console.print("")
  print_row("MB/s, to decode", "lenient", "by hand")
  time_untidy_texts(bytes, false)
  if Chip.vector_width() is :bytes64 {
    Console.print("With AVX-512:")
    time_untidy_texts(bytes, true)
  }
}

fn time_untidy_texts(bytes: [u8], use_avx512: Bool) {
  var rng = random.new(1)
  base64 = Format.new(printable.base64, use_avx512: use_avx512)
  mail = Format.new(printable.base64, line_length: 76, line_break: :crlf).encode(bytes)
  time_untidy(
    "mail, lines of 76",
    base64,
    base64.with_leniency(skipped: "\r\n"),
    mail,
    character => {
      if character is '\r' | '\n' { none } else { character }
    },
  )

  base16 = Format.new(printable.base16, use_avx512: use_avx512)
  any_case = base16.with_leniency(either_case: true)
  hex = mix_case(edit rng, base16.encode(bytes))
  time_untidy("hex, mixed case", base16, any_case, hex, character => character.upper_ascii())
  time_untidy("  32 bytes", base16, any_case, hex[..64], character => character.upper_ascii())

  crockford = Format.new(samples.crockford, :omitted, use_avx512: use_avx512)
  typed = crockford.with_leniency("-", [('O', '0'), ('I', '1'), ('L', '1')], either_case: true)
  key = mix_case(edit rng, crockford.encode(bytes)).chunks(4).map(part => copy part).join("-")
  time_untidy("Crockford's, in fours", crockford, typed, key, tidy_key)
  time_untidy("  20 bytes", crockford, typed, key[..39], tidy_key)
}

fn mix_case(edit rng: random.Rng, text: [u8]) -> List<u8> {
  text.map(character => if rng.below(2) == 0 { character } else { character.lower_ascii() })
}

fn tidy_key(character: u8) -> u8? {
  match character.upper_ascii() {
    '-' => none
    'O' => '0'
    'I' | 'L' => '1'
    other => other
  }
}

// Times a lenient format against cleaning the text a character at a time for a strict one.
fn time_untidy(name: Str, strict: Format, lenient: Format, text: [u8], clean: fn(u8) -> u8?) {
  size = lenient.decode(text).size
  var cleaned = List.filled(text.size, u8(0))
  by_hand = speed(size, () => {
    count = clean_by_hand(text, edit cleaned, clean)
    strict.decode(cleaned[..count]).size
  })

  print_row(name, speed(size, () => lenient.decode(text).size), by_hand)
}

fn clean_by_hand(text: [u8], edit cleaned: [u8], clean: fn(u8) -> u8?) -> Size {
  var count: Size = 0
  for character in text {
    cleaned[count] = clean(character) else continue
    count += 1
  }

  count
}

fn time_streams(name: Str, format: Format, bytes: [u8], separator: Char? = none) {
  var text = format.encode(bytes)

  // Pieces can only be joined if each ends its last line.
  if separator is some(character) { text.push_char(character) }
  var encoder = Encoder.new(format), out = List<u8>()
  encoding = speed(bytes.size, () => {
    out.clear()
    encoder.push(bytes, edit out)
    out.size
  })

  encoder.give_up()

  var decoder = Decoder.new(format)
  decoding = speed(bytes.size, () => {
    out.clear()
    decoder.push(text, edit out)
    out.size
  }) catch fault {
    decoder.give_up()
    fail fault
  }

  decoder.give_up()
  print_row(name, encoding, decoding)
}

fn time_whole(name: Str, format: Format, bytes: [u8]) {
  text = format.encode(bytes)
  encoding = speed(bytes.size, () => format.encode(bytes).size)
  print_row(name, encoding, speed(bytes.size, () => format.decode(text).size))
}

// Returns the best of several rounds. `work` handles `size` bytes, and returns the size of its
// output.
fn speed<E>(size: Size, work: fn() -> Int fails E) -> Text fails E {
  batch = max(100_000 / size, 1)
  var best = 0.0
  for _ in 0..40 {
    start = Clock.monotonic()
    var done = 0
    while Clock.monotonic() - start < 2ms {
      for _ in 0..batch {
        if work() == 0 { panic("there was no output") }
      }

      done += batch * size
    }

    best = max(best, F64(done) / 1e6 / (Clock.monotonic() - start).float_seconds())
  }

  best.to_fixed(0)
}

fn print_row(name: Str, encoding: Str, decoding: Str) {
  Console.print(name.pad_end(28) + encoding.pad_start(8) + decoding.pad_start(8))
}
