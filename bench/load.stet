// Times a busy mail and web service's traffic. Each message is encoded and then decoded, once with
// AVX-512 asked for and once without. It prints each kind's milliseconds in its best round.

import printable { Decoder, Encoder, Format }
import random
import /tests/samples

const rounds = 8
const largest_message = 10_000_000

// Every message is a slice of one pool of random bytes.
data Span { start: u32, size: u32 }

fn Span.of(self, pool: [u8]) -> [u8] { pool[Int(@start)..Int(@start) + Int(@size)] }

type Traffic {
  pool: List<u8>,
  attachments: List<Span>,
  uploads: List<Span>,
  others: List<Span>,
  certificates: List<Span>,
  // The number picks one of three formats.
  tokens: List<(u8, Span)>,
  uneven_pieces: List<Size>,
  shuffled_alphabet: Text,
}

fn Traffic.new() -> Traffic {
  var rng = random.new(1), shuffled = copy printable.base64.bytes
  rng.shuffle(edit shuffled)
  pool = samples.bytes(edit rng, 2 * largest_message)

  // A certificate or a token is near the one before, as if it had just been made or read.
  Traffic {
    pool,
    attachments: messages(edit rng, 400_000_000),
    uploads: messages(edit rng, 200_000_000),
    others: messages(edit rng, 50_000_000),
    certificates: List.filled_by(50_000, at => span(at * 200, 800 + rng.below(1201))),
    tokens: List.filled_by(2_000_000, at => {
      size = if rng.below(5) > 0 { 16 + rng.below(17) } else { 33 + rng.below(224) }
      (u8(rng.below(3)), span(at * 5, size))
    }),
    uneven_pieces: List.filled_by(1009, _ => 1024 + rng.below(15 * 1024 + 1)),
    shuffled_alphabet: shuffled.utf8_lossy(),
  }
}

fn span(start: Int, size: Int) -> Span { Span { start: u32(start), size: u32(size) } }

// Sizes from 10 KB to 10 MB are spread evenly over their three powers of ten.
fn messages(edit rng: random.Rng, total: Int) -> List<Span> {
  var spans = List<Span>(), left = total
  while left > 0 {
    size = min((1e4 * F64(1000).pow(rng.float())).to_int_clamped(0, largest_message), left)
    spans.push(span(rng.below(largest_message), size))
    left -= size
  }

  spans
}

fn main() {
  traffic = Traffic.new()
  var best = Map<Text, [Duration; 2]>()
  for _ in 0..rounds {
    for column, use_avx512 in [false, true] {
      traffic.run(use_avx512, (name, time) => {
        edit times = best.get_or_insert(name, [1h; 2])
        times[column] = min(times[column], time)
      })
    }
  }

  var totals = [0s; 2]
  print_row("ms", "AVX2", "AVX-512")
  for name, times in best {
    print_row(name, in_ms(times[0]), in_ms(times[1]))
    for column in 0..2 { totals[column] += times[column] }
  }

  print_row("total", in_ms(totals[0]), in_ms(totals[1]))
}

fn Traffic.run(self, use_avx512: Bool, report: fn(Str, Duration)) {
  even_pieces: List<Size> = [64 * 1024]
  mime = Format.new(printable.base64, line_length: 76, line_break: :crlf, use_avx512: use_avx512)
  report("attachments", @stream(mime, @attachments, even_pieces))

  unbroken = Format.new(printable.base64, use_avx512: use_avx512)
  report("uploads", @stream(unbroken, @uploads, @uneven_pieces))

  hex = "0123456789abcdef"
  others: List<(Str, Str)> = [
    ("base32", printable.base32),
    ("Crockford's base32", samples.crockford),
    ("hexadecimal", hex),
    ("shuffled", @shuffled_alphabet),
  ]

  for (name, alphabet) in others {
    report(name, @stream(Format.new(alphabet, use_avx512: use_avx512), @others, even_pieces))
  }

  pem = Format.new(printable.base64, line_length: 64, use_avx512: use_avx512)
  var start = Clock.monotonic()
  for certificate in @certificates { round_trip(pem, certificate.of(@pool)) }
  report("certificates", Clock.monotonic() - start)

  formats = [
    Format.new(printable.base64_url, :omitted, use_avx512: use_avx512),
    Format.new(printable.base32, use_avx512: use_avx512),
    Format.new(hex, use_avx512: use_avx512),
  ]

  start = Clock.monotonic()
  for (kind, token) in @tokens { round_trip(formats[kind], token.of(@pool)) }
  report("tokens", Clock.monotonic() - start)
}

fn round_trip(format: Format, bytes: [u8]) {
  back = format.decode(format.encode(bytes))
  if back.size != bytes.size or back.last() != bytes.last() { panic("the bytes didn't come back") }
}

// A message's text is kept until it has been decoded, and its bytes are dropped after each piece.
fn Traffic.stream(self, format: Format, spans: [Span], piece_sizes: [Size]) -> Duration {
  start = Clock.monotonic()
  var text = List<u8>(), back = List<u8>(), turn = 0
  for message in spans {
    var encoder = Encoder.new(format), decoder = Decoder.new(format), size = 0
    text.clear()
    each_piece(message.of(@pool), piece_sizes, edit turn, piece => encoder.push(piece, edit text))
    encoder.finish(edit text)

    each_piece(text, piece_sizes, edit turn, piece => {
      decoder.push(piece, edit back)
      size += back.size
      back.clear()
    }) catch fault {
      decoder.give_up()
      fail fault
    }

    decoder.finish(edit back)
    if size + back.size != message.size { panic("the bytes didn't come back") }
    back.clear()
  }

  Clock.monotonic() - start
}

fn each_piece<E>(whole: [u8], sizes: [Size], edit turn: Int, use: fn([u8]) fails E) fails E {
  var at: Size = 0
  while at < whole.size {
    end = min(at + sizes[turn % sizes.size], whole.size)
    use(whole[at..end])
    at = end
    turn += 1
  }
}

fn in_ms(time: Duration) -> Text { (time.float_seconds() * 1000.0).to_fixed(1) }

fn print_row(name: Str, narrow: Str, wide: Str) {
  Console.print(name.pad_end(20) + narrow.pad_start(9) + wide.pad_start(9))
}
