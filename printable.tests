import random

// `decode` would hide a table that refused sound endings, by falling back on a Reader.
test "the table of endings finds the data in every text that's written" {
  format =
    Format.new(each(base16, base32, base64), each(Padding.required('='), :optional('='), :omitted))
  for size in 1..20 {
    text = format.encode(List.filled(size, u8(0xff))).bytes
    data_size = text.find_or_end('=')
    expect format.data_size(text) == data_size
    if format.padding is :optional(_) { expect format.data_size(text[..data_size]) == data_size }
  }
}

// A Reader would hide a `read_groups` that gave up early, by reading on a character at a time.
test "vector code takes all the whole groups of a sound text, from any column" {
  format = Format.new(
    each(base16, base32, base64),
    line_length: each(none, 1, 7, 64, 76, 5000),
    line_break: each(LineBreak.all),
    use_avx512: each(false, true),
  )

  // These are whole groups in any alphabet, and fill more than two blocks.
  bytes = List.filled_by(6300, at => u8(at % 251))
  text = format.encode(bytes).bytes
  start = format.encode(bytes[..each(0, 15, 240, 285)]).trim_end().size

  var reader = Reader { format }, out = List<u8>()
  reader.read(text[..start], edit out)
  _ = reader.read_groups(text[start..], edit out)
  expect out == bytes
}

test "vector code takes all the whole groups between separators" {
  format =
    Format.new(each(base16, base32, base64), line_length: each(2, 4, 64, 76)).with_separator(':')
  bytes = List.filled_by(6300, at => u8(at % 251))
  var reader = Reader { format }, out = List<u8>()
  _ = reader.read_groups(format.encode(bytes), edit out)
  expect out == bytes
}

test "vector code takes stand-ins and either case" {
  (alphabet, stand_in) =
    each((base16, 'O'), (base32, '0'), ("cbdefghijklnrtuv", 'x'), (" !\"#$%&'()*+,-.~", '0'))
  either_case = each(false, true)
  format = Format.new(alphabet, use_avx512: each(false, true))
    .with_leniency(stand_ins: [(stand_in, Char(alphabet[0]))], either_case: either_case)

  bytes = List.filled_by(1000, at => u8(at % 251))
  var text = format.encode(bytes).into_bytes(), out = List<u8>()
  for at in 0..text.size by 3 {
    if text[at] == alphabet[0] { text[at] = u8(Int(stand_in)) }
    if either_case and text[at].is_letter() { text[at] ^= 32 }
  }

  expect format.decoding.decode_short(text, edit out)
  expect out == bytes
}

test "a block's kept characters are found again, whatever is skipped" (seed: u64) {
  var rng = random.new(seed), is_skipped = [false; 128]
  for _ in 0..=rng.below([3, 100, 2000][rng.below(3)]) { is_skipped[rng.below(128)] = true }
  skipper = Skipper.find(is_skipped) else panic("something is skipped")

  (size, limit) = (rng.below(400), [128, 256][rng.below(2)])
  text = List.filled_by(size, _ => u8(rng.below(limit)))
  places = List.filled_by(size, at => at).filter(at => is_skipped.get(text[at]) != true)
  block = Block { start: 1000, text, kept_size: places.size }
  for at, place in places { expect block.locate(skipper, 1000 + at) == 1000 + place }
}

// Returns what a Decoder gives for `text` if it has room for just `room` more characters, once
// every way to cut that in two has agreed.
fn near_limit(room: Size, text: Str) -> Text {
  skipped = if text.contains(" ") { " " } else { "" }
  format = Format.new(base64).with_leniency(skipped: skipped)
  var verdicts = Set<Text>()
  for cut in 0..=text.size {
    var decoder = Decoder.new(format), out = List<u8>(), verdict = "accepted"
    decoder.reader.position = Int.max_value() - room
    for piece in [text[..cut], text[cut..], ""] {
      decoder.push(piece, edit out) catch _ {}
    }

    decoder.finish(edit out) catch fault { verdict = "{fault}" }
    verdicts.add("{out.utf8_lossy()}, {verdict}")
  }

  verdicts.keys().join(" or ")
}

test near_limit {
  8, "Zm9vYmFy"          => "foobar, accepted"
  8, "Zm9vYg=="          => "foob, accepted"
  7, "Zm9vYmFy"          => "foo, text too long at position 9223372036854775807"
  0, "Zm9v"              => ", text too long at position 9223372036854775807"
  12, "Zm9vYmFyZm9vYmFy" => "foobarfoo, text too long at position 9223372036854775807"
  5, "Zm9v "             => "foo, accepted"
  5, "Zm9v  "            => "foo, text too long at position 9223372036854775807"
  6, "Zm9v!mFy"          => "foo, stray character at position 9223372036854775805"
  6, "Zm 9v!mFy"         => "foo, stray character at position 9223372036854775806"
  5, "Zm9vY"             => "foo, text cut short at position 9223372036854775807"
}
