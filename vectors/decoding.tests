import random
import ../printable
import ../tests/plain { Settings }
import ../tests/samples

// The decoder would hide vector code that gave up early, so this checks how far it gets.
fn expect_stop_at_each_stray(alphabet: Str, use_avx512: Bool, edit rng: random.Rng) {
  plan = Plan.new(alphabet, use_avx512)
  (characters, size) = match alphabet.size {
    16 => (2, 1)
    32 => (8, 5)
    else => (4, 3)
  }

  bytes = samples.bytes(edit rng, 560 / characters * size)
  text = plain.encode(Settings { alphabet, padding: :omitted }, bytes)
  for end in 0..=text.size {
    var out = copy "kept".bytes
    groups = end / characters
    expect plan.decode(text[..end], edit out) == groups * characters
    expect out == concat(["kept", bytes[..groups * size]])
  }

  for byte in 0..256 {
    if alphabet.bytes.has(u8(byte)) { continue }
    var damaged = copy text[..[160, text.size][rng.below(2)]], out = copy "kept".bytes
    at = rng.below(damaged.size)
    damaged[at] = u8(byte)
    used = plan.decode(damaged, edit out)
    expect used == at - at % characters
    expect out == concat(["kept", bytes[..used / characters * size]])
  }

  // `decode` would hide a pass that gave up on sound text.
  var long = List<u8>()
  used = match alphabet.size {
    16 => plan.decode_long<4>(text, edit long)
    32 => plan.decode_long<5>(text, edit long)
    else => plan.decode_long<6>(text, edit long)
  }

  expect (used, long) == (text.size, bytes)

  var out = List<u8>()
  expect plan.decode(alphabet, edit out) == alphabet.size
  expect out == plain.decode(Settings { alphabet, padding: :omitted }, alphabet).bytes
}

test "known alphabets are decoded up to the end, or to any other byte" {
  var rng = random.new(1)
  expect_stop_at_each_stray(each(samples.alphabets), each(false, true), edit rng)
}

test "any alphabet is decoded up to the end, or to any other byte" (seed: u64, use_avx512: Bool) {
  var rng = random.new(seed)
  alphabet = samples.any_alphabet(edit rng)
  expect_stop_at_each_stray(alphabet, use_avx512, edit rng)
}

test "the usual lines are decoded up to the last full one, or nearly to any damage" {
  settings = Settings {
    alphabet: printable.base64,
    line_length: each(64, 76),
    line_break: each(printable.LineBreak.lf, :crlf),
  }

  layout = Layout {
    length: settings.line_length else 1,
    newline: lines.Newline.new(settings.line_break.characters),
  }

  plan = Plan.new(printable.base64, use_avx512: each(false, true))
  line_size = layout.length + layout.newline.size
  line_bytes = layout.length / 4 * 3
  var rng = random.new(1)
  bytes = samples.bytes(edit rng, 9 * line_bytes)
  text = plain.encode(settings, bytes)
  for end in 4 * line_size..=text.size {
    var out = copy "kept".bytes
    expect plan.decode_lines(layout, text[..end], edit out) == end - end % line_size
    expect out == concat(["kept", bytes[..end / line_size * line_bytes]])
  }

  for at, character in text {
    var damaged = copy text, out = List<u8>()
    damaged[at] = if character.is_space() { 'A' } else { '\n' }
    used = plan.decode_lines(layout, damaged, edit out)
    expect at - 4 * line_size < used <= at and used % line_size == 0
    expect out == bytes[..used / line_size * line_bytes]
  }
}

// A caller would hide a `short_bytes` that refused sound text, by falling back on a Reader.
test "a short text is decoded with its padding, unless its data has a stray" {
  settings = Settings { alphabet: each(printable.base16, samples.crockford, printable.base64) }
  plan = Plan.new(settings.alphabet, use_avx512: each(false, true))
  var rng = random.new(1)
  for size in 12..140 {
    bytes = samples.bytes(edit rng, size)
    var text = plain.encode(settings, bytes)
    data_size = text.find_or_end('=')
    expect plan.short_bytes(text, data_size) == bytes

    text[rng.below(data_size)] = [u8('='), 0, 200][size % 3]
    expect plan.short_bytes(text, data_size) is none
  }
}
