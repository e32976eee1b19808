// These try every short text, and judge the decoder by the encoder and by what its faults promise.

import printable { Fault, Format, Padding }
import ./lenient_trial
import ./plain { Settings }
import ./plain_leniency { Leniency }
import ./streams

// Every text of up to `longest` of these characters.
fn all_texts(characters: Str, longest: Size) -> List<Text> {
  var texts: List<Text> = [""], next = 0
  while texts[next].size < longest {
    for character in characters.chars { texts.push("{texts[next]}{character}") }
    next += 1
  }

  texts
}

fn is_accepted(format: Format, text: Str) -> Bool {
  _ = format.decode(text) catch _ { return false }
  true
}

// A is 0, so it can always be the last of the data, and B is 1, so it never can in a short group.
test "only what the encoder writes is accepted, and faults match the plain version's" {
  settings = Settings {
    alphabet: printable.base64,
    padding: each(Padding.required('='), :optional('='), :omitted),
    line_length: each(none, 1, 2, 3, 4),
    line_break: each(printable.LineBreak.lf, :crlf),
  }

  format = streams.format_of(settings)
  unpadded = streams.format_of(Settings { ..settings, padding: :omitted })
  for text in all_texts(if settings.line_break is :lf { "AB=\n" } else { "A=\r\n" }, 6) {
    outcome = streams.decode(format, text, [text.size])
    expect outcome == plain.decode(settings, text)
    if outcome.fault is not none { continue }

    var spellings: List<Text> = [format.encode(outcome.bytes)]
    if settings.padding is :optional(_) { spellings.push(unpadded.encode(outcome.bytes)) }
    expect spellings.any(spelling => text == spelling or text == spelling.trim_end())
  }
}

test "a separator is read just as LF is, and LF as any stray character" {
  lined = Format.new(printable.base64, each(Padding.required('='), :omitted), each(1, 2, 3, 4))
  separated = lined.with_separator(':')
  for text in all_texts("AB=:\n", 5) {
    in_lines = text.replace("\n", "!").replace(":", "\n")
    expected = streams.decode(lined, in_lines, [text.size])
    expect streams.decode(separated, text, [text.size]) == expected
    expect streams.is_whole_decoding(separated, text, expected)
  }
}

test "skipped characters move a fault as they do in the plain version, wherever the text is cut" {
  settings = Settings { alphabet: printable.base64, line_length: each(1, 2, 3), line_break: :crlf }
  leniency = Leniency { skipped: " ", stand_ins: [('-', each('A', 'B'))] }
  format = lenient_trial.format_of(settings, leniency)
  for text in all_texts("-= \r\n", 6) {
    expected = plain_leniency.decode(settings, leniency, text)
    for cut in 0..text.size {
      expect streams.decode(format, text, [cut, text.size - cut]) == expected
    }
  }
}

test "a fault names the character that it's about, and nothing before it is wrong" {
  (alphabet, characters, longest) =
    each((printable.base64, "AB=!", 5), (printable.base32, "AB=", 8))
  format = Format.new(alphabet)
  for text in all_texts(characters, longest) {
    Fault { kind, position } = streams.decode(format, text, [text.size]).fault else continue
    match kind {
      :stray_character => expect text[position] == '!'
      :misplaced_padding => expect text[position] == '='
      :nonzero_leftover_bits => expect text[position] == 'B'
      :cut_short => expect position == text.size
      :misplaced_line_break | :line_too_long => panic("the format has no lines")
    }

    // Some ending makes a sound text of what comes before the fault.
    before = text[..position]
    missing = before.size.round_up(if alphabet.size == 64 { 4 } else { 8 }) - before.size
    expect ["A", "="].any(filler => is_accepted(format, before + filler.repeat(missing)))
  }
}

test "a fault is found on either side of a block's edge" {
  settings = Settings {
    alphabet: printable.base64,
    line_length: each(none, 64, 76),
    line_break: :crlf,
  }

  format = streams.format_of(settings)
  text = format.encode(List.filled(3300, u8(0xa7))).bytes
  edge = if settings.line_length is some(length) { 4096 + 4096 / length * 2 } else { 4096 }
  for at in edge - 5..edge + 5 {
    var damaged = copy text
    damaged[at] = '!'
    position = if text[at] == '\n' { at - 1 } else { at }
    expect format.decode(damaged) fails fault
      and fault == Fault { kind: :stray_character, position }
  }
}

// A whole text has its ending judged by other code.
test "every ending of a whole text is judged as the plain version judges it" {
  (alphabet, characters, longest) = each(
    (printable.base64, "AB=\u{0}", 5),
    (printable.base64, "EQ=", 4),
    (printable.base32, "AB=", 8),
    (printable.base32, "CQ", 8),
    (printable.base16, "0F=", 3),
  )
  settings = Settings { alphabet, padding: each(Padding.required('='), :optional('='), :omitted) }
  format = streams.format_of(settings)
  for ending in all_texts(characters, longest) {
    for text in [ending, alphabet[..16] + ending] {
      expect streams.is_whole_decoding(format, text, plain.decode(settings, text))
    }
  }
}

test "so is every ending of a whole text in the usual lines" {
  settings = Settings {
    alphabet: printable.base64,
    padding: each(Padding.required('='), :omitted),
    line_length: 64,
    line_break: each(printable.LineBreak.lf, :crlf),
  }

  format = streams.format_of(settings)
  full_lines = format.encode(List.filled(48 * each(0, 4), u8(0xa7)))
  before = full_lines + printable.base64[..each(0, 60)]
  for ending in all_texts("AB=\r\n", 4)
      + ["AA==\n", "AA==\r\n", "AAAAA", "AAAA\r\n", "AAAA\n\n", "AAAAAA==\n"] {
    text = before + ending
    expect streams.is_whole_decoding(format, text, plain.decode(settings, text))
  }
}

// Such a line can be whole groups, so that nothing but its length is wrong. A pass takes four
// lines.
test "a line of any other length is refused, unless it's short and the last" {
  length = each(20, 64, 76)
  settings = Settings {
    alphabet: printable.base64,
    line_length: length,
    line_break: each(printable.LineBreak.lf, :crlf),
  }

  format = streams.format_of(settings, use_avx512: each(false, true))
  newline = settings.line_break.characters
  full_line = "A".repeat(length) + newline
  before = full_line.repeat(each(0, 1, 3, 4, 5))
  for after in ["", newline, newline + full_line.repeat(4)] {
    for size in 4..=2 * length + 8 by 4 {
      text = before + "A".repeat(size) + after
      fault: Fault? = if size > length {
        Fault { kind: :line_too_long, position: before.size + length }
      } else if size < length and after.size > newline.size {
        Fault { kind: :misplaced_line_break, position: before.size + size }
      } else {
        none
      }

      outcome = streams.decode(format, text, [text.size])
      expect outcome.fault == fault
      expect streams.is_whole_decoding(format, text, outcome)
    }
  }
}
