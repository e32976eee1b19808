# printable
Many places accept only text, such as mail, URLs, JSON and anything that a person has to type. This Stet package writes binary data as printable text that can pass through them, and reads that text back into the same bytes. It does base64, base32 and hexadecimal, and any alphabet of 16, 32 or 64 characters that you choose.

You can give it an input all at once, or in pieces of any size as they arrive, and the answer is the same. It reads strictly unless you say otherwise, so a malformed text is refused with the position of its first fault. It uses the processor's vector instructions (SIMD), and handles many gigabytes a second.

## Getting started
Add the package to your program with `stet add PATH/TO/THIS/FOLDER local/printable`. It needs no permissions.

First make a `Format`, which says how the text is written: its alphabet, its padding and the length of its lines. If your input is all at hand, call the format's `encode` or `decode`. If it comes in pieces, push each one to an `Encoder` or a `Decoder`, and then call `finish`. This program does both, and its comments show what it prints.

```stet
import local/printable { Decoder, Encoder, Format }

fn main() {
  format = Format.new(printable.base64, padding: :required('='), line_length: 76)

  // All at once.
  Console.print(format.encode("foobar").trim_end())  // Zm9vYmFy

  // In pieces. Each call appends to a list, which you may empty between calls.
  var encoder = Encoder.new(format), text = List<u8>()
  for piece in ["fo", "oba"] { encoder.push(piece, edit text) }
  encoder.finish(edit text)

  var decoder = Decoder.new(format), bytes = List<u8>()
  for piece in text.chunks(3) { decoder.push(piece, edit bytes) catch _ { break } }
  decoder.finish(edit bytes)  // This fails with the first fault, even one that `push` met.
  Console.print(bytes.utf8_lossy())  // fooba

  _ = format.decode("Zm9v!mFy") catch fault {
    Console.print("{fault}")  // stray character at position 4
  }
}
```

## Formats
A format is checked once, when it's made, and can then be used for any number of texts. `Format.new` takes these arguments, and fails with a `FormatError` that says what's wrong.

| Argument | What it can be |
|-|-|
| `alphabet` | 16, 32 or 64 different printable ASCII characters, from space to `~`, in the order of their values. `base16`, `base32`, `base32_hex`, `base64` and `base64_url` are RFC 4648's. |
| `padding` | `:required('=')`, the default. `:optional('=')` writes it, and accepts all of it or none. `:omitted` neither writes nor accepts it. The character can be any printable one that's not in the alphabet. |
| `line_length` | 1 or more characters, counting padding. By default there are no lines. Every line ends with a break, though the decoder lets the last one go without. See below for a separator in its place. |
| `line_break` | `:lf`, the default, or `:crlf`. |
| `use_avx512` | False by default. Pass `Chip.vector_width() is :bytes64` to use AVX-512 where there is any. It only affects speed. The package doesn't ask by itself, so it needs no ports. |

## Faults
The decoder stops at the first `Fault`, which has a `kind` and a `position`. That counts bytes from the start of the whole text, from 0. Any later call fails in the same way.

By then `push` has given you the bytes of the whole groups before the fault. A whole group is 4 characters of data in base64, 8 in base32 or 2 in base16. A shorter last group, even a padded one, only comes from a `finish` that succeeds. So `Zm9vYg==!` gives `foo`, and not `foob`.

| Kind | Example | Position |
|-|-|-|
| `stray_character` | `Zm9v!mFy` | 4, the character |
| `misplaced_padding` | `Z===`, `Zg===`, `Zg==Zg==` | 1, 4 and 2, the first `=` that can't be there |
| `nonzero_leftover_bits` | `Zh==` | 1, the character that holds them |
| `cut_short` | `Zg=` | 3, just after the last data or padding |
| `line_too_long` | `Zm9vYmFy` in lines of 4 | 4, the first character that doesn't fit |
| `misplaced_line_break` | `Zm\n9v` in lines of 4 | 2, the break |

A position has to fit an `Int`, so a `Decoder` reads at most 2^63 - 1 characters, which would take years. The next one is a fault of the kind `line_too_long`, at position 2^63 - 1, and prints as "text too long".

## Finishing a stream, or giving up
`finish` writes the last bytes, and a text isn't known to be sound until the decoder's `finish` has succeeded. So your program isn't built if it could drop an encoder or a decoder, even where a failure passes up. To leave one early, call `give_up`. That works at any point, adds nothing to the output, and never fails.

```stet
import local/printable { Decoder, Format }

fn decode(format: Format, pieces: [Str], edit bytes: List<u8>) {
  var decoder = Decoder.new(format)
  for piece in pieces {
    decoder.push(piece, edit bytes) catch fault {
      decoder.give_up()
      fail fault
    }
  }

  decoder.finish(edit bytes)
}

fn main() {
  format = Format.new(printable.base64)
  var bytes = List<u8>()
  decode(format, ["Zm9v", "!mFy"], edit bytes) catch fault {
    Console.print("{bytes.utf8_lossy()}, {fault}")  // foo, stray character at position 4
  }

  // A server can keep one for each connection, and has to end each one that it takes out.
  var decoders = Map<Int, Decoder>()
  if decoders.put(7, Decoder.new(format)) is some(replaced) { replaced.give_up() }
  for (_, decoder) in take decoders.into_list() { decoder.give_up() }
}
```

Give up in the same way if your input fails. What you've had by then may look complete, as `Zm9v` does for an encoder that was given `foob`, so don't pass it off as the whole. A panic or a kill still stops your program without finishing anything.

demo/main.stet is a whole program that streams standard input in this way. You can try it from this folder:

    stet build demo/main.stet -o tmp/demo
    printf foobar | tmp/demo encode base32 76 | tmp/demo decode base32 76

## Writing keys and fingerprints
`with_separator` returns a format that has a character of your choice in place of the line break. It works whole or in pieces.

```stet
import local/printable { Format }

fn main() {
  key = Format.new(printable.base32, padding: :omitted, line_length: 4).with_separator('-')
  Console.print(key.encode("foobar"))  // MZXW-6YTB-OI

  fingerprint = Format.new(printable.base16, line_length: 2).with_separator(':')
  Console.print(fingerprint.encode([0xde, 0xad, 0xbe, 0xef]))  // DE:AD:BE:EF

  _ = fingerprint.decode("D:EAD") catch fault {
    Console.print("{fault}")  // misplaced line break at position 1
  }

  // This writes the dashes, but doesn't mind where someone types them.
  typed = key.with_leniency(skipped: "- ", either_case: true)
  Console.print(typed.encode(typed.decode("mz-xw6y tboi")))  // MZXW-6YTB-OI
}
```

The separator goes between lines, and none follows the last, so an `Encoder` holds it back until there's more text. Padding counts toward the line length.

It's read just as LF is in a format with LF lines, with the same faults. So one separator after the last line is accepted, and `DE:AD` and `DE:AD:` give the same bytes. CR and LF are stray characters, unless they're skipped.

A separator replaces either kind of line break, or an earlier separator. You can call `with_separator` before `with_leniency` or after it, with one exception. A format with CRLF lines can't skip just one of CR and LF, so if you want that, give the separator first, and then there's no CRLF to skip half of.

`with_separator` fails with a `SeparatorError`.

| Error | When |
|-|-|
| `unprintable_separator` | It isn't printable ASCII. |
| `no_line_length` | The format has no line length. |
| `separator_has_value` | It's in the alphabet, or is read as a stand-in or as a letter's other case. |
| `separator_is_padding` | It's the padding character. |

## Reading text as it really arrives
`with_leniency` returns a format that writes the same text, but reads more. It works whole or in pieces.

```stet
import local/printable { Format }

fn main() {
  // Mail of any width, with either kind of line break.
  mail = Format.new(printable.base64, line_length: 76, line_break: :crlf)
    .with_leniency(skipped: "\r\n")
  Console.print(mail.decode("Zm9v\r\nYm\n\nFy\n").utf8_lossy())  // foobar

  // A key in Crockford's base32, as someone typed it.
  key = Format.new("0123456789ABCDEFGHJKMNPQRSTVWXYZ", padding: :omitted)
    .with_leniency(skipped: "-", stand_ins: [('O', '0'), ('I', '1'), ('L', '1')], either_case: true)
  Console.print(key.encode(key.decode("oO0-iIl-L1")))  // 00011111

  _ = key.decode("cs-u") catch fault {
    Console.print("{fault}")  // stray character at position 3
  }
}
```

**With these settings, many texts stand for the same bytes.** So don't compare keys, look them up or check them against a list of revoked ones by their text. Use the bytes, or encode those again.

| Setting | What it can be |
|-|-|
| `skipped` | Any ASCII characters. They may come anywhere and in any number, even within padding. |
| `stand_ins` | Pairs of a printable ASCII character and the character of the alphabet that it's read as. |
| `either_case` | If true, the letters of the alphabet and the stand-ins are read in their other case too. Padding and skipped characters aren't. |

Each is off by default. Give them all in one call, since another call replaces them.

You get the bytes and the kind of fault that the strict format gives for the *cleaned* text, which has no skipped characters, and the alphabet's own in place of stand-ins and other cases. A fault's position points into the text that you gave.

If the whole line break or the separator is skipped, lines are still written, but any widths and blank lines are read. If none of it is, the cleaned text is held to the line length. So a format with LF lines that skips CR reads both kinds of break.

It fails with a `LeniencyError`, which holds the character that it's about.

| Error | When |
|-|-|
| `skipped_not_ascii` | A skipped character isn't ASCII. |
| `unprintable_stand_in` | A stand-in isn't printable ASCII. |
| `not_in_alphabet` | A stand-in is for a character that isn't in the alphabet as it's written. |
| `two_meanings` | A character would have two different meanings, counting those from `either_case`. A meaning is one value, padding, or being skipped. The separator may be skipped, but can't have a value. |
| `half_of_line_break` | The format has CRLF lines, and skips only one of CR and LF. |

## Releasing your program
`stet release` doesn't prove the package's claims again, unless you ask for something that rests on them. With no cache, the first example takes about 8 s on four cores.

Your program can say `must not panic`, whatever it uses of the package. That does rest on the claims, so a release with no cache takes about 1 minute if you only encode, and 2 to 3 if you use everything. Keep Stet's cache between builds to avoid paying that each time.

## Speed
`Format.new` studies the alphabet, so make a format once and keep it. If the alphabet is mostly ranges such as A-Z, and that saves instructions, characters are translated by adding a distance for each range. Otherwise they're looked up in tables of 16 bytes. With AVX-512, one wide table beats both. `encoding_method()` and `decoding_method()` say which was chosen.

Base64 in lines of 64 or 76 is read and written in one pass, unless it's translated by tables of 16 bytes. Other lines, and any with a separator, go through a block of 4,096 characters. That's slower, and much slower if the lines are very short.

All the figures here come from one run of bench/main.stet, on one core of a 2.7 GHz Xeon. The tables give gigabytes of data a second, in pieces of 36 KB. To measure your own, run `stet build bench/main.stet -o tmp/bench && tmp/bench`. There's also bench/load.stet, which times a mail and web service's mix of attachments, certificates and tokens.

| Format | Encode, AVX2 | Decode, AVX2 | Encode, AVX-512 | Decode, AVX-512 |
|-|-:|-:|-:|-:|
| base64 | 21 | 21 | 37 | 35 |
| base64 in lines of 76 | 19 | 18 | 29 | 27 |
| base32 | 20 | 14 | 32 | 24 |
| base16 | 27 | 17 | 27 | 30 |
| base32 in separated fours | 1.6 | 1.7 | 1.7 | 1.8 |
| base16 in separated twos | 0.7 | 0.7 | 0.7 | 0.7 |

Base64 in pieces of 3 bytes goes at 0.2 to 0.4 gigabytes a second, and 100 MB in one call at 3 to 5. One call for 32 bytes takes 10 to 12 ns.

Stand-ins and other cases are just more entries in the tables, so they cost nothing unless they change the method. Skipped characters are taken out with vectors, 4,096 characters at a time. This table compares a lenient `decode` with cleaning the text by hand, in a loop over its characters, and then decoding it strictly.

| Text | Lenient, AVX2 | By hand, AVX2 | Lenient, AVX-512 | By hand, AVX-512 |
|-|-:|-:|-:|-:|
| Mail in lines of 76, skipping CR and LF | 6.9 | 1.1 | 8.0 | 1.0 |
| Hex in mixed case | 16 | 9.8 | 29 | 13 |
| Crockford's in mixed case, with `-` after every four | 2.1 | 0.7 | 2.5 | 0.7 |

The compiler vectorizes the loop that cleans hex by hand. One typed key of 20 bytes takes about 80 ns, where cleaning it by hand takes 40.

A stream allocates its output. `encode` and `decode` allocate their result once, with up to 96 bytes to spare, plus a little for each line break, separator or skipped character that was decoded. Nothing else is allocated but a block for unusual or separated lines and one for skipping, where they're needed, which take up to 8.4 KB each.

## What's proved, and what's tested
What you encode, you get back. The answers don't depend on how you divide the input, and no input makes the package panic. A strict format accepts only what it could have written, apart from optional padding and how the last line ends. Stet's prover has checked those promises, as they're stated in full below. Speed, memory and the machine code are only tested.

### Proved
These hold for every format, input, method and vector width. proved.stet states the main ones, on the functions that you call.

Writing and reading:
- What you encode, you get back when you decode it with the same format.
- The text, the bytes and the fault are the same whole or in any pieces. They're those of the *model*, a plain description in model/ of what text is written for some bytes, and of how a text is read a character at a time.
- All the public functions, including those that word an error or a fault, always end and never panic. Running out of memory isn't covered.
- A text that reaches 2^63 characters may get "text too long" in place of the model's answer, but only if no fault was found in the part that fits, and with the bytes of that part's whole groups. The other rules of decoding are for shorter texts.

Strict decoding:
- A text is accepted exactly if the encoder could have written it, apart from optional padding and a last line break or separator.
- A fault is true: the text breaks the rule that it names, at its position. For example, `line_too_long` names data or padding that comes just after a full line.
- Nothing before a fault is wrong: the text up to there is the start of some text that's accepted. Where two faults would both fit these rules, which one you get is only tested.
- After a fault, a `Decoder` has given you the bytes of the whole groups before it, and no others. A padded group doesn't count as whole.

Lenient settings and separators:
- A lenient format writes the same text as the strict one.
- It reads as if it cleaned the text and then decoded that strictly, with no line length if it skips the line break or separator. So the rules of strict decoding hold for the cleaned text, and not for the one that you gave.
- Its fault points to the same character in the text that you gave, or for `cut_short`, just after the same one.
- With a separator you get the text that LF lines would give, without its last break, and with the separator for each of the others.
- A separator is read just as LF is in a format with LF lines, with the same faults at the same positions.

Making a format:
- `Format.new` refuses a format exactly when its alphabet has a repeated or unprintable character or the wrong size, its padding is unprintable or in the alphabet, or its line length is less than 1. The error is true, and names the alphabet's first bad character if there is one.
- `with_leniency` and `with_separator` refuse exactly when one of the errors in their tables above is true, and give one that is.
- A format that's accepted follows the settings that you gave. One from `Format.new` is strict, `with_leniency` skips and replaces just what you said, and `with_separator` changes only what ends a line.

### Only tested
- Tests check that the model says what it should, and that the five named alphabets are RFC 4648's. The package matches that RFC's examples, Python's base64 module and a second plain version (tests/plain.stet and tests/plain_leniency.stet), which shares no code with the model. That comparison uses random alphabets, padding characters, line lengths, separators, lenient settings, pieces and damage, and every short text of a few characters.
- The proofs are about the source, so the machine code is only tested. test/vectors.sh repeats the comparison on the real instructions, with and without AVX-512, and checks a fault's position after 4.3 GB of skipped characters. The tests also pass as Wasm, apart from those of memory and the demo, which can't run there. That takes `stet test --wasm`, which isn't part of the checks on each change. Nothing has been run on arm64.
- Tests check which method is chosen, that the vector code doesn't give up on sound text, and what's allocated. A slip there would cost time or memory, but couldn't change an answer.
- The wording of errors and faults is only tested, and so is what an encoder has written when you give it up.
- It's the compiler that refuses a program which could drop a stream. test/unfinished.py tries that on several kinds of mistake.
- Scripts check that a caller's release is quick (test/release.py), that one can say `must not panic` (slow/no_panics.py), and that publishing gives no warning about the claims (slow/publish.py). The last two are run by hand.
- test/outside.py checks that your program can add the package and use it, with no permissions. It adds the package to new programs outside this folder, and runs every example above and the tests in tests/ there.

### Checked at run time
The search for an alphabet's range tables isn't proved to find right ones. `Format.new` and `with_leniency` try its answer with a proved check, and use another method if that fails. The compiler also leaves a few dozen guards in the code, which the proofs show can't fail.
