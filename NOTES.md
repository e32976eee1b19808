# Notes

## Rules that must always hold
1. What I encode, I get back when I decode it.
2. The text, the bytes and the fault are the same as a plain version's, however I divide the input, and whichever method and vector width the package uses.
3. No format gives a character two meanings, so an alphabet with a repeated character is refused. A sound one never is. A meaning is one value, padding, being skipped, or being the separator, except that the separator may be skipped, as a line break may.
4. Text that the encoder couldn't have written is refused, unless all that it lacks is optional padding or the last line break, or all that it adds is one separator after the last line. In a lenient format, which is one with skipped characters, stand-ins or either case, that goes for the cleaned text.
5. A fault names the first place where the text is wrong, and I get no bytes from that place or beyond it.
6. A lenient format gives exactly what I'd get by cleaning the text and decoding it strictly, except that a fault's position points into the text that I gave. If it skips its line break or separator, the cleaned text is read as having no lines. Leniency never changes what's written, or what a format without it answers.
7. A separator stands where LF would in a format with LF lines. I get the text that those would give, without its last break, and with my separator for each of the others. It's read just as LF is there, with the same kinds of fault at the same positions.
8. A stream's memory doesn't grow with its text, however much of that is skipped.
9. I can't lose the end of a stream by accident: my program either finishes it, gives it up on purpose, or isn't built.
10. No input crashes my program, and it can say `must not panic` and be released, whatever it uses of the package.
11. If I add the package to my own program as README.md says, its examples run as shown, and I can use all that it describes, without editing the package or granting it any permission.
12. Releasing my program with no cache takes seconds, unless it asks for proofs that rest on the package's. Publishing the package doesn't warn that importers have to prove its claims.

## Other rules
Lines:
- Strict decoding holds the text to the format's line length, so text that's wrapped at 64 is refused by a format that wraps at 76.
- No bytes encode to an empty text, with no line break, and a text that's only a line break is refused.
- A format with no lines takes any line break that it doesn't skip for a stray character, even at the end. So does one with lines, if it's the other kind of break. A CR that no LF follows is the stray one.
- An `Encoder` writes a line break as soon as the line is full, so one that's given up has ended its full lines and no other.

Which fault is given:
- What lies beyond a fault isn't held against anything before it. So `Zg==!Zg==` has a stray character at 4, and not misplaced padding at 2. Likewise, in lines of 76, `Zg==\nZg==\n` has a misplaced line break at 4.
- A text that ends with nonzero leftover bits and lacks its padding is refused for the bits, since they come first.
- Padding that's past the end of a line is reported as misplaced if the text before it leaves no place for padding, and otherwise as a line that's too long.
- With `:omitted` padding, `=` is a stray character, unless the format gives it a meaning.

Settings:
- Case matters, unless a format reads either case. `base16` is upper case, and refuses `a` to `f`. A separator that's a letter is only ever read in its own case.
- An alphabet of 16 never needs padding, but still can't contain the padding character. Use `:omitted` if it has `=`.
- An alphabet's characters are checked before its size.
- A format with CRLF lines that skips just one of the two is refused with the one that it skips. One with no line length may skip either, even if its `line_break` is `:crlf`.
- A stand-in for a character outside the alphabet is refused with that character, and not with the stand-in. So a stand-in can't be for another stand-in, or for padding.
