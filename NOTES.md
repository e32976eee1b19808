# Notes

## Open questions
- Should a text that reaches 2^63 characters have a kind of fault of its own? Its positions don't fit an Int, so it has to be refused, and rule 18 rules out a panic. A new kind would break the matches of callers who only decode all at once, and a second type of failure would burden every stream. So it's `line_too_long` at position 2^63 - 1, where no other fault of that kind can be, and it prints as "text too long".

## Rules that must always hold
1. What I encode, I get back when I decode it.
2. The text, the bytes and the fault are the same however I divide the input.
3. They're the same as a plain version's, whichever method and vector width the package uses.
4. An alphabet with a repeated character is refused, and a sound one never is.
5. Text that the encoder couldn't have written is refused, unless all that it lacks is optional padding or the last line break, or all that it adds is one separator after the last line. In a lenient format, which is one with skipped characters, stand-ins or either case, that goes for the cleaned text.
6. A fault names the first place where the text is wrong, and I get no bytes from that place or beyond it.
7. No input crashes my program.
8. If I add the package to my own program as README.md says, I can use all that README.md describes, without editing the package or granting it any permission.
9. README.md's examples run as shown in such a program.
10. A lenient format gives exactly what I'd get by cleaning the text and decoding it strictly, except that a fault's position points into the text that I gave. If it skips its line break or separator, the cleaned text is read as having no lines.
11. No format gives a character two meanings. A meaning is one value, padding, being skipped, or being the separator, except that the separator may be skipped, as a line break may.
12. Leniency never changes what's written, or what a format without it answers.
13. A stream's memory doesn't grow with its text, however much of that is skipped.
14. With a separator I get the text that LF lines would give, without its last break, and with my separator for each of the others.
15. A separator is read just as LF is in a format with LF lines, with the same kinds of fault at the same positions.
16. I can't lose the end of a stream by accident: my program either finishes it, gives it up on purpose, or isn't built.
17. Releasing my program with no cache takes seconds, unless it asks for proofs that rest on the package's. Publishing the package doesn't warn that importers have to prove its claims.
18. My program can say `must not panic` and be released, whatever it uses of the package.

## Other rules
- In a format with lines, the encoder ends the last line with a break, unless the format has a separator. The decoder accepts the text with a last break or separator, or without it.
- Strict decoding holds the text to the format's line length, so text that's wrapped at 64 is refused by a format that wraps at 76.
- A fault names the character that's at fault, and not a later one that gave it away. So `QQ==QQ==` has misplaced padding at 2, and `QR==` has leftover bits at 1.
- No bytes encode to an empty text, with no line break, and a text that's only a line break is refused.
- Case matters, unless a format reads either case. `base16` is upper case, and refuses `a` to `f`.
- A format with no lines takes any line break that it doesn't skip for a stray character, even at the end. So does one with lines, if it's the other kind of break. A CR that no LF follows is the stray one.
- With `:omitted` padding, `=` is a stray character, unless the format gives it a meaning.
- An alphabet of 16 never needs padding, but still can't contain the padding character. Use `:omitted` if it has `=`.
- A text that ends with nonzero leftover bits and lacks its padding is refused for the bits, since they come first.
- What lies beyond a fault isn't held against anything before it. So `Zg==!Zg==` has a stray character at 4, and not misplaced padding at 2. Likewise, in lines of 76, `Zg==\nZg==\n` has a misplaced line break at 4.
- Padding that's past the end of a line is reported as misplaced if the text before it leaves no place for padding, and otherwise as a line that's too long.
- An alphabet's characters are checked before its size, and the first bad one is reported.
- A format with no line length may skip just one of CR and LF, even if its `line_break` is `:crlf`, since it has no lines.
- A format with CRLF lines that skips just one of the two is refused with the one that it skips.
- A stand-in for a character outside the alphabet is refused with that character, and not with the stand-in. So a stand-in can't be for another stand-in, or for padding.
- A separator is refused if it's in the alphabet, is the padding, or is read as a stand-in or another case, whichever setting comes first. The ticket doesn't list these, but rules 1 and 11 need them.
- A separator replaces either kind of line break, and an earlier separator. So a format with one may skip just one of CR and LF, even if its `line_break` was `:crlf`.
- A separator that's a letter is only read in its own case.
- An `Encoder` writes a separator together with the character after it, where it writes a line break as soon as the line is full.
