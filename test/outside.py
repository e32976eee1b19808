#!/usr/bin/env python3
"""Adds the package to new programs outside the project, as README.md says, and uses it there."""

import json

from callers import PROJECT, as_caller, output_of, program_with, readme_examples, run, shown_in

CASES = """\
import local/printable { Format }

fn main() {
  Console.print(Format.new(printable.base32).encode("foobar"))
  Console.print(Format.new(printable.base16).encode("foobar"))

  mail = Format.new(printable.base64, line_length: 76, line_break: :crlf)
  zeros = List.filled(570, u8(0))
  text = mail.encode(zeros)
  Stdout.write(text)
  Console.print("{text.size} {mail.decode(text) == zeros}")

  base64 = Format.new(printable.base64)
  _ = base64.decode("Zh==") catch fault { Console.print("{fault.kind.name} {fault.position}") }
  _ = Format.new("0123456789ABCDEA") catch error { Console.print("{error}") }
}
"""

examples = readme_examples()
assert examples

with program_with("local/printable") as app:
    for example in examples:
        output = output_of(app, example)
        assert output and output == shown_in(example), f"{example}printed:\n{output}"

    output = output_of(app, CASES)
    assert output == (
        "MZXW6YTBOI======\n"
        + "666F6F626172\n"
        + ("A" * 76 + "\r\n") * 10
        + "780 true\n"
        + "nonzero_leftover_bits 1\n"
        + "the alphabet repeats a character at position 15\n"
    ), output

with program_with("vendor/printable") as app:
    output = output_of(app, examples[0].replace("local/printable", "vendor/printable"))
    assert output == shown_in(examples[0]), output

# The demo and the tests in tests/ use all that README.md offers, so they have to work outside too.
with program_with("local/printable") as app:
    (app / "src/main.stet").write_text(as_caller(PROJECT / "demo/main.stet"))
    run(app, "stet", "build")

    (app / "tests").mkdir()
    for path in [*PROJECT.glob("tests/*.stet"), *PROJECT.glob("tests/*.tests")]:
        (app / "tests" / path.name).write_text(as_caller(path))
    report = json.loads(run(app, "stet", "test", "--json"))
    assert not report["no_test_ran"], report

    # No caller imports proved.stet or the lemmas that only it uses, but they ship with the package.
    run(app, "stet", "check", "deps/local.printable/proved.stet")
