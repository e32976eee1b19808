#!/usr/bin/env python3
"""Adds the package to new programs outside the project, as README.md says, and uses it there."""

import contextlib
import json
import pathlib
import re
import subprocess
import tempfile

PROJECT = pathlib.Path.cwd()

CASES = """\
import local/printable { Format }

fn main() {
  Console.print(Format.new(printable.base32).encode("foobar"))
  Console.print(Format.new(printable.base16).encode("foobar"))

  mail = Format.new(printable.base64, line_length: 76, line_break: :crlf)
  zeros = List.filled(570, u8(0))
  text = mail.encode(zeros)
  Stdout.write(text)
  Console.print("{text.size} {mail.decode(text) == zeros}")

  base64 = Format.new(printable.base64)
  _ = base64.decode("Zh==") catch fault { Console.print("{fault.kind.name} {fault.position}") }
  _ = Format.new("0123456789ABCDEA") catch error { Console.print("{error}") }
}
"""


def run(folder, *command):
    done = subprocess.run(command, cwd=folder, capture_output=True)
    output, errors = done.stdout.decode(), done.stderr.decode()
    assert done.returncode == 0, f"{command} exited with {done.returncode}:\n{output}{errors}"
    return output


@contextlib.contextmanager
def program_with(name):
    """Gives the folder of an empty program that has added the package as `name`, with no grants."""
    with tempfile.TemporaryDirectory() as folder:
        app = pathlib.Path(folder, "app").resolve()
        assert PROJECT not in app.parents, "TMPDIR has to be outside the project"
        run(folder, "stet", "new", "app", "tool", "empty")
        run(app, "stet", "add", PROJECT, name)
        yield app


def output_of(app, source):
    (app / "src/main.stet").write_text(source)
    run(app, "stet", "build")
    return run(app, app / "tmp/main")


def as_caller(path):
    """Returns the source of one of the project's callers, with the import that a user writes."""
    return re.sub(r"(?m)^import printable\b", "import local/printable", path.read_text())


def shown_in(source):
    """Returns what an example's comments say that it prints."""
    return "".join(re.findall(r"Console\.print\(.*\)  // (.*\n)", source))


readme = (PROJECT / "README.md").read_text()
example, separator_example, lenient_example = re.findall(r"```stet\n(.*?)```", readme, re.DOTALL)
shown = shown_in(example)
assert shown == "Zm9vYmFy\nfooba\nstray character at position 4\n", shown

with program_with("local/printable") as app:
    output = output_of(app, example)
    assert output == shown, output

    output = output_of(app, separator_example)
    assert output == shown_in(separator_example) == (
        "MZXW-6YTB-OI\nDE:AD:BE:EF\nmisplaced line break at position 1\nMZXW-6YTB-OI\n"
    ), output

    output = output_of(app, lenient_example)
    assert output == shown_in(lenient_example) == "foobar\n00011111\nstray character at position 3\n", output

    output = output_of(app, CASES)
    assert output == (
        "MZXW6YTBOI======\n"
        + "666F6F626172\n"
        + ("A" * 76 + "\r\n") * 10
        + "780 true\n"
        + "nonzero_leftover_bits 1\n"
        + "the alphabet repeats a character at position 15\n"
    ), output

with program_with("vendor/printable") as app:
    output = output_of(app, example.replace("local/printable", "vendor/printable"))
    assert output == shown, output

# The demo and the tests in tests/ use all that README.md offers, so they have to work outside too.
with program_with("local/printable") as app:
    (app / "src/main.stet").write_text(as_caller(PROJECT / "demo/main.stet"))
    run(app, "stet", "build")

    (app / "tests").mkdir()
    for path in [*PROJECT.glob("tests/*.stet"), *PROJECT.glob("tests/*.tests")]:
        (app / "tests" / path.name).write_text(as_caller(path))
    report = json.loads(run(app, "stet", "test", "--json"))
    assert not report["no_test_ran"], report

    # No caller imports proved.stet or the lemmas that only it uses, but they ship with the package.
    run(app, "stet", "check", "deps/local.printable/proved.stet")
