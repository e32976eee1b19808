#!/usr/bin/env python3
"""Releases callers that say `must not panic`. That proves much of the package, which takes minutes."""

import sys

sys.path.insert(0, "test")
from callers import program_with, run

FOOBAR = """\
must not panic

import local/printable { Format }

fn main() { Console.print(Format.new(printable.base64).encode("foobar")) }
"""

with program_with("local/printable") as app:
    (app / "src/main.stet").write_text(FOOBAR)
    run(app, "stet", "release")
    assert run(app, app / "out/main") == "Zm9vYmFy\n"
