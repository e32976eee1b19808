#!/usr/bin/env python3
"""Releases callers that say `must not panic`. That proves much of the package, which takes minutes."""

import sys

sys.path.insert(0, "test")
from callers import FULL_CALLER, FULL_OUTPUT, as_caller, program_with, run

FOOBAR = """\
must not panic

import local/printable { Format }

fn main() { Console.print(Format.new(printable.base64).encode("foobar")) }
"""

with program_with("local/printable") as app:
    for source, output in [(FOOBAR, "Zm9vYmFy\n"), (as_caller(FULL_CALLER), FULL_OUTPUT)]:
        assert "must not panic\n" in source
        (app / "src/main.stet").write_text(source)
        run(app, "stet", "release", "--fresh")
        assert run(app, app / "out/main") == output
