#!/usr/bin/env python3
"""Releases callers with no cache, as a clean machine would."""

import time

from callers import program_with, readme_examples, run, shown_in

with program_with("local/printable") as app:
    example = readme_examples()[0]
    (app / "src/main.stet").write_text(example)
    start = time.monotonic()
    run(app, "stet", "release", "--fresh")
    seconds = time.monotonic() - start
    assert run(app, app / "out/main") == shown_in(example)

    # This leaves room for a slow machine that's running the other scripts too.
    assert seconds < 90, f"the release took {seconds:.0f} s"
