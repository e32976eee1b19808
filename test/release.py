#!/usr/bin/env python3
"""Releases callers with no cache, as a clean machine would."""

import re
import time

from callers import FULL_CALLER, FULL_OUTPUT, PROJECT, as_caller, program_with, readme_examples, run, shown_in

with program_with("local/printable") as app:
    example = readme_examples()[0]
    (app / "src/main.stet").write_text(example)
    start = time.monotonic()
    run(app, "stet", "release", "--fresh")
    seconds = time.monotonic() - start
    assert run(app, app / "out/main") == shown_in(example)

    # This leaves room for a slow machine that's running the other scripts too.
    assert seconds < 90, f"the release took {seconds:.0f} s"

# Whatever a caller uses, a release that asks for no proofs has none of the package's claims to prove.
with program_with("local/printable") as app:
    source = as_caller(FULL_CALLER).replace("must not panic\n", "")
    public = {
        name
        for path in PROJECT.glob("*.stet")
        for name in re.findall(r"(?m)^pub (?:inline )?fn (?:Format|Encoder|Decoder)\.(\w+)", path.read_text())
    }
    assert public and all(f".{name}(" in source for name in public), f"{FULL_CALLER} has to call {public}"

    (app / "src/main.stet").write_text(source)
    run(app, "stet", "release", "--fresh")
    assert run(app, app / "out/main") == FULL_OUTPUT
    proved = re.search(r"Stet proved \d+ claims?", (app / "out/main.report").read_text())
    assert not proved, proved[0]
