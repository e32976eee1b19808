#!/usr/bin/env python3
"""Publishes the package to a temporary folder, and checks that importers may assume its claims."""

import subprocess
import tempfile

with tempfile.TemporaryDirectory() as folder:
    done = subprocess.run(["stet", "publish", folder, "printable", "1.0.0"], capture_output=True, text=True)

report = done.stdout + done.stderr
assert done.returncode == 0, report
assert "will assume its claims" in report and "will have to prove" not in report, report
