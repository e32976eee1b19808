#!/usr/bin/env python3
"""Publishes the package to a temporary folder, and checks that importers may assume its claims."""

import shutil
import subprocess
import tempfile

# Publishing writes package.proved beside the source, so this works on a copy.
with tempfile.TemporaryDirectory() as folder:
    source = shutil.copytree(".", f"{folder}/printable", ignore=shutil.ignore_patterns(".git", "tmp", "out"))
    command = ["stet", "publish", f"{folder}/release", "printable", "1.0.0"]
    done = subprocess.run(command, cwd=source, capture_output=True, text=True)

report = done.stdout + done.stderr
assert done.returncode == 0, report
assert "will assume its claims" in report and "will have to prove" not in report, report
