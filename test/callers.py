"""Makes programs outside the project that have added the package, as README.md says."""

import contextlib
import pathlib
import re
import subprocess
import tempfile

PROJECT = pathlib.Path.cwd()

# This program calls every public function.
FULL_CALLER = PROJECT / "tests/caller/main.stet"
FULL_OUTPUT = "Zm9vYmFy\nstray character at position 4\n" * 4 + """\
ranges ranges
the alphabet has 3 characters, and needs 16, 32 or 64
the separator is also the padding character
'A' would have two meanings
"""


def attempt(folder, *command):
    """Returns the exit code, standard output and standard error."""
    done = subprocess.run(command, cwd=folder, capture_output=True)
    return done.returncode, done.stdout.decode(), done.stderr.decode()


def run(folder, *command):
    code, output, errors = attempt(folder, *command)
    assert code == 0, f"{command} exited with {code}:\n{output}{errors}"
    return output


@contextlib.contextmanager
def program_with(name):
    """Gives the folder of an empty program that has added the package as `name`, with no grants."""
    with tempfile.TemporaryDirectory() as folder:
        app = pathlib.Path(folder, "app").resolve()
        assert PROJECT not in app.parents, "TMPDIR has to be outside the project"
        run(folder, "stet", "new", "app", "tool", "empty")
        run(app, "stet", "add", PROJECT, name)
        yield app


def output_of(app, source):
    (app / "src/main.stet").write_text(source)
    run(app, "stet", "build")
    return run(app, app / "tmp/main")


def as_caller(path):
    """Returns the source of one of the project's callers, with the import that a user writes."""
    return re.sub(r"(?m)^import printable\b", "import local/printable", path.read_text())


def readme_examples():
    return re.findall(r"```stet\n(.*?)```", (PROJECT / "README.md").read_text(), re.DOTALL)


def shown_in(source):
    """Returns what an example's comments say that it prints."""
    return "".join(re.findall(r"Console\.print\(.*\)  // (.*\n)", source))
