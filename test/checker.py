"""Runs the built program, $PROGRAM, on the folder kiosk and the list in the file calls, and reads its report."""

import os
import re
import shutil
import subprocess
from collections import namedtuple
from pathlib import Path

# A place is a path and a line, as in kiosk/app.py:3. A route has a place and a function's name for each step.
Function = namedtuple("Function", "path line name labels")
Violation = namedtuple("Violation", "place thread route")

FUNCTION = re.compile(r"^  (\S+\.py):(\d+): (\S+): (.*)", re.M)
VIOLATION = re.compile(r"(\S+):\d+: \S+ updates the screen from (.*)\n((?:    .*\n)*)")
STEP = re.compile(r"(\S+\.py:\d+):(?:\d+: \S+| a library) (?:starts|runs) (.*)")
SUGGESTION = re.compile(r"(\S+\.py):(\d+)")
UNUSED_LINE = re.compile(r"^  line \d+: .*\n", re.M)


class Report:
    """`findings` is the text up to the suggestions, and `advice` is the rest."""

    def __init__(self, text, exit_code):
        self.text, self.exit_code = text, exit_code
        self.findings, _, self.advice = text.partition("Hand these to the main thread:")
        self.functions = [
            Function(path, int(line), name, [] if labels == "(none known)" else labels.split(", "))
            for path, line, name, labels in FUNCTION.findall(text)
        ]
        self.violations = [Violation(place, thread, STEP.findall(route)) for place, thread, route in VIOLATION.findall(text)]
        self.suggestions = {(path, int(line)) for path, line in SUGGESTION.findall(self.advice.partition("\n\n")[0])}

    def without_unused_lines(self):
        """Returns the text without the part that numbers the list's lines."""
        return UNUSED_LINE.sub("", self.text)


def write(files):
    """Takes a dict of paths and their lines."""
    for path, lines in files.items():
        Path(path).parent.mkdir(parents=True, exist_ok=True)
        Path(path).write_text("\n".join(lines))


def replace_exhibit(files):
    shutil.rmtree("kiosk", ignore_errors=True)
    write(files)


def run(*more_sources, timeout=None):
    command = [os.environ["PROGRAM"], "--calls", "calls", "kiosk", *more_sources]
    return subprocess.run(command, capture_output=True, text=True, timeout=timeout)


def report_with(calls):
    """Returns the report on the exhibit that was last written. The exit code has to agree with it."""
    write({"calls": calls})
    result = run()
    assert result.returncode == ("Violations:" in result.stdout), result.stderr
    return Report(result.stdout, result.returncode)
