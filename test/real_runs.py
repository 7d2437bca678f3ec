"""Compares the built program, $PROGRAM, with what really happens when an exhibit runs.

The exhibit is run by Python, with a stand-in library that keeps track of the current thread. The
labels and violations have to be exactly those seen. An exhibit is a dict of paths and their lines,
and the first is its script. A function's label is compared if it begins with kit.note().
"""

import importlib
import os
import re
import runpy
import shutil
import subprocess
import sys
from collections import defaultdict
from pathlib import Path

sys.dont_write_bytecode = True


def place(frame):
    return f"{os.path.relpath(frame.f_code.co_filename)}:{frame.f_lineno}"


def report_name(code):
    root = "." if Path("kiosk/__init__.py").exists() else "kiosk"
    module = os.path.relpath(code.co_filename, root).removesuffix(".py").removesuffix("/__init__")
    return f"{module.replace('/', '.')}.{code.co_name}"


class Kit:
    """Runs everything at once, but under the name of the thread that would have run it."""

    def __init__(self):
        self.thread, self.labels, self.violations = "main", defaultdict(set), set()

    def run_on(self, thread, job):
        before, self.thread = self.thread, thread
        job()
        self.thread = before

    def now(self, job):
        job()

    def later(self, job):
        self.run_on("main", job)

    def spawn(self, job):
        self.run_on(f"{report_name(job.__code__)}@{place(sys._getframe(1))}", job)

    def note(self):
        self.labels[report_name(sys._getframe(1).f_code)].add(self.thread)

    def draw(self):
        if self.thread != "main":
            self.violations.add((place(sys._getframe(1)), self.thread))


def write(exhibit):
    for path, lines in exhibit.items():
        Path(path).parent.mkdir(parents=True, exist_ok=True)
        Path(path).write_text("\n".join(lines))


def run_script(script):
    modules, path = set(sys.modules), list(sys.path)
    kit = sys.modules["kit"] = Kit()
    sys.path.insert(0, os.path.dirname(script))
    importlib.invalidate_caches()
    runpy.run_path(script)
    sys.path[:] = path
    for name in set(sys.modules) - modules:
        del sys.modules[name]
    return kit


def compare(exhibit):
    """Returns the places where handoffs are suggested, and the Kit of the real run."""
    shutil.rmtree("kiosk", ignore_errors=True)
    write({"calls": ["thread kit.spawn", "handoff kit.later", "main-only kit.draw"], **exhibit})
    kit = run_script(next(iter(exhibit)))

    run = subprocess.run([os.environ["PROGRAM"], "--calls", "calls", "kiosk"], capture_output=True, text=True)
    labels = {
        name: set(threads.split(", "))
        for path, line, name, threads in re.findall(r"^  (\S+\.py):(\d+): (\S+): (.*)", run.stdout, re.M)
        if "kit.note()" in "".join(exhibit[path][int(line) : int(line) + 1]) and threads != "(none known)"
    }
    violations = set(re.findall(r"(\S+\.py:\d+):\d+: \S+ updates the screen from (.*)", run.stdout))
    expected = (int(bool(kit.violations)), dict(kit.labels), kit.violations)
    source = "\n".join(f"# {path}\n" + "\n".join(lines) for path, lines in exhibit.items())
    assert (run.returncode, labels, violations) == expected, f"{source}\n{run.stdout}{run.stderr}\n{expected}"

    suggestions = run.stdout.partition("Hand these to the main thread:")[2].partition("\n\n")[0]
    return set(re.findall(r"(\S+\.py):(\d+)", suggestions)), kit


def compare_and_cure(exhibit):
    """Compares, then writes the suggested handoffs into the source, and expects no violation.

    Returns the Kits of the runs before and after.
    """
    suggested, before = compare(exhibit)
    for path, line in suggested:
        lines, at = exhibit[path], int(line) - 1
        lines[at] = re.sub(r"\S.*", r"kit.later(lambda: \g<0>)", lines[at])
    suggested, after = compare(exhibit)
    assert not suggested and not after.violations, exhibit
    return before, after
