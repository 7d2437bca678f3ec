#!/usr/bin/env python3
"""Compares the built program, $PROGRAM, with what really happens when random exhibits run.

Each exhibit is run by Python, with a stand-in library that keeps track of the current thread. The
labels and violations have to be exactly those seen. Then the suggested handoffs are written into
the source, and neither Python nor the program may find a violation.
"""

import os
import random
import re
import subprocess
import sys
from collections import defaultdict
from pathlib import Path

EXHIBITS, FUNCTIONS = 60, 8

PRELUDE = """\
import functools, kit
def retry(job):
    job()
def logged(job):
    def wrapper(*more):
        job(*more)
    return wrapper
class Signal:
    def __init__(self, *jobs):
        self.jobs = list(jobs)
    def emit(self):
        for job in self.jobs:
            job()
class Alarm(Signal):
    def emit(self):
        super().emit()
"""

CALLS = [
    "{}()",
    "retry({})",
    "logged({})()",
    "Signal({}).emit()",
    "Alarm({}).emit()",
    "functools.partial({})()",
    "dict(a={}, b=f0)['a']()",
    "kit.now({})",
]
CROSSINGS = ["kit.spawn({})", "kit.spawn(job={})", "kit.later({})"]


class Kit:
    """Runs everything at once, but under the name of the thread that would have run it."""

    def __init__(self):
        self.thread, self.labels, self.violations = "main", defaultdict(set), set()

    def run_on(self, thread, job):
        before, self.thread = self.thread, thread
        job()
        self.thread = before

    def now(self, job):
        job()

    def later(self, job):
        self.run_on("main", job)

    def spawn(self, job):
        self.run_on(f"app.{job.__name__}@app.py:{sys._getframe(1).f_lineno}", job)

    def note(self, name):
        self.labels[name].add(self.thread)

    def draw(self):
        if self.thread != "main":
            self.violations.add((str(sys._getframe(1).f_lineno), self.thread))


def make_exhibit(rng):
    """A function only uses later ones, so that the run ends, and each one is used."""
    bodies = [[f"kit.note('f{number}')"] + ["kit.draw()"] * rng.randrange(3) for number in range(FUNCTIONS)]
    for number in range(1, FUNCTIONS):
        for _ in range(rng.randint(1, 3)):
            form = rng.choice(CROSSINGS if rng.random() < 0.35 else CALLS)
            bodies[rng.randrange(number)].append(form.format(f"f{number}"))
    lines = PRELUDE.splitlines()
    for number, body in enumerate(bodies):
        lines += [f"def f{number}():", *(f"    {statement}" for statement in body)]
    return lines + ["f0()"]


def compare(lines):
    """Returns the lines where handoffs are suggested, and the violations that really happen."""
    source = "\n".join(lines)
    kit = sys.modules["kit"] = Kit()
    exec(source, {})

    Path("app.py").write_text(source)
    run = subprocess.run([os.environ["PROGRAM"], "--calls", "calls", "app.py"], capture_output=True, text=True)
    labels = {name: set(threads.split(", ")) for name, threads in re.findall(r": app\.(f\d+): (.*)", run.stdout)}
    violations = set(re.findall(r"app\.py:(\d+):\d+: \S+ updates the screen from (.*)", run.stdout))
    expected = (int(bool(kit.violations)), kit.labels, kit.violations)
    assert (run.returncode, labels, violations) == expected, f"{source}\n{run.stdout}{run.stderr}\n{expected}"

    suggestions = run.stdout.partition("Hand these to the main thread:")[2].partition("\n\n")[0]
    return {int(line) for line in re.findall(r"app\.py:(\d+)", suggestions)}, kit.violations


Path("calls").write_text("thread kit.spawn\nhandoff kit.later\nmain-only kit.draw\n")
cured = 0
for seed in range(EXHIBITS):
    lines = make_exhibit(random.Random(seed))
    suggested, violations = compare(lines)
    for line in suggested:
        lines[line - 1] = re.sub(r"\S.*", r"kit.later(lambda: \g<0>)", lines[line - 1])
    assert compare(lines) == (set(), set()), "\n".join(lines)
    cured += bool(violations)

assert cured > EXHIBITS / 2, "too few exhibits had a violation to cure"
