#!/usr/bin/env python3
"""Checks `waits` lines on random exhibits, in three ways.

The suggestions are those that a sleep in each wait's place gives. The labels, violations and routes are
those that the list gives without the lines. And in a real run, applying the suggestions cures every
violation and moves no wait to the main thread.
"""

import random
import re

from checker import report_with, write
from real_runs import USUAL_CALLS, Kit, compare_and_cure

EXHIBITS, FUNCTIONS = 40, 8


class Port:
    def readline(self, *more):
        pass


Kit.Port = Port

PRELUDE = """\
import functools, queue, time, types, kit
def retry(job):
    job()
def logged(job):
    def wrapper(*more):
        job(*more)
    return wrapper
class Signal:
    def __init__(self, *jobs):
        self.jobs = queue.SimpleQueue()
        self.jobs.put(*jobs)
    def emit(self):
        self.jobs.get_nowait()()
class Scale(kit.Port): pass
class Reader:
    def scan(self, *more): pass
def read_badge(*more): pass
port, scale, reader, jobs = kit.Port(), Scale(), Reader(), queue.Queue()
rig = types.SimpleNamespace(ports=[port])
"""

# Something that waits, and the patterns that fit it.
WAITS = [
    ("port.readline", ["kit.Port.readline", "kit.*.read*", "*.readline"]),
    ("scale.readline", ["kit.Port.readline", "*.readline"]),
    ("rig.ports[0].readline", ["kit.Port.*", "*.readl*"]),
    ("jobs.join", ["queue.Queue.join", "queue.*.join", "*.join"]),
    ("reader.scan", ["app.Reader.scan", "*.scan"]),
    ("read_badge", ["app.read_badge", "*.read_b*"]),
    ("int", ["builtins.int"]),
]

CALLS = [
    "F()",
    "F()",
    "retry(F)",
    "retry(lambda: F())",
    "logged(F)()",
    "Signal(F).emit()",
    "functools.partial(F)()",
    "dict(a=F)['a']()",
    "kit.now(lambda: F())",
]

# A suggestion is applied to a whole line, so a thread's own call has a line to itself.
CROSSINGS = ["kit.spawn(lambda:\nF()\n)", "kit.later(lambda: F())", "kit.later(F)"]


def make_exhibit(rng):
    """Each function is used by an earlier one. A few also use a function such as w3, which calls WAIT."""
    bodies = [["kit.note()"] + ["kit.draw()"] * rng.randrange(4) for _ in range(FUNCTIONS)]
    lines = PRELUDE.splitlines()
    for used in range(1, FUNCTIONS):
        form = rng.choice(CROSSINGS if rng.random() < 0.15 else CALLS + ["F()"] * 9)
        bodies[rng.randrange(used)].append(form.replace("F", f"f{used}"))
    for user in rng.sample(range(FUNCTIONS), 2):
        lines += [f"def w{user}():", "    kit.note()", "    " + rng.choice(CALLS).replace("F", "WAIT")]
        bodies[user].append(rng.choice(CALLS + CROSSINGS).replace("F", f"w{user}"))
    bodies[rng.randrange(FUNCTIONS)].append(rng.choice(CROSSINGS).replace("F", "WAIT"))
    for number, body in enumerate(bodies):
        lines += [f"def f{number}():", *(f"    {line}" for statement in body for line in statement.splitlines())]
    return lines + ["kit.spawn(f0)"]


def with_sleep(template, wait):
    """Puts a sleep in the exhibit's own wait, or in place of a library's.

    A sleep alone doesn't rule out the very call that makes it, as `job()` may. Any other library's call does.
    """
    if wait in ("reader.scan", "read_badge"):
        return [line.replace("*more): pass", "*more): time.sleep(1)").replace("WAIT", wait) for line in template]
    return [line.replace("WAIT", "(time.sleep or kit.unlisted)") for line in template]


def waits_on_main(kit):
    return {name for name, threads in kit.labels.items() if re.fullmatch(r"app\.w\d", name) and "main" in threads}


changed = 0
for seed in range(EXHIBITS):
    rng = random.Random(seed)
    (wait, patterns), template = WAITS[seed % len(WAITS)], make_exhibit(rng)
    calls = USUAL_CALLS + [f"waits {pattern}" for pattern in rng.choices(patterns, k=rng.randint(1, 2))]
    lines = [line.replace("WAIT", wait) for line in template]
    source = "\n".join(calls + lines)

    write({"kiosk/app.py": lines})
    listed, unlisted = report_with(calls), report_with(USUAL_CALLS)
    write({"kiosk/app.py": with_sleep(template, wait)})
    sleeping = report_with(USUAL_CALLS)
    assert listed.findings == unlisted.findings, source
    assert listed.advice == sleeping.advice, f"{source}\n{listed.advice}\nWith a sleep:{sleeping.advice}"
    changed += listed.advice != unlisted.advice

    before, after = compare_and_cure({"kiosk/app.py": lines}, calls)
    assert waits_on_main(after) == waits_on_main(before), source

assert changed > EXHIBITS / 2, "too few exhibits had a wait in the way"
