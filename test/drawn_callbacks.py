#!/usr/bin/env python3
"""Compares the built program with real runs of random exhibits that pass callbacks in many ways.

Their calls, thread starts and handoffs may form cycles.
"""

import random

from real_runs import compare_and_cure

EXHIBITS, FUNCTIONS = 60, 8

PRELUDE = """\
import functools, kit
def retry(job):
    job()
def logged(job):
    def wrapper(*more):
        job(*more)
    return wrapper
class Signal:
    def __init__(self, *jobs):
        self.jobs = list(jobs)
    def emit(self):
        for job in self.jobs:
            job()
class Alarm(Signal):
    def emit(self):
        super().emit()
"""

CALLS = [
    "{}()",
    "retry({})",
    "logged({})()",
    "Signal({}).emit()",
    "Alarm({}).emit()",
    "functools.partial({})()",
    "dict(a={}, b=f0)['a']()",
    "kit.now({})",
]
CROSSINGS = ["kit.spawn({})", "kit.spawn(job={})", "kit.later({})"]


def make_exhibit(rng):
    """Each function is used by an earlier one, and a few are also used by a later one or by themselves."""
    bodies = [["if kit.note(): return"] + ["kit.draw()"] * rng.randrange(3) for _ in range(FUNCTIONS)]
    uses = [(rng.randrange(used), used) for used in range(1, FUNCTIONS) for _ in range(rng.randint(1, 3))]
    uses += [(user, rng.randint(0, user)) for user in rng.choices(range(FUNCTIONS), k=rng.randrange(5))]
    for user, used in uses:
        form = rng.choice(CROSSINGS if rng.random() < 0.35 else CALLS)
        bodies[user].append(form.format(f"f{used}"))
    lines = PRELUDE.splitlines()
    for number, body in enumerate(bodies):
        lines += [f"def f{number}():", *(f"    {statement}" for statement in body)]
    return lines + ["f0()"]


cured = 0
for seed in range(EXHIBITS):
    before, _ = compare_and_cure({"kiosk/app.py": make_exhibit(random.Random(seed))})
    cured += bool(before.violations)

assert cured > EXHIBITS / 2, "too few exhibits had a violation to cure"
