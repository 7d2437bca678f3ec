#!/usr/bin/env python3
"""Puts random lambdas in each place of a line that takes an expression. All must be read and labeled."""

import random
import re

from real_runs import compare

EXHIBITS = 10

LINES = [
    "jobs[L] = jobs[L] = L",
    "jobs[L]: L = L",
    "{L: L, L: L}",
    "{L: L for _ in [lambda: 1] if L}",
    "L if L else L",
    "max(key=(L, id)[1], *[L, L])",
    "for jobs[L] in [L]: L",
    "with contextlib.nullcontext(L) as jobs[L]: L",
    "def spare(a: L = L, *, b=L) -> L: L",
    "def spare() -> L: L",
    "class Spare((L, object)[1]): L",
]
LAMBDAS = ["lambda: 1", "lambda: lambda x: x", "lambda: lambda y: lambda: y", "lambda: (job := 1)"]


def make_exhibit(rng):
    """Each line ends with a lambda that only reaches its job if it's given its own variables."""
    lines = ["import contextlib, kit", "jobs = {}"]
    for number, line in enumerate(LINES):
        lines += [f"def f{number}():", "    kit.note()", "    kit.draw()"]
        drawn = re.sub(r"\bL\b", lambda _: f"({rng.choice(LAMBDAS)})", line)
        lines.append(f"{drawn}; kit.spawn(lambda: (job := f{number}) and job())")
        if line.startswith("def"):
            lines.append("spare()")
    return lines


for seed in range(EXHIBITS):
    compare({"kiosk/app.py": make_exhibit(random.Random(seed))})
