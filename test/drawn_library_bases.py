#!/usr/bin/env python3
"""Compares with real runs of random families of classes, with a library's class anywhere among the bases.

The library's method runs its job on another thread, so the job's labels show whether Python came to it.
"""

import random

from cases import compare_cases
from real_runs import Kit

FAMILIES, CLASSES = 150, 5

# A library's class, its method, a call of that, and the ways to list it.
METHODS = [
    ("kit.Widget", "after", "{}().after(0, job)", ["handoff kit.Widget.after 2", "handoff k*.*.after"]),
    ("kit.Posted", "__init__", "{}(target=job)", ["handoff kit.Posted target", "handoff *.Posted"]),
]
BODIES = ["pass", "pass", "def M(self, *more, **named): pass"]
FORWARDS = "def M(self, *more, **named): super().M(*more, **named)"


def make_case(rng, library, method, call):
    """The last class may pass the call on. It always has the library's class among its ancestors."""
    while True:
        names, lines = [library], []
        for number in range(CLASSES):
            bases = rng.sample(names, rng.randint(0, min(3, len(names))))
            body = rng.choice(BODIES if number < CLASSES - 1 else ["pass", FORWARDS])
            lines.append(f"class C{number}({', '.join(bases)}):\n  {body.replace('M', method)}")
            names.append(f"C{number}")
        try:
            exec("\n".join(lines), made := {"kit": Kit})
        except TypeError:  # Python refuses that order of bases.
            continue
        if issubclass(made[names[-1]], eval(library, made)):
            return "\n".join(lines), f"job()\n{call.format(names[-1])}"


for *kind, listings in METHODS:
    cases = [make_case(random.Random(seed), *kind) for seed in range(FAMILIES)]
    for listed in listings:
        compare_cases(cases, ["thread kit.spawn", listed])
