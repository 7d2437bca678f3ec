#!/usr/bin/env python3
"""Draws parameters, and calls that Python accepts for them. No argument may be lost on its way.

An argument whose place isn't known is taken for any, so there may be more labels than in the real run.
"""

import random

from cases import compare_cases

CASES = 400

# The parameters of a function that's given three arguments, and how many of them may be positional.
PARAMETERS = [
    ("a, b, c", range(4), ["a", "b", "c"]),
    ("a, /, b, *, c", range(1, 3), ["a", "b", "c"]),
    ("a, *more, c", [2], ["a", "more[0]", "c"]),
    ("c, /, **named", [1], ["c", "named['b']", "named['c']"]),
    ("*more, **named", [2], ["more[0]", "more[1]", "named['c']"]),
]
POSITIONAL = ["{}", "{}", "*({},)", "*[{}]", "*once({})", "*Once({})", "*iter([{}])"]
NAMED = ["{}={}", "**dict({}={})"]
CALLEES = ["run", "Runner().run", "forward"]

PRELUDE = """\
from functools import partial
def once(item): yield item
class Once:
    def __init__(self, item): self.item = item
    def __iter__(self): yield self.item
def forward(*more, **named): run(*more, **named)
def run({0}): {1}()
class Runner:
    def run(self, {0}): {1}()
"""


def make_case(rng):
    parameters, counts, places = rng.choice(PARAMETERS)
    count, wanted = rng.choice(counts), rng.randrange(3)
    values = ["job" if at == wanted else "1" for at in range(3)]
    arguments = [rng.choice(POSITIONAL).format(value) for value in values[:count]]
    arguments += [rng.choice(NAMED).format(name, value) for name, value in zip("abc"[count:], values[count:])]

    setup, callee = PRELUDE.format(parameters, places[wanted]), rng.choice(CALLEES)
    for _ in range(rng.randrange(3)):
        early = [rng.choice(POSITIONAL[:4]).format(callee), *arguments[: rng.randrange(3)]]
        callee, arguments = f"partial({', '.join(early)})", arguments[len(early) - 1 :]
    return f"{setup}made = {callee}", f"made({', '.join(arguments)})"


compare_cases([make_case(random.Random(seed)) for seed in range(CASES)], may_add_labels=True)
