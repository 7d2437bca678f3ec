#!/usr/bin/env python3
"""Compares the built program with real runs of random exhibits that are spread over many files.

Each is started as a script, and any of its folders may have an empty __init__.py.
"""

import random

from real_runs import compare

EXHIBITS, FUNCTIONS = 40, 7

# Where a function is kept, how it's imported, and what it's then called. N is the function's number.
HOMES = [
    ("mN.py", "import mN", "mN.fN"),
    ("mN.py", "import mN as otherN", "otherN.fN"),
    ("mN.py", "from mN import fN", "fN"),
    ("mN.py", "from mN import *", "fN"),
    ("pN/__init__.py", "import pN", "pN.fN"),
    ("pN/mN.py", "import pN.mN", "pN.mN.fN"),
    ("pN/mN.py", "from pN import mN", "mN.fN"),
    ("pN/mN.py", "from pN.mN import fN", "fN"),
]
CALLS = ["{}()", "functools.partial({})()", "kit.spawn({})", "kit.spawn({})", "kit.later({})"]


def module(number, rng):
    return ["import functools, kit", f"def f{number}():", "    kit.note()", *["    kit.draw()"] * rng.randrange(2)]


def make_exhibit(rng):
    top = rng.choice(["kiosk", "kiosk/hall"])
    script = module(0, rng)
    exhibit, importers = {f"{top}/app.py": script}, [script]
    for number in range(1, FUNCTIONS):
        path, statement, name = (part.replace("N", str(number)) for part in rng.choice(HOMES))
        importer = rng.choice(importers)
        importer.insert(0, statement)
        importer.append("    " + rng.choice(CALLS).format(name))
        exhibit[f"{top}/{path}"] = module(number, rng)
        if "/" not in path:
            importers.append(exhibit[f"{top}/{path}"])
    script.append("f0()")

    for folder in sorted({"kiosk", *(path.rpartition("/")[0] for path in exhibit)}):
        if rng.random() < 0.7:
            exhibit.setdefault(f"{folder}/__init__.py", [])
    if f"{top}/__init__.py" in exhibit:
        # The real run has already loaded these libraries, so the files don't hide them.
        exhibit |= {f"{top}/{library}.py": [] for library in ("functools", "kit") if rng.random() < 0.5}
    return exhibit


if __name__ == "__main__":
    frozen = sum(bool(compare(make_exhibit(random.Random(seed)))[1].violations) for seed in range(EXHIBITS))
    assert frozen > EXHIBITS / 2, "too few exhibits had a violation"
