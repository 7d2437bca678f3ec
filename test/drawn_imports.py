#!/usr/bin/env python3
"""Compares the built program with real runs of random exhibits that are spread over many files.

Each is started as a script, and any of its folders may have an empty __init__.py.
"""

import random

from real_runs import compare

EXHIBITS, FUNCTIONS = 60, 7

# Where a function is kept, how it's imported, and what it's then called. N is the function's number.
HOMES = [
    ("mN.py", "import mN", "mN.fN"),
    ("mN.py", "import mN as otherN", "otherN.fN"),
    ("mN.py", "from mN import fN", "fN"),
    ("mN.py", "from mN import *", "fN"),
    ("pN/__init__.py", "import pN", "pN.fN"),
    ("pN/mN.py", "import pN.mN", "pN.mN.fN"),
    ("pN/mN.py", "from pN import mN", "mN.fN"),
    ("pN/mN.py", "from pN.mN import fN", "fN"),
]
MISLEADING_HOMES = [
    ("pN/kit.py", "from pN.kit import fN", "fN"),
    ("pN/functools.py", "import pN.functools", "pN.functools.fN"),
    ("mN.py", "try: from mN import *\nexcept ImportError: fN = print", "fN"),
    ("mN.py", "from TOP import mN", "mN.fN"),
    ("mN.py", "import TOP.mN", "TOP.mN.fN"),
]
CALLS = ["{}()", "functools.partial({})()", "kit.spawn({})", "spawn({})", "kit.later({})"]
DECLARATIONS = ["thread {}.spawn", "handoff {}.later", "main-only {}.draw"]


def module(number, rng):
    imports = ["import functools, kit", rng.choice(["from kit import spawn", "from kit import *"])]
    return [*imports, f"def f{number}():", "    kit.note()", *["    kit.draw()"] * rng.randrange(2)]


def make_exhibit(rng):
    top = rng.choice(["kiosk", "kiosk/hall"])
    script = module(0, rng)
    exhibit, importers = {f"{top}/app.py": script}, [script]
    for number in range(1, FUNCTIONS):
        home = [part.replace("N", str(number)) for part in rng.choice(HOMES + MISLEADING_HOMES)]
        path, statement, name = (part.replace("TOP", top.replace("/", ".")) for part in home)
        importer = rng.choice(importers)
        importer[:0] = statement.splitlines()
        importer.append("    " + rng.choice(CALLS).format(name))
        exhibit[f"{top}/{path}"] = module(number, rng)
        if "/" not in path:
            importers.append(exhibit[f"{top}/{path}"])
    script.append("f0()")

    for folder in sorted({"kiosk", *(path.rpartition("/")[0] for path in exhibit)}):
        if rng.random() < 0.7:
            exhibit.setdefault(f"{folder}/__init__.py", [])
    if f"{top}/__init__.py" in exhibit:
        # The real run has already loaded these libraries, so the files don't hide them.
        exhibit |= {f"{top}/{library}.py": [] for library in ("functools", "kit") if rng.random() < 0.5}

    # Nor does a folder with no __init__.py hide a library, or a file in a folder that no script is run from.
    for library in ("functools", "kit"):
        for path in (f"{top}/{library}/demo.py", f"{top}/p{rng.randrange(FUNCTIONS)}/{library}.py"):
            if rng.random() < 0.5:
                exhibit.setdefault(path, [])
    return exhibit


def freezes(rng):
    # A library that's neither standard nor named in the list can't be told from the exhibit's own module.
    owners = rng.sample(["kit", "*", rng.choice(["kit", "*"])], 3)
    return bool(compare(make_exhibit(rng), list(map(str.format, DECLARATIONS, owners)))[1].violations)


if __name__ == "__main__":
    frozen = sum(freezes(random.Random(seed)) for seed in range(EXHIBITS))
    assert frozen > EXHIBITS / 2, "too few exhibits had a violation"
