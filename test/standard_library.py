#!/usr/bin/env python3
"""Gives a callback to every built-in function and every method of a container, in many shapes.

Python says which calls keep the callback, and where. A thread then takes it from there, and has to be
among its labels. The functions and methods are listed by Python too, apart from those in MORE.
"""

import builtins
import itertools
import weakref
from collections.abc import Iterable

from cases import compare_cases

IMPORTS = "import bisect, collections, copy, functools, heapq, itertools, random, typing, weakref"
HOLDERS = ["[job]", "[[job]]", "{'a': job}", "{job: 0}", "[('a', job)]"]
VALUES = ["job", *HOLDERS, "[]", "0", "'a'", "None"]
ARGUMENTS = [", ".join(values) for count in range(3) for values in itertools.product(VALUES, repeat=count)]
ARGUMENTS += ["a=job", "[], default=job", "iterable=[job]", "lambda a, b: b, [0], [job]"]
ARGUMENTS += ["*[job]", "*[[job]]", "*('a', job)", "*(None, [job])", "**{'a': job}"]

CONTAINERS = "list tuple set frozenset dict collections.deque collections.OrderedDict".split()
HAVE_EFFECTS = "breakpoint copyright credits eval exec exit help input license open print quit".split()
READ_SCOPES = ["globals", "locals", "vars"]  # README.md says that these aren't followed.
MORE = """
    collections.defaultdict copy.copy copy.deepcopy functools.cache functools.update_wrapper typing.cast
    itertools.chain itertools.chain.from_iterable itertools.islice itertools.zip_longest
    weakref.ref weakref.WeakSet weakref.WeakKeyDictionary weakref.WeakValueDictionary
""".split()
ON_LISTS = "bisect.insort heapq.heappush heapq.heappop heapq.heapify random.choice random.shuffle".split()


def setups():
    """Yields code that may leave the job in `box` or `made`."""
    functions = [name for name in dir(builtins) if name[0].islower() and name not in HAVE_EFFECTS + READ_SCOPES]
    for function, arguments in itertools.product(functions + MORE, ARGUMENTS):
        yield f"made = {function}({arguments})"
    for function, start, more in itertools.product(ON_LISTS, ["[]", "[job]"], ["", "job"]):
        yield f"box = {start}\nmade = {function}(box, {more})"
    for container in CONTAINERS:
        methods = [name for name in dir(run(f"made = {container}")["made"]) if name[0] != "_"]
        uses = [f"made = box.{method}({arguments})" for method in methods for arguments in ARGUMENTS]
        uses += [f"made = box\nmade {sign} {value}" for sign in ("+=", "|=") for value in ("Box([job])", "{'a': job}")]
        uses += ["made = box[:]", "made = [*box]", "made = {**box}", "made = dict(box)", "made = box + box", "made = box | box"]
        kinds = itertools.cycle([f"Box = {container}", f"Box = {container}[object]", f"class Box({container}): pass"])
        for use, start in itertools.product(uses, ["", "[job]", "{'a': job}"]):
            # A method's many calls take turns with the kinds of class.
            for kind in itertools.islice(kinds, 1 if "box." in use and "()" not in use else 3):
                if ("job" in start) != ("job" in use):
                    yield f"{kind}\nbox = Box({start})\n{use}"


def job():
    raise TypeError("these cases only move the job")


def run(setup):
    names = {**MODULES, "job": job}
    exec(setup, names)
    return names


def way_to_job(name, value):
    """Returns code that runs the job, if it's in `value`."""
    if value is job:
        return f"if {name} is job: {name}()"
    if isinstance(value, weakref.ref):
        return way_to_job(f"{name}()", value())
    if isinstance(value, str | type) or not isinstance(value, Iterable):
        return None
    for method, source in [("__iter__", name), ("values", f"{name}.values()")]:
        for item in list(getattr(value, method, list)()):
            if inner := way_to_job(f"in_{name}", item):
                loop = f"for in_{name} in {source} if hasattr({name}, '{method}') else []:"
                return f"{loop}\n{inner}".replace("\n", "\n    ")
    return None


def cases():
    for setup in setups():
        try:
            names = run(setup)
            places = ["made", "box"] if "job" in setup.splitlines()[-1] else ["made"]
            uses = [way_to_job(name, names.get(name)) for name in places]
        except Exception:  # Python refuses most of these calls.
            continue
        yield from ((f"{IMPORTS}\n{setup}", use) for use in uses if use)


exec(IMPORTS, MODULES := {})
found = list(cases())
assert len(found) > 1000, "too few calls kept the job"
compare_cases(found, may_add_labels=True)
