#!/usr/bin/env python3
"""Compares the built program with real runs of random exhibits that keep callbacks in records.

Every record has the fields a, b and c. One thread makes it, and each field is used by a thread of
its own, or by none. However a callback is put in and taken out, only that thread may run it.
"""

import random
import re

from real_runs import compare

EXHIBITS, RECORDS = 40, 6

# In all of these, N is the record's number. R is its class, and r is the record.
NAMESPACES = [
    "RN = types.SimpleNamespace",
    "from types import SimpleNamespace as RN",
    "class RN(types.SimpleNamespace): pass",
    "class RN(types.SimpleNamespace):\n    def __init__(self, **fields):\n        super().__init__(**fields)",
]
TUPLES = [
    "RN = collections.namedtuple('R', 'a b c')",
    "RN = collections.namedtuple('R', 'a, b,c')",
    "RN = collections.namedtuple('R', ['a', 'b', 'c'])",
    "RN = collections.namedtuple('R', 'a b c'.split())",
    "RN = collections.namedtuple(field_names=('a', 'b', 'c'), typename='R')",
    "FIELDSN = 'a', 'b', 'c'\nRN = collections.namedtuple('R', FIELDSN)",
    "RN = typing.NamedTuple('R', [('a', object), ('b', object), ('c', object)])",
    "class RN(typing.NamedTuple):\n    a: object\n    b: object\n    c: object",
    "class RN(collections.namedtuple('R', 'a b c')): pass",
    "class RN(collections.namedtuple('R', 'b a c')):\n    def __new__(cls, a, b, c):\n        return super().__new__(cls, b, a, c)",
]

MAKE_ANY = [
    "rN = RN(a=aN, b=bN, c=cN)",
    "rN = RN(c=cN, **{'b': bN, 'a': aN})",
    "rN = functools.partial(RN, b=bN)(a=aN, c=cN)",
]
MAKE_NAMESPACE = [
    "rN = RN(a=aN); rN.b = bN; setattr(rN, 'c', cN)",
    "rN = RN(c=cN, **vars(RN(a=aN, b=bN)))",
    "rN = RN(); rN.__dict__.update(a=aN, b=bN, c=cN)",
]
MAKE_TUPLE = [
    "rN = RN(aN, bN, cN)",
    "rN = RN(aN, c=cN, b=bN)",
    "rN = RN(aN, *(bN, cN))",
    "rN = RN._make([aN, bN, cN])",
    "rN = RN(aN, spareN, cN)._replace(b=bN)",
    "rN = RN(**RN(aN, bN, cN)._asdict())",
]

# Each of these puts the field F, whose position is P or E from the end, in `job`. T unpacks just it.
TAKE_ANY = [
    "job = rN.F",
    "job = getattr(rN, 'F')",
    "job = [rN][0].F",
    "match rN:\n        case RN(F=job): pass",
]
TAKE_NAMESPACE = ["job = vars(rN)['F']"]
TAKE_TUPLE = [
    "job = rN[P]",
    "job = rN[E]",
    "T = rN",
    "for T in [rN]: pass",
    "job = (lambda T: job)(*rN)",
    "job = rN._asdict()['F']",
    "match rN:\n        case T: pass",
    "match rN:\n        case RN(T): pass",
]
STARRED = {"a": "job, *_ = rN", "b": "_, *jobs, _ = rN; job = jobs[0]", "c": "*_, job = rN"}
USES = ["job()", "job()", "kit.later(job)", "kit.spawn(job)", "pass"]


def choose_class(rng):
    """Returns a class's definition, a way to make it, its fields in order, and whether it's a tuple."""
    is_tuple = rng.random() < 0.7
    definition = rng.choice(TUPLES if is_tuple else NAMESPACES)
    make = rng.choice(MAKE_ANY + (MAKE_TUPLE if is_tuple else MAKE_NAMESPACE))
    while "__new__" in definition and "_make" in make:  # That would swap a and b.
        make = rng.choice(MAKE_TUPLE)
    return definition, make, "bac" if "__new__" in definition else "abc", is_tuple


def choose_take(rng, order, at, is_tuple):
    take = rng.choice(TAKE_ANY + (TAKE_TUPLE + [STARRED["abc"[at]]] * 2 if is_tuple else TAKE_NAMESPACE))
    target = ", ".join("job" if other == order[at] else f"_{other}" for other in order)
    words = {"F": order[at], "P": str(at), "E": str(at - 3), "T": target}
    return re.sub(r"\b[FPET]\b", lambda word: words[word[0]], take)


def make_record(rng):
    definition, make, order, is_tuple = choose_class(rng)
    lines = [f"def {name}N():\n    kit.note()\n    kit.draw()" for name in ["a", "b", "c", "spare"]]
    lines += [definition, f"def makeN():\n    global rN\n    {make}", rng.choice(["makeN()", "kit.spawn(makeN)"])]
    for at, field in enumerate(order):
        take = choose_take(rng, order, at, is_tuple)
        lines += [f"def use_{field}N():\n    {take}\n    {rng.choice(USES)}"]
        lines += [rng.choice([f"use_{field}N()", f"kit.spawn(use_{field}N)"])]
    return "\n".join(lines)


if __name__ == "__main__":
    for seed in range(EXHIBITS):
        rng = random.Random(seed)
        records = [re.sub(r"N\b", str(number), make_record(rng)) for number in range(RECORDS)]
        compare({"kiosk/app.py": "\n".join(["import collections, functools, types, typing, kit", *records]).splitlines()})
