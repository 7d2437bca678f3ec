#!/usr/bin/env python3
"""Compares with real runs of random families of classes, whose methods hide or lead on to each other.

Each `go` may end the call, pass it on with other arguments, or hand it off. So its labels, and the jobs', show just
which methods Python came to, and in what order.
"""

import random

from real_runs import USUAL_CALLS, Kit, compare

EXHIBITS, FAMILIES, CLASSES = 4, 100, 6

PRELUDE = """\
import dataclasses, typing, kit
def job():
  kit.note()
def other():
  kit.note()
"""

# A handoff counts even in a method that nothing calls, so it's reached by way of an argument.
METHOD = "def go(self, via, first, second):\n    kit.note()\n    "
BODIES = [
    "pass",
    METHOD + "first()",
    METHOD + "super().go(via, second, first)",
    METHOD + "super(SELF, self).go(via, first, second)",
    METHOD + "super(BASE, self).go(via, second, first)",
    METHOD + "via.Widget().after(0, super().go, via, first, second)",
]


def make_classes(rng, body_for):
    names, lines = ["kit.Widget"], []
    for number in range(CLASSES):
        bases = rng.sample(names, rng.randint(2 if number == CLASSES - 1 else 0, min(3, len(names))))
        skipped = next((base for base in bases if base != "kit.Widget"), "SELF")
        body = body_for(number, bases).replace("BASE", skipped).replace("SELF", f"C{number}")
        lines.append(f"class C{number}({', '.join(bases)}):\n  {body}\n")
        names.append(f"C{number}")
    return "".join(lines), names[-1]


def with_methods(rng):
    classes, last = make_classes(rng, lambda _, bases: rng.choice(BODIES + ["go: typing.Callable"] * (not bases)))
    return f"{classes}class Heir({last}): pass\n", f"{rng.choice([last, 'Heir'])}().go(kit, job, other)"


def with_fields(rng):
    classes, last = make_classes(rng, lambda number, _: f"f{number}: object = int")
    arguments = ["int"] * rng.randrange(CLASSES) + ["job"]
    use = f"{last}({', '.join(arguments)}).f{rng.randrange(CLASSES)}()"
    return classes.replace("class ", "@dataclasses.dataclass(frozen=True)\nclass "), use


def make_module(rng):
    make = rng.choice([with_methods, with_methods, with_fields])
    while True:
        classes, use = make(rng)
        source = f"{PRELUDE}{classes}def poll():\n  {use}\n"
        trial = source.replace(", kit\n", "\n").replace("via.Widget().after(0, super().go, ", "super().go(")
        try:
            exec(f"{trial}poll()", {"kit": Kit(), "__name__": __name__})
        except (TypeError, AttributeError):  # Python refuses that order of bases, or the call leads nowhere.
            continue
        return f"{source}kit.spawn(poll)".splitlines()


for seed in range(EXHIBITS):
    rng = random.Random(seed)
    exhibit = {"kiosk/app.py": [f"import c{number}" for number in range(FAMILIES)]}
    exhibit |= {f"kiosk/c{number}.py": make_module(rng) for number in range(FAMILIES)}
    compare(exhibit, [*USUAL_CALLS, "handoff kit.Widget.after 2"])
