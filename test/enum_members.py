#!/usr/bin/env python3
"""Compares with real runs of each kind of enum, each way to get a member and each way to use it."""

import itertools
import textwrap

from cases import compare_cases

HEADS = [
    *(f"import enum\nclass Mode(enum.{base}):" for base in ("Enum", "IntEnum", "Flag", "IntFlag")),
    "import enum\nclass Mode(enum.StrEnum):",
    "import enum\nclass Mode(int, enum.ReprEnum):",
    "from enum import Enum as Base, unique\n@unique\nclass Mode(Base):",
    "from enum import *\nclass Base(Enum): pass\nclass Mode(Base):",
]
MEMBERS = ["HOT = auto()", "HOT: object = auto()", "HOT, COLD = auto(), auto()"]

# In these, U is the use of `mode`.
WAYS = [
    "mode = Mode.HOT; U",
    "mode = Mode['HOT']; U",
    "mode = Mode['hot'.upper()]; U",
    "mode = Mode(Mode.HOT.value); U",
    "mode = getattr(Mode, 'HOT'); U",
    "mode = Mode.__members__['HOT']; U",
    "mode, *_ = Mode; U",
    "mode = list(Mode)[0]; U",
    "for mode in Mode: U; break",
]

# What's in the class, what the main thread does, and what a thread then does with the member.
USES = [
    ("def paint(self): self.draw()\ndef draw(self): job()", "", "mode.paint()"),
    ("def paint(self, first, second): first()", "", "mode.paint(job, other)"),
    ("paint = lambda self, unused: job()", "", "mode.paint(other)"),
    ("@property\ndef color(self): job()", "", "mode.color"),
    ("def __call__(self): job()", "", "kit.now(mode)"),
    ("def __init__(self, value): self.then = job", "", "mode.then()"),
    ("", "Mode.HOT.then = job", "mode.then()"),
]

# Each member has a callback of its own.
VALUES = [
    ("HOT = 1, job\nCOLD = 2, other\ndef __init__(self, _, then): self.then = then", ".then()"),
    ("HOT = [job]\nCOLD = [other]\ndef __init__(self, jobs): self.jobs = jobs", ".jobs[0]()"),
    ("HOT = job, other\nCOLD = other, job", ".value[0]()"),
    ("HOT = job,\nCOLD = other,\ndef __new__(cls, then): made = object.__new__(cls); made.then = then; return made", ".then()"),
]


def define(head, body):
    return f"from enum import auto\n{head}\n{textwrap.indent(body, '    ')}\n"


cases = [
    (define(head, f"{members}\n{body}") + setup, way.replace("U", use))
    for head, members, way, (body, setup, use) in itertools.product(HEADS, MEMBERS, WAYS, USES)
]
cases += [
    (define(head, body), member + use)
    for head, member, (body, use) in itertools.product([HEADS[0], HEADS[-1]], ["Mode.HOT", "Mode['HOT']"], VALUES)
]
cases += [(define(head, "HOT = auto()\ndef __init__(self, value): job()"), "Mode.HOT, Mode['HOT'], *Mode") for head in HEADS]
compare_cases(cases)
