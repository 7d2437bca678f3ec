#!/usr/bin/env python3
"""Compares with real runs of each way to leave work until an item is drawn, against each way to draw it.

The main thread draws the first item, since the work counts where it's written too. Only it runs `other`.
"""

import itertools

from cases import compare_cases

PRELUDE = """\
import itertools
def lines():
    yield job()
    yield job()
def connect():
    other()
    return [1, 2]
def lazily(work): return map(work, [1, 2])
class Port:
    left = 2
    def __iter__(self):
        other()
        return self
    def __next__(self):
        if not self.left: raise StopIteration
        self.left -= 1
        job()
    level = property(job)
    __add__ = job
class Stream:
    def __iter__(self): return made
def relay(): yield from made
"""
MAKERS = [
    "map(job, connect())",
    "map(*(job, connect()))",
    "map(lambda _, work: work(), connect(), [job, job])",
    "filter(lambda _: not job(), connect())",
    "(lazily(other), lazily(job), other())[1]",
    "map(str, lines())",
    "map(str, Port())",
    "(job() for _ in connect())",
    "(work() for work in [job, job])",
    "(1 for _ in connect() if not job())",
    "(1 for _ in connect() for _ in [job()])",
    "(list(job() for _ in [1]) for _ in connect())",
    "(list(map(job, [1])) for _ in connect())",
    "(kit.now(job) for _ in connect())",
    "([job(), kit.later(other)] for _ in [1, 2])",
    "(Port().level for _ in connect())",
    "(Port() + 1 for _ in connect())",
    "(line for line in lines())",
    "(line for line in Port())",
]
WRAPPERS = ["{}", "enumerate({})", "zip({})", "itertools.chain({})", "iter({})", "map(str, {})", "(item for item in {})"]
DRAWS = [
    "for _ in made: pass",
    "for _ in Stream(): pass",
    "next(made)",
    "made.__next__()",
    "kit.now(made.__next__)",
    "list(relay())",
    "[_] = made",
    "[1 for _ in made]",
    "sum(1 for _ in made)",
    "(lambda *items: None)(*made)",
    "'end' in made",
]

cases = itertools.product(MAKERS, WRAPPERS, DRAWS)
compare_cases([(f"{PRELUDE}made = {wrapper.format(maker)}\nnext(made)", draw) for maker, wrapper, draw in cases])
