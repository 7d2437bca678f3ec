#!/usr/bin/env python3
"""Compares with real runs of each way to inherit a library's __enter__, and to use what it gives."""

import itertools
import re

from cases import compare_cases
from real_runs import USUAL_CALLS, Kit, Widget


class Port:
    after = Widget.after

    def __enter__(self):
        return self

    async def __aenter__(self):
        return self

    def __exit__(self, *failure):
        pass

    async def __aexit__(self, *failure):
        pass


Kit.Port = Port

PRELUDE = """\
import asyncio
class Weighs:
  def weigh(self, then=job, never=None): then()
class Decoy:
  def weigh(self, *more): other()
class Real(Weighs, kit.Port): pass
"""
CLASSES = [
    "class Scale(kit.Port): weigh = Weighs.weigh",
    "class Scale(kit.Port, Weighs): pass",
    "class Scale(Real): pass",
    "class Scale(Real):\n  def __enter__(self): return super().__enter__()",
    "class Scale(Real):\n  def __enter__(self): return Real.__enter__(self)",
    "class Scale(Real):\n  def __enter__(self): return kit.Port.__enter__(self)",
    "class Logged:\n  def __enter__(self): return super().__enter__()\nclass Scale(Logged, Real): pass",
    "class Scale(Decoy, kit.Port):\n  def __enter__(self): super().__enter__(); return Real()",
]
USES = ["scale.weigh()", "scale.weigh(job, other)"]
LISTS = [[], ["handoff kit.Port.after 2"], ["handoff kit.Port.*"], ["handoff *.after 2", "thread *.__*enter__"]]


def make_case(classes, use, is_async):
    statement = f"with Scale() as scale: {use}"
    if not is_async:
        return PRELUDE + classes, statement
    classes = re.sub(r"\S+\.__enter__", r"await \g<0>", classes).replace("def __enter__", "async def __enter__")
    return f"{PRELUDE}{classes.replace('enter', 'aenter')}\nasync def go():\n  async {statement}", "asyncio.run(go())"


for listed in LISTS:
    uses = USES + ["scale.after(0, job)"] * bool(listed)
    compare_cases(list(itertools.starmap(make_case, itertools.product(CLASSES, uses, [False, True]))), USUAL_CALLS + listed)
