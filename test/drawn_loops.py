#!/usr/bin/env python3
"""Compares the built program with real runs of random exhibits whose workers loop over their jobs.

However a loop is written, and whichever thread made its iterator, the jobs and the function that
fetches them run on the thread that loops. No suggested handoff may move the fetching to the main thread.
"""

import random
import re

from real_runs import compare_and_cure

EXHIBITS, WORKERS = 40, 4

# In all of these, N is the worker's number. Each source returns jobN, and then None.
SOURCES = [
    "queueN.get",
    "readN",
    "lambda: readN()",
    "functools.partial(queueN.get, timeout=1)",
    "functools.partial(readN, 1)",
    "PortN().take",
    "PortN()",
]

# An iterator over the source S, and how one of its items is unpacked.
ITERATORS = [
    ("iter(S, None)", "job"),
    ("iter(S, None)", "job"),
    ("builtins.iter(S, None)", "job"),
    ("iter(iter(S, None))", "job"),
    ("itertools.chain(iter(S, None), [])", "job"),
    ("filter(None, iter(S, None))", "job"),
    ("map(lambda item: item, iter(S, None))", "job"),
    ("enumerate(iter(S, None))", "(_, job)"),
    ("zip(iter(S, None), range(9))", "(job, _)"),
]

# A loop over the iterator I, which unpacks each item as T and then does U.
LOOPS = [
    "for T in I:\n        U",
    "for T in I:\n        U",
    "for T in list(I):\n        U",
    "for T in [*I]:\n        U",
    "for T in [item for item in I]:\n        U",
    "for T in Stream(I):\n        U",
    "T = next(I)\n    U",
]
USES = ["job()", "job()", "kit.later(job)", "kit.spawn(job)"]

WORKER = """\
def jobN():
    kit.note()
    kit.draw()
def readN(timeout=None):
    kit.note()
    return queueN.get()
class PortN:
    def take(self):
        return readN()
    __call__ = take
queueN = queue.Queue()
queueN.put(jobN)
queueN.put(None)
{early}
def loopN():
    kit.note()
    {loop}
    kit.draw()
    kit.draw()
def workN():
    kit.note()
    loopN()
{start}
"""

PRELUDE = """\
import builtins, functools, itertools, queue, kit
class Stream:
    def __init__(self, items):
        self.items = items
    def __iter__(self):
        return self.items
"""


def make_worker(rng):
    iterator, target = rng.choice(ITERATORS)
    iterator = iterator.replace("S", rng.choice(SOURCES))
    early, looped = rng.choice([("", iterator), (f"madeN = {iterator}", "madeN")])
    loop = rng.choice(LOOPS).replace("T", target).replace("U", rng.choice(USES)).replace("I", looped)
    return WORKER.format(early=early, loop=loop, start=rng.choice(["kit.spawn(workN)"] * 3 + ["workN()"]))


def reads_on_main(kit):
    return {name for name, threads in kit.labels.items() if name.startswith("app.read") and "main" in threads}


if __name__ == "__main__":
    for seed in range(EXHIBITS):
        rng = random.Random(seed)
        workers = [re.sub(r"N\b", str(number), make_worker(rng)) for number in range(WORKERS)]
        lines = (PRELUDE + "".join(workers)).splitlines()
        before, after = compare_and_cure({"kiosk/app.py": lines})
        assert reads_on_main(after) == reads_on_main(before), "\n".join(lines)
