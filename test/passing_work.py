#!/usr/bin/env python3
"""Compares with real runs of each way to list a call's work, against each way to pass it."""

import itertools

from cases import compare_cases

PARAMETERS = "group=None, target=None, name=None, args=(), kwargs={}"
LOGGED = "def logged(method):\n  return lambda *more, **named: method(*more, **named)\n"
BODY = "kit.unlisted_later(lambda: target(*args, **kwargs))"

# In these, C is a library's class, and A is the arguments.
LIBRARY_CALLS = [
    ("", "C(A)"),
    ("class Own(C): pass", "Own(A)"),
    ("class Own(C):\n  def __init__(self): super().__init__(A)", "Own()"),
    ("class Own(C):\n  def __init__(self): C.__init__(self, A)", "Own()"),
    ("def forward(*more, **named): C(*more, **named)", "forward(A)"),
]
OWN_CALLS = [
    (f"def post({PARAMETERS}): {BODY}", "post(A)"),
    (f"class Own:\n  def post(self, {PARAMETERS}): {BODY}", "Own().post(A)"),
    (f"class Own:\n  def post(self, {PARAMETERS}): {BODY}", "Own.post(Own(), A)"),
    (f"{LOGGED}class Own:\n  @logged\n  def post(self, {PARAMETERS}): {BODY}", "Own().post(A)"),
]
ARGUMENTS = [
    "None, job",
    "target=job",
    "None, run, args=(job,)",
    "target=run, args=[job]",
    "target=run, kwargs=dict(then=job)",
]
ONLY_FOR_THREADS = ["None, run, None, (job,)", "None, run, None, (), dict(then=job)"]


def cases(calls, arguments, library=""):
    for (setup, use), passed in itertools.product(calls, arguments):
        yield [part.replace("A", passed).replace("C", library) for part in (f"def run(then): then()\n{setup}", use)]


for owner, work in itertools.product(["kit", "*"], ["", "2", "target", "2 target"]):
    listed = ["thread kit.spawn", f"thread {owner}.Spawned {work}"]
    listed += [f"handoff {name} {work}" for name in (f"{owner}.Posted", "c*.post", "c*.Own.post")]
    compare_cases([*cases(LIBRARY_CALLS, ARGUMENTS, "kit.Posted"), *cases(OWN_CALLS, ARGUMENTS)], listed)

    # Where any position may hold the work, the work's own arguments are taken for more threads.
    compare_cases([*cases(LIBRARY_CALLS, ARGUMENTS, "kit.Spawned")], listed)
    compare_cases([*cases(LIBRARY_CALLS, ONLY_FOR_THREADS, "kit.Spawned")], listed, may_add_labels="2" not in work)
