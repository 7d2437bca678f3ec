#!/usr/bin/env python3
"""Compares with real runs of a handoff that's given a gauge beside a callback, in any two holders.

Its body shows the gauge on the caller's thread, and passes the callback on in a way that isn't listed.
"""

import itertools

from cases import compare_cases

PRELUDE = """\
import collections, types
Pair = collections.namedtuple("Pair", "a b")
class Gauge:
    def show(self): job()
"""

# A holder of A and B, and a way to get them both back from H.
HOLDERS = [
    ("(A, B)", "H"),
    ("[(A, B)]", "H[0]"),
    ("[(A, B)]", "H[:].pop()"),
    ("[[A], [B]]", "next(zip(*H))"),
    ("collections.deque([(A, B)])", "H.popleft()"),
    ("{'a': A, 'b': B}", "H['a'], H['b']"),
    ("dict(a=A, b=B)", "(lambda a, b: (a, b))(**H)"),
    ("Pair(A, B)", "H"),
    ("Pair(A, B)", "H.a, H.b"),
    ("types.SimpleNamespace(a=A, b=B)", "H.a, H.b"),
]
HASHED = [("{(A, B)}", "H.pop()"), ("{A: B}", "H.popitem()"), ("{(A, 1): B}", "[*H][0][0], *H.values()")]
CALLS = ["post({})", "post(given={})", "post(*[{}])"]


def make_case(outer, inner, call):
    packed = outer[0].replace("B", "None").replace("A", inner[0].replace("A", "Gauge()").replace("B", "other"))
    body = [
        f"held, _ = {outer[1].replace('H', 'given')}",
        f"gauge, work = {inner[1].replace('H', 'held')}",
        "gauge.show()",
        "kit.unlisted_later(work)",
    ]
    return f"{PRELUDE}def post(given): {'; '.join(body)}", call.format(packed)


cases = list(itertools.starmap(make_case, itertools.product([("A", "H, None"), *HOLDERS], HOLDERS + HASHED, CALLS)))
for work in ("", "1", "given"):
    compare_cases(cases, ["thread kit.spawn", f"handoff c*.post {work}"])
