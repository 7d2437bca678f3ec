#!/usr/bin/env python3
"""Compares the built program with real runs of random exhibits and random lists of calls.

The list has each declaration in one of its spellings, such as `*.after` or `kit.Widget.text=`, and in
any order. Some of them overlap, so that a handoff or a thread start has to win over main-only.
With all the spellings at once, the list's order mustn't change the report.
"""

import random
import re

from checker import report_with, write
from real_runs import compare_and_cure

EXHIBITS, FUNCTIONS = 60, 7

# One spelling is drawn from each row.
DECLARATIONS = [
    ["thread kit.spawn", "thread *.spawn job 1", "thread kit.sp*n"],
    ["thread kit.Thread", "thread *.Thread"],
    ["thread *.Timer 2 function", "thread kit.Timer function 2"],
    ["thread *.when_pressed=", "thread kit.Widget.when_pressed=", "thread *.when_*="],
    ["handoff kit.later", "handoff *.later 1"],
    ["handoff *.after 2", "handoff *.after", "handoff kit.Widget.after 2", "handoff kit.*.af* 2"],
    ["handoff *.on_idle=", "handoff kit.Widget.on_idle="],
    ["handoff app.post", "handoff app.post 1 job"],
    ["handoff kit.mainthread", "handoff *.mainthread"],
    ["main-only kit.draw", "main-only *.draw"],
    ["main-only *.config", "main-only kit.Widget.con*", "main-only kit.Widget.*"],
    ["main-only *.text=", "main-only kit.Widget.text=", "main-only kit.Widget.*="],
]

OVERLAPPING = [line for spellings in DECLARATIONS for line in spellings]
OVERLAPPING += ["thread kit.T* 1", "handoff *.aft* 3", "background app.f3", "background *.run", "waits app.f5", "waits *.now"]

PRELUDE = """\
import functools, types, kit
class Panel(kit.Widget): pass
class Worker(kit.Thread):
    def __init__(self, job):
        self.job = job
    def run(self):
        self.job()
def post(job):
    kit.unlisted_later(job)
def tell(job):
    job()
window, panel, widgets = kit.Widget(), Panel(), [kit.Widget()]
ui = types.SimpleNamespace(score=kit.Widget())
defer, paint = window.after, panel.config
"""

# In these, W is a widget and F is a function.
WIDGETS = ["window", "panel", "widgets[0]", "ui.score", "kit.Widget()"]
UPDATES = ["kit.draw()", "W.config()", "paint()", "W.text = 1", "setattr(W, 'text', 1)"]
HARMLESS = ["W.text", "dict().update()", "W.after(0, W.config)", "kit.later(paint)"]
CALLS = ["F()", "tell(F)", "kit.now(F)"]
THREADS = [
    "kit.spawn(F)",
    "kit.Timer(1, F)",
    "kit.Timer(1, function=F)",
    "Worker(F).start()",
    "W.when_pressed = F",
    "setattr(W, 'when_pressed', F)",
]
HANDOFFS = [
    "W.after(0, F)",
    "W.after(0, tell, F)",
    "W.after(*(0, F))",
    "getattr(W, 'after')(0, F)",
    "functools.partial(W.after, 0)(F)",
    "defer(0, F)",
    "W.on_idle = F",
    "post(F)",
    "post(job=F)",
    "on_main_F()",
]


def make_exhibit(rng):
    """Each function is used by an earlier one, and a few uses are between any two."""
    bodies = [rng.choices(UPDATES + HARMLESS, k=rng.randrange(4)) for _ in range(FUNCTIONS)]
    uses = [(rng.randrange(used), used) for used in range(1, FUNCTIONS)]
    uses += [(rng.randrange(FUNCTIONS), rng.randrange(FUNCTIONS)) for _ in range(FUNCTIONS)]
    lines = PRELUDE.splitlines()
    for user, used in uses:
        form = rng.choice(rng.choice([CALLS, THREADS, HANDOFFS]))
        bodies[user].append(form.replace("F", f"f{used}"))
        if form == "on_main_F()":
            lines += ["@kit.mainthread", f"def on_main_f{used}():", f"    f{used}()"]
    for number, body in enumerate(bodies):
        lines += [f"def f{number}():", "    if kit.note(): return"]
        lines += ["    " + re.sub(r"\bW\b", lambda _: rng.choice(WIDGETS), statement) for statement in body]
    return lines + ["f0()"]


cured = 0
for seed in range(EXHIBITS):
    rng = random.Random(seed)
    calls = [rng.choice(spellings) for spellings in rng.sample(DECLARATIONS, len(DECLARATIONS))]
    before, _ = compare_and_cure({"kiosk/app.py": make_exhibit(rng)}, calls)
    cured += bool(before.violations)

    write({"kiosk/app.py": make_exhibit(rng)})
    in_order, shuffled = report_with(OVERLAPPING), report_with(rng.sample(OVERLAPPING, len(OVERLAPPING)))
    assert in_order.without_unused_lines() == shuffled.without_unused_lines(), seed

assert cured > EXHIBITS / 2, "too few exhibits had a violation to cure"
