#!/usr/bin/env python3
"""Compares with real runs of random families of classes, whose methods a library calls by their names.

The library asks Python itself for each class's bases, and for what an instance finds under each name.
"""

import inspect
import os
import random
from fnmatch import fnmatchcase
from pathlib import Path

from real_runs import USUAL_CALLS, Kit, compare_and_cure, report_name

EXHIBITS, JOBS, MIXINS, CLASSES = 60, 5, 3, 5

PATTERNS = [
    "kit.Reader.on_line", "kit.Reader.on_*", "k*.*.on_card", "*.Watcher.on_*", "*.on_stream", "app.C0.on_*",
    "app.C3.on_line", "*.M1.on_*", "app.job0", "app.on_*", "kit.Unused.on_line",
]
HEAD = """\
import kit
def counted(method):
    def wrapper(*more, **named):
        kit.note()
        return method(*more, **named)
    return wrapper
def listed(method):
    return method""".splitlines()


def fits(pattern, name):
    wanted, parts = pattern.split("."), name.split(".")
    if wanted[0] == "*":
        parts = parts[-len(wanted) :]
    return len(parts) == len(wanted) and all(map(fnmatchcase, parts, wanted))


def label_of(entry):
    code = entry.__code__
    source = Path(code.co_filename).read_text().splitlines()[code.co_firstlineno - 1 :]
    line = code.co_firstlineno + [text.strip().startswith("@") for text in source].index(False)
    return f"{report_name(code)}@{os.path.relpath(code.co_filename)}:{line}"


def call_and_resume(entry):
    result = entry(None)
    if inspect.iscoroutine(result):
        list(result.__await__())
    elif inspect.isgenerator(result):
        list(result)


def serve(kit, module):
    """Calls all that the background lines fit, each on its own thread.

    The rest is run on no thread, since a handoff counts even if nothing calls the code that it's in.
    """
    lines = [line.split() for line in Path("calls").read_text().splitlines()]

    def is_listed(*names):
        return any(fits(pattern, name) for role, pattern in lines if role == "background" for name in names)

    def call(entry, *names):
        kit.run_on(label_of(entry) if is_listed(*names) else None, lambda: call_and_resume(entry))

    for name, value in module.items():
        if name.startswith(("job", "on_")):
            call(value, f"app.{name}")
    for own in filter(inspect.isclass, module.values()):
        bases = [f"{'kit' if hasattr(Kit, base.__name__) else 'app'}.{base.__name__}" for base in own.__mro__[:-1]]
        for instance in [made for made in module["made"] if type(made) is own] or [own()]:
            for name in dir(own):
                if name.startswith(("on_", "paint")):
                    call(getattr(instance, name), *(f"{base}.{name}" for base in bases))

    kit.labels = {name: threads - {None} for name, threads in kit.labels.items() if threads != {None}}
    kit.violations = {(place, thread) for place, thread in kit.violations if thread}


def ignore(self, event):
    pass


Kit.serve = serve
for library in ("Reader", "Watcher", "Other"):
    setattr(Kit, library, type(library, (), {"on_line": ignore, "on_card": ignore}))


def define(rng, head, actions, decorator=None):
    actions = [*actions, "kit.draw()", f"job{rng.randrange(JOBS)}()", f"kit.later(job{rng.randrange(JOBS)})"]
    return [*filter(None, [decorator]), f"{head}:", "    kit.note()", *(f"    {each}" for each in rng.sample(actions, 2))]


def entry_methods(rng, actions, mixin=None):
    lines = []
    for name in rng.sample(["on_line", "on_card"], rng.randint(0, 2)):
        forwards = [f"super({mixin}, self).{name}(event)"] * 3 if mixin else []
        decorator = rng.choice([None, None, "@listed", "@staticmethod", "@counted", "@kit.mainthread"])
        head = f"def {name}(event)" if decorator == "@staticmethod" else f"def {name}(self, event)"

        # Behind a wrapper, all the calls of a method share their self, so the report may have more labels.
        lines += define(rng, head, actions + forwards if decorator in (None, "@listed") else [], decorator)
        if rng.random() < 0.2:
            lines.append(f"{name}_again = {name}")
    if rng.random() < 0.4:
        word, end = rng.choice([("async def", []), ("def", ["    yield"])])
        lines += define(rng, f"{word} on_stream(self, event)", [], rng.choice([None, "@counted"])) + end
    return lines


def make_exhibit(rng):
    lines = list(HEAD)
    for number in range(JOBS):
        actions = ["pass", "kit.draw()", *(f"job{earlier}()" for earlier in range(number))]
        lines += [f"def job{number}(event=None):", "    kit.note()", *(f"    {each}" for each in rng.choices(actions, k=2))]
    lines += define(rng, "def on_scan(event, done=job1)", ["done()"], rng.choice([None, "@listed", "@counted"]))

    def add_class(head, body):
        lines.extend([f"class {head}:", *(f"    {line}" for line in body or ["pass"])])

    for number in range(MIXINS):
        add_class(f"M{number}(kit.Other)", entry_methods(rng, [], f"M{number}"))

    mixins = [f"M{number}" for number in range(MIXINS)]
    rng.shuffle(mixins)
    for number in range(CLASSES):
        base = rng.choice(["kit.Reader", "kit.Watcher", *(f"C{earlier}" for earlier in range(number))])
        body = entry_methods(rng, ["self.paint()", "self.then()"])
        if base.startswith("kit."):
            body += ["def __init__(self, then=lambda: None):", "    self.then = then"]
        if base.startswith("kit.") or rng.random() < 0.5:
            body += define(rng, "def paint(self, event=None)", [])
        taken = [mixins.pop() for _ in range(rng.randint(0, min(2, len(mixins))))]
        add_class(f"C{number}({', '.join([*taken, base, 'kit.Other'])})", body)

    made = [f"C{rng.randrange(CLASSES)}(job{rng.randrange(JOBS)})" for _ in range(rng.randint(0, 3))]
    return {"kiosk/app.py": [*lines, f"made = [{', '.join(made)}]", "for each in made:", "    each.paint()", "kit.serve(globals())"]}


frozen = 0
for seed in range(EXHIBITS):
    rng = random.Random(seed)
    calls = [*USUAL_CALLS, "handoff kit.mainthread", *(f"background {pattern}" for pattern in rng.sample(PATTERNS, rng.randint(1, 4)))]
    before, _ = compare_and_cure(make_exhibit(rng), calls)
    frozen += bool(before.violations)
assert EXHIBITS / 2 < frozen < EXHIBITS, frozen
