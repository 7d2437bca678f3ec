"""Compares the built program, $PROGRAM, with what really happens when an exhibit runs.

The exhibit is run by Python, with a stand-in library that keeps track of the current thread. The
labels and violations have to be exactly those seen, and each route has to be a chain of calls that
its thread made. An exhibit is a dict of paths and their lines, and the first is its script. A
function's label is compared if it begins with kit.note().
"""

import importlib
import os
import re
import runpy
import sys
from collections import defaultdict
from pathlib import Path
from types import CoroutineType, GeneratorType

from checker import replace_exhibit, report_with

sys.dont_write_bytecode = True

USUAL_CALLS = ["thread kit.spawn", "handoff kit.later", "main-only kit.draw"]


def is_exhibit(frame):
    return "kiosk" in frame.f_code.co_filename.split(os.sep)


def exhibit_frame(frame):
    """Returns the nearest frame of the exhibit's own functions. A comprehension isn't one."""
    while not is_exhibit(frame) or frame.f_code.co_name == "<listcomp>":
        frame = frame.f_back
    return frame


def place(frame):
    frame = exhibit_frame(frame)
    return f"{os.path.relpath(frame.f_code.co_filename)}:{frame.f_lineno}"


def report_name(code):
    root = "." if Path("kiosk/__init__.py").exists() else "kiosk"
    module = os.path.relpath(code.co_filename, root).removesuffix(".py").removesuffix("/__init__")
    return f"{module.replace('/', '.')}.{code.co_qualname.replace('.<locals>', '')}"


class Widget:
    def after(self, delay, job, *arguments):
        sys.modules["kit"].later(lambda: job(*arguments))

    def config(self):
        sys.modules["kit"].draw()

    def __setattr__(self, name, value):
        kit = sys.modules["kit"]
        {"text": lambda _: kit.draw(), "when_pressed": kit.spawn, "on_idle": kit.later}[name](value)

    text = ""


class Thread:
    def start(self):
        sys.modules["kit"].spawn(self.run)


class Spawned:
    """It takes the arguments that threading.Thread does, and starts at once."""

    def __init__(self, group=None, target=None, name=None, args=(), kwargs={}):
        sys.modules["kit"].run_on(self.thread_for(target), lambda: target(*args, **kwargs))

    def thread_for(self, target):
        return f"{report_name(target.__code__)}@{place(sys._getframe())}"


class Posted(Spawned):
    def thread_for(self, target):
        return "main"


class Kit:
    """Runs everything at once, but under the name of the thread that would have run it."""

    __all__ = ["spawn"]
    Widget, Thread, Spawned, Posted = Widget, Thread, Spawned, Posted

    def __init__(self):
        self.thread, self.labels, self.violations = "main", defaultdict(set), set()
        self.calls = set()

    def record_call(self, frame, callee):
        self.calls.add((self.thread, place(frame), report_name(exhibit_frame(frame).f_code), callee))

    def profile(self, frame, event, result):
        if event == "call" and self.thread != "main" and is_exhibit(frame):
            self.record_call(frame.f_back, report_name(frame.f_code))

        # A route to what a wrapper returns for a library to resume goes through that wrapper.
        if event == "return" and is_exhibit(frame) and not is_exhibit(frame.f_back):
            if type(result) in (GeneratorType, CoroutineType):
                self.record_call(frame, report_name(getattr(result, "gi_code", None) or result.cr_code))

    def run_on(self, thread, job):
        before, self.thread = self.thread, thread
        job()
        self.thread = before

    def now(self, job):
        job()

    def later(self, job):
        self.run_on("main", job)

    unlisted_later = later

    def mainthread(self, job):
        return lambda *more: self.later(lambda: job(*more))

    def Timer(self, delay, function):
        self.spawn(function)

    def spawn(self, job):
        self.run_on(f"{report_name(job.__code__)}@{place(sys._getframe(1))}", job)

    def note(self):
        """Returns whether this thread has been here before, so that a cycle of calls can end."""
        threads = self.labels[report_name(sys._getframe(1).f_code)]
        is_repeat = self.thread in threads
        threads.add(self.thread)
        return is_repeat

    def draw(self):
        if self.thread != "main":
            self.violations.add((place(sys._getframe(1)), self.thread))
            self.record_call(sys._getframe(1), "screen")


def run_script(script):
    modules, path = set(sys.modules), list(sys.path)
    kit = sys.modules["kit"] = Kit()
    sys.path[:0] = [os.path.dirname(script), "."]
    importlib.invalidate_caches()
    sys.setprofile(kit.profile)
    runpy.run_path(script)
    sys.setprofile(None)
    sys.path[:] = path
    for name in set(sys.modules) - modules:
        del sys.modules[name]
    return kit


def false_steps(report, kit):
    """Yields each step of the report's routes that isn't a call that the one before it really made."""
    for update, thread, [(start, entry), *steps] in report.violations:
        if f"{entry}@{start}" != thread:
            yield thread, start, entry
        caller = entry
        for site, callee in [*steps, (update, "screen")]:
            if (thread, site, caller, callee) not in kit.calls:
                yield thread, site, callee
            caller = callee


def compare(exhibit, calls=USUAL_CALLS):
    """Returns the places where handoffs are suggested, and the Kit of the real run."""
    replace_exhibit(exhibit)
    report = report_with(calls)
    kit = run_script(next(iter(exhibit)))

    labels = {
        name: set(threads)
        for path, line, name, threads in report.functions
        if threads and "kit.note()" in "".join(exhibit[path][line : line + 1])
    }
    violations = {(violation.place, violation.thread) for violation in report.violations}
    expected = (int(bool(kit.violations)), dict(kit.labels), kit.violations)
    source = "\n".join(f"# {path}\n" + "\n".join(lines) for path, lines in {"calls": calls, **exhibit}.items())
    differing = {name: kit.labels.get(name) for name in {*labels, *kit.labels} if labels.get(name) != kit.labels.get(name)}
    message = f"{source}\n{report.text}\nReal labels: {differing}. In just one: {violations ^ kit.violations}"
    assert (report.exit_code, labels, violations) == expected, message
    assert not (steps := list(false_steps(report, kit))), f"{source}\n{report.text}\n{steps}"
    return report.suggestions, kit


def compare_and_cure(exhibit, calls=USUAL_CALLS):
    """Compares, then writes the suggested handoffs into the source, and expects no violation.

    Returns the Kits of the runs before and after.
    """
    suggested, before = compare(exhibit, calls)
    for path, line in suggested:
        lines, at = exhibit[path], line - 1
        as_call = re.sub(r"(\S+)\.(\w+) = (.*)", r"setattr(\1, '\2', \3)", lines[at])
        lines[at] = re.sub(r"\S.*", r"kit.later(lambda: \g<0>)", as_call)
    suggested, after = compare(exhibit, calls)
    assert not suggested and not after.violations, exhibit
    return before, after
