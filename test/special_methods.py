#!/usr/bin/env python3
"""Compares with real runs of each way that a class can step in when it's made, read, assigned or operated on."""

import ast
import itertools
import operator
import textwrap

from cases import compare_cases

PRELUDE = """\
import functools, types
class Watched:
    def __get__(self, owner, _): return owner.kept
    def __set__(self, owner, value): owner.kept = value
class Logged:
    def __init__(self, method): self.method = method
    def __get__(self, owner, _): return types.MethodType(self.method, owner)
class Gauge:
    level = property(lambda self: self.kept, lambda self, value: setattr(self, "kept", value))
class Once(type):
    @functools.cache
    def __call__(cls): return super().__call__()
"""
KEEP = "def keep(self, value): self.kept = value\n"

# A class's body, what the main thread does with its instance `dial`, and what a thread then does.
USES = [
    ("def __new__(cls, then=int):\n  then()\n  return object.__new__(cls)", "", "Dial(job)"),
    ("def go(self): job()", "made = Dial.__new__(Dial)", "made.go()"),
    ("@functools.cache\ndef __new__(cls): return super().__new__(cls)", "dial.kept = job", "Dial().kept()"),
    ("def __setattr__(self, name, value): value()", "dial.level = other", "dial.level = job"),
    ("def __setattr__(self, name, value): super().__setattr__(name, value)", "dial.kept = job", "dial.kept()"),
    ("def __setattr__(self, name, value): object.__setattr__(self, name, value)", "dial.kept = job", "dial.kept()"),
    ("pass", "object.__setattr__(dial, 'kept', job)", "dial.kept()"),
    ("level = int\ndef __getattr__(self, name): return job", "dial.level()", "dial.missing()"),
    ("level = Watched()", "dial.level = job", "dial.level()"),
    ("@Logged\ndef go(self): self.kept()", "dial.kept = job", "dial.go()"),
    (KEEP + "level = property(fset=keep, fget=lambda self: self.kept)", "dial.level = job", "dial.level()"),
    (KEEP + "level = Gauge.level.setter(keep)", "dial.level = job", "dial.level()"),
    ("pass", "Gauge.level.fset(dial, job)", "Gauge.level.fget(dial)()"),
    ("def __contains__(self, item): item()", "", "job in dial"),
    ("def __iter__(self): yield job()", "", "1 not in dial"),
    ("def __delitem__(self, key): key()\ndef __getitem__(self, key): other()", "", "del dial[job]"),
]


def operator_uses():
    """Python lists the operators, and says which method each one calls."""
    names = [name for name in dir(operator) if hasattr(operator, f"__i{name[2:]}")]
    spy = type("Spy", (), {name: lambda self, _, name=name: name.strip("_") for name in names})()
    for kind in ast.operator.__subclasses__():
        sign = ast.unparse(ast.BinOp(ast.Name("a"), kind(), ast.Name("b"))).split()[1]
        name = eval(f"spy {sign} 1")
        yield f"def __{name}__(self, value): return value", f"made = dial {sign} job", "made()"
        yield f"def __r{name}__(self, value): value()", "", f"job {sign} dial"
        for method in (f"__i{name}__", f"__{name}__"):
            yield f"def {method}(self, value):\n  self.kept = value\n  return self", f"dial {sign}= job", "dial.kept()"


CLASSES = ["class Dial:\n{}", "class Base:\n{}\nclass Dial(Base): pass", "class Base:\n{}\nclass Dial(Base, kit.Thread): pass"]

cases = [
    (f"{PRELUDE}{form.format(textwrap.indent(body, '  '))}\ndial = Dial()\n{setup}", use)
    for form, (body, setup, use) in itertools.product(CLASSES, [*USES, *operator_uses()])
]
cases += [
    (f"{PRELUDE}class Base(metaclass=Once): pass\nclass Bus(Base): pass\n{name}().kept = job", f"{name}().kept()")
    for name in ("Base", "Bus")
]
compare_cases(cases)
