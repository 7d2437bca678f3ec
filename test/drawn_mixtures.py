#!/usr/bin/env python3
"""Compares the built program with real runs of random exhibits that mix imports, loops and records.

A function gets to the one that it uses by packing it in records and iterators, one inside another,
and then unpacking it again, perhaps on other threads. All the functions, record classes and iterators
come from modules of their own, and the uses may form cycles.
"""

import itertools
import random
import re

import drawn_loops as loops
import drawn_records as records
from drawn_imports import HOMES
from real_runs import compare

EXHIBITS, FUNCTIONS = 60, 4

CALLS = ["thread kit.spawn", "thread *.when_pressed=", "handoff kit.later", "handoff *.after 2", "main-only *.draw"]
LIBRARIES = "import builtins, collections, functools, itertools, queue, types, typing, kit"
USES = ["{}()", "{}()", "kit.spawn({})", "kit.Widget().when_pressed = {}", "kit.later({})", "kit.Widget().after(0, {})"]

# In all of these, N is the module's number. The function fN returns an iterator over its one item.
ITERATOR_MODULE = """\
def fN(value):
    def readN(timeout=None):
        kit.note()
        return queueN.get()
    class PortN:
        def take(self):
            return readN()
        __call__ = take
    queueN = queue.Queue()
    queueN.put(value)
    queueN.put(None)
    return {}
"""
STREAM = """\
class Stream:
    def __init__(self, items):
        self.items = items
    def __iter__(self):
        return self.items
"""
UNUSED = "def unused():\n    kit.note()\n    kit.draw()"


def numbered(text, number):
    return re.sub(r"\b(jobs?)\b|N\b", lambda word: f"{word[1] or ''}{number}", text)


def indented(lines):
    return ["    " + line for text in lines for line in text.splitlines()]


class Exhibit:
    def __init__(self, rng):
        self.rng, self.numbers = rng, itertools.count(FUNCTIONS)
        self.top = rng.choice(["kiosk", "kiosk/hall"])
        self.files = {f"{self.top}/app.py": ["import m0", "m0.f0()"]}

    def add_module(self, number, source, imports):
        """Adds a module that defines fN, and returns the name that `imports` then gives to that."""
        path, statement, name = (numbered(part, number) for part in self.rng.choice(HOMES))
        self.files[f"{self.top}/{path}"] = [LIBRARIES, *numbered(source, number).splitlines()]
        imports.append(statement)
        return name

    # These two return the lines that pack `value` in rN, and those that unpack it into `job`.

    def in_record(self, number, value, imports):
        definition, make, order, is_tuple = records.choose_class(self.rng)
        name = self.add_module(number, f"{definition}\nfN = RN", imports)
        at = self.rng.randrange(3)
        given = {f"{field}N": value if field == order[at] else "unused" for field in ["a", "b", "c", "spare"]}
        pack = re.sub(r"\w+N\b", lambda word: {**given, "RN": name}.get(word[0], word[0]), make)
        return pack, records.choose_take(self.rng, order, at, is_tuple).replace("RN", name)

    def in_iterator(self, number, value, imports):
        iterator, target = self.rng.choice(loops.ITERATORS)
        source = ITERATOR_MODULE.format(iterator.replace("S", self.rng.choice(loops.SOURCES)))
        loop = self.rng.choice(loops.LOOPS).replace("T", target).replace("U", "pass").replace("I", "rN")
        return f"rN = {self.add_module(number, source, imports)}({value})", loop

    def use(self, value, imports):
        """Returns the lines that pack a function, unpack it and use it."""
        packing, unpacking = [], []
        for _ in range(self.rng.randint(1, 3)):
            number = next(self.numbers)
            pack, unpack = self.rng.choice([self.in_record, self.in_iterator])(number, value, imports)
            packing.append(numbered(pack, number))
            unpacking.append((number, numbered(unpack, number).replace("\n    ", "\n")))
            value = f"r{number}"

        lines = [self.rng.choice(USES).format(f"job{unpacking[0][0]}")]
        for (number, unpack), (outer, _) in itertools.zip_longest(unpacking, unpacking[1:], fillvalue=(None, None)):
            lines.insert(0, unpack if outer is None else re.sub(rf"\br{number}\b", f"job{outer}", unpack))
            if self.rng.random() < 0.3:
                lines = [f"def rest{number}():", *indented(lines), self.rng.choice(USES).format(f"rest{number}")]
        return packing + lines


def make_exhibit(rng):
    exhibit = Exhibit(rng)
    uses = [(rng.randrange(used), used) for used in range(1, FUNCTIONS)]
    uses += [(rng.randrange(FUNCTIONS), rng.randrange(FUNCTIONS)) for _ in range(2)]
    for number in range(FUNCTIONS):
        imports, body = [LIBRARIES], ["if kit.note(): return", *["kit.draw()"] * rng.randrange(2)]
        for used in [used for user, used in uses if user == number]:
            if used == number:  # In a package, a file's own name would be a library's.
                body += exhibit.use(f"f{used}", imports)
            else:
                body += [f"import m{used}", *exhibit.use(f"m{used}.f{used}", imports)]
        lines = [*imports, STREAM, UNUSED, f"def f{number}():", *indented(body)]
        exhibit.files[f"{exhibit.top}/m{number}.py"] = "\n".join(lines).splitlines()

    for folder in sorted({"kiosk", *(path.rpartition("/")[0] for path in exhibit.files)}):
        if rng.random() < 0.5:
            exhibit.files.setdefault(f"{folder}/__init__.py", [])
    return exhibit.files


frozen = sum(bool(compare(make_exhibit(random.Random(seed)), CALLS)[1].violations) for seed in range(EXHIBITS))
assert frozen > EXHIBITS / 2, "too few exhibits had a violation"
