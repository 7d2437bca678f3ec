#!/usr/bin/env python3
"""Compares with real runs of random dataclasses. Python says what arguments each one takes."""

import inspect
import random
import typing  # A dataclass looks for a quoted ClassVar's module here.

from cases import compare_cases

CASES = 300

IMPORTS = "import dataclasses, typing\nfrom dataclasses import dataclass, field, InitVar, KW_ONLY\n"
DECORATORS = ["@dataclass", "@dataclasses.dataclass(eq=False)", "@dataclass(kw_only=True)"]
MEMBERS = [
    "{}: object = int",
    "{}: object = field(default=int)",
    "{}: object = field(default=int, kw_only=True)",
    "{}: object = field(default=int, kw_only=False)",
    "{}: object = field(default=int, init=False)",
    "{}: typing.ClassVar[int] = 0",
    "{}: 'typing.ClassVar' = 0",
    "{}: InitVar[object] = int",
    "{} = 0",
]


def make_class(rng, header, names, more):
    members = [rng.choice(MEMBERS).format(name) for name in names] + more
    if rng.random() < 0.3:
        members.insert(rng.randrange(len(members)), "_: KW_ONLY")
    return "\n  ".join([header, *members]) + "\n"


def make_case(rng):
    decorator = rng.choice(["", *DECORATORS])
    source = IMPORTS + make_class(rng, f"{decorator}\nclass Base:", "ab", [] if decorator else ["def __init__(self): other()"])
    last = ["z: object = int", "run: object = lambda then: then()"]
    source += make_class(rng, f"{rng.choice(DECORATORS)}\nclass Alarm(Base):", rng.choice(["cd", "ca"]), last)
    exec(source, names := {"__name__": __name__})
    parameters = [each for each in inspect.signature(names["Alarm"]).parameters.values() if each.name != "run"]

    wanted = rng.choice(parameters)
    values = {each: "job" if each is wanted else "other" for each in parameters}
    arguments = ", ".join(f"{each.name}=" * (each.kind is each.KEYWORD_ONLY) + values[each] for each in parameters)
    passed_on = [name for name, field in names["Alarm"].__dataclass_fields__.items() if "InitVar" in str(field.type)]
    source += f"  def __post_init__(self, {', '.join(passed_on)}):\n"
    source += f"    self.kept = {'' if wanted.name in passed_on else 'self.'}{wanted.name}\n"

    made = rng.choice([
        "alarm = Alarm({})",
        "class Loud(Alarm): pass\nalarm = Loud({})",
        "class Loud(Alarm):\n  def __init__(self): super().__init__({})\nalarm = Loud()",
        "class Loud(Alarm):\n  def __init__(self): Alarm.__init__(self, {})\nalarm = Loud()",
    ])
    uses = ["alarm.kept()", "alarm.run(alarm.kept)"]
    if not passed_on and wanted.kind is not wanted.KEYWORD_ONLY:
        uses.append(f"match alarm:\n  case Alarm({'_, ' * parameters.index(wanted)}found): found()")
    return source + made.format(arguments), rng.choice(uses)


compare_cases([make_case(random.Random(seed)) for seed in range(CASES)])
