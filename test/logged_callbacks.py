#!/usr/bin/env python3
"""Compares with real runs of a thread that logs `job`, by each call, in each shape and from each logger.

The main thread runs the job. The other thread only runs `other`, if working out an argument does.
"""

import itertools
import logging

from cases import compare_cases

PRELUDE = """\
import collections, functools, logging, types
Sensor = collections.namedtuple("Sensor", "pin on_wave")
class Task:
    def __call__(self): job()
def later(): yield job()
job()
"""

# What comes first, and what's then put before the call's name.
LOGGERS = [
    ("", "logging."),
    ("import logging as journal", "journal."),
    ("from logging import debug, info, warning, error, exception, critical, log", ""),
    ("from logging import *", ""),
    ("", "logging.getLogger(__name__)."),
    ("from logging import getLogger\nlogger = getLogger()", "logger."),
    ("class Tank(kit.Thread):\n  def __init__(self): self.logger = logging.getLogger('tank')", "Tank().logger."),
]
CALLS = [*(f"{name}('%s', {{}})" for name in "debug info warning error exception critical".split()), "log(10, '%s', {})"]
SHAPES = [
    "job",
    "[(1, job)]",
    "Sensor(4, job)",
    "types.SimpleNamespace(then=job)",
    "functools.partial(job), Task(), later()",
    "extra={'then': job}",
    "*[job], **dict(exc_info=job)",
    "job, other()",
    "job, *iter(other, None)",
]

logging.disable()
cases = itertools.product(LOGGERS, CALLS, SHAPES)
compare_cases([(PRELUDE + setup, logger + call.format(shape)) for (setup, logger), call, shape in cases])
