#!/usr/bin/env python3
"""Puts a link at each depth of each kind of import, and lets Python say whether it's followed.

If it is, there's no report until the link or its target is named, and then the call through it is found.
"""

import itertools
import os
import shutil
import subprocess
import sys
from pathlib import Path

import checker

IMPORTS = [
    "import parts.common.sensor; show = parts.common.sensor.show",
    "import parts.common.sensor as other; show = other.show",
    "from parts.common import sensor; show = sensor.show",
    "from parts.common.sensor import *",
    "from kiosk.parts.common.sensor import show",
    "from .parts.common.sensor import show",
    "from elsewhere import show",
]
FOLDERS = ["kiosk", "kiosk/parts", "kiosk/parts/common"]
PACKAGES = [[], FOLDERS[:1], FOLDERS[2:], FOLDERS]
SHOW = ["def show(screen): screen.draw()", "print(__file__)"]


def try_link(statement, link, packages, spell):
    for folder in ("kiosk", "shared"):
        shutil.rmtree(folder, ignore_errors=True)
    checker.write({f"{folder}/__init__.py": [] for folder in packages})
    checker.write({
        "calls": ["thread threading.Thread target", "main-only *.draw"],
        "kiosk/app.py": [statement, "import threading", "threading.Thread(target=show)"],
        "kiosk/elsewhere.py": SHOW,
        "kiosk/parts/common/sensor.py": SHOW,
    })
    Path(link).rename("shared")
    Path(link).symlink_to(spell("shared", Path(link).parent))

    real = [sys.executable, "-BSc", "import sys; sys.path.append('kiosk'); import kiosk.app"]
    loaded = Path(subprocess.check_output(real, text=True).strip()).resolve()
    case, run = (statement, link, packages), checker.run()
    if loaded.is_relative_to(Path("shared").resolve()):
        assert (run.returncode, run.stdout) == (2, "") and f"the link {link}," in run.stderr, (case, run)
    else:
        assert run.returncode == 1 and "not following the link" in run.stderr, (case, run)
    for source in (link, "shared"):
        run = checker.run(spell(source, "."))
        assert run.returncode == 1 and "\n1 violation," in run.stdout, (case, run)


spellings = itertools.cycle([os.path.relpath, lambda path, _: os.path.abspath(path), lambda *ends: f"./{os.path.relpath(*ends)}/"])
for case in itertools.product(IMPORTS, FOLDERS[1:], PACKAGES):
    try_link(*case, next(spellings))
