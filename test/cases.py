"""Compares many small cases with their real runs at once, as the modules of one exhibit.

A case is two pieces of code, which the main thread and then a background thread run. They can use the
functions `job` and `other`, whose labels are what's compared.
"""

import os
import re
import shutil
import subprocess
import textwrap

from real_runs import USUAL_CALLS, run_script, write

MODULE = """\
import kit
def job(*more, **named):
    kit.note()
def other(*more, **named):
    kit.note()
{}
def poll():
{}
kit.spawn(poll)
"""


def compare_cases(cases, calls=USUAL_CALLS, may_add_labels=False):
    """With `may_add_labels`, the report only has to have every real label."""
    exhibit = {"kiosk/app.py": [f"import c{number}" for number in range(len(cases))]}
    for number, (setup, use) in enumerate(cases):
        exhibit[f"kiosk/c{number}.py"] = MODULE.format(setup, textwrap.indent(use, "    ")).splitlines()
    shutil.rmtree("kiosk", ignore_errors=True)
    write({"calls": calls, **exhibit})
    real = run_script("kiosk/app.py").labels

    run = subprocess.run([os.environ["PROGRAM"], "--calls", "calls", "kiosk"], capture_output=True, text=True)
    assert run.returncode == 0, run.stderr
    lines = re.findall(r"^  \S+\.py:\d+: (\S+): (.*)", run.stdout, re.M)
    reported = {name: set(threads.split(", ")) - {"(none known)"} for name, threads in lines}

    wrong = []
    for number, (setup, use) in enumerate(cases):
        assert real[f"c{number}.job"], f"this case doesn't run its job:\n{setup}\n{use}"
        for name in (f"c{number}.job", f"c{number}.other"):
            if not (real[name] <= reported[name] if may_add_labels else real[name] == reported[name]):
                wrong.append(f"{setup}\n{use}\n# {name} is run by {real[name]}, and not {reported[name]}\n")
    assert not wrong, "\n".join([*wrong, f"{len(wrong)} wrong labels in {len(cases)} cases"])
